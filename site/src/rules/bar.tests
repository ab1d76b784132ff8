test "a bar with no bends lies straight, and is 18 inches long" {
  joints = Bar.symmetric(List.filled(15, 0)).joints()
  expect joints[0] == Point { x: -9000, y: 0 } and joints[30] == Point { x: 9000, y: 0 }
}

test "each arm turns inward by its own bends" {
  straight = List.filled(15, Bend(0))
  upright: Arm = [30, 30, 30, 0, 0, 0, 0, 0, 0, 0, 0, 0, 0, 0, 0]
  joints = Bar { left: upright, right: straight }.joints()
  expect joints[0] == Point { x: -820, y: -8620 } and joints[30] == Point { x: 9000, y: 0 }
}
