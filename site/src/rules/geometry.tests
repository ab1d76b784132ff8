fn at(x: Int, y: Int) -> Point { Point { x, y } }

test "segments meet where they cross, touch or overlap" {
  expect segments_meet(at(0, 0), at(4, 4), at(0, 4), at(4, 0))
  expect segments_meet(at(0, 0), at(4, 0), at(2, 0), at(2, 5))
  expect segments_meet(at(0, 0), at(4, 0), at(3, 0), at(9, 0))
}

test "segments don't meet just because their lines or their boxes do" {
  expect not segments_meet(at(0, 0), at(4, 0), at(5, 0), at(9, 0))
  expect not segments_meet(at(0, 0), at(4, 4), at(3, 2), at(4, 0))
  expect not segments_meet(at(0, 0), at(4, 4), at(1, 0), at(5, 4))
}

test "reach is measured to the middle of a segment, or to its nearer end" {
  (a, b) = (at(0, 0), at(10, 0))
  expect is_within(3, at(5, 3), a, b) and not is_within(3, at(5, 4), a, b)
  expect is_within(5, at(13, 4), a, b) and not is_within(4, at(13, 4), a, b)
  expect is_within(5, at(-3, -4), a, b) and not is_within(4, at(-3, -4), a, b)
}
