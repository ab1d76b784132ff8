import math { pi }

test "an aim is measured from the stake" {
  target = Aim { distance: 468, turn: 450, line: -3 }.target()
  expect target.place == Vector { x: -12.0, y: -1.5 } and target.angle.is_near(2.5 * pi, 1e-12)
}

test "an aim that's dragged out of range stops at the edge" {
  expect Aim {}.moved_to(Vector { x: -3.4, y: 1.3 }) == Aim { distance: 477, line: 3 }
  expect Aim {}.moved_to(Vector { x: -99.0, y: 99.0 }) == Aim { distance: 462, line: 16 }
}

test "turning an aim goes the short way round, and keeps its whole turns" {
  aim = Aim { distance: 480, turn: 700 }
  expect aim.turned_toward(Vector { x: 5.0, y: 0.0 }).turn == 810
  expect aim.turned_toward(Vector { x: -5.0, y: 0.0 }).turn == 630
  expect Aim { ..aim, turn: 10 }.turned_toward(Vector { x: -5.0, y: 0.0 }).turn == 0
}

test "a hand strays by at most two and a half deviations, and a still one not at all" (
  throw: Throw,
) {
  (target, spread) = (throw.aim.target(), throw.aim.spread())
  landing = throw.release(usual_shake).landing
  expect (landing.place.x - target.place.x).abs() <= 2.5 * spread.place.x + 1e-9
  expect (landing.place.y - target.place.y).abs() <= 2.5 * spread.place.y + 1e-9
  expect (landing.angle - target.angle).abs() <= 2.5 * spread.angle + 1e-9
  expect throw.release(0.0).landing == target
}

test "a hand that's half as shaky again strays half as far again" (throw: Throw) {
  target = throw.aim.target()
  (usual, shaky) = (throw.release(1.0).landing, throw.release(1.5).landing)
  expect (shaky.place - target.place - (usual.place - target.place) * 1.5).length() < 1e-9
  expect (shaky.angle - target.angle).is_near((usual.angle - target.angle) * 1.5, 1e-9)
}

test "more turn holds the line better, and the angle worse" {
  (slow, fast) = (Aim { turn: 90 }.spread(), Aim { turn: 810 }.spread())
  expect fast.place.y < slow.place.y and fast.angle > slow.angle
}
