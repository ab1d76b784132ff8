import math { pi, tau }
import random
import ./bar { Arm, Bar }
import ./patterns { Pattern }
import ./shapes { any_shoe, forged }

// A square U, whose tips are at x = ±2020 and y = -6820.
fn square_shoe() -> Shoe {
  Shoe.forge(Bar.symmetric([0, 0, 30, 30, 30, 0, 0, 0, 0, 0, 0, 0, 0, 0, 0])) catch _ {
    panic("it's legal")
  }
}

fn hold_at(x: Int, y: Int) -> Hold { hold_on(square_shoe(), Point { x, y }, 500) }

test "a stake deep in the shoe is a ringer, and one behind or beside it isn't" {
  expect hold_at(0, -1000) == :ringer
  expect hold_at(0, 1000) == :outside and hold_at(3000, -3000) == :outside
  expect hold_at(-3000, -3000) == :outside
}

test "the line between the tips has to clear the stake, if only by a mil" {
  tip_y = square_shoe().joints[0].y
  expect hold_at(0, tip_y + 501) == :ringer
  expect hold_at(0, tip_y + 500) == :on_the_line
  expect hold_at(0, tip_y - 501) == :outside
}

test "a stake that's level with a joint is judged like any other" {
  level = square_shoe().joints[each(3..10)].y
  expect hold_at(0, level) == :ringer and hold_at(-4000, level) == :outside
}

test "a stake that's past a crab's hooks, but in front of their tips, isn't a ringer" {
  crab = Pattern.crab.shoe()
  expect crab.joints.any(joint => joint.y < crab.joints[0].y - 500)
  expect hold_on(crab, Point { x: 0, y: crab.joints[0].y - 300 }, 100) == :outside
}

fn holds(bar: Bar, places: [(Int, Int)]) -> List<Hold> {
  places.map(((x, y)) => hold_on(forged(bar), Point { x, y }, 500))
}

test "a shoe that opens downward is rung from below" {
  flipped = Bar.symmetric(Pattern.farrier.bar().left.map(bend => -bend))
  expect holds(flipped, [(0, 3000), (0, 7000), (0, 8000), (0, -3000)])
    == [:ringer, :on_the_line, :outside, :outside]
}

test "an S can be rung in either of its bows, but not beside them" {
  // The upper bow opens to the left and the lower to the right, and the tips are level with the
  // toe.
  right: Arm = [10, 15, 20, 20, 25, 25, 25, 25, 25, 25, 20, 0, 0, 0, 0]
  s_shape = Bar { left: right.map(bend => -bend), right }
  expect holds(s_shape, [(400, -1600), (-400, 1600)]) == [:ringer, :ringer]
  expect holds(s_shape, [(2700, -900), (-2700, 900)]) == [:outside, :outside]
}

test "a stake in the eye of a spiral, which goes round it twice, is a ringer" {
  spiral = Bar {
    left: [15, 15, 15, 15, 15, 15, 14, 14, 14, 13, 13, 13, 12, 12, 12],
    right: [16, 17, 18, 19, 20, 22, 24, 26, 28, 31, 34, 37, 40, 40, 40],
  }

  expect turns_around(spiral.joints(), Point { x: 200, y: -2400 }).abs().is_near(2.0, 1e-9)
  expect holds(spiral, [(200, -2400), (800, -4000), (2600, -3400)]) == [:ringer, :ringer, :outside]
}

test "a bar that crosses the line between its tips can be rung on either side of that line" {
  // The right arm curls outward and back down, so the line cuts it off from the rest of the shoe.
  curled = Bar {
    left: [10, 20, 20, 20, 20, 0, 0, 0, 0, 0, 0, 30, 40, 40, 20],
    right: [10, 20, 20, 20, 10, 0, 0, 0, -40, -40, -40, -40, -30, 0, 0],
  }

  expect holds(curled, [(0, -2000), (2900, -3050), (1800, -5200)]) == [:ringer, :ringer, :outside]
}

// Adds up the angle that someone standing at the point turns through to follow the outline.
fn turns_around(joints: [Point], point: Point) -> F64 {
  bearings = joints.map(joint => F64(joint.y - point.y).atan2(F64(joint.x - point.x)))
  var total = 0.0
  for i, bearing in bearings {
    total += (bearings[(i + 1) % bearings.size] - bearing + pi).floor_mod(tau) - pi
  }

  total / tau
}

type Nearby = Int where -40 <= it <= 40

test "surrounding agrees with walking round the outline" (pattern: Pattern, x: Nearby, y: Nearby) {
  shoe = pattern.shoe()
  point = Point { x: x * 130, y: y * 130 - 3000 }
  edges = List.filled_by(31, i => (shoe.joints[i], shoe.joints[(i + 1) % 31]))
  is_on_outline = edges.any(((a, b)) => is_within(0, point, a, b))
  if not is_on_outline {
    expect surrounds(shoe, point) == (turns_around(shoe.joints, point).abs() > 0.5)
  }
}

test "surrounding agrees with that walk for any legal shape, even level with a joint" (seed: Int) {
  shoe = any_shoe(seed)
  edges = List.filled_by(31, i => (shoe.joints[i], shoe.joints[(i + 1) % 31]))
  var rng = random.new(seed)
  for joint in shoe.joints {
    x = joint.x + rng.between(-2000, 2000)
    for point in [Point { x, y: joint.y }, Point { x, y: joint.y + rng.between(-2000, 2000) }] {
      if edges.any(((a, b)) => is_within(0, point, a, b)) { continue }
      expect surrounds(shoe, point) == (turns_around(shoe.joints, point).abs() > 0.5)
    }
  }
}
