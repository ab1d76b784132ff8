import math { pi, tau }
import ./bar { Bar }
import ./patterns { Pattern }

// A square U, whose tips are at x = ±2020 and y = -6820.
fn square_shoe() -> Shoe {
  Shoe.forge(Bar.symmetric([0, 0, 30, 30, 30, 0, 0, 0, 0, 0, 0, 0, 0, 0, 0])) catch _ {
    panic("it's legal")
  }
}

fn hold_at(x: Int, y: Int) -> Hold { hold_on(square_shoe(), Point { x, y }, 500) }

test "a stake deep in the shoe is a ringer, and one behind or beside it isn't" {
  expect hold_at(0, -1000) == :ringer
  expect hold_at(0, 1000) == :outside and hold_at(3000, -3000) == :outside
  expect hold_at(-3000, -3000) == :outside
}

test "the line between the tips has to clear the stake, if only by a mil" {
  tip_y = square_shoe().joints[0].y
  expect hold_at(0, tip_y + 501) == :ringer
  expect hold_at(0, tip_y + 500) == :on_the_line
  expect hold_at(0, tip_y - 501) == :outside
}

test "a stake that's level with a joint is judged like any other" {
  level = square_shoe().joints[each(3..10)].y
  expect hold_at(0, level) == :ringer and hold_at(-4000, level) == :outside
}

test "a stake that's past a crab's hooks, but in front of their tips, isn't a ringer" {
  crab = Pattern.crab.shoe()
  expect crab.joints.any(joint => joint.y < crab.joints[0].y - 500)
  expect hold_on(crab, Point { x: 0, y: crab.joints[0].y - 300 }, 100) == :outside
}

// Adds up the angle that someone standing at the point turns through to follow the outline.
fn turns_around(joints: [Point], point: Point) -> F64 {
  bearings = joints.map(joint => F64(joint.y - point.y).atan2(F64(joint.x - point.x)))
  var total = 0.0
  for i, bearing in bearings {
    total += (bearings[(i + 1) % bearings.size] - bearing + pi).floor_mod(tau) - pi
  }

  total / tau
}

type Nearby = Int where -40 <= it <= 40

test "surrounding agrees with walking round the outline" (pattern: Pattern, x: Nearby, y: Nearby) {
  shoe = pattern.shoe()
  point = Point { x: x * 130, y: y * 130 - 3000 }
  edges = List.filled_by(31, i => (shoe.joints[i], shoe.joints[(i + 1) % 31]))
  is_on_outline = edges.any(((a, b)) => is_within(0, point, a, b))
  if not is_on_outline {
    expect surrounds(shoe, point) == (turns_around(shoe.joints, point).abs() > 0.5)
  }
}
