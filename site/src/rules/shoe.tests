import random
import ./patterns { Pattern }
import ./shapes { any_bar, crossed }

test "every pattern is a legal shoe" { expect flaw_of(each(Pattern.all).bar()) is none }

test "arms that cross are refused as crossing, even though their tips are far enough apart" {
  expect 1.2 < opening_of(crossed.joints()) < 7.0
  expect flaw_of(crossed) == some(Flaw.crosses_itself)
}

test "an arm that loops through itself is refused" {
  looped = Bar {
    ..Pattern.farrier.bar(),
    right: [0, 0, 0, 0, 40, 40, 40, 40, 40, 40, 40, 20, 0, 0, 0],
  }

  expect flaw_of(looped) == some(Flaw.crosses_itself)
}

test "an arm that curls until it rests on itself is refused" {
  curled = Bar {
    ..Pattern.farrier.bar(),
    right: [10, 20, 20, 20, 0, 0, 0, 0, 40, 40, 40, 40, 40, 40, 40],
  }

  expect find_crossing(curled.joints()) is none
  expect flaw_of(curled) == some(Flaw.touches_itself)
}

test "a ring and a straight bar both lack a proper opening" {
  expect flaw_of(Bar.symmetric(List.filled(15, 11))) == some(Flaw.too_narrow)
  expect flaw_of(Bar.symmetric(List.filled(15, 0))) == some(Flaw.too_wide)
}

test "the opening leaves out the bar's own width" {
  upright = Bar.symmetric([0, 0, 30, 30, 30, 0, 0, 0, 0, 0, 0, 0, 0, 0, 0])
  expect opening_of(upright.joints()).is_near(2.0 * (1.2 + 0.52 + 0.3) - 0.6, 1e-9)
}

// How near the center line comes to itself, in inches, between places that are two or more links
// apart along it. It tries ten places on each link, so it may be up to 0.06 too far.
fn nearest_approach(bar: Bar) -> F64 {
  joints = bar.joints().map(joint => joint.in_inches())
  places = List.filled_by(300, i => joints[i / 10].mix(joints[i / 10 + 1], F64(i % 10) / 10.0))
    + [joints[30]]
  var least = F64.infinity()
  for later in 20..places.size {
    for earlier in places[..=later - 20] {
      least = min(least, (places[later] - earlier).length_squared())
    }
  }

  least.sqrt()
}

test "inspection agrees with measuring the bar all along its length" (seed: Int) {
  var rng = random.new(seed)
  bar = any_bar(edit rng)
  (approach, opening) = (nearest_approach(bar), opening_of(bar.joints()))
  match flaw_of(bar) {
    none => expect approach > 0.6 and 1.2 - 1e-9 <= opening <= 6.0 + 1e-9
    some(:crosses_itself) => expect approach < 0.06
    some(:touches_itself) => expect approach < 0.61
    some(:too_narrow) => expect opening < 1.2
    some(:too_wide) => expect opening > 6.0
  }
}

test "a tip may come to within a hair of the bar, but not a hundredth of an inch into it" {
  (clear, sunk) = (curled_to(-21), curled_to(-20))
  expect 0.6 < nearest_approach(clear) < 0.601 and 0.59 < nearest_approach(sunk) < 0.6
  expect flaw_of(clear) is none and flaw_of(sunk) == some(Flaw.touches_itself)
}

fn curled_to(last: bar.Bend) -> Bar {
  Bar { ..Pattern.farrier.bar(), right: [10, 20, 20, 20, 0, 0, 0, 0, 40, 40, 40, 40, 40, 40, last] }
}

test "the opening that's shown is never more than a tenth of an inch out" (seed: Int) {
  var rng = random.new(seed)
  joints = any_bar(edit rng).joints()
  expect F64(shown_opening(joints)).is_near(opening_of(joints) * 10.0, 1.0)
}

test "a bar crosses the line between its tips exactly when the angles say so" (seed: Int) {
  shoe = shapes.any_shoe(seed)
  expect shoe.crosses_tip_line() == shapes.crosses_by_angles(shoe)
}

test "tips that flare out along their own line don't cross it until they droop" {
  (last_bend, crosses): (bar.Bend, Bool) = each((-20, false), (-30, false), (-40, true))
  flare: List<bar.Bend> = [0, 0, 20, 40, 40, 10, 0, 0, 0, 0, 0, -10, -30, -40, last_bend]
  shoe = shapes.forged(Bar.symmetric(flare))
  expect (shoe.joints[1].y == shoe.joints[0].y) == (last_bend == -30)
  expect shoe.crosses_tip_line() == crosses
}

test "no pattern crosses the line between its tips, though hooks reach past it on either side" {
  expect not each(Pattern.all).shoe().crosses_tip_line()
}
