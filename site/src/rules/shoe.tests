import ./patterns { Pattern }

test "every pattern is a legal shoe" { expect flaw_of(each(Pattern.all).bar()) is none }

test "arms that cross are refused as crossing, even though their tips are far enough apart" {
  crossed = Bar.symmetric([10, 20, 20, 20, 20, 20, 10, 10, 0, 0, 0, 0, 0, 0, 0])
  expect 1.2 < opening_of(crossed.joints()) < 7.0
  expect flaw_of(crossed) == some(Flaw.crosses_itself)
}

test "an arm that loops through itself is refused" {
  looped = Bar {
    ..Pattern.farrier.bar(),
    right: [0, 0, 0, 0, 40, 40, 40, 40, 40, 40, 40, 20, 0, 0, 0],
  }

  expect flaw_of(looped) == some(Flaw.crosses_itself)
}

test "an arm that curls until it rests on itself is refused" {
  curled = Bar {
    ..Pattern.farrier.bar(),
    right: [10, 20, 20, 20, 0, 0, 0, 0, 40, 40, 40, 40, 40, 40, 40],
  }

  expect find_crossing(curled.joints()) is none
  expect flaw_of(curled) == some(Flaw.touches_itself)
}

test "a ring and a straight bar both lack a proper opening" {
  expect flaw_of(Bar.symmetric(List.filled(15, 11))) == some(Flaw.too_narrow)
  expect flaw_of(Bar.symmetric(List.filled(15, 0))) == some(Flaw.too_wide)
}

test "the opening leaves out the bar's own width" {
  upright = Bar.symmetric([0, 0, 30, 30, 30, 0, 0, 0, 0, 0, 0, 0, 0, 0, 0])
  expect opening_of(upright.joints()).is_near(2.0 * (1.2 + 0.52 + 0.3) - 0.6, 1e-9)
}
