fn score(own: Pair, other: Pair) -> (Int, Int) { (points(own, other), points(other, own)) }

test "ringers cancel one for one" {
  expect score([:ringer, :ringer], [:ringer, :ringer]) == (0, 0)
  expect score([:ringer, :ringer], [:ringer, :away(0)]) == (3, 0)
  expect score([:away(0), :away(0)], [:ringer, :ringer]) == (0, 6)
}

test "once the ringers have canceled, the closer of the other shoes scores one" {
  expect score([:ringer, :away(25)], [:away(24), :ringer]) == (0, 1)
}

test "a ringer and the closest shoe make four, but a close shoe can't score against a ringer" {
  expect score([:ringer, :away(10)], [:away(11), :away(90)]) == (4, 0)
  expect score([:ringer, :away(30)], [:away(11), :away(90)]) == (3, 0)
}

test "each shoe that beats both of the other side's scores one" {
  expect score([:away(10), :away(20)], [:away(21), :away(50)]) == (2, 0)
  expect score([:away(10), :away(22)], [:away(21), :away(50)]) == (1, 0)
}

test "a shoe has to be within six inches" {
  expect score([:away(60), :away(61)], [:away(200), :away(200)]) == (1, 0)
}

test "shoes that are equally close score nothing" {
  expect score([:away(0), :away(5)], [:away(0), :away(40)]) == (0, 0)
}
