import ./patterns { Pattern }

test "a grip that isn't moved changes nothing" (pattern: Pattern) {
  grip = each(grips)
  expect bend(pattern.bar(), grip, grip.place_on(pattern.bar()), false) == pattern.bar()
}

test "a grip follows the pointer, wherever the bar can reach" {
  grip = Grip { side: each(Side.all), joint: each(9, 11, 13, 15) }
  target = grip.place_on(Pattern.farrier.bar()) + Vector { x: each(-0.8, 0.8), y: 0.5 }
  bent = bend(Pattern.farrier.bar(), grip, target, false)
  expect (grip.place_on(bent) - target).length() < 0.1
}

test "the other arm is left alone, unless the bend is mirrored" {
  (farrier, tip) = (Pattern.farrier.bar(), Grip { side: :left, joint: 15 })
  target = Vector { x: -1.2, y: -6.0 }
  alone = bend(farrier, tip, target, false)
  expect alone.right == farrier.right and alone.left != farrier.left
  expect bend(farrier, tip, target, true) == Bar.symmetric(alone.left)
}

test "pulling a tip inward and down makes a hook" {
  tip = Grip { side: :right, joint: 15 }
  target = tip.place_on(Pattern.farrier.bar()) + Vector { x: -0.9, y: 0.8 }
  expect bend(Pattern.farrier.bar(), tip, target, false).right[11..].sum() > 60
}

test "no pull stretches the bar" (pattern: Pattern, pulls: List<(u8, i8, i8)>) {
  var bent = pattern.bar()
  for (grip, x, y) in pulls[..min(pulls.size, 5)] {
    bent = bend(bent, grips[Int(grip) % grips.size], Vector { x: F64(x), y: F64(y) } / 4.0, false)
  }

  places = bent.joints().map(joint => joint.in_inches())
  lengths = List.filled_by(30, i => (places[i + 1] - places[i]).length())
  expect lengths.sum().is_near(18.0, 0.03)
}
