import ./patterns { Pattern }
import ./rival { Rival }

fn lyre_against_moon() -> Contest {
  Contest(Entry { shoe: Pattern.lyre.shoe(), rival_shoe: Pattern.moon.shoe(), rival_shake: 0.5 })
}

test "every rival's shoe is legal" {
  expect shoe.flaw_of(each(Rival.all.filter_map(rival => rival.bar()))) is none
}

test "each side throws its own shoe with its own hand, on each pitch in turn" {
  var contest = lyre_against_moon()
  for luck in 0..24 { contest.pitch(Throw { aim: Aim {}, luck }) }

  for luck, shot in contest.shots {
    (pattern, shake) = if luck % 2 == 0 { (Pattern.lyre, 1.0) } else { (Pattern.moon, 0.5) }
    release = Throw { aim: Aim {}, luck }.release(shake)
    expect shot == verdict.pitch_shoe(pattern.shoe(), Pitch.all[luck / 4], release)
  }
}

test "a match that's over takes no more throws" {
  var contest = lyre_against_moon()
  for luck in 0..30 {
    contest.pitch(Throw { aim: Aim { line: if luck % 2 == 0 { 16 } else { 0 } }, luck })
  }

  expect contest.is_over() and contest.shots.size == 24
  expect contest.card_after(24).winner() == some(Side.rival)
}

test "the rival aims afresh on each pitch" {
  var contest = lyre_against_moon()
  odd_aim = Aim { turn: 5 }
  for luck in 0..2 {
    contest.pitch(Throw { aim: if luck == 1 { odd_aim } else { Aim {} }, luck })
  }

  expect contest.rival_aim() == odd_aim

  for luck in 2..4 { contest.pitch(Throw { aim: odd_aim, luck }) }
  expect contest.rival_aim() == coach.best_aim(Pattern.moon.shoe(), :clay)
}
