import ./patterns { Pattern }
import ./pitch { Pitch }
import ./throw { Aim }
import ./verdict

fn record_of(rival: Rival, exchanges: Int) -> Record {
  Record {
    bar: Pattern.lyre.bar(),
    rival,
    rival_bar: Pattern.moon.bar(),
    exchanges: List.filled_by(exchanges, i => Exchange {
      own: Throw { aim: Aim { line: 16 }, luck: i },
      reply: Throw { aim: Aim {}, luck: 100 + i },
    }),
  }
}

test "each rival replies with a hand of their own" {
  (rival, shake) =
    each((Rival.pip, 1.5), (Rival.marge, 1.2), (Rival.smith, 0.9), (Rival.friend, 1.0))
  game = record_of(rival, 1).replay() else panic("both shoes are legal")
  release = Throw { aim: Aim {}, luck: 100 }.release(shake)
  expect game.contest.shots[1] == verdict.pitch_shoe(Pattern.moon.shoe(), Pitch.backyard, release)
}

test "throws that are saved after a match has been won are ignored" {
  game = record_of(:smith, 15).replay() else panic("both shoes are legal")
  expect game.contest.is_over() and game.contest.throws.size == 24
}

test "a record is set aside if either shoe is illegal" {
  (legal, straight) = (record_of(:pip, 1), Bar.symmetric(List.filled(15, 0)))
  expect Record { ..legal, bar: straight }.replay() is none
  expect Record { ..legal, rival_bar: straight }.replay() is none
}
