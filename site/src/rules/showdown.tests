import ./patterns { Pattern }
import ./scoring { Pair }
import ./settling { settled }
import ./shapes
import ./verdict

data Tally { wins: Int = 0, points: [Int; 6] = [0; 6] }

// A showdown as README.md describes it, with no Contest, Card or steps. Also returns how many
// innings were extra.
fn plain_showdown(shoes: [Shoe], matches: Int) -> (List<Tally>, Int) {
  aims = shoes.map(shoe => Pitch.all.map(pitch => coach.best_aim(shoe, pitch)))
  var tallies = List.filled(2, Tally {}), extra_innings = 0
  for number in 0..matches {
    var totals = [0, 0], inning = 0
    while inning < 6 or totals[0] == totals[1] {
      venue = inning % 6
      lies = List<Pair>.filled_by(2, who => {
        [first, second] = [0, 2].map(turn => {
          luck = 2000 + (4 * inning + turn + (who + number) % 2) * 250 + number / 2
          release = Throw { aim: aims[who][venue], luck }.release(1.0)
          verdict.pitch_shoe(shoes[who], Pitch.all[venue], release).lie
        }) else {
          panic("each side throws twice")
        }

        [first, second]
      })

      for who in 0..2 {
        points = scoring.points(lies[who], lies[1 - who])
        totals[who] += points
        tallies[who].points[venue] += points
      }

      inning += 1
    }

    extra_innings += inning - 6
    tallies[if totals[0] > totals[1] { 0 } else { 1 }].wins += 1
  }

  (tallies, extra_innings)
}

fn tallies_of(showdown: Showdown) -> List<Tally> {
  [showdown.first, showdown.second].map(side => Tally { wins: side.wins, points: side.points })
}

test "a showdown agrees with 500 matches played plainly, extra innings and all" {
  set_time_limit(120s)
  (crook, farrier) = (Pattern.crook.shoe(), Pattern.farrier.shoe())
  (tallies, extra_innings) = plain_showdown([crook, farrier], 500)
  expect tallies_of(settled(crook, farrier)) == tallies and extra_innings > 10
}

test "the crook beats the league shoe by the known score" {
  set_time_limit(120s)
  held = settled(Pattern.crook.shoe(), Pattern.league.shoe())
  expect (held.first.wins, held.second.wins) == (278, 222)
}

// Coaching is slow, so this draws just a few. Some of them cross the line between their tips.
test "odd shoes get the coach's aims, even if one takes longer, and their matches end" {
  set_time_limit(120s)
  seed = each(0..8)
  (one, other) = (shapes.any_shoe(seed), shapes.any_shoe(seed + 1))
  var showdown = Showdown(one, other)
  while showdown.played < 10 { showdown = showdown.next() }
  expect tallies_of(showdown) == plain_showdown([one, other], 10).0
}

test "275 wins make a shoe the better, and 274 don't" {
  (wins, call) =
    each((275, Call.first), (274, Call.too_close), (226, Call.too_close), (225, Call.second))
  side = Contender(Pattern.crab.shoe())
  showdown = Showdown {
    first: Contender { ..side, wins },
    second: Contender { ..side, wins: 500 - wins },
    played: 500,
  }

  expect showdown.call() == call
}

test "a shoe that can't be rung still finishes every match against itself" {
  set_time_limit(120s)
  knot = shapes.any_shoe(2)
  expect coach.volley(knot, :clay, coach.best_aim(knot, :clay), 100, 0)
    .all(shot => shot.lie != :ringer)
  expect tallies_of(settled(knot, knot)).map(tally => tally.wins) == [250, 250]
}
