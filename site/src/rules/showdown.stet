// Settles which of two shoes is the better, over 500 matches. It's given nothing but the shoes, and
// goes a step at a time, so that a page can spread the work over its frames.
//
// The matches come in pairs, in which the shoes change places and the luck stays where it is. So
// each gets just the luck that the other had.
import ./card { Card, Side, pitch_of, shoes_per_inning, side_of }
import ./coach { Search }
import ./contest { Contest, Entry }
import ./pitch { Pitch }
import ./shoe { Shoe }
import ./throw { Aim, Throw, usual_shake }

pub const match_count = 500
pub const convincing_wins = 275

// It isn't the luck that the coach chose the aims by, or that the forge's figures come from.
const first_luck = 2000

// With these, a step of coaching has about as many throws as a pair of matches.
const search_steps = 4

// `aims` and `points` are in the order of the pitches. `search` is for the next aim.
pub type Contender {
  pub readonly shoe: Shoe,
  search: Search,
  aims: List<Aim> = [],
  pub readonly wins: Int = 0,
  pub readonly points: [Int; 6] = [0; 6],
}

fn Contender.new(shoe: Shoe) -> Contender {
  claim result.wins == 0

  Contender { shoe, search: Search(shoe, pitch_of(0)) }
}

fn Contender.is_coached(self) -> Bool { @aims.size == Pitch.all.size }

fn Contender.coached(take self) -> Contender {
  claim identical(result.shoe, old @shoe) and result.wins == old @wins

  for _ in 0..search_steps {
    if @is_coached() { break }
    @aims.push(@search.step() else continue)
    @search = Search(@shoe, pitch_of(@aims.size))
  }

  self
}

// Adds a match in which this shoe was thrown by that side.
fn Contender.credited(take self, card: Card, side: Side) -> Contender {
  claim identical(result.shoe, old @shoe)
  claim result.wins == old @wins + (if card.winner() == some(side) { 1 } else { 0 })

  if card.winner() == some(side) { @wins += 1 }
  for number, inning in card.innings() {
    @points[Int(pitch_of(number))] += inning.count(side).points()
  }

  self
}

// Plays one whole match. No two throws have the same luck, unless they're in the same pair.
fn play(leader: Contender, follower: Contender, pair: Int) -> Card {
  claim result.winner() is not none

  var contest =
    Contest(Entry { shoe: leader.shoe, rival_shoe: follower.shoe, rival_shake: usual_shake })
  while not contest.is_over() {
    number = contest.shots.size
    at = Int(pitch_of(number / shoes_per_inning))
    aim = if side_of(number) == :player { leader.aims[at] } else { follower.aims[at] }
    contest.pitch(Throw { aim, luck: first_luck + number * (match_count / 2) + pair })
  }

  contest.card_after(contest.shots.size)
}

pub type Showdown {
  pub readonly first: Contender,
  pub readonly second: Contender,
  pub readonly played: Int = 0,
}
  // Every match has one winner.
  claim @first.wins + @second.wins == @played and @first.wins >= 0 and @second.wins >= 0
  claim @played <= 500 and @played % 2 == 0

pub fn Showdown.new(first: Shoe, second: Shoe) -> Showdown {
  claim identical(result.first.shoe, first) and identical(result.second.shoe, second)

  Showdown { first: Contender(first), second: Contender(second) }
}

pub fn Showdown.aims_found(self) -> Int { @first.aims.size + @second.aims.size }

pub fn Showdown.is_over(self) -> Bool {
  claim result == (@played == 500)

  @played == match_count
}

// The showdown after a little more coaching, or after two more matches.
pub fn Showdown.next(self) -> Showdown {
  claim identical(result.first.shoe, @first.shoe) and identical(result.second.shoe, @second.shoe)
  claim if @is_over() { identical(result, self) }

  if @is_over() { return self }
  if not @first.is_coached() or not @second.is_coached() {
    return Showdown { first: @first.coached(), second: @second.coached(), played: @played }
  }

  (out, back) = (play(@first, @second, @played / 2), play(@second, @first, @played / 2))
  Showdown {
    first: @first.credited(out, :player).credited(back, :rival),
    second: @second.credited(back, :player).credited(out, :rival),
    played: @played + 2,
  }
}

pub type Call = first | second | too_close

pub fn Showdown.call(self) -> Call {
  claim (result == :first) == (@first.wins >= 275) and (result == :second) == (@second.wins >= 275)

  // The shoe that's called the better is never the one with fewer wins.
  claim if result == :first { @first.wins > @second.wins }
  claim if result == :second { @second.wins > @first.wins }

  if @first.wins >= convincing_wins { return :first }
  if @second.wins >= convincing_wins { :second } else { :too_close }
}

spec fn are_swapped(straight: Showdown, swapped: Showdown) -> Bool {
  identical(straight.first, swapped.second)
    and identical(straight.second, swapped.first)
    and straight.played == swapped.played
}

// Whether these are the stages of a showdown between the two shoes, from its start.
spec fn is_run(stages: [Showdown], one: Shoe, other: Shoe) -> Bool {
  every i, stage in stages {
    if i == 0 {
      Showdown(one, other) returns _ and identical(stage, Showdown(one, other))
    } else {
      stages[i - 1].next() returns _ and identical(stage, stages[i - 1].next())
    }
  }
}

// At every stage, swapping the shoes swaps everything: the aims, the wins and each pitch's points.
pub proof fn swapping_swaps_every_figure(
  one: Shoe,
  other: Shoe,
  straight: [Showdown],
  swapped: [Showdown],
  at: Size,
) {
  require is_run(straight, one, other) and is_run(swapped, other, one)
  require at < straight.size and at < swapped.size

  claim are_swapped(straight[at], swapped[at])

  if at > 0 {
    swapping_swaps_every_figure(one, other, straight, swapped, at - 1)
  }
}

pub proof fn a_shape_is_level_with_itself(one: Shoe, twin: Shoe, stages: [Showdown], at: Size) {
  require one.bar == twin.bar and is_run(stages, one, twin) and at < stages.size

  spec held = stages[at]
  claim held.first.wins == held.second.wins and held.first.points == held.second.points
  claim held.call() == :too_close

  swapping_swaps_every_figure(one, twin, stages, stages, at)
}
