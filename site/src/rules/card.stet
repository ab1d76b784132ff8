// The scorecard of a match. The sides take turns, with the player first, and an inning is two shoes
// each on one pitch. There's an inning for every pitch, and then more for as long as it's a tie.
import ./pitch { Pitch }
import ./scoring { Count, Lie, Pair, points_due }

pub const shoes_per_inning = 4
pub const usual_innings = Pitch.all.size

pub type Side = player | rival

pub fn side_of(throw: Size) -> Side {
  if throw % 2 == 0 { :player } else { :rival }
}

pub fn pitch_of(inning: Size) -> Pitch { Pitch.all[inning % usual_innings] }

pub data Inning { player: Pair, rival: Pair }

pub fn Inning.count(self, side: Side) -> Count {
  if side == :player { scoring.count(@player, @rival) } else { scoring.count(@rival, @player) }
}

// Where every shoe so far has come to lie, in the order that they were thrown.
pub data Card { lies: List<Lie> }

// Only a finished inning is scored, since a ringer may yet be canceled.
pub fn Card.innings(self) -> List<Inning> {
  claim result.size == @lies.size / 4
  claim every i, inning in result {
    inning.player == [@lies[4 * i], @lies[4 * i + 2]]
      and inning.rival == [@lies[4 * i + 1], @lies[4 * i + 3]]
  }

  List.filled_by(@lies.size / shoes_per_inning, i => {
    first = i * shoes_per_inning
    Inning { player: [@lies[first], @lies[first + 2]], rival: [@lies[first + 1], @lies[first + 3]] }
  })
}

// What the rules give a side for an inning, read straight from the lies.
spec fn due_in(lies: [Lie], inning: Int, side: Side) -> Int {
  if not (0 <= inning < lies.size / 4) { return 0 }
  player: Pair = [lies[4 * inning], lies[4 * inning + 2]]
  rival: Pair = [lies[4 * inning + 1], lies[4 * inning + 3]]
  if side == :player { points_due(player, rival) } else { points_due(rival, player) }
}

pub fn Card.total(self, side: Side) -> Int {
  // A total is the sum of the side's finished innings.
  claim result == range_list(0, @lies.size / 4).sum(inning => due_in(@lies, inning, side))

  @innings().sum(inning => inning.count(side).points())
}

pub fn Card.is_between_innings(self) -> Bool { @lies.size % shoes_per_inning == 0 }

pub fn Card.winner(self) -> Side? {
  // Nobody wins before every pitch has been played, in the middle of an inning, or without a lead.
  claim (result is not none)
    == (@lies.size >= 24 and @lies.size % 4 == 0 and @total(:player) != @total(:rival))
  claim if result == some(Side.player) { @total(:player) > @total(:rival) }
  claim if result == some(Side.rival) { @total(:rival) > @total(:player) }

  if not @is_between_innings() or @innings().size < usual_innings { return none }
  lead = @total(:player) - @total(:rival)
  if lead > 0 { some(:player) } else if lead < 0 { some(:rival) } else { none }
}
