// A match, in which each side has one shoe from start to finish.
import ./card { Card, Side, pitch_of, shoes_per_inning, side_of }
import ./coach
import ./pitch { Pitch }
import ./shoe { Shoe }
import ./throw { Aim, Throw, usual_shake }
import ./verdict { Shot }

pub data Entry { shoe: Shoe, rival_shoe: Shoe, rival_shake: F64 }

pub fn Entry.shoe_of(self, side: Side) -> read Shoe {
  if side == :player { @shoe } else { @rival_shoe }
}

// Plays out the match's throw of this number, counting from zero.
fn Entry.shot(self, number: Size, throw: Throw) -> Shot {
  // The player throws first. Each side has its own shoe and its own hand, and the six pitches come
  // round in order, four shoes to each.
  spec pitch = Pitch.all[number / 4 % 6]
  claim if number % 2 == 0 {
    identical(result, verdict.pitch_shoe(@shoe, pitch, throw.release(1.0)))
  } else {
    identical(result, verdict.pitch_shoe(@rival_shoe, pitch, throw.release(@rival_shake)))
  }

  side = side_of(number)
  shake = if side == :player { usual_shake } else { @rival_shake }
  verdict.pitch_shoe(@shoe_of(side), pitch_of(number / shoes_per_inning), throw.release(shake))
}

pub type Contest {
  pub readonly entry: Entry,
  pub readonly throws: List<Throw>,
  pub readonly shots: List<Shot>,
}
  // Every shot, from the first to the last, is what the shoes that were entered make of its throw.
  claim @shots.size == @throws.size
  claim every number in 0..@shots.size {
    identical(@shots[number], @entry.shot(number, @throws[number]))
  }

pub fn Contest.new(entry: Entry) -> Contest {
  claim identical(result.entry, entry) and result.shots.is_empty()

  Contest { entry, throws: [], shots: [] }
}

// The card as it stood after the first so many shoes.
pub fn Contest.card_after(self, shoes: Size) -> Card {
  claim result.lies.size == shoes
  claim every number in 0..shoes { result.lies[number] == @shots[number].lie }

  Card { lies: @shots[..shoes].map(shot => shot.lie) }
}

pub fn Contest.is_over(self) -> Bool {
  claim result == (Card { lies: @shots.map(shot => shot.lie) }.winner() is not none)

  @card_after(@shots.size).winner() is not none
}

// Throws for whichever side is next. Once the match is over, this does nothing.
pub fn Contest.pitch(edit self, throw: Throw) {
  claim identical(@entry, old @entry)
  claim @throws == if old @is_over() { old @throws } else { old @throws + [throw] }
  claim if old @is_over() { identical(self, old self) }

  if @is_over() { return }
  shot = @entry.shot(@shots.size, throw)
  @shots.push(shot)
  @throws.push(throw)
}

// The rival asks the coach on reaching a pitch, and keeps that aim for the second shoe.
pub fn Contest.rival_aim(self) -> Aim {
  inning = @throws.size / shoes_per_inning
  @throws.get(inning * shoes_per_inning + 1)?.aim
    else coach.best_aim(@entry.rival_shoe, pitch_of(inning))
}
