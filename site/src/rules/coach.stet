// Looks for a good throw by knockout. Many aims get a few throws each, and the best go on to get
// more. It goes a step at a time, so that a page can spread the work over its frames.
import ./bar { link_count }
import ./body { Body }
import ./flight { Release }
import ./geometry { Vector }
import ./pitch { Pitch }
import ./shoe { Shoe }
import ./throw { Aim, Throw, turn_step, usual_shake }
import ./verdict { Shot }

data Round { throws: Int, survivors: Int }

const rounds = [
  Round { throws: 3, survivors: 16 },
  Round { throws: 10, survivors: 4 },
  Round { throws: 25, survivors: 1 },
]

data Entrant { aim: Aim, throws: Int = 0, ringers: Int = 0 }

pub type Search { shoe: Shoe, pitch: Pitch, entrants: List<Entrant>, round: Int = 0, next: Int = 0 }

pub fn Search.new(shoe: Shoe, pitch: Pitch) -> Search {
  turns = turns_to_try(shoe)
  var entrants = List<Entrant>()
  for line in [0, -2, 2, -4, 4, -6, 6] {
    for turn in turns {
      for distance in [470, 463, 477] {
        entrants.push(Entrant { aim: Aim { distance, turn, line } })
      }
    }
  }

  Search { shoe, pitch, entrants }
}

// The middle of the turns that a hand can give, 20 degrees apart.
const all_the_way_round = List.filled_by(18, i => 270 + 20 * i)

// The degrees by which a shoe lands short of open. It turns about 25 more as it skids from the
// usual distance to the stake, so that's tried first, and then either side of it.
const leads = [25, 0, 50, -25]

// The cosine of 60 degrees, from which the way to the tips no longer counts as the way out.
const way_out_cosine = 0.5

// The tips of an S don't show where it opens, so every side of it is tried.
fn turns_to_try(shoe: Shoe) -> List<Int> {
  // If the bar crosses the line between its tips, any 20 degrees hold a turn that's tried.
  claim if shoe.crosses_tip_line() {
    every angle in 0..360 { result.any(turn => (turn - angle).floor_mod(360) < 20) }
  }

  if shoe.crosses_tip_line() { return all_the_way_round }
  open = open_turn(shoe)
  leads.map(lead => open - lead)
}

// The turn that lands this shoe open to the stake, whichever way it was bent on the anvil.
fn open_turn(shoe: Shoe) -> Int {
  outward = open_side(Body(shoe.joints))
  facing = outward.x.atan2(-outward.y).to_degrees()
  450 - (facing / F64(turn_step)).round().to_int_clamped(-36, 36) * turn_step
}

// A shoe opens from its balance point toward its tips, unless that's 60 degrees or more from
// straight out between them. Deep hooks bring the tips level with the balance point, or behind it.
// The judge's `is_catch` leaves out that exception on purpose, so the two don't share this.
fn open_side(body: Body) -> Vector {
  (left, right) = (body.joints[0], body.joints[link_count])

  // The sign of the area that's enclosed says which side of the line between the tips is outside.
  var area = right.cross(left)
  for i in 0..link_count { area += body.joints[i].cross(body.joints[i + 1]) }

  straight_out = (right - left).perpendicular().normalize_or_zero() * area.sign()
  toward_tips = left + right
  is_way_out = toward_tips.normalize_or_zero().dot(straight_out) > way_out_cosine
  if is_way_out { toward_tips } else { straight_out }
}

// Gives one aim its throws. Returns the winner once there is one.
pub fn Search.step(edit self) -> Aim? {
  round = rounds.get(@round) else return @entrants[0].aim
  entrant = @entrants[@next]
  ringers = releases(entrant.aim, round.throws, first_luck: entrant.throws)
    .count(release => verdict.would_ring(@shoe, @pitch, release))
  @entrants[@next] = Entrant {
    aim: entrant.aim,
    throws: entrant.throws + round.throws,
    ringers: entrant.ringers + ringers,
  }

  @next += 1
  if @next == @entrants.size {
    @entrants.sort_by(other => -other.ringers)
    @entrants.truncate(round.survivors)
    (@round, @next) = (@round + 1, 0)
  }

  none
}

pub fn best_aim(shoe: Shoe, pitch: Pitch) -> Aim {
  var search = Search(shoe, pitch)
  loop {
    if search.step() is some(aim) { return aim }
  }
}

// The same aim many times, each with the next luck.
fn releases(aim: Aim, throws: Int, first_luck: Int) -> List<Release> {
  List.filled_by(throws, i => Throw { aim, luck: first_luck + i }.release(usual_shake))
}

pub fn volley(shoe: Shoe, pitch: Pitch, aim: Aim, throws: Int, first_luck: Int) -> List<Shot> {
  releases(aim, throws, first_luck).map(release => verdict.pitch_shoe(shoe, pitch, release))
}
