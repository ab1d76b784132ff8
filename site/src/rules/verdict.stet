// The judge looks at where a shoe came to rest, and tells how it got there.
import math { pi }
import ./bar { link_count }
import ./body { Body, Pose, half_width }
import ./flight { Clank, Flight, Release }
import ./geometry { Point }
import ./pitch { Pitch, Stake }
import ./ringer { Hold, hold_on, surrounds }
import ./scoring { Lie, Tenths }
import ./shoe { Shoe }

// The links at each end of the bar that count as its hook.
const hook_links = 3

// A blow holds the shoe back if it's within 60 degrees of the way to the tips. This is that cosine.
const catch_cosine = 0.5

pub table Fate | label: Str    | title: Str         | is_ringer: Bool {
  clean        | "Straight on" | "Ringer!"          | true
  hooked       | "Hooked"      | "Hooked ringer!"   | true
  spun         | "Spun round"  | "Spinning ringer!" | true
  on_the_line  | "On the line" | "Not quite"        | false
  flew_free    | "Flew free"   | "Flew free"        | false
  glanced      | "Clanged off" | "Clanged off"      | false
  missed       | "Missed"      | "A miss"           | false
}

pub fn ringers_among(fates: [Fate]) -> Int { fates.count(fate => fate.is_ringer) }

// A throw that has been played out and judged.
pub data Shot { flight: Flight, lie: Lie, fate: Fate }

pub fn pitch_shoe(shoe: Shoe, pitch: Pitch, release: Release) -> Shot {
  claim identical(result.flight, flight.fly(Body(shoe.joints), pitch, release))

  // Only where the shoe rests decides a ringer, whatever it did on the way.
  claim (result.lie == :ringer)
    == pitch.stakes().any(stake => { stake.counts and is_rung(shoe, result.flight.rest(), stake) })

  // The story that's told of a throw never contradicts its score.
  claim result.fate.is_ringer == (result.lie == :ringer)

  // Nor does it contradict what the shoe did, at any step of its flight.
  spec ends_round = is_round_a_stake(shoe, result.flight.rest(), pitch)
  spec got_round = result.flight.poses.any(pose => is_round_a_stake(shoe, pose, pitch))
  claim (result.fate == :on_the_line) == (ends_round and result.lie != :ringer)
  claim (result.fate == :flew_free) == (got_round and not ends_round)
  claim (result.fate == :glanced) == (not got_round and not result.flight.clanks.is_empty())
  claim (result.fate == :missed) == (not got_round and result.flight.clanks.is_empty())

  judge = Judge(shoe)
  flight = flight.fly(judge.body, pitch, release)
  lie = judge.lie_of(pitch, flight.rest())
  fate = if lie == :ringer { judge.ringer_fate(flight) } else { judge.other_fate(pitch, flight) }

  // Where it rests is one of its poses.
  prove is_round_a_stake(shoe, flight.poses[flight.poses.size - 1], pitch)
    == is_round_a_stake(shoe, flight.rest(), pitch)

  Shot { flight, lie, fate }
}

// This is quicker than `pitch_shoe`, since it doesn't go back over the flight to tell its story.
pub fn would_ring(shoe: Shoe, pitch: Pitch, release: Release) -> Bool {
  claim if pitch_shoe(shoe, pitch, release) returns shot { result == (shot.lie == :ringer) }

  judge = Judge(shoe)
  judge.lie_of(pitch, flight.fly(judge.body, pitch, release).rest()) == :ringer
}

// The brief's rule, for one stake at its own thickness. It's kept apart from `hold_at`, so that a
// slip there can't change both.
spec fn is_rung(shoe: Shoe, rest: Pose, stake: Stake) -> Bool {
  center = geometry.nearest_point(rest.to_shoe(stake.place) + Body(shoe.joints).balance)
  surrounds(shoe, center)
    and not geometry.is_within(geometry.mils(stake.radius), center, shoe.joints[0], shoe.joints[30])
}

spec fn is_round_a_stake(shoe: Shoe, pose: Pose, pitch: Pitch) -> Bool {
  pitch.stakes().any(stake => {
    center = geometry.nearest_point(pose.to_shoe(stake.place) + Body(shoe.joints).balance)
    stake.counts and surrounds(shoe, center)
  })
}

// The judge of one shoe. Rulings go by the shoe's exact joints, but poses are of its body, which is
// slow to work out and so is kept beside it.
type Judge { shoe: read Shoe, body: Body }
  claim identical(@body, Body(@shoe.joints))

fn Judge.new(shoe: Shoe) -> Judge { Judge { shoe, body: Body(shoe.joints) } }

// A shoe that's round two stakes is still one ringer.
fn Judge.lie_of(self, pitch: Pitch, rest: Pose) -> Lie {
  claim (result == :ringer)
    == pitch.stakes().any(stake => { stake.counts and is_rung(@shoe, rest, stake) })

  stakes = pitch.stakes()
  if stakes.any(stake => stake.counts and @hold_at(rest, stake) == :ringer) { return :ringer }

  gaps = stakes.filter(stake => stake.counts).map(stake => @gap_to(rest, stake))
  :away(gaps.min() else panic("every pitch has a stake that counts"))
}

fn Judge.gap_to(self, rest: Pose, stake: Stake) -> Tenths {
  gap = @body.nearest_to(rest.to_shoe(stake.place)).distance - half_width - stake.radius
  (gap * 10.0).round().to_int_clamped(low: 0)
}

fn Judge.hold_at(self, pose: Pose, stake: Stake) -> Hold {
  hold_on(@shoe, @seen_from_shoe(pose, stake), geometry.mils(stake.radius))
}

fn Judge.seen_from_shoe(self, pose: Pose, stake: Stake) -> Point {
  geometry.nearest_point(pose.to_shoe(stake.place) + @body.balance)
}

fn Judge.is_round_counting_stake(self, pose: Pose, stake: Stake) -> Bool {
  stake.counts and surrounds(@shoe, @seen_from_shoe(pose, stake))
}

fn Judge.is_round_any_counting_stake(self, pose: Pose, pitch: Pitch) -> Bool {
  claim result == is_round_a_stake(@shoe, pose, pitch)

  pitch.stakes().any(stake => @is_round_counting_stake(pose, stake))
}

fn Judge.ringer_fate(self, flight: Flight) -> Fate {
  from_inside =
    flight.clanks.filter(clank => @is_round_counting_stake(flight.poses[clank.step], clank.stake))
  first = from_inside.first() else return :clean
  if (flight.rest().angle - flight.poses[first.step].angle).abs() > pi * 0.75 { return :spun }
  if from_inside.any(clank => @is_catch(clank)) { :hooked } else { :clean }
}

// A hook catches when the stake pulls it toward the tips, and so holds the shoe back. That's always
// the way from the balance point, on purpose. The coach's `open_side` allows for deep hooks too,
// but using it here would change which ringers are called hooked. README.md has this as a limit.
fn Judge.is_catch(self, clank: Clank) -> Bool {
  toward_tips = (@body.joints[0] + @body.joints[link_count]).normalize_or_zero()
  is_on_hook = clank.link < hook_links or clank.link >= link_count - hook_links
  is_on_hook and clank.push.dot(toward_tips) > catch_cosine
}

fn Judge.other_fate(self, pitch: Pitch, flight: Flight) -> Fate {
  if @is_round_any_counting_stake(flight.rest(), pitch) { return :on_the_line }
  if flight.poses.any(pose => @is_round_any_counting_stake(pose, pitch)) { return :flew_free }
  if flight.clanks.is_empty() { :missed } else { :glanced }
}
