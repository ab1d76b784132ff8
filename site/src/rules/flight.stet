// Plays out one throw, from just short of the pit until the shoe is still. By then it's flying
// lower than the top of a stake, so it can hit one before it lands.
import ./body { Body, Pose, direction, half_width }
import ./geometry { Vector }
import ./motion { Contact, Motion }
import ./pitch { Pitch, Stake, back_board, front_board, side_board }

pub const step_seconds = 1.0 / 400.0
const most_steps = 2000

const entry_x = -44.0
const air_speed = 150.0
const seconds_in_air = 1.4

const stake_bounce = 0.75
const board_bounce = 0.2

// A touch that's slower than this, in inches a second, makes no sound and isn't recorded.
const faintest_clank = 3.0

// The inches by which a jammed shoe may overlap a stake, which is too little to see.
const deepest_overlap = 0.01

// `landing` is where the shoe would come down if nothing were in its way, and its angle is the
// whole of the turn since it left the hand. `liveliness` scales the speed that this spot of ground
// leaves it.
pub data Release { landing: Pose, liveliness: F64 = 1.0 }

// One blow against a stake. `push` is its direction, in the shoe's coordinates.
pub data Clank { step: Int, stake: Stake, place: Vector, link: Int, push: Vector, speed: F64 }

// There's a pose for each step, and the last is where the shoe rests.
pub data Flight { poses: List<Pose>, landing_step: Int, clanks: List<Clank> }

pub fn Flight.rest(self) -> Pose { @poses.last() else panic("a flight has at least one pose") }

pub fn fly(body: Body, pitch: Pitch, release: Release) -> Flight {
  claim result.poses.size > 1

  // A shoe that starts clear of the stakes never sinks into one, however it jams.
  claim if not is_sunk(result.poses[0], body, pitch.stakes()) {
    every pose in result.poses { not is_sunk(pose, body, pitch.stakes()) }
  }

  stakes = pitch.stakes()
  landing_step =
    ((release.landing.place.x - entry_x) / air_speed / step_seconds).to_int_clamped(1, most_steps)
  var motion = Motion {
    pose: release.landing,
    velocity: Vector { x: air_speed, y: 0.0 },
    spin: release.landing.angle / seconds_in_air,
  }

  motion.advance(-F64(landing_step) * step_seconds)

  var flight = Flight { poses: [motion.pose], landing_step, clanks: [] }
  for step in 1..=most_steps {
    motion.advance(step_seconds)
    hit_boards(edit motion, body, not flight.clanks.is_empty())
    is_clear = hit_stakes(edit motion, body, stakes, step, edit flight.clanks)

    // A shoe that's jammed on a stake gets no further, though the blows have changed its speed.
    if not is_clear { motion.pose = flight.rest() }
    flight.poses.push(motion.pose)

    if step == landing_step { land(edit motion, pitch.ground.carry * release.liveliness) }
    if step >= landing_step and not slide(edit motion, body, pitch) { break }
  }

  flight
}

fn land(edit motion: Motion, carry: F64) {
  motion.velocity = motion.velocity * carry
  motion.spin *= carry
}

// Returns false once the ground would stop the shoe within a step or two.
fn slide(edit motion: Motion, body: Body, pitch: Pitch) -> Bool {
  slowing = pitch.ground.drag * step_seconds
  motion.velocity.y += pitch.slope * step_seconds
  motion.skid(body, slowing)
  motion.energy(body) > 4.0 * slowing * slowing
}

// Moving clear of one contact can make another, as when a post is wedged between the tips. So this
// goes round until there are none. Between walls that are nearly parallel, as in a funnel, that
// could take hundreds of rounds, so it returns false if the shoe is still sunk after a few.
fn hit_stakes(
  edit motion: Motion,
  body: Body,
  stakes: [Stake],
  step: Int,
  edit clanks: List<Clank>,
) -> Bool {
  claim if result { not is_sunk(motion.pose, body, stakes) }

  for _ in 0..12 {
    var is_clear = true
    for i, stake in stakes {
      invariant if is_clear {
        every earlier in stakes[..i] { stake_contact(motion.pose, body, earlier) is none }
      }

      (contact, link) = stake_contact(motion.pose, body, stake) else continue
      is_clear = false
      push = contact.normal.rotate(direction(-motion.pose.angle))
      speed = motion.rebound(body, contact, stake_bounce)
      if speed > faintest_clank {
        clanks.push(Clank { step, stake, place: contact.place, link, push, speed })
      }
    }

    if is_clear { return true }
  }

  not is_sunk(motion.pose, body, stakes)
}

fn is_sunk(pose: Pose, body: Body, stakes: [Stake]) -> Bool {
  stakes.any(stake => {
    stake_contact(pose, body, stake) is some((contact, _)) and contact.depth > deepest_overlap
  })
}

// The deepest overlap between the shoe and the stake, and the link that it's on.
fn stake_contact(pose: Pose, body: Body, stake: Stake) -> (Contact, Int)? {
  if (stake.place - pose.place).length() > body.reach + stake.radius { return none }

  nearest = body.nearest_to(pose.to_shoe(stake.place))
  depth = stake.radius + half_width - nearest.distance
  if depth < 1e-4 { return none }

  normal = try (pose.to_pit(nearest.place) - stake.place).normalize()
  (Contact { place: stake.place + normal * stake.radius, normal, depth }, nearest.link)
}

// Only a stake can send a shoe back as far as the front board, so that one is left out until then.
fn hit_boards(edit motion: Motion, body: Body, has_struck: Bool) {
  hit_board(edit motion, body, Vector { x: 1.0, y: 0.0 }, back_board)
  hit_board(edit motion, body, Vector { x: 0.0, y: motion.pose.place.y.sign() }, side_board)
  if has_struck {
    hit_board(edit motion, body, Vector { x: -1.0, y: 0.0 }, -front_board)
  }
}

// The board stands `distance` from the origin, in the direction `outward`.
fn hit_board(edit motion: Motion, body: Body, outward: Vector, distance: F64) {
  if motion.pose.place.dot(outward) + body.reach < distance { return }

  for joint in body.joints {
    place = motion.pose.to_pit(joint)
    depth = place.dot(outward) + half_width - distance
    if depth > 0.0 {
      _ = motion.rebound(body, Contact { place, normal: -outward, depth }, board_bounce)
    }
  }
}
