import math { pi, tau }
import random
import ./bar { Bar }
import ./patterns { Pattern }
import ./ringer
import ./shapes { any_funnel, any_shoe, forged }
import ./shoe { Shoe }
import ./throw { Aim, Throw }

fn body_of(pattern: Pattern) -> Body { Body(pattern.shoe().joints) }

fn release_at(x: F64, y: F64, turns: F64) -> Release {
  Release { landing: Pose { place: Vector { x, y }, angle: turns * tau } }
}

test "a shoe with a clear path lands where it was sent, turned as far as it was turned" {
  flight = fly(body_of(:league), :clay, release_at(-20.0, 8.0, 1.25))
  landing = flight.poses[flight.landing_step]
  expect (landing.place - Vector { x: -20.0, y: 8.0 }).length() < 1e-9
  expect landing.angle.is_near(2.5 * pi, 1e-9) and flight.clanks.is_empty()
}

fn skid_on(pitch: Pitch) -> Vector {
  fly(body_of(:league), pitch, release_at(-40.0, -9.0, 0.0)).rest().place
    - Vector { x: -40.0, y: -9.0 }
}

test "a skid is as long as speed squared over twice the drag" {
  // A shoe arrives at 150 inches a second. Sand leaves it 105 of that, and clay 90.
  expect skid_on(:backyard).x.is_near(105.0 * 105.0 / 280.0, 0.2)
  expect skid_on(:clay).x.is_near(90.0 * 90.0 / 380.0, 0.2)
}

test "only the hill pulls a shoe aside" {
  expect skid_on(:backyard).y.abs() < 1e-6 and skid_on(:hill).y > 3.0
}

test "a bar balances at the middle of its weight" {
  square = Body(Bar.symmetric([0, 0, 30, 30, 30, 0, 0, 0, 0, 0, 0, 0, 0, 0, 0]).joints())

  // The middles of an arm's links are 0, 0, 0.15 and 0.56 up, and then eleven more average 4.12.
  expect square.balance.x.is_near(0.0, 1e-9) and square.balance.y.is_near(-46.03 / 15.0, 1e-9)

  // The straight arm's middles average 4.5 to the right, and the upright one's add up to 11.59
  // left.
  upright: bar.Arm = [30, 30, 30, 0, 0, 0, 0, 0, 0, 0, 0, 0, 0, 0, 0]
  lopsided = Body(Bar { left: upright, right: List.filled(15, 0) }.joints())
  expect lopsided.balance.x.is_near((15.0 * 4.5 - 11.59) / 30.0, 1e-9)
}

test "a blow in line with the balance point bounces straight back, and one off it spins the shoe" {
  body = body_of(:league)
  moving = Motion {
    pose: release_at(0.0, 0.0, 0.0).landing,
    velocity: Vector { x: 10.0, y: 0.0 },
    spin: 0.0,
  }

  ahead = Contact {
    place: Vector { x: 3.0, y: 0.0 },
    normal: Vector { x: -1.0, y: 0.0 },
    depth: 0.0,
  }

  var square = copy moving, glancing = copy moving
  expect square.rebound(body, ahead, 0.5) == 10.0
  expect square.velocity.x == -5.0 and square.spin == 0.0
  _ = glancing.rebound(body, Contact { ..ahead, place: Vector { x: 3.0, y: 2.0 } }, 0.5)
  expect glancing.spin > 1.0 and glancing.energy(body) < moving.energy(body)
}

test "a shoe that hits the post backward, on the fly, bounces as far as the front board" {
  flight = fly(body_of(:moon), :post, Release { ..release_at(24.0, 0.0, 0.8), liveliness: 1.2 })
  nearest = body_of(:moon).joints.map(joint => flight.rest().to_pit(joint).x).min() else 0.0
  expect front_board < nearest < front_board + 3.0
}

type Along = Int where -34 <= it <= 26
type Across = Int where -40 <= it <= 40
type Turn = Int where 0 <= it <= 100
type Tweak = Int where -12 <= it <= 12

// A pattern with some of its bends changed, if that's still a legal shoe.
fn tweaked(pattern: Pattern, tweaks: [Tweak]) -> Shoe? {
  var bar = pattern.bar()
  for i, tweak in tweaks {
    edit arm = if i % 2 == 0 { bar.left } else { bar.right }
    joint = 14 - i / 2 % 15
    arm[joint] = (arm[joint] + tweak).clamp(-40, 40)
  }

  Shoe.forge(bar) catch _ { return none }
}

test "any shoe comes to rest inside the boards, and never sinks into a stake" (
  pattern: Pattern,
  tweaks: List<Tweak>,
  pitch: Pitch,
  along: Along,
  across: Across,
  turn: Turn,
  liveliness: Tweak,
) {
  body = Body((tweaked(pattern, tweaks) else return).joints)
  release = release_at(F64(along), F64(across) / 3.0, F64(turn) / 37.0)
  expect_sound_flight(body, pitch, Release { ..release, liveliness: 1.0 + F64(liveliness) / 50.0 })
}

// The shoe comes to rest inside the boards, and is never a fiftieth of an inch into a stake.
fn expect_sound_flight(body: Body, pitch: Pitch, release: Release) {
  flight = fly(body, pitch, release)
  expect flight.poses.size < most_steps

  for place in body.joints.map(joint => flight.rest().to_pit(joint)) {
    expect front_board < place.x < back_board and place.y.abs() < side_board
  }

  for stake in pitch.stakes() {
    for pose in flight.poses {
      expect body.nearest_to(pose.to_shoe(stake.place)).distance > stake.radius + half_width - 0.02
    }
  }
}

test "a shoe of any legal shape flies soundly, in the least steady hand" (seed: Int, throw: Throw) {
  body = Body(any_shoe(seed).joints)
  for pitch in Pitch.all { expect_sound_flight(body, pitch, throw.release(1.5)) }
}

// Sends the opening nearly straight at the stake, so that the two meet at about full speed. With
// only a quarter turn, it's hardly spinning.
fn release_onto(stake: Stake, edit rng: random.Rng) -> Release {
  (along, across, turns) = (rng.float() * 12.0, rng.float() - 0.5, (rng.float() - 0.5) / 20.0)
  release_at(stake.place.x + along, stake.place.y + across, 0.25 + turns)
}

test "a funnel flies soundly when it's thrown straight onto each stake" (seed: Int) {
  body = Body(any_funnel(seed).joints)
  var rng = random.new(seed)
  for pitch in Pitch.all {
    for stake in pitch.stakes() {
      expect_sound_flight(body, pitch, release_onto(stake, edit rng))
    }
  }
}

test "a neck that jams on a stake stops there" {
  // Each of these once sank about a tenth of an inch.
  (arm, pitch, aim, luck) = each(
    (
      [10, 0, 0, 0, 40, 40, 40, 16, 0, 0, -40, -40, -3, 0, 0],
      Pitch.gate,
      Aim { distance: 488, turn: 440, line: -1 },
      330,
    ),
    (
      [10, 0, 0, 40, 40, 38, 0, 0, -40, -8, 0, 0, 0, 0, 0],
      Pitch.post,
      Aim { distance: 480, turn: 450, line: -1 },
      183,
    ),
    (
      [8, 8, 8, 8, 8, 18, 18, 18, 18, 18, 18, 35, 35, 35, 35],
      Pitch.backyard,
      Aim { distance: 481, turn: 485, line: -3 },
      0,
    ),
  )

  body = Body(forged(Bar.symmetric(arm.map(bend => bar.Bend(bend)))).joints)
  expect_sound_flight(body, pitch, Throw { aim, luck }.release(1.0))
}

// The joint at which a funnel's right wall is nearest its left, if that's `width` mils away, give
// or take 25, and there's room for a post behind it.
fn neck_of(shoe: Shoe, width: Int) -> geometry.Point? {
  neck = try shoe.joints[20..].min_by(joint => joint.x)
  if (2 * neck.x - 600 - width).abs() <= 25 and neck.y < -3000 { neck } else { none }
}

// How many of 100 throws get the stake past a neck of this width, over five funnels that have one.
fn passes_through(width: Int, pitch: Pitch) -> Int {
  stake = pitch.stakes()[0]
  var rng = random.new(width), funnels = 0, passes = 0
  while funnels < 5 {
    shoe = any_funnel(rng.below(1_000_000))
    neck = neck_of(shoe, width) else continue
    body = Body(shoe.joints)
    funnels += 1
    for _ in 0..20 {
      poses = fly(body, pitch, release_onto(stake, edit rng)).poses
      places = poses.map(pose => geometry.nearest_point(pose.to_shoe(stake.place) + body.balance))
      if places.any(place => place.y > neck.y and ringer.surrounds(shoe, place)) { passes += 1 }
    }
  }

  passes
}

test "a stake gets through a neck that's a tenth of an inch wider than it, and not one narrower" {
  (pitch, stake_width) = each((Pitch.backyard, 1000), (Pitch.post, 3000))
  expect passes_through(stake_width + 100, pitch) > 10
  expect passes_through(stake_width - 100, pitch) == 0
}

// The proof covers each step alone, so it would let a stake jump across the bar between two.
test "a stake never passes through the bar" (seed: Int) {
  shoe = any_shoe(seed)
  body = Body(shoe.joints)
  var rng = random.new(seed)
  for pitch in Pitch.all {
    // A long throw meets the stakes at full speed.
    aim = Aim { distance: 492, turn: 5 * rng.below(181), line: rng.between(-6, 6) }
    poses = fly(body, pitch, Throw { aim, luck: seed }.release(1.0)).poses
    for stake in pitch.stakes() {
      path = poses.map(pose => geometry.nearest_point(pose.to_shoe(stake.place) + body.balance))
      for step in 1..path.size {
        for link in 0..30 {
          (start, end) = (shoe.joints[link], shoe.joints[link + 1])
          expect not geometry.segments_meet(path[step - 1], path[step], start, end)
        }
      }
    }
  }
}
