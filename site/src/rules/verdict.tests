import random
import ./geometry { Vector }
import ./patterns { Pattern }
import ./shapes { any_shoe, deep_hooks, stamped }
import ./throw { Aim, Throw }

// Lays a farrier's shoe open to the far end, with the middle of its toe at (x, y).
fn lie_with_toe_at(pitch: Pitch, x: F64, y: F64) -> Lie {
  shoe = Pattern.farrier.shoe()
  judge = Judge(shoe)
  judge.lie_of(pitch, Pose { place: Vector { x: x - judge.body.balance.y, y }, angle: pi / 2.0 })
}

test "a shoe that isn't a ringer is measured from its edge to the stake's" {
  expect lie_with_toe_at(:backyard, -2.0, 0.0) == :ringer
  expect lie_with_toe_at(:backyard, 3.0, 0.0) == :away(22)
  expect lie_with_toe_at(:post, 3.0, 0.0) == :away(12)
}

test "either twin can be rung, and a miss is measured to the nearer" {
  expect lie_with_toe_at(:twins, -2.0, each(-2.1, 2.1)) == :ringer
  expect lie_with_toe_at(:twins, 3.0, each(-2.1, 2.1)) == :away(22)
}

test "ringing the gatekeeper's black stake is no ringer" {
  expect lie_with_toe_at(:gate, -7.0, 4.0) is :away(_)
}

test "the line between the tips has to clear each stake at its own thickness" {
  // The farrier's tips are 7.23 inches ahead of its toe.
  (pitch, radius) = each((Pitch.backyard, 0.5), (Pitch.post, 1.5))
  expect lie_with_toe_at(pitch, -7.22 + radius, 0.0) == :ringer
  expect lie_with_toe_at(pitch, -7.24 + radius, 0.0) is :away(_)
}

// The stakes that count, as (x, y, radius). They're written out again so that a slip in either
// shows.
fn counting_stakes(pitch: Pitch) -> List<(F64, F64, F64)> {
  match pitch {
    :twins => [(0.0, -2.1, 0.5), (0.0, 2.1, 0.5)]
    :post => [(0.0, 0.0, 1.5)]
    else => [(0.0, 0.0, 0.5)]
  }
}

// The joints as they lie in the pit, measured from (x, y).
fn laid_out(shoe: Shoe, rest: Pose, x: F64, y: F64) -> List<Vector> {
  joints = shoe.joints.map(joint => Vector { x: F64(joint.x), y: F64(joint.y) } / 1000.0)
  var balance = (joints[0] + joints[30]) / 60.0
  for joint in joints[1..30] { balance += joint / 30.0 }

  (cos, sin) = (rest.angle.cos(), rest.angle.sin())
  joints.map(joint => {
    arm = joint - balance
    rest.place + Vector { x: arm.x * cos - arm.y * sin - x, y: arm.x * sin + arm.y * cos - y }
  })
}

// How far the segment passes from the origin.
fn passes_at(a: Vector, b: Vector) -> F64 {
  is_beside = a.dot(b - a) < 0.0 < b.dot(b - a)
  if is_beside { a.cross(b).abs() / (b - a).length() } else { min(a.length(), b.length()) }
}

fn winds_round_origin(joints: [Vector]) -> Bool {
  turns = List.filled_by(31, i => {
    joints[i].cross(joints[(i + 1) % 31]).atan2(joints[i].dot(joints[(i + 1) % 31]))
  })

  turns.sum().abs() > pi
}

// Judges a shoe where it lies, in floats and by angles. The real judge rounds to a mil, so this
// gives none for a shoe that's within a few mils of another ruling.
fn lie_by_eye(shoe: Shoe, pitch: Pitch, rest: Pose) -> Lie? {
  var tenths = F64.infinity()
  for (x, y, radius) in counting_stakes(pitch) {
    joints = laid_out(shoe, rest, x, y)
    nearest = List.filled_by(30, i => passes_at(joints[i], joints[i + 1])).min() else 0.0
    clearance = passes_at(joints[0], joints[30]) - radius
    if nearest < 0.002 or clearance.abs() < 0.002 { return none }

    if winds_round_origin(joints) and clearance > 0.0 { return :ringer }
    tenths = min(tenths, (nearest - 0.3 - radius) * 10.0)
  }

  if (tenths - tenths.floor()).is_near(0.5, 1e-6) { return none }
  :away(tenths.round().to_int_clamped(low: 0))
}

test "a shoe of any shape, wherever it lies, is judged as it would be by eye" (
  seed: Int,
  pitch: Pitch,
) {
  shoe = any_shoe(seed)
  var rng = random.new(seed)
  for reach in [1.0, 2.0, 3.0, 4.0, 6.0, 12.0] {
    place = Vector { x: rng.float() * 2.0 - 1.0, y: rng.float() * 2.0 - 1.0 } * reach
    rest = Pose { place, angle: rng.float() * 20.0 }
    if lie_by_eye(shoe, pitch, rest) is some(lie) { expect Judge(shoe).lie_of(pitch, rest) == lie }
  }
}

test "a throw is judged where it comes to rest" (pattern: Pattern, pitch: Pitch, throw: Throw) {
  shot = pitch_shoe(pattern.shoe(), pitch, throw.release(1.0))
  if lie_by_eye(pattern.shoe(), pitch, shot.flight.poses[shot.flight.poses.size - 1]) is some(lie) {
    expect shot.lie == lie
  }
}

fn fates_of(pattern: Pattern, pitch: Pitch, aim: Aim) -> List<Fate> {
  List.filled_by(
    60,
    luck => pitch_shoe(pattern.shoe(), pitch, Throw { aim, luck }.release(1.0)).fate,
  )
}

test "hooks catch, where a shoe with none never does" {
  aim = Aim { distance: 462, turn: 765, line: -2 }
  expect fates_of(:crab, :backyard, aim).has(:hooked)
  expect not fates_of(:lyre, :backyard, aim).has(:hooked)
}

test "a shoe can spin round the stake and stay, or fly free" {
  fates = fates_of(:lyre, :hill, Aim { distance: 462, turn: 435, line: -2 })
  expect fates.has(:spun) and fates.has(:flew_free)
}

test "a post never gets through a neck that's narrower than it is" (aim: Aim) {
  expect not fates_of(:lyre, :post, aim).any(fate => fate.is_ringer)
}

test "a shoe that goes in backward clangs off, and one that goes wide touches nothing" {
  backward = Release { landing: Aim { distance: 478, turn: 270 }.target() }
  wide = Release { landing: Aim { line: 16 }.target() }
  expect pitch_shoe(Pattern.league.shoe(), :clay, backward).fate == :glanced
  expect pitch_shoe(Pattern.league.shoe(), :clay, wide).fate == :missed
}

test "the story agrees with the ruling" (pattern: Pattern, pitch: Pitch, throw: Throw) {
  shot = pitch_shoe(pattern.shoe(), pitch, throw.release(1.0))
  expect shot.fate.is_ringer == (shot.lie == :ringer)
}

test "a shoe that gets round a stake and comes off flew free, though nothing struck it from inside" {
  (pattern, pitch, aim, luck, tenths) = each(
    (Pattern.lyre, Pitch.twins, Aim {}, 1733, 44),
    (Pattern.crab, Pitch.backyard, Aim { distance: 477, turn: 475, line: -4 }, 1972, 12),
  )

  shot = pitch_shoe(pattern.shoe(), pitch, Throw { aim, luck }.release(1.0))
  expect shot.fate == :flew_free and shot.lie == :away(tenths)
}

test "one that never gets round still clangs off" {
  (pattern, pitch, aim, luck) = each(
    (Pattern.lyre, Pitch.twins, Aim {}, 1002),
    (Pattern.crab, Pitch.backyard, Aim { distance: 477, turn: 475, line: -4 }, 1000),
  )

  expect pitch_shoe(pattern.shoe(), pitch, Throw { aim, luck }.release(1.0)).fate == :glanced
}

test "a thousand throws of the lyre at the twins end in the known ways" {
  lyre = Pattern.lyre.shoe()
  fates = List.filled_by(
    1000,
    i => pitch_shoe(lyre, :twins, Throw { aim: Aim {}, luck: 1000 + i }.release(1.0)).fate,
  )
  expect fates.count(fate => fate.is_ringer) == 329
  expect [Fate.on_the_line, Fate.flew_free, Fate.glanced].map(
    kind => fates.count(fate => fate == kind)
  ) == [18, 225, 428]
}

// How many throws had each fate, in the order of `Fate.all`.
fn a_thousand_fates(shoe: Shoe, pitch: Pitch, aim: Aim) -> List<Int> {
  fates = List.filled_by(
    1000,
    i => pitch_shoe(shoe, pitch, Throw { aim, luck: 1000 + i }.release(1.0)).fate,
  )
  Fate.all.map(kind => fates.count(fate => fate == kind))
}

test "so do the league shoe's, with each kind of ringer told apart" {
  league = Pattern.league.shoe()
  expect a_thousand_fates(league, :backyard, Aim {}) == [361, 110, 49, 32, 168, 280, 0]
  expect a_thousand_fates(league, :gate, Aim {}) == [341, 54, 30, 21, 66, 488, 0]
}

// This is one of README.md's limits.
test "a ringer by the shoe with deep hooks is never called hooked" {
  aim = Aim { distance: 463, turn: 450, line: -2 }
  expect a_thousand_fates(stamped(deep_hooks), :backyard, aim)[..3] == [138, 0, 31]
}

// Whether the shoe is round a stake that counts in any of these poses, or none if that's too close
// to call.
fn is_round_by_eye(shoe: Shoe, pitch: Pitch, poses: [Pose]) -> Bool? {
  var is_close = false
  for pose in poses {
    for (x, y, _) in counting_stakes(pitch) {
      if (pose.place - Vector { x, y }).length() > 9.0 { continue }
      joints = laid_out(shoe, pose, x, y)
      if passes_at(joints[0], joints[30]) < 0.002 {
        is_close = true
      } else if winds_round_origin(joints) {
        return true
      }
    }
  }

  if is_close { none } else { false }
}

test "any throw flew free exactly if it was seen round a stake, and isn't at rest" (
  seed: Int,
  pitch: Pitch,
  throw: Throw,
) {
  shoe = if seed % 2 == 0 { any_shoe(seed) } else { shapes.any_funnel(seed) }
  shot = pitch_shoe(shoe, pitch, throw.release(1.0))
  got_round = is_round_by_eye(shoe, pitch, shot.flight.poses) else return
  ends_round = is_round_by_eye(shoe, pitch, [shot.flight.rest()]) else return
  expect (shot.fate == :flew_free) == (got_round and not ends_round)
}
