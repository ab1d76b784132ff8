import ./geometry { Vector }
import ./patterns { Pattern }
import ./throw { Aim, Throw }

// Lays a farrier's shoe open to the far end, with the middle of its toe at (x, y).
fn lie_with_toe_at(pitch: Pitch, x: F64, y: F64) -> Lie {
  shoe = Pattern.farrier.shoe()
  body = Body(shoe.joints)
  lie_of(shoe, body, pitch, Pose { place: Vector { x: x - body.balance.y, y }, angle: pi / 2.0 })
}

test "a shoe that isn't a ringer is measured from its edge to the stake's" {
  expect lie_with_toe_at(:backyard, -2.0, 0.0) == :ringer
  expect lie_with_toe_at(:backyard, 3.0, 0.0) == :away(22)
  expect lie_with_toe_at(:post, 3.0, 0.0) == :away(12)
}

test "either twin can be rung, and a miss is measured to the nearer" {
  expect lie_with_toe_at(:twins, -2.0, each(-2.1, 2.1)) == :ringer
  expect lie_with_toe_at(:twins, 3.0, each(-2.1, 2.1)) == :away(22)
}

test "ringing the gatekeeper's black stake is no ringer" {
  expect lie_with_toe_at(:gate, -7.0, 4.0) is :away(_)
}

fn fates_of(pattern: Pattern, pitch: Pitch, aim: Aim) -> List<Fate> {
  List.filled_by(
    60,
    luck => pitch_shoe(pattern.shoe(), pitch, Throw { aim, luck }.release(1.0)).fate,
  )
}

test "hooks catch, where a shoe with none never does" {
  aim = Aim { distance: 462, turn: 765, line: -2 }
  expect fates_of(:crab, :backyard, aim).has(:hooked)
  expect not fates_of(:lyre, :backyard, aim).has(:hooked)
}

test "a shoe can spin round the stake and stay, or fly free" {
  fates = fates_of(:lyre, :hill, Aim { distance: 462, turn: 435, line: -2 })
  expect fates.has(:spun) and fates.has(:flew_free)
}

test "a post never gets through a neck that's narrower than it is" (aim: Aim) {
  expect not fates_of(:lyre, :post, aim).any(fate => fate.is_ringer)
}

test "a shoe that goes in backward clangs off, and one that goes wide touches nothing" {
  backward = Release { landing: Aim { distance: 478, turn: 270 }.target() }
  wide = Release { landing: Aim { line: 16 }.target() }
  expect pitch_shoe(Pattern.league.shoe(), :clay, backward).fate == :glanced
  expect pitch_shoe(Pattern.league.shoe(), :clay, wide).fate == :missed
}

test "the story agrees with the ruling" (pattern: Pattern, pitch: Pitch, throw: Throw) {
  shot = pitch_shoe(pattern.shoe(), pitch, throw.release(1.0))
  expect shot.fate.is_ringer == (shot.lie == :ringer)
}
