import ./bar { Bar }
import ./patterns { Pattern }
import ./stamp

fn ringers_in_100(shoe: Shoe, pitch: Pitch, aim: Aim) -> Int {
  volley(shoe, pitch, aim, 100, first_luck: 5000).count(shot => shot.lie == :ringer)
}

test "the coach finds a far better throw than the usual one, where that's poor" {
  crab = Pattern.crab.shoe()
  expect ringers_in_100(crab, :twins, Aim {}) < 15
  expect ringers_in_100(crab, :twins, best_aim(crab, :twins)) > 45
}

test "the coach turns a shoe that was bent upside down by another half turn" {
  flipped = Bar.symmetric(Pattern.league.bar().left.map(bend => -bend))
  shoe = Shoe.forge(flipped) catch _ { panic("it's legal") }
  expect open_turn(Pattern.league.shoe()) == 450 and open_turn(shoe) % 360 == 270
  expect ringers_in_100(shoe, :clay, best_aim(shoe, :clay)) > 60
}

test "every aim that's entered gets into the first round" {
  expect Search(Pattern.lyre.shoe(), :post).entrants.size == rounds[0].entrants
}

pub const s_for_clay = "282828283c3d40383739423936303c282828280e0d091315120712161e0e"
pub const s_for_sand = "28282828433639464132414345313628282828131d1b101420141311211d"

fn stamped(text: Str) -> Shoe { stamp.read_shoe(text) else panic("it's legal") }

test "the coach finds a good throw for an S" {
  (text, pitch, least) = each((s_for_clay, Pitch.clay, 65), (s_for_sand, Pitch.backyard, 35))
  shoe = stamped(text)
  expect ringers_in_100(shoe, pitch, best_aim(shoe, pitch)) >= least
}
