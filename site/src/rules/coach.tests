import ./bar { Bar }
import ./patterns { Pattern }

fn ringers_in_100(shoe: Shoe, pitch: Pitch, aim: Aim) -> Int {
  volley(shoe, pitch, aim, 100, first_luck: 5000).count(shot => shot.lie == :ringer)
}

test "the coach finds a far better throw than the usual one, where that's poor" {
  crab = Pattern.crab.shoe()
  expect ringers_in_100(crab, :twins, Aim {}) < 15
  expect ringers_in_100(crab, :twins, best_aim(crab, :twins)) > 45
}

test "the coach turns a shoe that was bent upside down by another half turn" {
  flipped = Bar.symmetric(Pattern.league.bar().left.map(bend => -bend))
  shoe = Shoe.forge(flipped) catch _ { panic("it's legal") }
  expect open_turn(Pattern.league.shoe()) == 450 and open_turn(shoe) % 360 == 270
  expect ringers_in_100(shoe, :clay, best_aim(shoe, :clay)) > 60
}

test "every aim that's entered gets into the first round" {
  expect Search(Pattern.lyre.shoe(), :post).entrants.size == rounds[0].entrants
}
