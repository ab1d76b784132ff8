import ./bar { Bar }
import ./geometry { Vector }
import ./patterns { Pattern }
import ./ringer
import ./rival { Rival }
import ./shapes { deep_hooks, s_for_clay, s_for_sand, stamped }

fn ringers_in_100(shoe: Shoe, pitch: Pitch, aim: Aim) -> Int {
  volley(shoe, pitch, aim, 100, first_luck: 5000).count(shot => shot.lie == :ringer)
}

test "the coach finds a far better throw than the usual one, where that's poor" {
  crab = Pattern.crab.shoe()
  expect ringers_in_100(crab, :twins, Aim {}) < 15
  expect ringers_in_100(crab, :twins, best_aim(crab, :twins)) > 45
}

test "the coach turns a shoe that was bent upside down by another half turn" {
  flipped = Bar.symmetric(Pattern.league.bar().left.map(bend => -bend))
  shoe = Shoe.forge(flipped) catch _ { panic("it's legal") }
  expect open_turn(Pattern.league.shoe()) == 450 and open_turn(shoe) % 360 == 270
  expect ringers_in_100(shoe, :clay, best_aim(shoe, :clay)) > 60
}

test "every aim that's entered gets into the first round" {
  var search = Search(each(Pattern.lyre.shoe(), stamped(s_for_clay)), :post)
  for _ in 0..search.entrants.size {
    expect search.round == 0
    _ = search.step()
  }

  expect search.round == 1
}

test "the coach finds a good throw for an S" {
  (text, pitch, least) = each((s_for_clay, Pitch.clay, 65), (s_for_sand, Pitch.backyard, 35))
  shoe = stamped(text)
  expect ringers_in_100(shoe, pitch, best_aim(shoe, pitch)) >= least
}

// The most degrees between two turns that are tried, going all the way round.
fn widest_gap(aims: [Aim]) -> Int {
  angles = aims.map(aim => aim.turn % 360).sorted()
  var widest = angles[0] + 360 - angles[angles.size - 1]
  for i in 1..angles.size { widest = max(widest, angles[i] - angles[i - 1]) }
  widest
}

fn usual_aims(shoe: Shoe) -> List<Aim> {
  List.filled_by(84, i => Aim {
    distance: [470, 463, 477][i % 3],
    turn: open_turn(shoe) + [-25, 0, -50, 25][i / 3 % 4],
    line: [0, -2, 2, -4, 4, -6, 6][i / 12],
  })
}

test "a shoe is tried all the way round exactly if it crosses the line between its tips" (
  seed: Int,
) {
  shoe = shapes.any_shoe(seed)
  aims = Search(shoe, :clay).entrants.map(entrant => entrant.aim)
  if shapes.crosses_by_angles(shoe) {
    expect widest_gap(aims) <= 20 and aims.all(aim => aim.turn % turn_step == 0)
  } else {
    expect aims == usual_aims(shoe)
  }
}

test "the coach throws a shoe with deep hooks open side first" {
  shoe = stamped(deep_hooks)
  aim = best_aim(shoe, :backyard)
  expect 360 <= aim.turn <= 540
  expect volley(shoe, :backyard, aim, 1000, 1000).count(shot => shot.lie == :ringer) >= 100
}

// The way out between the tips, found by asking the judge which side of their line is inside.
fn way_out(shoe: Shoe) -> Vector? {
  (left, right) = (shoe.joints[0].in_inches(), shoe.joints[30].in_inches())
  across = (try (right - left).normalize()).perpendicular()
  outside = [across, -across].filter(side => {
    not ringer.surrounds(shoe, geometry.nearest_point(left.mix(right, 0.5) + side * 0.005))
  })

  if outside.size == 1 { outside[0] } else { none }
}

test "however deep its hooks, a shoe is tried with its open side toward the stake" (seed: Int) {
  shoe = each(shapes.any_hooks(seed), shapes.any_shoe(seed))
  opening = way_out(shoe) else return

  // The degrees by which each aim lands the opening away from straight ahead.
  misses = Search(shoe, :clay).entrants.map(entrant => {
    landed = opening.rotate(body.direction(entrant.aim.target().angle))
    landed.y.atan2(landed.x).to_degrees().abs()
  })

  expect misses.any(degrees => degrees < 40.0)
  expect shoe.crosses_tip_line() or misses.all(degrees => degrees < 115.0)
}

test "the patterns and the rivals' shoes are tried at their known turns" {
  bar = each(Pattern.all.map(pattern => pattern.bar()) + Rival.all.filter_map(rival => rival.bar()))
  known = if bar == Pattern.crook.bar() { [445, 470, 420, 495] } else { [425, 450, 400, 475] }
  expect turns_to_try(shapes.forged(bar)) == known
}
