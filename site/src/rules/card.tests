const all_ringers: List<Lie> = [:ringer, :ringer, :ringer, :ringer]
const player_by_four: List<Lie> = [:ringer, :away(30), :away(5), :away(70)]
const rival_by_one: List<Lie> = [:ringer, :away(10), :away(20), :ringer]

fn card_of(innings: [List<Lie>]) -> Card { Card { lies: innings.flat_map(lies => lies) } }

test "totals leave out an inning that isn't finished" {
  card = card_of([player_by_four, rival_by_one, [:ringer, :away(90), :ringer]])
  expect card.total(:player) == 4 and card.total(:rival) == 1
}

test "the leader wins after six innings, and not before" {
  expect card_of(List.filled(5, player_by_four)).winner() is none
  expect card_of(List.filled(5, rival_by_one) + [player_by_four]).winner() == some(Side.rival)
}

test "a tie goes on to extra innings, back on the first pitch" {
  tied = List.filled(6, all_ringers)
  expect card_of(tied).winner() is none and card_of(tied + [all_ringers]).winner() is none
  expect card_of(tied + [all_ringers, player_by_four]).winner() == some(Side.player)
  expect pitch_of(5) == :gate and pitch_of(6) == :backyard
}

test "an empty card has no points and no winner, and nor does a lead in mid-inning win" {
  expect card_of([]).total(:player) == 0 and card_of([]).winner() is none
  expect card_of(List.filled(6, all_ringers) + [[:ringer, :away(90), :ringer]]).winner() is none
}
