test "an inning is called with what canceled, who scored and why" {
  expect call(Inning { player: [:ringer, :away(3)], rival: [:away(9), :away(70)] }, "Marge")
    == "You score 4 for a ringer and the closest shoe."
  expect call(Inning { player: [:ringer, :away(3)], rival: [:ringer, :ringer] }, "Marge")
    == "A ringer each cancels. Marge scores 3 for a ringer."
  expect call(Inning { player: [:ringer, :ringer], rival: [:ringer, :ringer] }, "Marge")
    == "Two ringers each cancel. Nobody scores."
  expect call(Inning { player: [:away(1), :away(3)], rival: [:away(9), :away(70)] }, "Marge")
    == "You score 2 for the two closest shoes."
}
