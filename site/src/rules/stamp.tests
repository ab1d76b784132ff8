test "any bar reads back from its stamp" (left: [Bend; 15], right: [Bend; 15]) {
  bar = Bar { left: left[..], right: right[..] }
  expect read(write(bar)) == some(bar)
}

test "a stamp that's cut short, too long or too sharply bent isn't read" {
  expect read("28".repeat(30)) is not none
  expect read(
    each(
      "",
      "horse",
      "28".repeat(29),
      "28".repeat(31),
      "51" + "28".repeat(29),
      "ff" + "28".repeat(30),
    )
  ) is none
}
