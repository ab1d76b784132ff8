import test_tabs { BrowserTab, css, wait }
import ../helpers { open_rack, open_three, put_on_anvil, remove_shoe, wait_for_figures }
import ../rules/patterns { Pattern }

with test_tabs

// A row's figures, from the Backyard's to the overall one. `kind` is "figure" or "best".
fn in_row(tab: BrowserTab, row: Int, kind: Str) -> Text {
  tab.texts(css(".shoes tr:nth-child({row}) .{kind}")).join(" ")
}

test "the rack shows the forge's figures, and marks the best of each among the shoes that hang" {
  set_time_limit(120s)
  tab = open_three()

  // Nothing is called the best before the others are known. Leaving only holds the work up.
  wait(1s)
  expect tab.count(css(".figure")) > 0 and tab.count(css(".best")) == 0
  for room in ["Practice", "Rack"] { tab.click(room) }
  wait_for_figures(tab)
  expect tab.texts(css(".shoes th"))[2..]
    == ["Backyard", "Blue Clay", "The Twins", "Fence Post", "Hardpan Hill", "Gatekeeper", "Overall"]
  expect [1, 2, 3].map(row => in_row(tab, row, "figure"))
    == ["58 69 64 23 56 58 55%", "87 81 74 68 64 73 75%", "78 79 61 17 79 42 59%"]
  expect [1, 2, 3].map(row => in_row(tab, row, "best")) == ["", "87 81 74 68 73 75%", "79"]
  expect tab.count(css(".shoes tr:nth-child(3) td:nth-child(7) .best")) == 1

  remove_shoe(tab, "Wide")
  expect [1, 2].map(row => in_row(tab, row, "best")) == ["64 23 58", "78 79 79 59%"]
}

test "shoes that tie for the best are all marked" {
  set_time_limit(120s)

  // Neither of these can get onto the fence post.
  pinched = Bar.symmetric([4, 10, 13, 15, 15, 13, 10, 8, 7, 6, 5, 4, 4, 3, 2])
  tab = open_rack([
    Hung { name: "Harp", bar: Pattern.lyre.bar() },
    Hung { name: "Pinched", bar: pinched },
  ])
  wait_for_figures(tab)
  expect tab.texts(css(".shoes td:nth-child(6) .best")) == ["0", "0"]
}

test "the shoe on the anvil gets its figures, and the coach's aims, ahead of its turn" {
  tab = open_three()
  put_on_anvil(tab, "Hook")
  wait(2s)
  expect in_row(tab, 3, "figure") == "78 79 61 17 79 42 59%" and in_row(tab, 2, "figure") == ""
  expect tab.is_enabled("Use the coach's aims for Hook")
}
