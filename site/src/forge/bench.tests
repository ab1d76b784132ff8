import test_tabs { BrowserTab, becomes_true, css, open_tab, wait }
import ../helpers { hang_pattern, opening, put_on_anvil, settings, slider_values, wait_for_figures }
import ../rules/coach
import ../rules/patterns { Pattern }
import ../rules/shapes { deep_hooks, s_for_clay, s_for_sand }
import ../rules/throw { Aim }

with test_tabs

fn wait_for_bench(tab: BrowserTab) {
  expect becomes_true(20s, () => tab.count(css(".overall b")) == 1)
}

// The ringers on each pitch and then the percentage, and how each of those has changed.
fn figures(tab: BrowserTab) -> Text {
  (tab.texts(css(".score b")) + tab.texts(css(".overall b"))).join(" ")
}

fn changes(tab: BrowserTab) -> Text {
  (tab.texts(css(".score .change")) + tab.texts(css(".overall .change"))).join(" ")
}

// The bench's figures, worked out in one go and without the page.
fn expected_ringers(pattern: Pattern) -> List<Int> {
  Pitch.all.map(pitch => {
    aim = coach.best_aim(pattern.shoe(), pitch)
    coach.volley(pattern.shoe(), pitch, aim, 100, 1000).count(shot => shot.lie == :ringer)
  })
}

test "the bench shows each pitch's ringers, their average, and the change from the last shoe" {
  set_time_limit(120s)
  (farrier, lyre) = (expected_ringers(:farrier), expected_ringers(:lyre))
  tab = open_tab("/")
  wait_for_bench(tab)
  expect tab.texts(css(".score b")) == farrier.map(ringers => "{ringers}")
  expect tab.texts(css(".overall")) == ["{(farrier.sum() + 3) / 6}%"]

  // The crab is given up before it has been tried, so the lyre is compared with the farrier.
  tab.click("Crab")
  expect tab.texts(css(".score b")) == []
  wait(500ms)
  tab.click("Lyre")
  wait_for_bench(tab)
  expect tab.texts(css(".score b")) == lyre.map(ringers => "{ringers}")
  fall = (farrier.sum() + 3) / 6 - (lyre.sum() + 3) / 6
  expect fall > 0 and tab.texts(css(".overall .change")) == ["−{fall}"]
  expect lyre[3] == 0 and tab.texts(css(".trial:nth-child(4) .change")) == ["−{farrier[3]}"]
}

test "leaving the forge only holds its figures up, and they're still compared with the last shoe's" {
  set_time_limit(120s)
  tab = open_tab("/")
  wait_for_bench(tab)
  tab.click("Half moon")
  wait_for_bench(tab)
  expect figures(tab) == "87 81 74 68 64 73 75%" and changes(tab) == "+29 +12 +10 +45 +8 +15 +20"

  for step in ["League", "Practice"] { tab.click(step) }
  wait(10s)
  tab.click("Forge")
  wait_for_bench(tab)
  expect figures(tab) == "63 69 66 29 54 60 57%" and changes(tab) == "−24 −12 −8 −39 −10 −13 −18"
}

test "a shoe is compared with the last that the forge tried, and not with one that the rack did" {
  set_time_limit(120s)
  tab = open_tab("/")
  hang_pattern(tab, "Half moon", "Wide")
  hang_pattern(tab, "Farrier", "Old")
  tab.click("League")
  wait_for_bench(tab)
  tab.click("Rack")
  wait_for_figures(tab)
  put_on_anvil(tab, "Wide")
  tab.click("Forge")
  wait_for_bench(tab)
  expect figures(tab) == "87 81 74 68 64 73 75%" and changes(tab) == "+24 +12 +8 +39 +10 +13 +18"
}

test "README.md's example runs as it's shown" {
  set_time_limit(120s)
  tab = open_tab("/")
  wait_for_bench(tab)
  expect opening(tab) == ["3.5 in"] and figures(tab) == "58 69 64 23 56 58 55%"
  tab.click("Half moon")
  wait_for_bench(tab)
  expect opening(tab) == ["5.8 in"] and figures(tab) == "87 81 74 68 64 73 75%"

  tab.click("The right tip")
  tab.press("left")
  wait_for_bench(tab)
  expect opening(tab) == ["5.4 in"]
  expect figures(tab) == "87 87 77 63 58 71 74%" and changes(tab) == "+6 +3 −5 −6 −2 −1"

  tab.click(css(".trial:nth-child(1)"))
  expect settings(tab) == ["38 ft 7 in", "1.25 turns", "2.0 in left"]
  wait(1s)
  tab.click("Throw")
  expect becomes_true(10s, () => tab.count(css(".report")) == 1)
  tab.click("Throw 100")
  expect 80 <= tab.count(css(".scattered.ringer")) <= 96
}

test "choosing a pitch takes its aim into practice" {
  set_time_limit(120s)
  tab = open_tab("/")
  wait_for_bench(tab)
  tab.click(css(".trial:nth-child(3)"))
  aim = coach.best_aim(Pattern.farrier.shoe(), :twins)
  expect aim != Aim {} and tab.texts(css("h2")) == ["The Twins"]
  expect slider_values(tab) == ["{aim.distance}", "{aim.turn}", "{aim.line}"]
}

test "the figures for the farrier's shoe, the crab and the crook are the known ones" {
  expect expected_ringers(:farrier) == [58, 69, 64, 23, 56, 58]
  expect expected_ringers(:crab) == [47, 48, 46, 3, 50, 45]
  expect expected_ringers(:crook) == [78, 79, 61, 17, 79, 42]
}

test "an S is rated fairly, at the aim that the coach gives in practice" {
  set_time_limit(120s)
  (stamp, row, least) = each((s_for_clay, 2, 65), (s_for_sand, 1, 35))
  trial = ".trial:nth-child({row})"
  tab = open_tab("/?shoe={stamp}")
  tab.click("Put it on the anvil")
  expect becomes_true(20s, () => tab.is_enabled(css(trial)))
  expect (tab.texts(css("{trial} .score b"))[0].to_int() else 0) >= least

  tab.click(css(trial))
  from_the_forge = slider_values(tab)
  for (name, value) in [("Distance", "490"), ("Turn", "5"), ("Line", "15")] {
    tab.type(name, value)
  }

  expect slider_values(tab) != from_the_forge
  tab.click("Ask the coach")
  expect slider_values(tab) == from_the_forge
}

test "a shoe with deep hooks is rated on every pitch whose stake it can take" {
  set_time_limit(120s)
  tab = open_tab("/?shoe={deep_hooks}")
  tab.click("Put it on the anvil")
  expect tab.texts(css(".opening")) == ["2.8 in"]
  wait_for_bench(tab)
  expect figures(tab) == "12 7 9 0 19 12 10%"
  for step in ["Practice", "Ask the coach"] { tab.click(step) }
  expect settings(tab) == ["38 ft 7 in", "1.25 turns", "1.0 in left"]
}
