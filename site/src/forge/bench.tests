import test_tabs { BrowserTab, becomes_true, css, open_tab, wait }
import ../rules/patterns { Pattern }

with test_tabs

fn wait_for_bench(tab: BrowserTab) {
  expect becomes_true(20s, () => tab.count(css(".overall b")) == 1)
}

// The bench's figures, worked out in one go and without the page.
fn expected_ringers(pattern: Pattern) -> List<Int> {
  Pitch.all.map(pitch => {
    aim = coach.best_aim(pattern.shoe(), pitch)
    coach.volley(pattern.shoe(), pitch, aim, 100, 1000).count(shot => shot.lie == :ringer)
  })
}

test "the bench shows each pitch's ringers, their average, and the change from the last shoe" {
  set_time_limit(120s)
  (farrier, lyre) = (expected_ringers(:farrier), expected_ringers(:lyre))
  tab = open_tab("/")
  wait_for_bench(tab)
  expect tab.texts(css(".score b")) == farrier.map(ringers => "{ringers}")
  expect tab.texts(css(".overall")) == ["{(farrier.sum() + 3) / 6}%"]

  // The crab is given up before it has been tried, so the lyre is compared with the farrier.
  tab.click("Crab")
  expect tab.texts(css(".score b")) == []
  wait(500ms)
  tab.click("Lyre")
  wait_for_bench(tab)
  expect tab.texts(css(".score b")) == lyre.map(ringers => "{ringers}")
  fall = (farrier.sum() + 3) / 6 - (lyre.sum() + 3) / 6
  expect fall > 0 and tab.texts(css(".overall .change")) == ["−{fall}"]
  expect lyre[3] == 0 and tab.texts(css(".trial:nth-child(4) .change")) == ["−{farrier[3]}"]
}

test "choosing a pitch takes its aim into practice" {
  set_time_limit(120s)
  tab = open_tab("/")
  wait_for_bench(tab)
  tab.click(css(".trial:nth-child(3)"))
  aim = coach.best_aim(Pattern.farrier.shoe(), :twins)
  expect aim != Aim {} and tab.texts(css("h2")) == ["The Twins"]
  expect [tab.value("Distance"), tab.value("Turn"), tab.value("Line")]
    == ["{aim.distance}", "{aim.turn}", "{aim.line}"]
}
