import test_tabs { css, open_tab, wait }

with test_tabs

test "the rulebook's pictures show a ringer, and both ways of falling short" {
  tab = open_tab("/")
  tab.click("Rules")
  expect tab.texts(css("figcaption")) == ["A ringer", "The line touches", "Not surrounded"]
  tab.click("Close")
  expect tab.count(css("dialog")) == 0
}

test "the sound stays off once it's turned off" {
  tab = open_tab("/")
  expect tab.attribute("Sound", "aria-pressed") == "true"
  tab.click("Sound")
  tab.reload()
  expect tab.attribute("Sound", "aria-pressed") == "false"
}

test "the forge's shortcuts do nothing in another room" {
  tab = open_tab("/")
  tab.click("Crook")
  tab.click("Practice")
  tab.press("ctrl+z")
  tab.click("Forge")
  expect tab.texts(css(".opening")) == ["4.6 in"]
}

test "nothing that's pressed at random breaks the page" {
  set_time_limit(120s)
  tab = open_tab("/")
  tab.set_frame_rate(4)
  tab.click(each("Forge", "Rack", "Practice", "Match"))
  tab.run_random_steps(60)
  wait(1s)
}
