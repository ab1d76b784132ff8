import test_tabs { becomes_true, css, open_tab, wait }

with test_tabs

test "the rulebook's pictures show a ringer, and both ways of falling short" {
  tab = open_tab("/")
  tab.click("Rules")
  expect tab.texts(css("figcaption")) == ["A ringer", "The line touches", "Not surrounded"]
  tab.click("Close")
  expect tab.count(css("dialog")) == 0
}

test "the sound stays off once it's turned off" {
  tab = open_tab("/")
  expect tab.attribute("Sound", "aria-pressed") == "true"
  tab.click("Sound")
  tab.reload()
  expect tab.attribute("Sound", "aria-pressed") == "false"
}

test "the forge's shortcuts do nothing in another room" {
  tab = open_tab("/")
  tab.click("Crook")
  tab.click("Practice")
  tab.press("ctrl+z")
  tab.click("Forge")
  expect tab.texts(css(".opening")) == ["4.6 in"]
}

test "every room fits a phone" {
  tab = open_tab("/")
  tab.resize(360, 740)
  for step in ["Forge", "Rack", "Practice", "Match", "Play Marge"] {
    tab.click(step)
    expect not tab.overflows_horizontally(css("html"))
  }
}

test "on a phone, a played inning's reports and points are all in view" {
  tab = open_tab("/")
  (width, height) = each((360, 740), (667, 375), (844, 390))
  tab.resize(width, height)
  tab.set_frame_rate(4)
  for step in ["Match", "Play Cousin Pip", "Throw your first shoe", "Throw your second shoe"] {
    tab.click(step)
    wait(12s)
  }

  expect not tab.bounding_box(css(".reports")).overlaps(tab.bounding_box(css(".turn")))
  expect not tab.overflows_horizontally(css(".scorecard"))
}

test "a finger bends the bar, a second one is ignored, and a touch that's canceled changes nothing" {
  tab = open_tab("/")
  tab.finger_down(css(".anvil"), 2.03, -7.25)
  tab.finger_down(css(".anvil"), -2.03, -7.25, finger: 2)
  tab.finger_move(css(".anvil"), 1.3, -6.65)
  tab.finger_move(css(".anvil"), -3.0, -7.0, finger: 2)
  tab.finger_up(finger: 2)
  expect tab.texts(css(".opening")) == ["2.0 in"] and tab.is_disabled("Undo")
  tab.cancel_touch()
  expect tab.texts(css(".opening")) == ["3.5 in"] and tab.is_disabled("Undo")
}

test "nothing that's pressed at random breaks the page" {
  set_time_limit(120s)
  tab = open_tab("/")
  tab.set_frame_rate(4)
  tab.click(each("Forge", "Rack", "Practice", "Match"))
  tab.run_random_steps(60)
  wait(1s)
}

// What's saved and which room is showing, after the steps and a click or two on the button.
fn outcome(size: (Int, Int), steps: [Text], button: Str, is_double: Bool) -> List<Text?> {
  tab = open_tab("/", browser: "{is_double}")
  tab.resize(size.0, size.1)
  tab.set_frame_rate(30)
  for step in steps { tab.click(step) }
  expect becomes_true(5s, () => tab.is_enabled(button))
  if is_double { tab.double_click(button) } else { tab.click(button) }

  room = tab.texts(css("[role=tab][aria-selected=true]")).first().map(title => copy title)
  saved = ["aims", "shoe", "season"].map(key => tab.stored(:local, key))
  tab.close()
  saved + [room]
}

test "a double click on a button that makes way for something else does only what one click does" {
  set_time_limit(120s)
  (steps, button): (List<Text>, Text) = each(
    ([], "Play a match"),
    ([], css(".trial:nth-child(1)")),
    (["Match"], "Back to the forge"),
    (["Match"], "Play Marge"),
    (["Match"], "Play The Smith"),
    (["Practice", "Rules"], "Close"),
    (["Match", "Play Marge", "Concede the match"], "Cancel"),
    (["Match", "Play Marge", "Concede the match"], "Concede"),
  )

  size = each((1280, 800), (900, 1100), (390, 800))
  expect outcome(size, steps, button, true) == outcome(size, steps, button, false)
}

test "whatever a second finger does, a drag ends as it would have without it" {
  set_time_limit(120s)
  (room, key, drawing, from, to) = each(
    ("Forge", "shoe", css(".anvil"), (2.03, -7.25), (1.3, -6.65)),
    ("Practice", "aims", css(".pit"), (-10.0, 0.0), (-14.0, 3.0)),
    ("Practice", "aims", css(".pit"), (-3.0, 0.0), (-10.0, 7.0)),
  )

  lifts_first = each(true, false)
  var outcomes = List<Text?>()
  for fingers in 1..=2 {
    tab = open_tab("/", browser: "{fingers}")
    tab.click(room)
    tab.finger_down(drawing, from.0, from.1)
    if fingers == 2 {
      tab.finger_down(drawing, -2.03, -7.25, finger: 2)
      tab.finger_move(drawing, -3.0, -5.0, finger: 2)
      if lifts_first { tab.finger_up(finger: 2) }
    }

    tab.finger_move(drawing, to.0, to.1)
    tab.finger_up()
    if fingers == 2 and not lifts_first {
      tab.finger_move(drawing, -4.0, -4.0, finger: 2)
      tab.finger_up(finger: 2)
    }

    outcomes.push(tab.stored(:local, key))
  }

  expect outcomes[0] is not none and outcomes[1] == outcomes[0]
}
