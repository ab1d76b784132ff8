import random
import test_tabs { BrowserTab, becomes_true, css, open_tab, wait }
import ../helpers {
  all_saved, drawn, hang_three, open_coached, open_three, settings, wait_for_figures,
}

with test_tabs

// What's saved and which room is showing, after the steps and a click or two on the button.
fn outcome(size: (Int, Int), steps: [Text], button: Str, is_double: Bool) -> List<Text?> {
  tab = open_tab("/", browser: "{is_double}")
  tab.resize(size.0, size.1)
  tab.set_frame_rate(30)
  for step in steps { tab.click(step) }
  expect becomes_true(5s, () => tab.is_enabled(button))
  if is_double { tab.double_click(button) } else { tab.click(button) }

  room = tab.texts(css("[role=tab][aria-selected=true]")).first().map(title => copy title)
  saved = ["aims", "shoe", "season"].map(key => tab.stored(:local, key))
  tab.close()
  saved + [room]
}

test "a double click on a button that makes way for something else does only what one click does" {
  set_time_limit(120s)
  (steps, button): (List<Text>, Text) = each(
    ([], "Play a match"),
    ([], css(".trial:nth-child(1)")),
    (["Match"], "Back to the forge"),
    (["Match"], "Play Marge"),
    (["Match"], "Play The Smith"),
    (["Practice", "Rules"], "Close"),
    (["Match", "Play Marge", "Concede the match"], "Cancel"),
    (["Match", "Play Marge", "Concede the match"], "Concede"),
  )

  size = each((1280, 800), (900, 1100), (390, 800))
  expect outcome(size, steps, button, true) == outcome(size, steps, button, false)
}

// Clicks whatever is at this point of the window.
fn click_window(tab: BrowserTab, x: F64, y: F64) {
  page = tab.bounding_box(css("body"))
  tab.point_at(css("body"), x - page.x, y - page.y)
  tab.pointer_down()
  tab.pointer_up()
}

test "a double click on a name in the list leaves that shoe's aim alone, and a later click moves it" {
  set_time_limit(120s)
  wide_aim: List<Text> = ["38 ft 7 in", "1.25 turns", "2.0 in left"]
  tab = open_coached()
  tab.resize(1280, 800)

  // This is where Wide's name was in the open list.
  tab.type("Shoe", "Wide")
  click_window(tab, 150.0, 163.0)
  expect settings(tab) == wide_aim and tab.is_focused("Shoe")

  tab.reload()
  tab.click("Practice")
  tab.type("Shoe", "Wide")
  expect settings(tab) == wide_aim
  wait(2s)
  click_window(tab, 150.0, 163.0)
  expect settings(tab) == ["38 ft 6 in", "1.25 turns", "8.0 in left"]
}

// The browser may open a list upward or downward, at least as wide as its select. It sends the
// select a change for a new choice, and just a click for the one that was already chosen.
test "whatever lies under a list of shoes, the second half of a double click does nothing" {
  set_time_limit(120s)
  (room, list) = each(("Practice", "Shoe"), ("Match", "Shoe"), ("Rack", "First shoe"))
  (width, height) = each((1280, 800), (390, 750))
  is_new_choice = each(true, false)
  tab = open_three()
  if room == "Rack" { wait_for_figures(tab) }
  tab.set_frame_rate(4)
  tab.resize(width, height)
  tab.click(room)
  tab.type(list, "Wide")

  var rng = random.new(width)
  for y in 20..height by 40 {
    wait(2s)
    if is_new_choice {
      tab.type(list, if y % 80 == 20 { "Hook" } else { "Wide" })
    } else {
      tab.fire_event(list, "click")
    }

    before = (all_saved(tab), tab.screen())
    select = tab.bounding_box(list)
    click_window(tab, select.x + rng.float() * select.width, F64(y))
    expect (all_saved(tab), tab.screen()) == before
  }
}

test "straight after a pick, Throw works on a wide window, but on a narrow one it has to wait" {
  set_time_limit(120s)
  (width, height, is_covered) = each((1280, 800, false), (390, 750, true))
  tab = hang_three()
  tab.resize(width, height)
  tab.click("Practice")
  button = tab.bounding_box("Throw")
  (x, y) = (button.x + button.width / 2.0, button.y + button.height / 2.0)

  tab.type("Shoe", "Wide")
  click_window(tab, x, y)
  if is_covered {
    expect tab.count(css(".flying")) == 0
    wait(1s)
    click_window(tab, x, y)
  }

  expect drawn(tab, ".flying .edge") == some(:moon)
}
