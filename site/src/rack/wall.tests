import test_tabs { BrowserTab, css, open_tab }
import ../helpers {
  hang_pattern, names, open_three, opening, outline, put_on_anvil, remove_shoe, three, try_to_hang,
  try_to_rename,
}

with test_tabs

fn column(tab: BrowserTab, number: Int) -> List<Text> {
  tab.texts(css(".shoes td:nth-child({number})"))
}

fn outlines_of(tab: BrowserTab) -> List<Text?> {
  [1, 2, 3].map(row => tab.attribute(css(".shoes tr:nth-child({row}) .edge"), "points"))
}

test "shoes hang in order, under their trimmed names, and outlast a reload" {
  tab = open_tab("/")
  for (pattern, name) in [
    ("Farrier", "Old faithful"), ("Half moon", "  Wide "), ("Crook", "Hook"),
  ] {
    hang_pattern(tab, pattern, name)
  }

  tab.reload()
  expect names(tab) == ["Old faithful", "Wide", "Hook"]
  expect column(tab, 2) == ["3.5 in", "5.8 in", "4.6 in"]

  // The other tests begin with this, which is quicker.
  expect tab.stored(:local, "rack") == rack.write(three)
}

test "an empty rack says how to fill it, and the forge leads to a shoe that's hung" {
  tab = open_tab("/")
  expect names(tab) == [] and tab.has_text(css("#rack"), "Nothing hangs here yet.")
  tab.click("Back to the forge")
  tab.type("Name", "Mine")
  tab.press("enter")
  expect tab.value("Name") == "" and tab.has_text(css("form"), "It hangs as “Mine”.")
  tab.click("See the rack")
  expect tab.texts(css("#rack h2")) == ["The rack 1 of 12"]
}

test "a hung shoe goes on the anvil as a pattern does, and no bend, Undo or Redo changes the rack" {
  tab = open_three()
  outlines = outlines_of(tab)
  put_on_anvil(tab, "Old faithful")
  expect tab.attribute("Put on the anvil: Old faithful", "aria-pressed") == "true"
  tab.click("Forge")
  expect outline(tab) == outlines[0]
  for _ in 0..3 { tab.press_in("The right tip", "left") }
  expect opening(tab) == ["2.3 in"]

  for (room, button, inches, is_mirrored) in [
    ("Rack", "Put on the anvil: Hook", "4.6 in", false),
    ("Forge", "Undo", "2.3 in", true),
    ("Forge", "Redo", "4.6 in", false),
  ] {
    for step in [room, button, "Forge"] { tab.click(step) }
    expect opening(tab) == [inches] and tab.is_checked("Mirror") == is_mirrored
    expect names(tab) == ["Old faithful", "Wide", "Hook"]
    expect column(tab, 2) == ["3.5 in", "5.8 in", "4.6 in"]
    expect outlines_of(tab) == outlines
  }
}

test "Ctrl+Z in the name doesn't undo a bend" {
  tab = open_tab("/")
  tab.click("Crook")
  tab.press_in("Name", "ctrl+z")
  expect opening(tab) == ["4.6 in"]
}

test "a shape that's hung, a bad name and a thirteenth shoe are each refused, with the reason" {
  set_time_limit(120s)
  tab = open_three()
  for step in ["Forge", "Half moon"] { tab.click(step) }
  expect try_to_hang(tab, "Again") == ["This shape already hangs as “Wide”."]
  tab.click("League")
  expect tab.count(css(".refusal")) == 0
  expect try_to_hang(tab, "wide") == ["Another shoe is called “Wide”."]
  expect try_to_hang(tab, "   ") == ["Give it a name."]
  expect try_to_hang(tab, "x".repeat(25)) == ["A name can have 24 characters at most."]
  expect try_to_hang(tab, "x".repeat(24)) == []

  tab.click("Rack")
  expect try_to_rename(tab, "Wide", "WIDE") == [] and tab.is_focused("Rename WIDE")
  expect try_to_rename(tab, "WIDE", "hook") == ["Another shoe is called “Hook”."]

  for step in ["Forge", "Crab"] { tab.click(step) }
  for number in 1..=9 {
    tab.press_in("The right tip", "up")
    expect try_to_hang(tab, "{number}")
      == if number < 9 { [] } else { ["The rack holds 12 shoes. Remove one to make room."] }
  }

  remove_shoe(tab, "Hook")
  tab.click("Forge")
  tab.click("Hang it")
  tab.reload()
  expect names(tab)
    == ["Old faithful", "WIDE", "x".repeat(24)] + List<Text>.filled_by(9, i => "{i + 1}")
}

test "removing asks first, works by keyboard, and leaves the anvil as it is" {
  tab = open_three()
  tab.press_in("Remove Old faithful", "enter")
  tab.press("escape")
  expect tab.is_focused("Remove Old faithful") and tab.count(css(".tag")) == 3
  tab.press("enter")
  tab.press_in("Remove", "enter")
  expect tab.is_focused(css("#rack")) and names(tab) == ["Wide", "Hook"]
  tab.click("Forge")
  expect opening(tab) == ["3.5 in"] and tab.is_disabled("Undo")
}

test "a double click removes one shoe, and asks about no other" {
  tab = open_three()
  tab.resize(each(1280, 390), 800)
  tab.double_click("Remove Wide")
  tab.double_click("Remove")
  expect tab.count(css("dialog")) == 0 and names(tab) == ["Old faithful", "Hook"]
}

test "nothing that's pressed at random breaks a rack that has shoes" {
  set_time_limit(120s)
  tab = open_three()
  tab.set_frame_rate(4)
  tab.run_random_steps(60)
}
