import json
import test_tabs { BrowserTab, css, open_tab }
import ../helpers { numbers_in, opening, outline }
import ../rules/shapes { crossed }

with test_tabs

fn point_at(tab: BrowserTab, x: F64, y: F64) { tab.point_at(css(".anvil"), x, y) }

// The farrier's shoe has its right tip at (2.03, -7.25).
fn pull_tip_to(tab: BrowserTab, x: F64, y: F64) {
  point_at(tab, 2.03, -7.25)
  tab.pointer_down()
  point_at(tab, x, y)
}

test "dragging a tip bends both arms, and the shoe outlasts a reload" {
  tab = open_tab("/")
  expect opening(tab) == ["3.5 in"]
  pull_tip_to(tab, 1.3, -6.65)
  tab.pointer_up()
  expect opening(tab) == ["2.0 in"]
  tab.reload()
  expect opening(tab) == ["2.0 in"]
}

test "with the mirror off, only one arm moves" {
  tab = open_tab("/")
  tab.click("Mirror")
  pull_tip_to(tab, 3.03, -6.95)
  tab.pointer_up()
  expect opening(tab) == ["4.5 in"]
}

test "a shape that crosses itself is marked, and springs back" {
  tab = open_tab("/")
  before = outline(tab)
  pull_tip_to(tab, -1.5, -5.0)
  expect tab.texts(css(".advice")) == ["The bar crosses itself. Let go here, and it springs back."]
  expect tab.count(css(".fault")) == 1 and opening(tab) == [] and outline(tab) != before

  tab.pointer_up()
  expect tab.texts(css(".advice")) == ["Refused. The bar crosses itself. Your shoe is as it was."]
  expect outline(tab) == before and tab.is_disabled("Undo")
}

test "Escape gives up a pull, and a press away from the grips starts none" {
  tab = open_tab("/")
  before = outline(tab)
  pull_tip_to(tab, 1.3, -6.65)
  tab.press("escape")
  point_at(tab, 1.4, -6.5)
  tab.pointer_up()
  expect outline(tab) == before

  point_at(tab, 6.0, -1.0)
  tab.pointer_down()
  point_at(tab, 5.0, -2.0)
  tab.pointer_up()
  expect outline(tab) == before and tab.is_disabled("Undo")
}

test "the arrow keys bend the bar until the opening is too narrow" {
  tab = open_tab("/")
  for _ in 0..9 { tab.press_in("The right tip", "left") }
  expect tab.has_text(css(".advice"), "Refused. The opening is under 1.2 inches.")
  inches = (opening(tab)[0].strip_suffix(" in") else "").to_float() else 0.0
  expect 1.2 <= inches < 1.6
}

test "the balance mark is at the middle of the weight of the bar that's drawn" {
  tab = open_tab("/")
  tab.click("Crook")
  joints = numbers_in(tab, ".anvil .edge", "points").chunks(2).list()
  mark = numbers_in(tab, ".balance", "transform")
  for axis in 0..2 {
    // A tip belongs to one link, and every other joint to two.
    weight = joints.sum(joint => joint[axis]) - (joints[0][axis] + joints[30][axis]) / 2.0
    expect mark[axis].is_near(weight / 30.0, 1e-6)
  }
}

test "a pattern can be undone and redone" {
  tab = open_tab("/")
  tab.click("Crook")
  expect opening(tab) == ["4.6 in"] and not tab.is_checked("Mirror")
  tab.press("ctrl+z")
  expect opening(tab) == ["3.5 in"] and tab.is_checked("Mirror")
  tab.click("Redo")
  expect opening(tab) == ["4.6 in"] and tab.is_disabled("Redo")
}

test "a crossed bar that's put into storage never becomes the shoe" {
  tab = open_tab("/")
  tab.click("Crook")
  tab.store(:local, "shoe", "\{\"bar\":{json.encode(crossed)}}")
  expect opening(tab) == ["3.5 in"]
  tab.click("Undo")
  expect opening(tab) == ["4.6 in"]
  tab.click("Redo")
  expect opening(tab) == ["3.5 in"] and tab.is_disabled("Redo")
}

test "no control loses a shoe that another tab has just saved" {
  tab = open_tab("/")
  tab.click("Crook")
  (crook, saved) = (outline(tab), tab.stored(:local, "shoe"))
  for step in ["Lyre", "Crab", "Undo"] { tab.click(step) }

  tab.store(:local, "shoe", saved, is_heard: false)
  match each("Mirror", "League", "Undo", "Redo", "The right tip") {
    "The right tip" => tab.press_in("The right tip", "right")
    button => tab.click(button)
  }

  // It's either on the anvil, or one step back.
  if outline(tab) != crook { tab.press("ctrl+z") }
  expect outline(tab) == crook
}

test "an opening that's just too narrow isn't shown as 1.2 inches" {
  tab = open_tab("/")
  pull_tip_to(tab, 0.95, -6.8)
  for step in 1..20 {
    if tab.has_text(css(".advice"), "under 1.2 inches") { break }
    point_at(tab, 0.95 - F64(step) / 100.0, -6.8)
  }

  expect tab.has_text(css(".advice"), "under 1.2 inches") and opening(tab) == ["1.1 in"]
}

test "bends build on each other, and can be undone, when storage is full" {
  tab = open_tab("/")
  tab.click("Crook")
  tab.set_storage_full(true)
  var outlines: List<Text> = [outline(tab)]
  for _ in 0..3 {
    tab.press_in("The right tip", "right")
    expect not outlines.has(outline(tab))
    outlines.push(outline(tab))
  }

  tab.click("Mirror")
  for earlier in outlines.reversed() {
    expect outline(tab) == earlier
    tab.click("Undo")
  }
}

test "a finger bends the bar, a second one is ignored, and a touch that's canceled changes nothing" {
  tab = open_tab("/")
  tab.finger_down(css(".anvil"), 2.03, -7.25)
  tab.finger_down(css(".anvil"), -2.03, -7.25, finger: 2)
  tab.finger_move(css(".anvil"), 1.3, -6.65)
  tab.finger_move(css(".anvil"), -3.0, -7.0, finger: 2)
  tab.finger_up(finger: 2)
  expect tab.texts(css(".opening")) == ["2.0 in"] and tab.is_disabled("Undo")
  tab.cancel_touch()
  expect tab.texts(css(".opening")) == ["3.5 in"] and tab.is_disabled("Undo")
}
