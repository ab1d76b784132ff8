import random
import test_tabs { BrowserTab, open_blank_tab, open_tab }
import ../helpers { opening, outline }
import ../rules/shapes { crossed }
import ../rules/stamp

with test_tabs

test "a hand-bent shoe that a pattern replaced is brought back after a reload" {
  tab = open_tab("/")
  for _ in 0..3 { tab.press_in("The right tip", "left") }
  bent = outline(tab)
  tab.click("League")
  tab.reload()
  expect tab.is_enabled("Undo")

  tab.click("Undo")
  expect outline(tab) == bent and opening(tab) == ["2.3 in"]
  for inches in ["2.7", "3.1", "3.5"] {
    tab.click("Undo")
    expect opening(tab) == ["{inches} in"]
  }

  expect tab.is_disabled("Undo")
}

// Clicks the button until it's greyed out, and returns the opening after each click.
fn openings_by(tab: BrowserTab, button: Str) -> List<Text> {
  var openings = List<Text>()
  while tab.is_enabled(button) {
    tab.click(button)
    openings.append(opening(tab))
  }

  openings
}

test "Redo and Mirror outlast a reload, and a new shape drops what could have been redone" {
  tab = open_tab("/")
  for button in ["Crook", "Half moon", "Undo"] { tab.click(button) }
  tab.reload()
  expect opening(tab) == ["4.6 in"] and not tab.is_checked("Mirror")
  tab.click("Redo")
  expect opening(tab) == ["5.8 in"] and tab.is_checked("Mirror")

  for button in ["Undo", "Crab"] { tab.click(button) }
  tab.reload()
  expect tab.is_disabled("Redo")
  expect openings_by(tab, "Undo") == ["4.6 in", "3.5 in"]
}

test "either tab undoes what the other did" {
  (first, second) = (open_tab("/"), open_tab("/"))
  first.click("Crook")
  second.click("Lyre")
  first.click("Undo")
  expect opening(first) == ["4.6 in"] and opening(second) == ["4.6 in"]
  second.click("Undo")
  expect opening(first) == ["3.5 in"] and opening(second) == ["3.5 in"]
  expect openings_by(first, "Redo") == ["4.6 in", "4.7 in"]
}

test "after 1,001 steps and a reload, Undo works exactly 1,000 times" {
  set_time_limit(10m)
  tab = open_tab("/")
  for click in 0..1001 {
    tab.click(if click % 2 == 0 { "Crab" } else { "Lyre" })
  }

  tab.reload()
  expect openings_by(tab, "Undo")
    == List<Text>.filled_by(1000, i => if i % 2 == 0 { "4.7 in" } else { "3.1 in" })
}

fn stored_steps(tab: BrowserTab) -> Text {
  tab.stored(:local, "steps") else panic("no steps are saved")
}

test "a saved step that's crossed, too wide or no bar at all is passed over, in both directions" {
  damaged = each(stamp.write(crossed), "28".repeat(30), "ff".repeat(30))
  is_undoing = each(true, false)
  tab = open_tab("/")
  for button in ["Crook", "Lyre", "Half moon"] { tab.click(button) }
  if not is_undoing { _ = openings_by(tab, "Undo") }

  tab.store(:local, "steps", stored_steps(tab).replace(stamp.write(Pattern.lyre.bar()), damaged))
  tab.reload()
  if is_undoing {
    expect opening(tab) == ["5.8 in"]
    expect openings_by(tab, "Undo") == ["4.6 in", "3.5 in"]
  }

  expect openings_by(tab, "Redo") == ["4.6 in", "5.8 in"]
}

// This is what the page saved before it kept any steps.
const saved_crook = `{"bar":{"left":[4,12,16,18,16,10,6,2,0,0,0,0,-4,-6,-6],"right":[2,6,10,14,16,14,12,10,8,8,10,16,30,40,40]},"is_mirrored":false}`

test "a shoe whose steps are missing or unreadable opens with nothing to undo" {
  steps: Text? = each(none, "", "horse", `{"earlier":[{"stamp":"28`, `{"earlier":7}`)
  tab = open_blank_tab()
  tab.store(:local, "shoe", saved_crook)
  tab.store(:local, "steps", steps)
  tab.visit("/")
  expect opening(tab) == ["4.6 in"] and not tab.is_checked("Mirror")
  expect tab.is_disabled("Undo") and tab.is_disabled("Redo")

  tab.click("Lyre")
  tab.reload()
  expect openings_by(tab, "Undo") == ["4.6 in"]
  expect tab.stored(:local, "shoe") == saved_crook
}

test "a shoe that was saved without its step loses none of the shoes before it" {
  tab = open_tab("/")
  for button in ["Lyre", "Crab"] { tab.click(button) }
  tab.store(:local, "shoe", saved_crook)
  tab.reload()
  expect openings_by(tab, "Undo") == ["3.1 in", "4.7 in", "3.5 in"]
  expect openings_by(tab, "Redo") == ["4.7 in", "3.1 in", "4.6 in"]
}

test "no control saves over steps that this tab hasn't heard of" {
  (tab, other) = (open_tab("/"), open_tab("/", browser: "other"))
  for button in ["Crook", "Lyre", "Undo"] { tab.click(button) }
  for button in ["Crook", "Crab", "Half moon", "Undo"] { other.click(button) }
  for key in ["shoe", "steps"] {
    tab.store(:local, key, other.stored(:local, key), is_heard: false)
  }

  button = each("Mirror", "Undo", "Redo", "Lyre")
  tab.click(button)
  tab.reload()
  _ = openings_by(tab, "Undo")
  expect openings_by(tab, "Redo")
    == ["4.6 in", "3.1 in", if button == "Lyre" { "4.7 in" } else { "5.8 in" }]
}

test "steps that are made while storage is full are saved with the next one that has room" {
  tab = open_tab("/")
  tab.click("Crook")
  tab.set_storage_full(true)
  for button in ["Lyre", "Crab"] { tab.click(button) }
  expect openings_by(tab, "Undo") == ["4.7 in", "4.6 in", "3.5 in"]
  expect openings_by(tab, "Redo") == ["4.6 in", "4.7 in", "3.1 in"]

  tab.set_storage_full(false)
  tab.click("Half moon")
  tab.reload()
  expect openings_by(tab, "Undo") == ["3.1 in", "4.7 in", "4.6 in", "3.5 in"]
}

type Control = crook | lyre | bend | mirror | undo | redo | reload | reopen

// What a player sees of a step.
data Sight { outline: Text, is_mirrored: Bool }

fn sight(tab: BrowserTab) -> Sight {
  Sight { outline: outline(tab), is_mirrored: tab.is_checked("Mirror") }
}

// A page is slow to open, so this draws a few long runs and not many short ones.
test "whatever is reloaded, and whichever tab acts, both follow one run of steps" {
  set_time_limit(120s)
  var rng = random.new(each(0..6))
  var tabs = [open_tab("/"), open_tab("/")]
  var run: List<Sight> = [sight(tabs[0])], at = 0
  for _ in 0..40 {
    (tab, control) = (copy tabs[rng.below(2)], Control.all[rng.below(Control.all.size)])
    match control {
      :crook => tab.click("Crook")
      :lyre => tab.click("Lyre")
      :bend => tab.press_in("The right tip", "right")
      :mirror => {
        tab.click("Mirror")
        run[at].is_mirrored = not run[at].is_mirrored
      }
      :undo => {
        tab.press_in("Mirror", "ctrl+z")
        at = max(at - 1, 0)
      }
      :redo => {
        tab.press_in("Mirror", "ctrl+shift+z")
        at = min(at + 1, run.size - 1)
      }
      :reload => tab.reload()
      :reopen => {
        for open in tabs { open.close() }
        tabs = [open_tab("/"), open_tab("/")]
      }
    }

    if control is :crook | :lyre | :bend and outline(tab) != run[at].outline {
      run = run[..=at] + [sight(tab)]
      at += 1
    }

    for open in tabs {
      expect sight(open) == run[at]
      expect open.is_enabled("Undo") == (at > 0) and open.is_enabled("Redo") == (at < run.size - 1)
    }
  }

  for earlier in run[..at].reversed() {
    tabs[0].click("Undo")
    expect sight(tabs[0]) == earlier
  }
}
