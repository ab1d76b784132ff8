import test_tabs { BrowserTab, css, open_tab }
import ./forge { opening, outline }

with test_tabs

test "a hand-bent shoe that a pattern replaced is brought back after a reload" {
  tab = open_tab("/")
  for _ in 0..3 { tab.press_in("The right tip", "left") }
  bent = outline(tab)
  tab.click("League")
  tab.reload()
  expect tab.is_enabled("Undo")

  tab.click("Undo")
  expect outline(tab) == bent and opening(tab) == ["2.3 in"]
  for inches in ["2.7", "3.1", "3.5"] {
    tab.click("Undo")
    expect opening(tab) == ["{inches} in"]
  }

  expect tab.is_disabled("Undo")
}

type Control = crook | lyre | bend | mirror | undo | redo | reload | reopen
data Move { control: Control, is_in_second_tab: Bool }
type Moves = List<Move> where it.size <= 24

// What a player sees of a step.
data Sight { outline: Text, is_mirrored: Bool }

fn sight(tab: BrowserTab) -> Sight {
  Sight { outline: outline(tab), is_mirrored: tab.is_checked("Mirror") }
}

test "whatever is reloaded, and whichever tab acts, both follow one run of steps" (moves: Moves) {
  set_time_limit(120s)
  var tabs = [open_tab("/"), open_tab("/")]
  var run: List<Sight> = [sight(tabs[0])], at = 0
  for move in moves {
    tab = copy tabs[if move.is_in_second_tab { 1 } else { 0 }]
    match move.control {
      :crook => tab.click("Crook")
      :lyre => tab.click("Lyre")
      :bend => tab.press_in("The right tip", "right")
      :mirror => {
        tab.click("Mirror")
        run[at].is_mirrored = not run[at].is_mirrored
      }
      :undo => {
        tab.press_in("Mirror", "ctrl+z")
        at = max(at - 1, 0)
      }
      :redo => {
        tab.press_in("Mirror", "ctrl+shift+z")
        at = min(at + 1, run.size - 1)
      }
      :reload => tab.reload()
      :reopen => {
        for open in tabs { open.close() }
        tabs = [open_tab("/"), open_tab("/")]
      }
    }

    if move.control is :crook | :lyre | :bend and outline(tab) != run[at].outline {
      run = run[..=at] + [sight(tab)]
      at += 1
    }

    for open in tabs {
      expect sight(open) == run[at]
      expect open.is_enabled("Undo") == (at > 0) and open.is_enabled("Redo") == (at < run.size - 1)
    }
  }

  for earlier in run[..at].reversed() {
    tabs[0].click("Undo")
    expect sight(tabs[0]) == earlier
  }
}
