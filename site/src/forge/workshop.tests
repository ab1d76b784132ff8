import test_tabs { BrowserTab, css, open_tab }
import ./forge { opening, outline }

with test_tabs

test "a hand-bent shoe that a pattern replaced is brought back after a reload" {
  tab = open_tab("/")
  for _ in 0..3 { tab.press_in("The right tip", "left") }
  bent = outline(tab)
  tab.click("League")
  tab.reload()
  expect tab.is_enabled("Undo")

  tab.click("Undo")
  expect outline(tab) == bent and opening(tab) == ["2.3 in"]
  for inches in ["2.7", "3.1", "3.5"] {
    tab.click("Undo")
    expect opening(tab) == ["{inches} in"]
  }

  expect tab.is_disabled("Undo")
}
