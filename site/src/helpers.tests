// What the page's tests share. A helper that only one file needs stays in that file, and shoes to
// try are in rules/shapes.tests.
import json { Json }
import test_tabs { BrowserTab, becomes_true, css, open_blank_tab, open_tab, wait }
import ./parts/iron
import ./rules/patterns { Pattern }
import ./rules/rack { Hung }
import ./rules/record { Exchange, Record }

// Any room

pub fn all_saved(tab: BrowserTab) -> List<(Text, Text?)> {
  tab.stored_keys(:local).map(key => (key, tab.stored(:local, key)))
}

// The numbers in an attribute such as "translate(1 2)" or "1,2 3,4".
pub fn numbers_in(tab: BrowserTab, selector: Str, attribute: Str) -> List<F64> {
  text = tab.attribute(css(selector), attribute) else panic("{selector} has no {attribute}")
  words = text.replace("(", " ").replace(")", " ").replace(",", " ").replace(";", " ")
  words.words().list().filter_map(word => word.to_float())
}

// Which pattern a polyline draws, if any.
pub fn drawn(tab: BrowserTab, selector: Str) -> Pattern? {
  points = try tab.attribute(css(selector), "points")
  Pattern.all.first_where(pattern => iron.center_line(pattern.bar().joints()) == points)
}

// The forge

pub fn outline(tab: BrowserTab) -> Text { tab.attribute(css(".anvil .edge"), "points") else "" }
pub fn opening(tab: BrowserTab) -> List<Text> { tab.texts(css(".opening")) }

// Tries to hang what's on the anvil, and returns the reason if that's refused.
pub fn try_to_hang(tab: BrowserTab, name: Str) -> List<Text> {
  tab.type("Name", name)
  tab.click("Hang it")
  tab.texts(css(".refusal"))
}

pub fn hang_pattern(tab: BrowserTab, pattern: Str, name: Str) {
  for step in ["Forge", pattern] { tab.click(step) }
  expect try_to_hang(tab, name) == []
}

// The rack

pub const three: List<Hung> = [
  Hung { name: "Old faithful", bar: Pattern.farrier.bar() },
  Hung { name: "Wide", bar: Pattern.moon.bar() },
  Hung { name: "Hook", bar: Pattern.crook.bar() },
]

pub fn open_rack(shoes: List<Hung>) -> BrowserTab {
  tab = open_blank_tab()
  tab.store(:local, "rack", rack.write(shoes))
  tab.visit("/")
  tab.click("Rack")
  tab
}

pub fn open_three() -> BrowserTab { open_rack(three) }

// This is slower than `open_three`, but goes by the forge, and so leaves steps for Undo.
pub fn hang_three() -> BrowserTab {
  tab = open_tab("/")
  for (pattern, name) in [("Farrier", "Old faithful"), ("Half moon", "Wide"), ("Crook", "Hook")] {
    hang_pattern(tab, pattern, name)
  }

  tab
}

pub fn names(tab: BrowserTab) -> List<Text> {
  tab.click("Rack")
  tab.texts(css(".tag h3"))
}

pub fn put_on_anvil(tab: BrowserTab, name: Str) {
  for step in ["Rack", "Put on the anvil: {name}"] { tab.click(step) }
}

pub fn remove_shoe(tab: BrowserTab, name: Str) {
  for step in ["Rack", "Remove {name}", "Remove"] { tab.click(step) }
}

// Returns the reason, and leaves the dialog, if the name is refused.
pub fn try_to_rename(tab: BrowserTab, name: Str, new_name: Str) -> List<Text> {
  tab.click("Rename {name}")
  expect tab.value("Name") == name and tab.is_focused("Name")
  tab.type("Name", new_name)
  tab.press("enter")
  reason = tab.texts(css(".refusal"))
  if not reason.is_empty() { tab.press("escape") }
  reason
}

pub fn wait_for_figures(tab: BrowserTab) {
  expect becomes_true(70s, () => tab.count(css(".waiting")) == 0)
}

// A list of shoes

pub const anvils_shoe = "The anvil's shoe"

// A click that came at once could be the second half of a double click on the list.
pub fn choose_and_pause(tab: BrowserTab, list: Str, name: Str) {
  tab.type(list, name)
  wait(600ms)
}

// The pit

// What the sliders say of the aim, and the numbers that they stand at.
pub fn settings(tab: BrowserTab) -> List<Text> { tab.texts(css(".slider b")) }

pub fn slider_values(tab: BrowserTab) -> List<Text> {
  ["Distance", "Turn", "Line"].map(name => tab.value(name))
}

pub fn chalk(tab: BrowserTab) -> Pattern? { drawn(tab, ".chalk .outline") }

pub fn practice_with_league(tab: BrowserTab) -> BrowserTab {
  tab.set_frame_rate(4)
  for step in ["Forge", "League", "Practice"] { tab.click(step) }
  tab
}

// Opens Practice with the League on the anvil and `three` on the rack, where Wide has the coach's
// aims. Waiting for those is slow.
pub fn open_coached() -> BrowserTab {
  tab = hang_three()
  tab.click("Rack")
  expect becomes_true(70s, () => tab.is_enabled("Use the coach's aims for Wide"))
  tab.click("Use the coach's aims for Wide")
  practice_with_league(tab)
}

// A match

pub const next_move = "#next-move"

// Presses the match's one button. If that throws, this waits for the rival's shoe to rest too.
pub fn make_move(tab: BrowserTab) {
  tab.click(css(next_move))
  expect becomes_true(20s, () => tab.count(css(".flying")) == 0)
}

data Season { record: Record }
Season is Json

pub fn saved_record(tab: BrowserTab) -> Record {
  json.try_decode<Season>(tab.stored(:local, "season") else "")?.record
    else panic("no match is saved")
}

// Makes a move that throws, and returns both sides' throws as they were saved.
pub fn throw_in_match(tab: BrowserTab) -> Exchange {
  make_move(tab)
  saved_record(tab).exchanges.last() else panic("no throw is saved")
}
