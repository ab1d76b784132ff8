import json
import test_tabs { BrowserTab, becomes_true, css, open_tab, wait }
import ../helpers {
  anvils_shoe, chalk, choose_and_pause, hang_pattern, make_move, next_move, remove_shoe, settings,
}
import ../rules/patterns { Pattern }
import ../rules/shapes { crossed }

with test_tabs

const pitches: List<Text> = [
  "Backyard", "Blue Clay", "The Twins", "Fence Post", "Hardpan Hill", "Gatekeeper",
]

fn open_lobby() -> BrowserTab {
  tab = open_tab("/")
  tab.set_frame_rate(4)
  tab.click("Match")
  tab
}

fn start_match(rival: Str) -> BrowserTab {
  tab = open_lobby()
  tab.click("Play {rival}")
  tab
}

fn column(tab: BrowserTab, number: Int) -> List<Text> {
  tab.texts(css("tbody td:nth-child({number})"))
}

fn totals(tab: BrowserTab) -> List<Text> { tab.texts(css(".pitcher b")) }

// Reads a cell such as "Ringer, 2.5 in" as its ringers, and the other shoes' distances.
fn read_shoes(cell: Str) -> (Int, List<F64>) {
  shoes = cell.split_text(", ").list()
  gaps = shoes.filter_map(shoe => if shoe == "Touching" {
    some(0.0)
  } else {
    (try shoe.strip_suffix(" in")).to_float()
  })

  expect shoes.size == 2 and gaps.size == shoes.count(shoe => shoe != "Ringer")
  (2 - gaps.size, gaps)
}

// Scores one side from the words on the card, as a reader would.
fn score_by_hand(own: Str, other: Str) -> Int {
  ((ringers, gaps), (other_ringers, other_gaps)) = (read_shoes(own), read_shoes(other))
  if ringers < other_ringers { return 0 }
  3 * (ringers - other_ringers)
    + gaps.count(gap => gap <= 6.0 and other_gaps.all(theirs => gap < theirs))
}

fn play_to_the_end(tab: BrowserTab) {
  while tab.texts(css(next_move)) != ["Shake hands"] { make_move(tab) }
}

test "a whole match adds up, and beating a rival is remembered" {
  set_time_limit(120s)
  tab = open_tab("/")
  tab.click("Half moon")
  tab.set_frame_rate(4)
  tab.click("Practice")
  for pitch in pitches {
    tab.click(pitch)
    tab.click("Ask the coach")
  }

  tab.click("Match")
  tab.click("Play Cousin Pip")
  play_to_the_end(tab)

  expect column(tab, 1) == pitches
  (yours, theirs) = (column(tab, 2), column(tab, 3))
  points =
    List.filled_by(6, i => (score_by_hand(yours[i], theirs[i]), score_by_hand(theirs[i], yours[i])))
  expect column(tab, 4) == points.map(((own, other)) => "{own} – {other}")

  (own, other) = (points.sum(pair => pair.0), points.sum(pair => pair.1))
  expect totals(tab) == ["{own}", "{other}"]
  expect tab.texts(css(".banner h2")) == ["You win, {own} to {other}"]

  tab.click("Shake hands")
  expect tab.texts(css(".rival:has(.badge) h2")) == ["Cousin Pip"]
}

test "losing earns no trophy" {
  set_time_limit(120s)
  tab = start_match("The Smith")
  for _ in 0..6 {
    tab.type("Line", "-16")
    for _ in 0..2 { make_move(tab) }
    if tab.count(css(".banner")) == 0 { tab.click(css(next_move)) }
  }

  expect tab.texts(css(".banner h2")) == ["The Smith wins, {totals(tab)[1]} to {totals(tab)[0]}"]
  tab.click("Shake hands")
  expect tab.count(css(".rival")) == 3 and tab.count(css(".badge")) == 0
}

test "a match keeps its shoe, whatever happens at the forge" {
  tab = start_match("Marge")
  entered = tab.attribute(css(".chalk .outline"), "points")
  tab.click("Forge")
  expect tab.attribute(css(".anvil .edge"), "points") == entered
  tab.click("Crab")
  tab.reload()
  tab.click("Match")
  expect tab.is_visible("This match keeps the shoe that it began with.")

  make_move(tab)
  expect tab.attribute(css(".pit .resting .steel .edge"), "points") == entered
  expect tab.attribute(css(".pit .resting .red .edge"), "points") != entered
}

test "a shoe in the air isn't on the card, can't be thrown twice, and isn't taken back by a reload" {
  tab = start_match("Marge")
  tab.click("Throw your first shoe")
  wait(500ms)
  tab.press("enter")
  expect tab.texts(css(next_move)) == ["In the air…"] and column(tab, 2)[0] == ""

  tab.reload()
  tab.click("Match")
  expect tab.count(css(".pit .resting")) == 2 and tab.is_visible("Throw your second shoe")
}

test "a double click on to the next pitch doesn't throw there" {
  tab = start_match("Marge")
  for _ in 0..2 { make_move(tab) }
  expect tab.texts(css(".report small")) == ["You", "Marge"]
  expect tab.count(css(".pit .resting")) == 4 and tab.count(css(".call")) == 1
  tab.double_click("On to Blue Clay")
  expect tab.count(css(".pit .resting")) == 0 and tab.is_visible("Throw your first shoe")
}

test "leaving the room in mid-flight only holds the throw up" {
  tab = start_match("Marge")
  tab.click("Throw your first shoe")
  tab.click("Practice")
  wait(10s)
  tab.click("Match")
  expect becomes_true(20s, () => tab.is_visible("Throw your second shoe"))
}

test "two tabs play one match" {
  first = start_match("Marge")
  second = open_lobby()
  first.click(css(next_move))
  make_move(second)
  expect becomes_true(20s, () => first.is_visible("On to Blue Clay"))
  expect column(first, 2) == column(second, 2) and totals(first) == totals(second)
}

test "a saved match with a crossed shoe is set aside, and doesn't block a new one" {
  tab = start_match("Marge")
  saved = tab.stored(:local, "season") else ""
  farrier = json.encode(Pattern.farrier.bar())
  tab.store(:local, "season", saved.replace(farrier, json.encode(crossed)))
  tab.click("Play The Smith")
  expect tab.is_visible("Throw your first shoe")
}

test "a match goes on when storage is full" {
  tab = start_match("Marge")
  tab.set_storage_full(true)
  for _ in 0..2 { make_move(tab) }
  expect tab.is_visible("On to Blue Clay")
}

test "conceding asks first" {
  tab = start_match("Marge")
  tab.click("Throw your first shoe")
  tab.click("Concede the match")
  tab.press("escape")
  expect totals(tab) == ["0", "0"]
  tab.click("Concede the match")
  tab.click("Concede")
  tab.click("Play The Smith")
  expect tab.count(css(".flying")) == 0 and tab.is_visible("Throw your first shoe")
}

test "a question about conceding that's left open doesn't end another tab's next match" {
  first = start_match("Marge")
  first.click("Concede the match")
  second = open_lobby()
  for step in ["Concede the match", "Concede", "Play The Smith"] { second.click(step) }
  make_move(second)

  first.click("Concede")
  wait(1s)
  expect second.is_visible("Throw your second shoe") and first.is_visible("Throw your second shoe")
  expect first.is_visible("The match changed in another tab, so nothing was conceded.")
}

test "a double click on a rival keeps the aim that was practiced" {
  tab = open_lobby()
  tab.double_click("Play Cousin Pip")
  expect settings(tab) == ["39 ft 2 in", "1.25 turns", "Straight"]
}

test "a match whose hung shoe is removed doesn't say that the anvil's has changed" {
  tab = open_tab("/")
  hang_pattern(tab, "Half moon", "Wide")
  for step in ["League", "Match"] { tab.click(step) }
  choose_and_pause(tab, "Shoe", "Wide")
  tab.click("Play Marge")
  remove_shoe(tab, "Wide")
  tab.click("Match")
  expect chalk(tab) == some(:moon)
  expect tab.texts(css(".kept")) == ["This match keeps the shoe that it began with."]
}

test "whatever becomes of the rack and the anvil, each sentence of a match's note is true" {
  set_time_limit(120s)
  (entered, list_choice) = each((Pattern.moon, "Wide"), (Pattern.league, anvils_shoe))
  (is_removed, on_anvil) = (each(true, false), each(Pattern.league, Pattern.moon, Pattern.crab))
  tab = open_tab("/")
  hang_pattern(tab, "Half moon", "Wide")
  for step in ["League", "Match"] { tab.click(step) }
  choose_and_pause(tab, "Shoe", list_choice)
  tab.click("Play Marge")
  if is_removed { remove_shoe(tab, "Wide") }
  for step in ["Forge", on_anvil.title, "Match"] { tab.click(step) }

  note = tab.texts(css(".kept")).join("")
  expect note.is_empty() == (on_anvil == entered)
  for sentence in note.split('.') {
    expect match sentence.trim() {
      "" => true
      "This match keeps the shoe that it began with" => chalk(tab) == some(entered)
      "You can pick another for the next" => not is_removed
      else => false
    }
  }
}
