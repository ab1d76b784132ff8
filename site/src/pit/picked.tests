import random
import test_tabs { BrowserTab, becomes_true, css, open_tab, wait }
import ../helpers {
  all_saved, anvils_shoe, chalk, choose_and_pause, drawn, hang_pattern, hang_three, open_coached,
  open_three, opening, practice_with_league, put_on_anvil, remove_shoe, settings, three,
  try_to_rename,
}
import ../rules/patterns { Pattern }
import ../rules/rack

with test_tabs

const usual_aim: List<Text> = ["39 ft 2 in", "1.25 turns", "Straight"]

fn choices(tab: BrowserTab) -> List<Text> { tab.texts(css(".pick-field option")) }

fn picked_name(tab: BrowserTab) -> Text {
  tab.texts(css(".pick-field option[value='{tab.value("Shoe")}']")).join("")
}

fn throw_and_wait(tab: BrowserTab) {
  tab.click("Throw")
  expect becomes_true(10s, () => tab.count(css(".flying")) == 0)
}

// What follows "0 ringers from", if there's a count.
fn throws(tab: BrowserTab) -> List<Text> {
  tab.texts(css(".count")).filter_map(text => text.cut_text(" from ").1.map(rest => Text(rest)))
}

test "the list offers the anvil's shoe and then the rack's, each with its outline and aim" {
  set_time_limit(120s)
  tab = open_coached()
  expect choices(tab) == [anvils_shoe, "Old faithful", "Wide", "Hook"]
    and picked_name(tab) == anvils_shoe
  expect settings(tab) == usual_aim
  tab.type("Shoe", "Wide")
  expect chalk(tab) == some(:moon) and settings(tab) == ["38 ft 7 in", "1.25 turns", "2.0 in left"]
  tab.type("Shoe", anvils_shoe)
  expect chalk(tab) == some(:league) and settings(tab) == usual_aim
}

test "a pick keeps the pitch, and the coach aims the picked shoe alone" {
  set_time_limit(120s)
  tab = open_coached()
  tab.click("Hardpan Hill")
  tab.type("Shoe", "Hook")
  tab.click("Ask the coach")
  expect settings(tab) == ["39 ft 2 in", "1.17 turns", "1.0 in right"]
  tab.type("Shoe", "Wide")
  expect tab.texts(css("h2")) == ["Hardpan Hill"]
  expect settings(tab) == ["38 ft 7 in", "1.25 turns", "3.0 in left"]
  for name in ["Old faithful", anvils_shoe] {
    tab.type("Shoe", name)
    expect settings(tab) == usual_aim
  }

  tab.type("Shoe", "Wide")
  tab.reload()
  for step in ["Practice", "Hardpan Hill"] { tab.click(step) }
  expect picked_name(tab) == anvils_shoe
  tab.type("Shoe", "Hook")
  expect settings(tab) == ["39 ft 2 in", "1.17 turns", "1.0 in right"]
}

test "picking another shape in mid-flight clears the pit, and starts the count over" {
  set_time_limit(120s)
  tab = practice_with_league(open_three())
  tab.type("Shoe", "Hook")
  for _ in 0..2 { throw_and_wait(tab) }
  expect throws(tab) == ["2 throws"] and drawn(tab, ".pit .resting .edge") == some(:crook)
  tab.click("Throw")
  wait(500ms)
  expect tab.count(css(".flying")) == 1
  tab.type("Shoe", "Wide")
  for _ in 0..2 {
    expect tab.count(css(".flying, .resting, .report, .count")) == 0
    wait(10s)
  }

  throw_and_wait(tab)
  expect throws(tab) == ["1 throw"] and drawn(tab, ".pit .resting .edge") == some(:moon)
}

test "a volley is of the picked shoe, and stays only while the shape does" {
  tab = open_three()
  tab.click("Practice")
  tab.click("Throw 100")
  tab.type("Shoe", "Old faithful")
  expect tab.count(css(".scattered")) == 100
  tab.type("Shoe", "Hook")
  expect tab.count(css(".scattered")) == 0
  tab.click("Throw 100")
  expect drawn(tab, ".scattered:nth-child(1 of .scattered) polyline") == some(:crook)
}

test "a pick outlasts the rack but not the forge, and leaves the anvil and its steps alone" {
  set_time_limit(120s)
  tab = practice_with_league(hang_three())
  choose_and_pause(tab, "Shoe", "Hook")
  for step in ["Rack", "Practice"] { tab.click(step) }
  expect picked_name(tab) == "Hook"
  tab.click("Forge")
  expect drawn(tab, ".anvil .edge") == some(:league)
  expect opening(tab) == ["3.5 in"] and tab.is_checked("Mirror")
  tab.click("Practice")
  expect picked_name(tab) == anvils_shoe and chalk(tab) == some(:league)
  for step in ["Forge", "Undo"] { tab.click(step) }
  expect drawn(tab, ".anvil .edge") == some(:crook)
  expect opening(tab) == ["4.6 in"] and not tab.is_checked("Mirror")
}

test "putting a shoe on the anvil picks the anvil's, even if it was there already" {
  tab = open_three()
  (name, pattern): (Text, Pattern) =
    each(("Old faithful", :farrier), ("Wide", :moon), ("Hook", :crook))
  tab.click("Practice")
  choose_and_pause(tab, "Shoe", "Hook")
  put_on_anvil(tab, name)
  tab.click("Practice")
  expect picked_name(tab) == anvils_shoe and chalk(tab) == some(pattern)
}

test "a pick is its tab's own, follows a new name, and ends for good when its shoe is removed" {
  set_time_limit(120s)
  (first, second) = (practice_with_league(open_three()), open_tab("/"))
  second.set_frame_rate(1)
  second.click("Practice")
  first.type("Shoe", "Hook")
  expect picked_name(second) == anvils_shoe
  throw_and_wait(first)

  second.click("Rack")
  expect try_to_rename(second, "Hook", "Claw") == []
  expect picked_name(first) == "Claw" and throws(first) == ["1 throw"]
  remove_shoe(second, "Claw")
  expect picked_name(first) == anvils_shoe and chalk(first) == some(:league) and throws(first) == []

  first.type("Shoe", "Wide")
  first.hide()
  remove_shoe(second, "Wide")
  hang_pattern(second, "Half moon", "Wide")
  second.click("League")
  first.show()
  expect picked_name(first) == anvils_shoe and chalk(first) == some(:league)
}

test "the list works by keyboard, and keeps the focus" {
  tab = practice_with_league(open_three())
  (room, outline) = each(("Practice", ".chalk .outline"), ("Match", ".entry .edge"))
  tab.click(room)
  tab.focus("Shoe")
  for (key, pattern) in [("down", Pattern.farrier), ("down", Pattern.moon), ("h", Pattern.crook)] {
    tab.press(key)
    expect drawn(tab, outline) == some(pattern) and tab.is_focused("Shoe")
  }
}

test "a match is played with the shoe that was picked in practice, at its own aims" {
  set_time_limit(120s)
  tab = open_coached()
  tab.type("Shoe", "Wide")
  tab.click("Match")
  expect picked_name(tab) == "Wide" and drawn(tab, ".entry .edge") == some(:moon)
  tab.click("Play Marge")
  expect drawn(tab, ".pitcher.player .edge") == some(:moon) and tab.count(css(".kept")) == 0
  expect settings(tab) == ["38 ft 7 in", "1.25 turns", "2.0 in left"]
  tab.click("Throw your first shoe")
  expect drawn(tab, ".flying .steel .edge") == some(:moon)
}

test "a match keeps its shoe whatever becomes of the pick, which is for the next one" {
  set_time_limit(120s)
  tab = practice_with_league(open_three())
  tab.click("Match")
  tab.type("Shoe", "Wide")
  tab.click("Play Marge")
  tab.type("Distance", "480")
  expect not tab.is_visible("Shoe")

  tab.click("Practice")
  expect picked_name(tab) == "Wide"
  (change, distance, next): (Text, Text, Pattern) = each(
    ("pick", "40 ft 0 in", :crook),
    ("forge", "40 ft 0 in", :league),
    ("reload", "40 ft 0 in", :league),
    ("remove", "39 ft 2 in", :league),
  )

  match change {
    "pick" => tab.type("Shoe", "Hook")
    "forge" => tab.click("Forge")
    "reload" => tab.reload()
    else => remove_shoe(tab, "Wide")
  }

  tab.click("Match")
  expect chalk(tab) == some(:moon) and settings(tab)[0] == distance
  expect tab.texts(css(".kept"))
    == ["This match keeps the shoe that it began with. You can pick another for the next."]
  tab.click("Throw your first shoe")
  expect drawn(tab, ".flying .steel .edge") == some(:moon)
  for step in ["Concede the match", "Concede", "Play Marge"] { tab.click(step) }
  expect chalk(tab) == some(next)
}

test "neither room has the list until a shoe is hung, and the longest name then fits a phone" {
  set_time_limit(120s)
  tab = open_tab("/")
  tab.resize(360, 740)
  for room in ["Practice", "Match"] {
    tab.click(room)
    expect not tab.is_visible("Shoe")
  }

  name = "W".repeat(24)
  hang_pattern(tab, "Farrier", name)
  for room in ["Practice", "Match"] {
    tab.click(room)
    tab.type("Shoe", name)
    expect tab.is_visible("Shoe") and choices(tab) == [anvils_shoe, name]
    expect not tab.overflows_horizontally(css("html, .panel"))
    wait(600ms)
  }
}

test "aiming a picked shoe that's gone, though this tab hasn't heard, leaves the anvil's aim alone" {
  set_time_limit(120s)
  tab = practice_with_league(open_three())
  choose_and_pause(tab, "Shoe", "Hook")
  (way, is_in_match) =
    each(("coach", false), ("slider", false), ("drag", false), ("slider", true), ("drag", true))
  if is_in_match {
    for step in ["Match", "Play Marge"] { tab.click(step) }
    wait(1s)
  }

  tab.store(:local, "rack", rack.write(three[..2]), is_heard: false)
  before = all_saved(tab)
  match way {
    "coach" => tab.click("Ask the coach")
    "slider" => tab.press_in("Distance", "end")
    else => {
      tab.point_at(css(".pit"), -17.0, -6.0)
      tab.pointer_down()
      tab.pointer_up()
    }
  }

  if is_in_match { tab.click("Practice") }
  expect picked_name(tab) == anvils_shoe and chalk(tab) == some(:league)
  expect settings(tab) == usual_aim and all_saved(tab) == before
}

fn across(tab: BrowserTab, selector: Str) -> F64 {
  tab.attribute(css(selector), "cy")?.to_float() else panic("{selector} isn't drawn")
}

// A page is slow to open, so this draws a few long runs and not many short ones.
test "whatever another tab does, a pick saves nothing, and the shoe and aim on show are thrown" {
  set_time_limit(120s)
  var rng = random.new(each(0..3))
  (tab, other) = (open_tab("/"), open_tab("/"))
  for each_tab in [tab, other] { each_tab.set_frame_rate(4) }
  patterns = [Pattern.farrier, Pattern.moon, Pattern.crook]
  for pattern in patterns { hang_pattern(other, pattern.title, pattern.title) }
  tab.click("Practice")

  // The lines that hung shoes are aimed along, and the one that the rest share, in half inches.
  var own = Map.of(patterns, pattern => (pattern, 0)), common = 0
  var on_anvil = Pattern.crook, pick: Pattern? = none
  for _ in 0..14 {
    pattern = patterns[rng.below(3)]
    if not own.has(pattern) {
      hang_pattern(other, pattern.title, pattern.title)
      own[pattern] = common
      on_anvil = pattern
    } else if rng.chance(0.3) {
      remove_shoe(other, pattern.title)
      _ = own.swap_remove(pattern)
      if pick == some(pattern) { pick = none }
    } else {
      pick = if rng.chance(0.8) { some(pattern) } else { none }
      before = all_saved(tab)
      tab.type("Shoe", pick.map(hung => hung.title) else anvils_shoe)
      expect all_saved(tab) == before
    }

    shape = pick else on_anvil
    line = own.get(shape) else common
    expect chalk(tab) == some(shape) and across(tab, ".chalk .middle") == F64(line) / 2.0
    tab.click("Throw")
    expect becomes_true(5s, () => tab.count(css(".dust")) == 1)

    // The lines are 8 inches apart, and the hand strays by less than 2.36.
    expect drawn(tab, ".flying .edge") == some(shape)
    expect (across(tab, ".dust") - F64(line) / 2.0).abs() < 2.36
    expect becomes_true(10s, () => tab.count(css(".flying")) == 0)

    next_line = rng.between(-1, 1) * 16
    tab.type("Line", "{next_line}")
    if own.has(shape) { own[shape] = next_line } else { common = next_line }
  }
}
