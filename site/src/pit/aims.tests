import random
import test_tabs { BrowserTab, becomes_true, css, open_blank_tab, open_tab }
import ../helpers {
  hang_pattern, names, open_three, put_on_anvil, remove_shoe, settings, slider_values,
  throw_in_match, wait_for_figures,
}
import ../rules/coach
import ../rules/patterns { Pattern }
import ../rules/rack { Hung }
import ../parts/iron

with test_tabs

fn settings_on(tab: BrowserTab, venue: Str) -> List<Text> {
  for step in ["Practice", venue] { tab.click(step) }
  settings(tab)
}

fn choose(tab: BrowserTab, pattern: Str) {
  for step in ["Forge", pattern] { tab.click(step) }
}

fn set_distance(tab: BrowserTab, feet: Int, inches: Int) {
  tab.type("Distance", "{feet * 12 + inches}")
}

// Leaves the Backyard's shared aim at 39 ft 6 in. The Farrier hangs as A, with 39 ft 10 in, and the
// Half moon as B, with the coach's aims.
fn aim_two_shoes() -> BrowserTab {
  tab = open_tab("/")
  tab.click("Practice")
  set_distance(tab, 39, 6)
  hang_pattern(tab, "Farrier", "A")
  hang_pattern(tab, "Half moon", "B")
  tab.click("Rack")
  expect tab.is_disabled("Use the coach's aims for B")
  wait_for_figures(tab)
  tab.click("Use the coach's aims for B")
  expect settings_on(tab, "Gatekeeper") == ["38 ft 7 in", "1.25 turns", "3.0 in left"]
  expect settings_on(tab, "Backyard") == ["38 ft 7 in", "1.25 turns", "2.0 in left"]
  expect tab.is_visible("This aim is just for “B”.")

  choose(tab, "Farrier")
  expect settings_on(tab, "Backyard") == ["39 ft 6 in", "1.25 turns", "Straight"]
  set_distance(tab, 39, 10)
  tab.reload()
  tab
}

test "a hung shoe starts from the shared aims, and then has its own" {
  set_time_limit(120s)
  tab = aim_two_shoes()
  for (name, distance) in [("A", "39 ft 10 in"), ("B", "38 ft 7 in")] {
    put_on_anvil(tab, name)
    expect settings_on(tab, "Backyard")[0] == distance
  }

  for venue in Pitch.all {
    _ = settings_on(tab, venue.title)
    aim = coach.best_aim(Pattern.moon.shoe(), venue)
    expect slider_values(tab) == ["{aim.distance}", "{aim.turn}", "{aim.line}"]
  }

  choose(tab, "League")
  expect settings_on(tab, "Backyard")[0] == "39 ft 6 in"
  expect tab.is_visible("This aim is for every shape that isn't on the rack.")
}

test "a match uses and changes its own shoe's aims, and the shared ones once that's removed" {
  set_time_limit(120s)
  tab = aim_two_shoes()
  tab.set_frame_rate(4)
  put_on_anvil(tab, "B")
  for step in ["Match", "Play Marge"] { tab.click(step) }
  expect throw_in_match(tab).own.aim.distance == 463
  (card, outline) =
    (tab.texts(css(".scorecard td")), tab.attribute(css(".chalk .outline"), "points"))
  expect outline == iron.center_line(Pattern.moon.bar().joints())

  put_on_anvil(tab, "A")
  tab.click("Match")
  expect settings(tab)[0] == "38 ft 7 in"
  set_distance(tab, 38, 9)
  for (name, distance) in [("B", "38 ft 9 in"), ("A", "39 ft 10 in")] {
    put_on_anvil(tab, name)
    expect settings_on(tab, "Backyard")[0] == distance
  }

  remove_shoe(tab, "B")
  tab.click("Match")
  expect tab.attribute(css(".chalk .outline"), "points") == outline
  expect tab.texts(css(".scorecard td")) == card and settings(tab)[0] == "39 ft 6 in"
  expect throw_in_match(tab).own.aim.distance == 474
}

// The names of the hung shoes that have an aim of their own, and whether a shared one is saved.
fn aimed(tab: BrowserTab) -> (List<Text>, Bool) {
  shoes = rack.read(tab.stored(:local, "rack") else "") else panic("any text can be read")
  (
    shoes.filter(hung => not hung.aims.by_pitch.is_empty()).map(hung => hung.name),
    tab.stored(:local, "aims") is not none,
  )
}

test "every way of aiming changes the aim of the shoe that's thrown, and no other" {
  set_time_limit(120s)
  tab = open_three()
  put_on_anvil(tab, "Wide")
  way = each("bench", "coach", "drag in practice", "drag in a match")
  if way == "bench" {
    tab.click("Forge")
    expect becomes_true(5s, () => tab.is_enabled(css(".trial:nth-child(1)")))
    tab.click(css(".trial:nth-child(1)"))
  } else if way == "drag in a match" {
    for step in ["Match", "Play Marge", "Forge", "Crook", "Match"] { tab.click(step) }
  } else {
    tab.click("Practice")
  }

  if way == "coach" { tab.click("Ask the coach") }
  if way.starts_with("drag") {
    tab.point_at(css(".pit"), -17.0, -6.0)
    tab.pointer_down()
    tab.pointer_up()
  }

  expect settings(tab)[0] == "38 ft 7 in" and aimed(tab) == (["Wide"], false)
  expect tab.attribute(css(".chalk .middle"), "cx") == "-17"
}

test "an aim goes to the right shoe though this tab hasn't heard that it was hung or removed" {
  tab = open_three()
  (all, others) =
    (tab.stored(:local, "rack"), rack.write([Hung { name: "Harp", bar: Pattern.lyre.bar() }]))
  is_hung = each(true, false)
  if is_hung { tab.store(:local, "rack", others) }
  tab.click("Practice")
  tab.store(:local, "rack", if is_hung { all } else { others }, is_heard: false)
  set_distance(tab, 40, 0)
  expect settings(tab)[0] == "40 ft 0 in"
  expect aimed(tab) == if is_hung { (["Old faithful"], false) } else { ([], true) }
}

// This is what the page saved before it had a rack.
const saved_aims = `{"by_pitch":[["clay",{"distance":483,"turn":630,"line":-5}]]}`

test "what was saved before the rack opens with an empty one, and its aims are the shared set" {
  tab = open_blank_tab()
  is_heard = each(true, false)
  if is_heard { tab.store(:local, "aims", saved_aims) }
  tab.visit("/")
  expect names(tab) == []
  if not is_heard { tab.store(:local, "aims", saved_aims, is_heard: false) }
  hang_pattern(tab, "Crab", "Claws")
  for pattern in ["Crab", "Lyre"] {
    choose(tab, pattern)
    expect settings_on(tab, "Blue Clay") == ["40 ft 3 in", "1.75 turns", "2.5 in left"]
  }
}

test "a hung shoe can be aimed when storage is full" {
  tab = open_three()
  tab.set_storage_full(true)
  tab.click("Practice")
  set_distance(tab, 40, 0)
  hang_pattern(tab, "Crab", "Claws")
  expect settings_on(tab, "Backyard")[0] == "39 ft 2 in"
  set_distance(tab, 41, 0)
  for (pattern, distance) in [
    ("Farrier", "40 ft 0 in"), ("Crab", "41 ft 0 in"), ("Lyre", "39 ft 2 in"),
  ] {
    choose(tab, pattern)
    expect settings_on(tab, "Backyard")[0] == distance
  }
}

// A page is slow to open, so this draws a few long runs and not many short ones.
test "whichever tab hangs, aims or removes a shoe, both agree with a plain map of distances" {
  set_time_limit(120s)
  var rng = random.new(each(0..2))
  tabs = [open_tab("/"), open_tab("/")]
  for tab in tabs { tab.set_frame_rate(1) }
  var own = Map<Text, Int>(), common = 470
  for _ in 0..16 {
    (at, pattern) = (rng.below(2), ["Crab", "Lyre", "Crook"][rng.below(3)])
    (tab, other) = (tabs[at], tabs[1 - at])
    if rng.chance(0.5) {
      distance = rng.between(462, 492)
      choose(tab, pattern)
      tab.click("Practice")
      tab.type("Distance", "{distance}")
      if own.has(pattern) { own[pattern] = distance } else { common = distance }
    } else if own.swap_remove(pattern) is not none {
      remove_shoe(tab, pattern)
    } else {
      hang_pattern(tab, pattern, pattern)
      own[pattern] = common
    }

    seen = ["Crab", "Lyre", "Crook"][rng.below(3)]
    choose(other, seen)
    other.click("Practice")
    expect other.value("Distance") == "{own.get(seen) else common}"
  }
}
