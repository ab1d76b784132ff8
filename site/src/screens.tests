// What fits on a small screen, and what fingers do to it.
import random
import test_tabs { BoundingBox, BrowserTab, becomes_true, css, open_blank_tab, open_tab, wait }
import ./helpers { hang_pattern, next_move, settings }
import ./rules/shapes { s_for_clay }

with test_tabs

data Screen { width: Int, height: Int }

const phones = [(844, 390), (740, 360), (667, 375), (390, 750), (360, 640)].map(
  ((width, height)) => Screen { width, height }
)

fn open_on(screen: Screen, name: Str, address: Str = "/") -> BrowserTab {
  tab = open_blank_tab()
  tab.add_touch_screen()
  tab.resize(screen.width, screen.height)
  tab.visit(address)
  tab.set_frame_rate(4)
  hang_pattern(tab, "Half moon", name)
  tab
}

fn Screen.holds(self, box: BoundingBox) -> Bool {
  box.x > -1.0
    and box.y > -1.0
    and box.x + box.width < F64(@width + 1)
    and box.y + box.height < F64(@height + 1)
}

fn shows_pit_and(tab: BrowserTab, screen: Screen, button: Str) -> Bool {
  [css(".pit"), button].all(part => screen.holds(tab.bounding_box(part)))
}

// Scrolls until the highest of the parts is at the top of the screen, or as near as it goes.
fn scroll_to(tab: BrowserTab, parts: [Text]) {
  tab.hover(css("h1"))
  tab.scroll_by(css("h1"), 0.0, parts.map(part => tab.bounding_box(part).y).min() else 0.0)
}

fn watch_a_throw(tab: BrowserTab, screen: Screen, button: Str) {
  expect shows_pit_and(tab, screen, button)
  tab.tap(button)
  expect tab.count(css(".flying")) == 1
  while tab.count(css(".flying")) == 1 {
    wait(500ms)
    expect shows_pit_and(tab, screen, button)
  }
}

// However far the page is scrolled, some patch of the screen that's as wide as a thumb, and twice
// as tall, has nothing in it that a swipe would change.
fn has_room_to_scroll(tab: BrowserTab, screen: Screen) -> Bool {
  page = tab.bounding_box(css("body"))
  touchy = tab.bounding_boxes(css(".pit, .anvil, input[type=range]"))
  steps(page.height - F64(screen.height)).all(scrolled => {
    steps(F64(screen.height) - 88.0).any(y => steps(F64(screen.width) - 44.0).any(x => {
      patch = BoundingBox { x, y: page.y + scrolled + y, width: 44.0, height: 88.0 }
      not touchy.any(box => box.overlaps(patch))
    }))
  })
}

fn steps(last: F64) -> List<F64> { List.filled_by(21, i => last * F64(i) / 20.0) }

fn see_every_room(tab: BrowserTab, screen: Screen) {
  for room in ["Rack", "Forge"] {
    tab.tap(room)
    expect not tab.overflows_horizontally(css("html"))
  }

  expect screen.holds(tab.bounding_box(css(".anvil"))) and has_room_to_scroll(tab, screen)

  tab.tap("Practice")
  scroll_to(tab, [css(".pit"), "Throw"])
  watch_a_throw(tab, screen, "Throw")
  expect not tab.overflows_horizontally(css("html")) and has_room_to_scroll(tab, screen)

  tab.tap("Match")
  expect not tab.overflows_horizontally(css("html"))
  tab.tap("Play Marge")
  wait(1s)
  expect tab.is_visible("Throw your first shoe")
  watch_a_throw(tab, screen, css(next_move))
  expect not tab.overflows_horizontally(css("html")) and has_room_to_scroll(tab, screen)

  for room in ["Practice", "Match"] { tab.tap(room) }
  wait(1s)
  expect shows_pit_and(tab, screen, "Throw your second shoe")
}

test "a phone shows the whole anvil, and the whole pit with the button that throws" {
  set_time_limit(120s)
  screen = each(phones)
  see_every_room(open_on(screen, "Wide"), screen)
}

// The smallest is 320 by 568, either way up. A page is slow to open, so this draws just a few.
fn any_screen(seed: Int) -> Screen {
  var rng = random.new(seed)
  (short, long) = match seed / 2 {
    0 => (320, 568)
    1..=4 => (rng.between(320, 480), rng.between(568, 1000))
    else => (rng.between(480, 800), rng.between(600, 1300))
  }

  if seed % 2 == 0 {
    Screen { width: short, height: long }
  } else {
    Screen { width: long, height: short }
  }
}

test "so does any other screen, even with the longest name and a friend's shoe that has to wait" {
  set_time_limit(120s)
  screen = any_screen(each(0..16))
  see_every_room(open_on(screen, "W".repeat(24), address: "/?shoe={s_for_clay}"), screen)
}

fn size_of(tab: BrowserTab, drawing: Str) -> (Int, Int) {
  box = tab.bounding_box(css(drawing))
  (box.width.round().to_int_clamped(low: 0), box.height.round().to_int_clamped(low: 0))
}

type Placing = beside | below

test "with a mouse, each layout gives the drawings their known sizes" {
  set_time_limit(120s)
  (window, anvil_size, pit_size, placing) = each(
    ((1280, 800), (820, 547), (820, 506), Placing.beside),
    ((1280, 450), (567, 378), (613, 378), Placing.beside),
    ((900, 700), (780, 520), (556, 343), Placing.beside),
    ((768, 1024), (744, 496), (744, 459), Placing.below),
    ((844, 390), (477, 318), (500, 308), Placing.beside),
    ((568, 320), (372, 248), (224, 138), Placing.beside),
    ((320, 568), (296, 197), (296, 183), Placing.below),
  )

  tab = open_tab("/")
  tab.resize(window.0, window.1)
  expect size_of(tab, ".anvil") == anvil_size
  tab.click("Practice")
  expect size_of(tab, ".pit") == pit_size

  (pit, button) = (tab.bounding_box(css(".pit")), tab.bounding_box("Throw"))
  expect match placing {
    :beside => button.x > pit.x + pit.width
    :below => button.y > pit.y + pit.height and button.x < pit.x + pit.width
  }
}

test "every room fits a phone" {
  tab = open_tab("/")
  tab.resize(360, 740)
  for step in ["Forge", "Rack", "Practice", "Match", "Play Marge"] {
    tab.click(step)
    expect not tab.overflows_horizontally(css("html"))
  }
}

test "on a phone, a played inning's reports and points are all in view" {
  tab = open_tab("/")
  (width, height) = each((360, 740), (667, 375), (844, 390))
  tab.resize(width, height)
  tab.set_frame_rate(4)
  for step in ["Match", "Play Cousin Pip", "Throw your first shoe", "Throw your second shoe"] {
    tab.click(step)
    wait(12s)
  }

  expect not tab.bounding_box(css(".reports")).overlaps(tab.bounding_box(css(".turn")))
  expect not tab.overflows_horizontally(css(".scorecard"))
}

// Slides a finger between two points of the screen.
fn swipe(tab: BrowserTab, x: F64, from: F64, to: F64) {
  tab.finger_down(css("body"), x, from - tab.bounding_box(css("body")).y)
  tab.finger_move(css("body"), x, to - tab.bounding_box(css("body")).y)
  tab.finger_up()
}

test "on a sideways phone, a swipe beside the pit scrolls, and a finger on it aims" {
  set_time_limit(120s)
  screen = phones[0]
  tab = open_on(screen, "Wide")
  for step in ["Practice", "Ask the coach"] { tab.tap(step) }
  scroll_to(tab, [css("body")])

  pit = tab.bounding_box(css(".pit"))
  beside = pit.x + pit.width + 44.0
  expect beside < F64(screen.width)
  for _ in 0..2 { swipe(tab, beside, 350.0, 150.0) }
  expect screen.holds(tab.bounding_box(css(".pitches")))
  expect settings(tab) == ["38 ft 7 in", "1.25 turns", "2.0 in left"]

  tab.finger_down(css(".pit"), -17.0, -2.0)
  tab.finger_move(css(".pit"), -12.0, 1.0)
  tab.finger_up()
  expect settings(tab) == ["39 ft 0 in", "1.25 turns", "1.0 in right"]
}

test "a swipe that begins on a slider scrolls and keeps the aim, but one along it still sets that" {
  set_time_limit(120s)
  tab = open_on(each(phones[0], phones[4]), "Wide")
  for step in each(["Practice"], ["Match", "Play Marge"]) { tab.tap(step) }
  wait(1s)
  for name in ["Distance", "Turn", "Line"] {
    before = settings(tab)
    scroll_to(tab, [css("body")])
    tab.hover(name)
    track = tab.bounding_box(name)
    (x, y) = (track.x + track.width * 0.8, track.y + track.height / 2.0)
    swipe(tab, x, y, y - 100.0)
    expect tab.bounding_box(name).y < track.y and settings(tab) == before

    tab.finger_down(name, track.width * 0.5, track.height / 2.0)
    tab.finger_move(name, track.width * 0.9, track.height / 2.0)
    tab.finger_up()
    expect settings(tab) != before
  }
}

test "whatever a second finger does, a drag ends as it would have without it" {
  set_time_limit(120s)
  (room, key, drawing, from, to) = each(
    ("Forge", "shoe", css(".anvil"), (2.03, -7.25), (1.3, -6.65)),
    ("Practice", "aims", css(".pit"), (-10.0, 0.0), (-14.0, 3.0)),
    ("Practice", "aims", css(".pit"), (-3.0, 0.0), (-10.0, 7.0)),
  )

  lifts_first = each(true, false)
  var outcomes = List<Text?>()
  for fingers in 1..=2 {
    tab = open_tab("/", browser: "{fingers}")
    tab.click(room)
    tab.finger_down(drawing, from.0, from.1)
    if fingers == 2 {
      tab.finger_down(drawing, -2.03, -7.25, finger: 2)
      tab.finger_move(drawing, -3.0, -5.0, finger: 2)
      if lifts_first { tab.finger_up(finger: 2) }
    }

    tab.finger_move(drawing, to.0, to.1)
    tab.finger_up()
    if fingers == 2 and not lifts_first {
      tab.finger_move(drawing, -4.0, -4.0, finger: 2)
      tab.finger_up(finger: 2)
    }

    outcomes.push(tab.stored(:local, key))
  }

  expect outcomes[0] is not none and outcomes[1] == outcomes[0]
}
