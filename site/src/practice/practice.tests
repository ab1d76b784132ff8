import math { pi }
import test_tabs { BrowserTab, becomes_true, css, open_tab, wait }
import ../helpers { numbers_in, settings, slider_values }
import ../rules/geometry { Vector }
import ../rules/patterns { Pattern }

with test_tabs

fn open_practice() -> BrowserTab {
  tab = open_tab("/")
  tab.set_frame_rate(10)
  tab.click("Practice")
  tab
}

test "the sliders move the chalk outline, and each pitch remembers its own aim" {
  tab = open_practice()
  expect settings(tab) == ["39 ft 2 in", "1.25 turns", "Straight"]
  tab.type("Distance", "483")
  tab.type("Turn", "630")
  tab.type("Line", "-5")
  expect settings(tab) == ["40 ft 3 in", "1.75 turns", "2.5 in left"]
  chalk = numbers_in(tab, ".chalk .placed", "transform")
  expect chalk[0] == 3.0 and chalk[1] == -2.5 and chalk[2].is_near(630.0, 1e-9)

  tab.click("Blue Clay")
  expect settings(tab) == ["39 ft 2 in", "1.25 turns", "Straight"] and tab.is_focused("Blue Clay")
  tab.reload()
  tab.click("Practice")
  expect settings(tab) == ["40 ft 3 in", "1.75 turns", "2.5 in left"]
}

test "Home and End take each slider to its limit, and the far limits outlast a reload" {
  tab = open_practice()
  for name in ["Distance", "Turn", "Line"] { tab.press_in(name, "home") }
  expect settings(tab) == ["38 ft 6 in", "0.00 turns", "8.0 in left"]
  for name in ["Distance", "Turn", "Line"] { tab.press_in(name, "end") }
  expect settings(tab) == ["41 ft 0 in", "2.50 turns", "8.0 in right"]
  tab.reload()
  tab.click("Practice")
  expect settings(tab) == ["41 ft 0 in", "2.50 turns", "8.0 in right"]
}

test "the outline can be dragged, and turned by its knob" {
  tab = open_practice()
  tab.point_at(css(".pit"), -11.0, 1.0)
  tab.pointer_down()
  tab.point_at(css(".pit"), -16.0, 4.0)
  tab.pointer_up()
  tab.point_at(css(".pit"), 5.0, -5.0)
  expect settings(tab) == ["38 ft 9 in", "1.25 turns", "3.0 in right"]

  tab.point_at(css(".pit"), -8.0, 3.0)
  tab.pointer_down()
  tab.point_at(css(".pit"), -15.0, 12.0)
  tab.pointer_up()
  expect settings(tab) == ["38 ft 9 in", "1.50 turns", "3.0 in right"]
}

// The center line of the resting shoe, worked out from the drawing alone.
fn drawn_shoe(tab: BrowserTab) -> List<Vector> {
  [x, y, degrees, _, dx, dy] = numbers_in(
    tab,
    ".pit .resting .placed:last-child",
    "transform",
  ) else {
    panic("the transform has another form")
  }

  turn = Vector { x: degrees.to_radians().cos(), y: degrees.to_radians().sin() }
  numbers_in(tab, ".pit .resting .edge", "points")
    .chunks(2)
    .map(pair => Vector { x, y } + Vector { x: pair[0] + dx, y: pair[1] + dy }.rotate(turn))
}

// How far a segment passes from the stake's center, which is the origin.
fn passes_at(a: Vector, b: Vector) -> F64 {
  List.filled_by(401, i => a.mix(b, F64(i) / 400.0).length()).min() else 0.0
}

fn looks_like_ringer(joints: [Vector], radius: F64) -> Bool {
  turns = List.filled_by(
    31,
    i => joints[i].cross(joints[(i + 1) % 31]).atan2(joints[i].dot(joints[(i + 1) % 31])),
  )
  turns.sum().abs() > pi and passes_at(joints[0], joints[30]) > radius
}

test "each report agrees with the shoe that's drawn, and so does the count" {
  set_time_limit(120s)
  (name, radius, pattern) = each(("Backyard", 0.5, "Farrier"), ("Fence Post", 1.5, "Half moon"))
  tab = open_practice()
  for step in ["Forge", pattern, "Practice", name] { tab.click(step) }
  var ringers = 0
  for _ in 0..14 {
    tab.click("Throw")
    wait(6s)
    joints = drawn_shoe(tab)
    if looks_like_ringer(joints, radius) {
      ringers += 1
      expect tab.count(css(".report.ringer")) == 1 and tab.count(css(".gap")) == 0
    } else {
      gap = (List.filled_by(30, i => passes_at(joints[i], joints[i + 1])).min() else 0.0)
        - 0.3
        - radius
      shown = if gap < 0.05 { "touching" } else { "{gap.to_fixed(1)} in" }
      expect tab.texts(css(".gap")) == ["From the stake: {shown}"]
    }
  }

  expect 2 <= ringers <= 12
  expect tab.texts(css(".count")) == ["{ringers} ringers from 14 throws"]
}

test "the iron is drawn as wide as it collides, and the judge's line runs from tip to tip" {
  tab = open_practice()
  tab.click("Throw")
  wait(6s)
  expect numbers_in(tab, ".pit .resting .edge", "stroke-width") == [0.6]
  bar = numbers_in(tab, ".report .edge", "points")
  expect numbers_in(tab, ".tip-line", "points") == [bar[0], bar[1], bar[60], bar[61]]
  expect numbers_in(tab, ".report .placed:has(.tip-line)", "transform")
    == numbers_in(tab, ".report .placed:has(.edge)", "transform")
}

test "a throw isn't reported until it rests, and one that's hurried along still counts once" {
  tab = open_practice()
  tab.type("Line", "16")
  tab.click("Throw")
  wait(300ms)
  expect tab.count(css(".flying")) == 1 and tab.count(css(".report")) == 0
  tab.click("Throw")
  wait(6s)
  expect tab.count(css(".flying")) == 0 and tab.texts(css(".count")) == ["0 ringers from 2 throws"]
}

test "changing the pitch in mid-flight leaves nothing behind" {
  tab = open_practice()
  tab.click("Throw")
  wait(300ms)
  tab.click("The Twins")
  wait(6s)
  expect tab.count(css(".pit .stake")) == 2 and tab.count(css(".report")) == 0
}

// Reads the number that follows a label in the volley's key.
fn counted(tab: BrowserTab, label: Str) -> Int {
  tab.texts(css(".key li")).filter_map(line => (try line.strip_prefix("{label} ")).to_int()).sum()
}

test "a volley's headline, key and drawing agree, and go when the aim changes" {
  tab = open_practice()
  tab.click("Throw 100")
  ringers = counted(tab, "Straight on") + counted(tab, "Hooked") + counted(tab, "Spun round")
  expect tab.texts(css("h3")) == ["{ringers} ringers in 100"] and 20 < ringers < 70
  expect tab.texts(css(".key b")).filter_map(number => number.to_int()).sum() == 100
  expect tab.count(css(".scattered")) == 100 and tab.count(css(".scattered.ringer")) == ringers
  expect numbers_in(tab, ".fates .glanced", "style") == [F64(counted(tab, "Clanged off"))]

  tab.type("Line", "16")
  expect tab.count(css(".scattered")) == 0 and tab.texts(css("h3")) == []
}

test "the coach mends a hopeless aim" {
  tab = open_practice()
  tab.type("Line", "16")
  tab.click("Throw 100")
  expect tab.count(css(".scattered.ringer")) == 0
  tab.click("Ask the coach")
  tab.click("Throw 100")
  expect tab.count(css(".scattered.ringer")) > 40
}

test "a throw and a volley both take the chosen pitch's aim" {
  tab = open_practice()
  tab.click("Blue Clay")
  tab.type("Line", "16")
  tab.click("Throw")
  wait(6s)
  expect numbers_in(tab, ".pit .resting .placed:last-child", "transform")[1] > 5.0
  tab.click("Throw 100")
  expect tab.texts(css("h3")) == ["0 ringers in 100"]
}

test "a volley is thrown at the chosen pitch, and the coach aims for that one" {
  tab = open_practice()
  for step in ["Forge", "Lyre", "Practice", "Throw 100"] { tab.click(step) }
  expect tab.count(css(".scattered.ringer")) > 0

  // The lyre's neck is narrower than the post.
  for step in ["Fence Post", "Throw 100"] { tab.click(step) }
  expect tab.texts(css("h3")) == ["0 ringers in 100"]

  for step in ["The Twins", "Ask the coach"] { tab.click(step) }
  aim = coach.best_aim(Pattern.lyre.shoe(), :twins)
  expect aim != coach.best_aim(Pattern.lyre.shoe(), :backyard)
  expect slider_values(tab) == ["{aim.distance}", "{aim.turn}", "{aim.line}"]
}

test "the hand strays no further in practice than the player's does in a match" {
  set_time_limit(120s)
  tab = open_practice()
  tab.type("Distance", "462")
  for _ in 0..30 {
    tab.click("Throw")
    expect becomes_true(5s, () => tab.count(css(".dust")) == 1)

    // That's two and a half deviations, of 3 inches along and 0.943 across.
    expect (numbers_in(tab, ".dust", "cx")[0] + 18.0).abs() < 7.51
    expect numbers_in(tab, ".dust", "cy")[0].abs() < 2.36
  }
}

test "a second finger on the pit doesn't take the aim from the first" {
  tab = open_practice()
  tab.finger_down(css(".pit"), -10.0, 0.0)
  tab.finger_down(css(".pit"), 15.0, 14.0, finger: 2)
  tab.finger_up(finger: 2)
  tab.finger_move(css(".pit"), -12.0, 1.0)
  tab.finger_up()
  expect settings(tab) == ["39 ft 0 in", "1.25 turns", "1.0 in right"]
}
