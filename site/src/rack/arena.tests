import test_tabs { BrowserTab, css, open_tab, wait }
import ../helpers {
  all_saved, anvils_shoe, choose_and_pause, hang_pattern, open_rack, open_three, put_on_anvil,
  remove_shoe, try_to_rename, wait_for_figures,
}
import ../rules/patterns { Pattern }
import ../rules/rack { Hung }
import ../rules/settling { settled }
import ../rules/shapes

with test_tabs

const start = "Start the showdown"
const cleared = "A shoe was changed or removed, so there's no result"

fn begin(tab: BrowserTab, first: Str, second: Str) {
  tab.click("Rack")
  tab.type("First shoe", first)
  choose_and_pause(tab, "Second shoe", second)
  tab.click(start)
}

fn verdict(tab: BrowserTab) -> Text { tab.texts(css(".verdict")).join("") }

// Each shoe's wins, and then its points from the Backyard to the Gatekeeper.
fn figures(tab: BrowserTab) -> List<List<Int>> {
  [2, 3].map(
    column => tab.texts(css(".result td:nth-child({column})")).filter_map(text => text.to_int())
  )
}

fn hold(tab: BrowserTab, first: Str, second: Str) -> List<List<Int>> {
  begin(tab, first, second)
  wait(8s)
  expect tab.texts(css(".result th"))[1..] == [first, second]
  figures(tab)
}

fn shows_nothing(tab: BrowserTab) -> Bool {
  tab.count(css(".result, progress")) == 0 and tab.is_visible(start)
}

test "the half moon is called better than the league shoe, and nothing that's saved changes" {
  set_time_limit(120s)
  tab = open_three()
  for step in ["Forge", "League", "Practice", "Ask the coach", "Match", "Play Marge"] {
    tab.click(step)
  }

  before = all_saved(tab)
  shown = hold(tab, "Wide", anvils_shoe)
  expect shown[0][0] + shown[1][0] == 500 and 375 <= shown[0][0] <= 450
  expect verdict(tab) == "Wide is the better" and all_saved(tab) == before

  held = settled(Pattern.moon.shoe(), Pattern.league.shoe())
  expect shown == [held.first, held.second].map(side => [side.wins] + side.points[..])
  expect tab.texts(css(".result td:first-child"))
    == ["Wins"] + Pitch.all.map(pitch => "{pitch.title} points")
}

test "swapping the shoes swaps every figure, whatever their own aims" {
  set_time_limit(120s)
  tab = open_three()
  [hook, faithful] = hold(tab, "Hook", "Old faithful") else { panic("there are two sides") }
  expect hook[1] > faithful[1] and hook[5] > faithful[5] and hook[3] < faithful[3]
  expect verdict(tab) == "Hook is the better"

  put_on_anvil(tab, "Hook")
  tab.click("Practice")
  tab.type("Distance", "492")
  tab.reload()
  expect hold(tab, "Old faithful", "Hook") == [faithful, hook]
  expect verdict(tab) == "Hook is the better"
}

test "a shape is level with itself, and a showdown stops when another tab changes the anvil" {
  set_time_limit(120s)
  tab = open_three()
  for step in ["Forge", "Half moon"] { tab.click(step) }
  shown = hold(tab, "Wide", anvils_shoe)
  expect shown[0] == shown[1] and shown[0][0] == 250 and shown[0].size == 7
  expect verdict(tab) == "Too close to call"

  tab.click(start)
  wait(500ms)
  expect tab.count(css("progress")) == 1 and tab.count(css(".result")) == 0
  open_tab("/").click("Crab")
  expect shows_nothing(tab) and verdict(tab) == cleared
  wait(10s)
  expect shows_nothing(tab)
}

// The number that the line of progress begins with.
fn progress(tab: BrowserTab, rest: Str) -> Int? {
  (try (try tab.texts(css(".progress")).first()).strip_suffix(rest)).to_int()
}

test "a showdown shows its progress, goes on in other rooms, and can be stopped by keyboard" {
  set_time_limit(120s)
  tab = open_three()
  tab.press_in("Settle it with a showdown", "enter")
  expect tab.is_focused("First shoe")
  for key in ["tab", "tab", "enter"] { tab.press(key) }
  wait(1s)
  expect 0 < (progress(tab, " of 12 aims found by the coach") else 0) < 12

  tab.click("Practice")
  wait(2s)
  tab.click("Rack")
  played = progress(tab, " of 500 matches played") else 0
  expect 0 < played < 500 and tab.attribute(css("progress"), "value") == "{played}"

  // A frame has only two matches, so the page is never held up. This is 30 frames, and the few that
  // Chromium adds to every wait.
  wait(500ms)
  expect 2 * 30 <= (progress(tab, " of 500 matches played") else 0) - played < 2 * 40

  tab.press_in("Stop", "enter")
  wait(5s)
  expect shows_nothing(tab) and verdict(tab) == "Stopped, with no result" and tab.is_focused(start)
  tab.double_click(start)
  expect verdict(tab) == "Under way"
}

test "a result outlasts what doesn't touch its shapes, but not a change that's then undone" {
  set_time_limit(120s)
  tab = open_three()
  shown = hold(tab, "Wide", anvils_shoe)
  expect try_to_rename(tab, "Wide", "Moon") == []
  remove_shoe(tab, "Old faithful")
  hang_pattern(tab, "Farrier", "Again")
  tab.click("Rack")
  expect figures(tab) == shown and verdict(tab) == "Moon is the better"

  for step in ["Forge", "Crab", "Undo", "Rack"] { tab.click(step) }
  expect shows_nothing(tab) and verdict(tab) == cleared
}

test "a showdown stops if one of its shoes is removed or another is picked, and not for the anvil" {
  set_time_limit(120s)
  tab = open_three()
  begin(tab, "Wide", "Hook")

  // The anvil then has Hook's shape, but that isn't the shoe that was picked.
  put_on_anvil(tab, "Hook")
  expect verdict(tab) == "Under way"
  match each("here", "another tab", "pick") {
    "here" => remove_shoe(tab, "Hook")
    "another tab" => remove_shoe(open_tab("/"), "Wide")
    else => choose_and_pause(tab, "Second shoe", "Old faithful")
  }

  expect shows_nothing(tab)
}

test "with an empty rack the anvil's shoe can play itself, and goes on when a first shoe is hung" {
  tab = open_tab("/")
  for step in ["Rack", start] { tab.click(step) }
  hang_pattern(tab, "Farrier", "First")
  tab.click("Rack")
  expect verdict(tab) == "Under way" and tab.value("First shoe") == "anvil"
}

test "a full rack, with the widest names and a result, fits every screen" {
  set_time_limit(5m)
  shoes = List.filled_by(12, i => Hung {
    name: "{i + 10}" + "W".repeat(22),
    bar: shapes.any_funnel(i).bar,
  })

  tab = open_rack(shoes)
  _ = hold(tab, shoes[0].name, shoes[11].name)
  wait_for_figures(tab)
  for width in [320, 360, 768, 769, 1280] {
    tab.resize(width, 740)
    for part in ["html", ".shoes", ".result"] { expect not tab.overflows_horizontally(css(part)) }

    // In a row or on a card, the figures go side by side.
    cells = tab.bounding_boxes(css(".shoes tr:first-child td"))
    expect cells[1].y == cells[2].y
  }

  tab.resize(320, 740)
  for button in ["Rename", "Remove"] {
    tab.click("{button} {shoes[0].name}")
    expect not tab.overflows_horizontally(css("dialog"))
    tab.click("Cancel")
  }
}
