// These tests take up a saved match, so that they can begin at any inning. They work out each throw
// for themselves, and compare it with what the page saves and draws.
import test_tabs { BrowserTab, becomes_true, css, open_blank_tab, open_tab }
import ../helpers { next_move, numbers_in, saved_record, settings, throw_in_match }
import ../pit/controls { lie_text }
import ../rules/coach
import ../rules/patterns { Pattern }
import ../rules/pitch { Pitch }
import ../rules/shapes { s_for_clay, stamped }
import ../rules/verdict { Shot }

with test_tabs

// This lands by the left board, far too wide to score on any pitch.
const wide = Throw { aim: Aim { distance: 492, line: -16 }, luck: 0 }

// The player's league shoe against Marge with a half moon, after so many scoreless innings.
fn tied_after(innings: Int) -> Record {
  Record {
    bar: Pattern.league.bar(),
    rival: :marge,
    rival_bar: Pattern.moon.bar(),
    exchanges: List.filled(2 * innings, Exchange { own: wide, reply: wide }),
  }
}

fn open_saved_match(record: Record?) -> BrowserTab {
  tab = open_tab("/")
  tab.store(:local, "season", json.encode(Saved { record }))
  tab.reload()
  tab.set_frame_rate(4)
  tab.click("Match")
  tab
}

fn saved_in(tab: BrowserTab) -> Saved {
  json.try_decode<Saved>(tab.stored(:local, "season") else "") else panic("nothing is saved")
}

// `finish` is "steel" for the player's shoe, and "red" for the rival's.
fn expect_drawn_at_rest(tab: BrowserTab, finish: Str, shot: Shot) {
  (drawn, rest) =
    (numbers_in(tab, ".pit .resting .placed:has(.{finish})", "transform"), shot.flight.rest())
  expect drawn[0].is_near(rest.place.x, 1e-3) and drawn[1].is_near(rest.place.y, 1e-3)
  expect drawn[2].is_near(rest.angle.to_degrees(), 1e-2)
}

fn expect_stakes_of(tab: BrowserTab, venue: Pitch) {
  expect tab.count(css(".pit .ground.{venue.ground.name}")) == 1
  expect tab.count(css(".pit .stake")) == venue.stakes().size
  for i, stake in venue.stakes().reversed() {
    kind = if stake.counts { ":not(.guard)" } else { ".guard" }
    expect numbers_in(tab, ".pit .stake{kind}:nth-last-child({i + 1})", "transform")
      == [stake.place.x, stake.place.y, stake.radius]
  }
}

fn row(tab: BrowserTab, index: Int) -> List<Text> {
  tab.texts(css("tbody td"))[4 * index..4 * index + 4]
}

const route: List<Pitch> = [:backyard, :clay, :twins, :post, :hill, :gate, :backyard, :clay]

test "every inning, even an extra one, is drawn, aimed and judged on its own pitch" {
  set_time_limit(120s)
  played = each(0..route.size)
  (venue, tab) = (route[played], open_saved_match(tied_after(played)))
  if played > 0 { tab.click("On to {venue.title}") }

  count = if played < 6 { "Inning {played + 1} of 6" } else { "Extra inning" }
  expect tab.texts(css(".side h2")) == ["{venue.title} {count}"]
  expect_stakes_of(tab, venue)

  tab.type("Distance", "474")
  tab.type("Turn", "435")
  tab.type("Line", "1")
  Exchange { own, reply } = throw_in_match(tab)
  expect own.aim == Aim { distance: 474, turn: 435, line: 1 }
  expect reply.aim == coach.best_aim(Pattern.moon.shoe(), venue) and reply.luck != own.luck

  yours = verdict.pitch_shoe(Pattern.league.shoe(), venue, own.release(1.0))
  theirs = verdict.pitch_shoe(Pattern.moon.shoe(), venue, reply.release(1.2))
  expect_drawn_at_rest(tab, "steel", yours)
  expect_drawn_at_rest(tab, "red", theirs)
  expect tab.texts(css(".report h3")) == [yours.fate.title, theirs.fate.title]
  expect tab.count(css(".report .stake")) == 2 * venue.stakes().size
  expect tab.count(css(".report .ground.{venue.ground.name}")) == 2
  expect row(tab, played) == [venue.title, lie_text(yours.lie), lie_text(theirs.lie), ""]
}

test "a tie is settled by an extra inning, which counts in the totals" {
  set_time_limit(120s)
  tab = open_saved_match(tied_after(6))
  expect tab.texts(css(".pitcher b")) == ["0", "0"] and tab.count(css(".banner")) == 0
  tab.click("On to Backyard")
  tab.type("Distance", "492")
  tab.type("Line", "-16")
  for _ in 0..2 { _ = throw_in_match(tab) }

  [you, marge] = tab.texts(css(".pitcher b")) else { panic("there are two sides") }
  expect you == "0" and marge != "0"
  expect row(tab, 6)[3] == "0 – {marge}"
  expect tab.texts(css(".banner h2")) == ["Marge wins, {marge} to 0"]
  expect tab.texts(css(next_move)) == ["Shake hands"]
}

test "the rival who's chosen plays with their own shoe and their own hand" {
  set_time_limit(120s)
  (rival, shake) = each((Rival.pip, 1.5), (Rival.marge, 1.2), (Rival.smith, 0.9))
  tab = open_saved_match(none)
  tab.click("Forge")
  tab.click("Crook")
  tab.click("Match")
  tab.click("Play {rival.title}")
  Exchange { own, reply } = throw_in_match(tab)

  rival_shoe = shapes.forged(rival.bar() else panic("only a friend has no shoe"))
  yours = verdict.pitch_shoe(Pattern.crook.shoe(), :backyard, own.release(1.0))
  expect_drawn_at_rest(tab, "steel", yours)
  expect_drawn_at_rest(tab, "red", verdict.pitch_shoe(rival_shoe, :backyard, reply.release(shake)))
}

test "the rival's shoe isn't on the card until it rests" {
  tab = open_saved_match(tied_after(0))
  tab.click("Throw your first shoe")
  expect becomes_true(20s, () => tab.is_visible("Marge throws…"))
  expect row(tab, 0)[1] != "" and row(tab, 0)[2] == ""
}

test "beating a friend earns no trophy, though the same throws earn one against Marge" {
  set_time_limit(120s)
  (rival, trophies) = each((Rival.friend, 0), (Rival.marge, 1))
  near = Exchange { own: Throw { aim: Aim {}, luck: 0 }, reply: wide }
  tab = open_saved_match(Record { ..tied_after(0), rival, exchanges: List.filled(12, near) })
  expect tab.count(css(".banner.won")) == 1
  tab.click("Shake hands")
  expect saved_in(tab).beaten == List.filled(trophies, rival)
}

// Another tab saves this, and its message to this tab is still on the way.
fn save_unheard(tab: BrowserTab, record: Record) {
  tab.store(:local, "season", json.encode(Saved { record }), is_heard: false)
}

test "when two tabs throw at once, the later throw isn't played on a pitch it wasn't aimed for" {
  first_shoes = Record { ..tied_after(0), exchanges: [Exchange { own: wide, reply: wide }] }
  tab = open_saved_match(first_shoes)
  save_unheard(tab, tied_after(1))
  tab.click("Throw your second shoe")
  expect saved_record(tab) == tied_after(1) and tab.count(css(".flying")) == 0
  expect tab.is_visible("On to Blue Clay")
}

test "when two tabs start a match at once, the first keeps its shoes" {
  tab = open_saved_match(none)
  save_unheard(tab, tied_after(1))
  tab.click("Play The Smith")
  expect saved_record(tab) == tied_after(1) and tab.is_visible("On to Blue Clay")
}

test "no button overwrites a match that the player hasn't seen" {
  set_time_limit(120s)
  near = Exchange { own: Throw { aim: Aim {}, luck: 0 }, reply: wide }
  (shown, presses): (Record?, List<Text>) = each(
    (none, ["Play The Smith"]),
    (some(tied_after(0)), ["Throw your first shoe"]),
    (some(tied_after(0)), ["Concede the match", "Concede"]),
    (some(tied_after(1)), ["On to Blue Clay", "Throw your first shoe"]),
    (some(Record { ..tied_after(0), exchanges: List.filled(12, near) }), ["Shake hands"]),
  )

  // Before the last press, another tab plays on, or begins a match with somebody else.
  newer = each(tied_after(2), Record { ..tied_after(0), rival: :pip })
  tab = open_saved_match(shown)
  for i, press in presses {
    if i == presses.size - 1 { save_unheard(tab, newer) }
    tab.click(press)
  }

  expect saved_record(tab) == newer
  expect tab.texts(css(".pitcher.rival span")) == [newer.rival.title]
}

test "a friend's S keeps its saved throws and its aim for the inning, and is then coached afresh" {
  set_time_limit(120s)
  shoe = stamped(s_for_clay)
  begun = Record {
    ..tied_after(0),
    rival: :friend,
    rival_bar: shoe.bar,
    exchanges: [Exchange { own: wide, reply: wide }],
  }

  tab = open_saved_match(begun)
  second = throw_in_match(tab)
  tab.click("On to Blue Clay")
  third = throw_in_match(tab)
  expect second.reply.aim == wide.aim and third.reply.aim == coach.best_aim(shoe, :clay)
  expect saved_record(tab) == Record { ..begun, exchanges: begun.exchanges + [second, third] }
}

test "a saved throw that got round the stake and came off is reported as flying free" {
  aim = Aim { distance: 477, turn: 475, line: -4 }
  crab = Pattern.crab.bar()
  exchange = Exchange { own: Throw { aim, luck: 1972 }, reply: Throw { aim, luck: 1000 } }
  tab = open_saved_match(Record {
    bar: crab,
    rival: :friend,
    rival_bar: crab,
    exchanges: [exchange],
  })

  expect tab.texts(css(".report h3")) == ["Flew free", "Clanged off"]
  expect tab.texts(css(".report .gap"))[0] == "From the stake: 1.2 in"
}

// These are what an earlier version of the page saved.
const old_season = `{"record":{"bar":{"left":[2,6,10,14,16,14,12,9,6,4,3,2,2,20,40],"right":[2,6,10,14,16,14,12,9,6,4,3,2,2,20,40]},"rival":"marge","rival_bar":{"left":[0,4,8,12,15,13,11,8,6,3,2,2,6,40,40],"right":[0,4,8,12,15,13,11,8,6,3,2,2,6,40,40]},"exchanges":[{"own":{"aim":{"distance":470,"turn":450,"line":0},"luck":1000},"reply":{"aim":{"distance":470,"turn":450,"line":0},"luck":1001}},{"own":{"aim":{"distance":470,"turn":450,"line":0},"luck":1003},"reply":{"aim":{"distance":470,"turn":450,"line":0},"luck":1005}}]},"beaten":["pip"]}`
const old_rack = `{"name":"L","bar":{"left":[2,6,10,14,16,14,12,9,6,4,3,2,2,20,40],"right":[2,6,10,14,16,14,12,9,6,4,3,2,2,20,40]},"aims":{"by_pitch":[["clay",{"distance":480,"turn":450,"line":0}]]}}`

test "an old saved match goes on with its card, its shoe's aims and its trophy" {
  set_time_limit(120s)
  tab = open_blank_tab()
  tab.store(:local, "season", old_season)
  tab.store(:local, "rack", old_rack)
  tab.visit("/")
  tab.click("Match")
  expect row(tab, 0) == ["Backyard", "Ringer, 2.4 in", "Ringer, 1.8 in", "0 – 1"]
  expect tab.texts(css(".call")) == ["A ringer each cancels. Marge scores 1 for the closest shoe."]
  expect tab.texts(css(".report h3")) == ["Flew free", "Not quite"]

  tab.click("On to Blue Clay")
  expect settings(tab) == ["40 ft 0 in", "1.25 turns", "Straight"]
  for step in ["Concede the match", "Concede"] { tab.click(step) }
  tab.reload()
  tab.click("Match")
  expect tab.texts(css(".rival:has(.badge) h2")) == ["Cousin Pip"]
  expect tab.texts(css(".badge")) == ["Beaten"]
}
