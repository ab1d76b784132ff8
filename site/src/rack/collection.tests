import json
import test_tabs { BrowserTab, css, open_tab }
import ../helpers { hang_pattern, names, open_three, remove_shoe, try_to_hang, try_to_rename }
import ../rules/patterns { Pattern }
import ../rules/shapes { crossed }

with test_tabs

fn stored_rack(tab: BrowserTab) -> Text {
  tab.stored(:local, "rack") else panic("no rack is saved")
}

test "two tabs fill one rack, and a shoe that's spoiled in storage is left out by itself" {
  set_time_limit(120s)
  (first, second) = (open_three(), open_tab("/"))
  hang_pattern(first, "League", "L")
  hang_pattern(second, "Lyre", "Y")
  for tab in [first, second] {
    expect names(tab) == ["Old faithful", "Wide", "Hook", "L", "Y"]
  }

  expect shoe.flaw_of(crossed) == some(:crosses_itself)
  (spoiled, is_reloaded) = each((json.encode(crossed), true), (`{"left":[4,9`, false))
  first.store(:local, "rack", stored_rack(first).replace(json.encode(Pattern.moon.bar()), spoiled))
  if is_reloaded { first.reload() }
  expect names(first) == ["Old faithful", "Hook", "L", "Y"]

  hang_pattern(first, "Half moon", "Wide")
  second.reload()
  for tab in [first, second] {
    expect names(tab) == ["Old faithful", "Hook", "L", "Y", "Wide"]
  }
}

test "a shoe is hung beside those that this tab hasn't heard of, and may be refused for them" {
  (tab, other) = (open_tab("/"), open_tab("/", browser: "other"))
  hang_pattern(other, "Crab", "Claws")
  (pattern, name, reason): (Text, Text, List<Text>) = each(
    ("Lyre", "Harp", []),
    ("Lyre", "claws", ["Another shoe is called “Claws”."]),
    ("Crab", "Harp", ["This shape already hangs as “Claws”."]),
  )

  tab.click(pattern)
  tab.store(:local, "rack", stored_rack(other), is_heard: false)
  expect try_to_hang(tab, name) == reason
  tab.reload()
  expect names(tab) == if reason.is_empty() { ["Claws", "Harp"] } else { ["Claws"] }
}

test "when storage is full, the rack works until the page is closed, with the usual warning" {
  (tab, other) = (open_three(), open_tab("/", browser: "other"))
  other.set_storage_full(true)
  other.click("Crab")
  warning = other.texts(css("[role=alert]"))

  for step in ["Forge", "Crab"] { tab.click(step) }
  tab.set_storage_full(true)
  expect try_to_hang(tab, "Claws") == []
  expect warning != [] and tab.texts(css("[role=alert]")) == warning
  hang_pattern(tab, "Lyre", "Harp")
  expect names(tab) == ["Old faithful", "Wide", "Hook", "Claws", "Harp"]
  tab.reload()
  expect names(tab) == ["Old faithful", "Wide", "Hook"]
}

test "a dialog that's left open acts on its own shoe, whatever another tab removes" {
  (first, second) = (open_three(), open_tab("/"))
  first.click("Remove Wide")
  remove_shoe(second, "Old faithful")
  first.click("Remove")
  expect names(second) == ["Hook"]

  first.click("Rename Hook")
  remove_shoe(second, "Hook")
  hang_pattern(second, "Crab", "Hook")
  first.type("Name", "Barb")
  first.press("enter")
  expect first.texts(css(".refusal")) == ["This shoe has been removed in another tab."]
  expect names(second) == ["Hook"]
}

test "a shoe isn't removed if it has another name by the time that's confirmed" {
  (first, second) = (open_three(), open_tab("/"))
  first.click("Remove Wide")
  second.click("Rack")
  expect try_to_rename(second, "Wide", "Keeper") == []
  first.click("Remove")
  expect first.is_visible("That shoe changed in another tab, so nothing was removed.")
  expect names(second) == ["Old faithful", "Keeper", "Hook"]
}
