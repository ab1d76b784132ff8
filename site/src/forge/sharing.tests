import test_tabs { css, open_tab }
import ../rules/patterns { Pattern }
import ../rules/shapes { crossed }

with test_tabs

test "a link carries the shoe to a friend, who can copy it or play against it" {
  sender = open_tab("/")
  sender.click("Crook")
  crook = sender.attribute(css(".anvil .edge"), "points")
  sender.click("Challenge a friend")
  (_, query) = (sender.copied() else "").cut('?')

  friend = open_tab("/?{query else ""}", browser: "friend")
  expect friend.texts(css(".opening")) == ["3.5 in"]
  friend.click("Play against it")
  friend.click("Play your friend")
  expect friend.attribute(css(".pitcher.rival .edge"), "points") == crook

  friend.click("Forge")
  friend.click("Put it on the anvil")
  expect friend.attribute(css(".anvil .edge"), "points") == crook

  // The match has its own copy of the shoe, so it goes on without the link.
  friend.visit("/")
  friend.click("Match")
  expect friend.attribute(css(".pitcher.rival .edge"), "points") == crook
}

test "a link to a crossed or damaged shoe is refused" {
  tab = open_tab("/?shoe={each(stamp.write(crossed), "horse")}")
  expect tab.has_text(css(".alert"), "The shoe in that link was refused.")
  tab.click("Match")
  expect tab.count(css(".rival")) == 3
}

const waiting =
  "The shoe in your link isn't in this match. Finish or concede this one to play against it."

fn link_to(pattern: Pattern) -> Text { "/?shoe={stamp.write(pattern.bar())}" }

test "a second friend's link says that the match on show is still the first friend's" {
  tab = open_tab(link_to(:crook))
  for step in ["Play against it", "Play your friend"] { tab.click(step) }
  tab.visit(link_to(:crab))
  tab.click("Play against it")
  expect tab.is_visible(waiting)
}

test "a match is either against the link's shoe, or says that it isn't" {
  set_time_limit(120s)
  tab = open_tab(link_to(:crook))
  for step in ["Match", each("Play your friend", "Play Marge")] { tab.click(step) }

  tab.visit(link_to(each(Pattern.crook, Pattern.crab)))
  sent = tab.attribute(css(".delivery .edge"), "points")
  tab.click("Play against it")
  expect tab.is_visible(waiting) == (tab.attribute(css(".pitcher.rival .edge"), "points") != sent)

  for step in ["Concede the match", "Concede", "Play your friend"] { tab.click(step) }
  expect tab.attribute(css(".pitcher.rival .edge"), "points") == sent
    and not tab.is_visible(waiting)
}
