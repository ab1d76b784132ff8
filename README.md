# Forge and Pitch

Bend your own horseshoe, then pitch it at awkward stakes, and see whether its hooks catch, spin
around or fly free. It's a web page of HTML and SVG, written in Stet. Stet's pages are experimental,
and this one has only been tried in Chromium.

- **Forge.** Drag the grips on an 18-inch bar, or focus one and use the arrow keys. After each bend,
  the shoe is thrown 100 times on each of six pitches, and you see what got better or worse.
  "Challenge a friend" copies a link that holds the shoe.
- **Practice.** Set a throw's distance, turn and line, with the sliders or by dragging the chalk
  outline. Watch one throw in slow motion, throw 100 at once, or ask the coach for an aim. Each pitch
  remembers yours.
- **Match.** Take one shoe over sand, clay, hardpan, a fence post and two pitches with two stakes,
  against one of three rivals or a friend's shoe.

The shoe, the aims and the match are kept in the browser. To run it, with Node 22.15 or later:

    stet run --watch    # serves it at http://127.0.0.1:8080
    stet test           # runs the tests, some of them in Chromium
    stet prove          # proves the claims

## The rules

1. The bar is always 18 inches long.
2. A shape that crosses or touches itself is refused, and so is one whose opening is under 1.2 inches
   or over 6. That goes for a shape from a link or from storage too.
3. A ringer counts only when the resting shoe surrounds the stake, and the line between the centers
   of its tips clears the stake.
4. Each side throws two shoes an inning. Opposing ringers cancel one for one, and each that's left
   scores 3. Then, unless its side has fewer ringers, any other shoe scores 1 if it's within 6 inches
   and closer than each of the other side's misses.
5. One shoe serves for a whole match, which is an inning on each pitch, and more while it's a tie.

The brief left these open, so they're choices:

- Shoes lie on top of each other, and never knock one another about.
- A shoe that's round both twin stakes is one ringer. The Gatekeeper's black stake scores nothing.
- Misses are measured from the iron's edge to the stake's, to a tenth of an inch. Equal ones tie.
- A hand strays a little at random. More turn holds the line better, and the angle worse.
- The forge stays open during a match, but the match keeps the shoe that it began with.
- A throw is saved as it's released, so reloading doesn't take it back.

## What's proved

The claims are in site/src/rules. They cover calls that return, and not what the page draws.

- However the bar is bent, it has 30 links, each within a thousandth of an inch of 0.6 inches.
- No shoe's center line crosses itself, and every shoe's opening is within the limits. The test for a
  crossing can't miss two links that share a point. Finding where the bar's thickness touches itself
  is only tested. A bar is refused for nothing but those three reasons.
- A throw is a ringer exactly when, at rest, the judge finds the shoe around a stake that counts with
  the line between its tips clear. "Clear" holds for every point along that line. A shoe that lies
  wholly above, below, left or right of the stake's center, as it was on the anvil, is never around
  it. The rest of "around" is only tested, against a second method, and so is working out where the
  stake is as seen from the shoe.
- Ringers cancel one for one, and each that's left is worth 3. At most one side scores in an inning,
  and never the one with fewer ringers. The order of a side's shoes makes no difference, and a better
  shoe never costs its side points. Which misses earn their 1 point is only tested.
- A match's shoes never change, and each of its shots is worked out from them. That each side gets
  its own shoe, on the right pitch, is only tested, and so is saving a match and taking it up again.
- A match is won exactly when six or more whole innings have been played and the totals differ, and
  by the side with more. It takes no throws after that. Adding up the totals is only tested.

## What's only tested

- **The physics.** The shoe is a flat rigid body, seen from above. Each link drags on the ground, and
  blows act about the real balance point. Tests compare skids and balance with sums done by hand, and
  check that generated shoes stop inside the boards without sinking into a stake. The speeds and the
  bounce were tuned for play, and not measured from real shoes.
- **Bending, the coach and links.** The coach finds a good aim, and not always the best.
- **The page.** Tests drag, aim and play whole matches, with interrupted gestures, reloads, two tabs
  and a phone's screen. They judge the drawn shoe afresh, and rescore the card from its words.

Nothing tests how it sounds.

## The code

site/src/rules has no state or views. forge, practice and game are the three rooms, pit draws a pitch
and plays a throw for the last two, and parts draws the iron.

It uses Stet's look, icons, tabs, dialogs, toasts, shortcuts, extra/undo and extra/data_table. It
leaves out tooltips, since everything is explained on the page. The forge's results are buttons with
bars in them, so they aren't a data table.
