# Forge and Pitch

Bend your own horseshoe, then pitch it at awkward stakes, and see whether its hooks catch, spin
around or fly free. It's a web page of HTML and SVG, written in Stet. Stet's pages are experimental,
and this one has only been tried in Chromium.

The page has four rooms.

- In the **Forge**, you drag the grips on a bar, or focus one and use the arrow keys. After each bend,
  the shoe is thrown 100 times on each of six pitches, and you see what got better or worse.
  "Challenge a friend" copies a link that holds the shoe.
- The **Rack** shows the shoes that you've named at the forge side by side, and holds a showdown between
  any two of them, or against the anvil's.
- In **Practice**, you set a throw's distance, turn and line, with the sliders or by dragging the chalk
  outline. You can watch one throw in slow motion, throw 100 at once, or ask the coach for an aim.
- In a **Match**, you take one shoe over sand, clay, hardpan, a fence post and two pitches with two
  stakes, against one of three rivals or a friend's shoe.

## Make a shoe and throw it

You need Stet, and Node 22.15 or later. Start the page from this folder:

    stet run --watch

1. Open http://127.0.0.1:8080. On a first visit, the anvil has the Farrier's shoe, which opens 3.5 in.
   Wait a couple of seconds, until "How it pitches" shows 55%.
2. Click "Half moon", which opens 5.8 in, and wait until it shows 75%.
3. Bend it. Click the orange grip at its right tip, and press the Left arrow key once. Both tips move
   in, and the opening reads 5.4 in.
4. Read its figures. Each is the ringers in 100 throws, beside the change from the shoe before. Every
   shoe gets the same luck here, so you'll see exactly these numbers.

   | Shoe | Backyard | Blue Clay | The Twins | Fence Post | Hardpan Hill | Gatekeeper | Overall |
   |-|-|-|-|-|-|-|-|
   | Farrier | 58 | 69 | 64 | 23 | 56 | 58 | 55% |
   | Half moon | 87 (+29) | 81 (+12) | 74 (+10) | 68 (+45) | 64 (+8) | 73 (+15) | 75% (+20) |
   | Yours | 87 | 87 (+6) | 77 (+3) | 63 (−5) | 58 (−6) | 71 (−2) | 74% (−1) |

5. Click "Backyard" among the figures. Practice opens at the coach's aim, which is 38 ft 7 in,
   1.25 turns, 2.0 in left.
6. Click "Throw". The shoe flies, and the judge says how it ended, most often with "Ringer!". Then click
   "Throw 100". The luck is new each time here, but you'll nearly always see from 80 to 96 ringers.

## The rules

### The shoe

1. The bar is always 18 inches long.
2. A shape that crosses or touches itself is refused, and so is one whose opening is under 1.2 inches
   or over 6. That goes for a shape from a link or from storage too. The opening is measured from tip
   to tip, even if the bar passes between them, so an S is legal.
3. Two shapes are the same only if every bend is, so a mirror image is another shape.

### Undo and Redo

4. Each new shape is a step, and drops what could have been redone. A refused bend makes no step, and
   nor does Mirror alone. A step brings back its Mirror setting. Undo and Redo reach 1,000 steps, and
   past that the oldest is forgotten.
5. A saved step whose shape fails inspection is passed over. If the steps are missing or can't be read,
   the shoe opens with nothing to undo. A shoe that was saved without its step, as when there was room
   for only one of them, counts as a new step.

### A throw

6. A hand strays a little at random. More turn holds the line better, and the angle worse.
7. Shoes lie on top of each other, and never knock one another about. A shoe that jams on a stake gets
   no further onto it, though a stake may squeeze through a neck that's up to 0.06 inches too narrow.
8. A ringer counts only when the resting shoe surrounds the stake, and the line between the centers of
   its tips clears the stake. "Surrounds" means that the bar, closed by that line, winds round the
   stake's center. So either bow of an S can be rung, and so can a spiral's eye, or a curl that the line
   cuts off. A shoe that's round both twin stakes is one ringer. The Gatekeeper's black stake scores
   nothing.
9. A shoe "flew free" if it surrounded a stake that counts at some moment, and doesn't at rest. That
   moment may come just before it lands, since it flies in lower than the top of a stake. One that never
   did "clanged off" if it struck any stake, and otherwise missed. A touch that's too faint to make a
   sound doesn't count as striking.

### A match

10. A match is an inning on each pitch, and more while it's a tie. One shoe serves for all of it. The
    forge stays open meanwhile, but the match keeps the shoe that it began with.
11. Each side throws two shoes an inning. Opposing ringers cancel one for one, and each that's left
    scores 3. Then, unless its side has fewer ringers, any other shoe scores 1 if it's within 6 inches
    and closer than each of the other side's misses. Misses are measured from the iron's edge to the
    stake's, to a tenth of an inch, and equal ones tie.
12. There's one match at a time, so a friend's link waits until it's over, and the page says so. A throw
    is saved as it's released, so reloading doesn't take it back. A throw or a concession does nothing
    if another tab has changed the match first.

### The coach

13. The coach finds the aims for "Ask the coach", the forge's figures, the rack's, a showdown and a
    friend's shoe in a match. It tries four turns that land a shoe's open side toward the stake. That
    side is the way from the balance point to midway between the tips, unless that's 60 degrees or more
    from straight out between them, as with deep hooks, and then it's straight out.
14. When the bar crosses the line between its tips, the coach tries turns all the way round, 20 degrees
    apart, which takes about three times as long. That line ends at the tips, so a hook that reaches
    past it to one side doesn't cross it. Nor does a bar that touches it, or runs along it, without
    coming out on the other side.

### The rack

15. The rack holds 12 shoes, in the order hung, and no shape twice. A name has 1 to 24 characters once
    the spaces at its ends are dropped. They're counted as a reader sees them, so an emoji or an accented
    letter is one. No two names are alike, ignoring case, though accents tell two apart. A shape that's
    already hung is the first reason given for a refusal, then a full rack, then the name.
16. Putting a hung shoe on the anvil is like choosing a pattern, and leaves it hanging. Undo and Redo
    never change the rack. Renaming a shoe changes only its name, even if it's picked or in a showdown.
    A removal does nothing if another tab renames that shoe before it's confirmed.
17. The rack's figures are worked out while it's on show, the anvil's shoe first, at about 2 seconds a
    shoe or 5 for an S. "Use the coach's aims" is greyed out until a shoe has them. The best is marked
    once every shoe has that figure, and goes by the number that's shown.
18. A saved shoe that's damaged or fails inspection is left out, and the others still open. Of two with
    the same name or shape, the later counts as damaged. A shoe that's left out is gone for good once
    the rack is next saved.

### Aims

19. Each hung shoe has its own aim on each pitch, starting from those that it had just before it was
    hung. They apply whenever that exact shape is thrown, and removing the shoe forgets them. All other
    shapes share one set. A match uses and changes the aims of the shoe that it began with, which are
    the shared ones if that shoe is removed.

### The pick

20. Unless the rack is empty, Practice has a list called "Shoe", and so does the Match room while a rival
    is being chosen. It offers the anvil's shoe, and then the hung ones in order. Both rooms share the
    pick, so one that's made in practice during a match is for the next match.
21. The picked shoe is shown, aimed and thrown, and the shoe that's thrown is always the one whose outline
    and aim the pit showed. Picking changes no shape or saved aim, nor Mirror, Undo or Redo. In practice,
    picking another shape keeps the pitch, clears the pit and starts the count over, even with a shoe in
    the air. Picking the hung shoe that's also on the anvil keeps the pit and the count, since it's the
    same shape.
22. The pick starts as the anvil's shoe. It goes back to that when the player enters the forge or clicks
    "Put on the anvil" in that tab, or the picked shoe is removed in any tab. A removed shoe that's hung
    again isn't picked again. A change of aim does nothing if another tab has just removed the picked
    shoe, and another shape takes its place.

### A showdown

23. A showdown is 500 whole matches between two shoes, both at the coach's aims and in a hand as steady
    as the player's. The matches come in 250 pairs, in which the shoes change places and the luck stays.
    An extra inning's points count for its pitch. A shoe with 275 wins or more is the better.
24. The result depends on nothing but the two shapes: swapping them swaps every figure, and a shape
    against itself is exactly level. A showdown changes no aim, trophy or match.
25. A showdown takes about 7 seconds, or 14 with an S. It goes on in every room, but waits while the tab
    is hidden or the bar is being pulled. It stops and leaves no result if the player stops it or chooses
    another shoe for it, or if either shoe is changed or removed.

### What's saved

26. The anvil's shoe and its steps, the rack, the aims and the match are kept in the browser. They outlast
    a reload and closing the browser, and all tabs share them. When storage is full, bending, Undo and
    the rack still work until the page is closed. The pick, a showdown and the rack's figures belong to
    their tab, and aren't saved.

### Screens and clicks

27. On a screen of 320 by 568 pixels or more, either way up, the whole anvil fits, and so does the whole
    pit with the button that throws. A match opens with both in sight. A finger on the pit aims, and
    one on the anvil bends, so there's always room beside or below them to scroll. A swipe that begins
    on a slider and scrolls the page puts that slider back as it was.
28. For half a second after a choice in a list of shoes, clicks do nothing wherever the open list could
    have been: above and below it, or anywhere on a touch screen or a narrow window. Keys still work.

## Limits

- The coach can fall short of the best aim, or even of the starting one. That can decide a showdown,
  even between two shoes that are all but the same. It doesn't look at what's in the way, so a shoe
  whose stake has to come in round a corner may be rated too low.
- "Hooked" and "Straight on" are told apart by the way from the balance point to the tips. So with
  hooks as deep as those in rule 13, a ringer can be called the wrong one of the two. It scores the same.
- Choosing a pitch at the forge replaces the aim on that pitch with the coach's, even a hung shoe's own
  that was set by hand. An aim has no Undo.
- Names can look alike, or look blank. A shoe may even be called "The anvil's shoe".
- Damaged storage loses things without a word: a hung shoe, or a match together with the trophies.
- A browser has no lock on its storage, so one of two saves that are made within milliseconds in
  different tabs may be lost. A browser that's killed, and not closed, can lose its last minute of saves.

## What's proved

A claim is a statement in the code that `stet prove` proves for every input. The claims are in
site/src/rules, except the one on picking. They cover the rules' answers, and don't say that an answer
always comes. Three jobs are only tested throughout: drawing the answers, giving the rules the right
shoe, pitch and aim, and saving things, reading them back and sharing them between tabs.

- **The bar.** However it's bent, it has 30 links, each within a thousandth of an inch of 0.6 inches.
- **Inspection.** A shape is accepted exactly when it doesn't cross itself, doesn't touch itself, and
  has an opening within the limits. It touches if a joint is within 0.6 inches of a link that's three
  or more links away. No crossing is missed. It's only tested that none is found where there isn't one,
  that measuring from the joints covers the whole bar, and that a refusal names the right reason.
- **The opening** reads from 1.2 to 6.0 inches exactly when it's within the limits. That the figure is
  otherwise right, to a tenth, is only tested.
- **Undo and Redo** never give a shape that inspection would refuse, whatever is saved. Each goes to the
  nearest legal step, if there is one, with that step's shape and Mirror setting, and keeps the step
  that it leaves for the other to bring back. A new shape keeps the last 1,000 steps, including the
  legal shoe that it replaces, and drops what could have been redone.
- **A ringer.** A throw is a ringer exactly when it ends with the shoe surrounding a stake that counts,
  and the line between the tips clear of that stake's edge. Its report never says otherwise. It's only
  tested that the shoe has stopped by then, that the judge has the stake in the right place, and that
  a miss is measured correctly.
- **The report on any other throw** is "Not quite" exactly when the shoe ends round a stake that counts,
  and otherwise follows rule 9, going by every step of the flight. It's only tested that the judge has
  the stake in the right place, that blows are recorded, and which kind of ringer is reported.
- **"Surrounds"** means what a player would expect, for every legal shape. Take the outline that's made
  by the bar's center line and the line between its tips. A stake that's wholly above, below, left or
  right of it isn't surrounded. Moving a stake changes the ruling only if its center meets the outline,
  and one that isn't surrounded becomes so by crossing it once. The ruling after a second crossing, as
  in a spiral, is only tested.
- **An inning** scores exactly as rule 11 says. Also, at most one side scores, and never the one with
  fewer ringers. The order of a side's shoes makes no difference, and a better shoe never costs its
  side points.
- **A match** is played with the two shoes that are saved for it. The sides take turns, each with its
  own shoe and steadiness of hand, and the pitches come round in order, in extra innings too. The card
  holds each throw's result, and a total is the sum of the side's finished innings. The page saves the
  match again at every throw, and it's only tested that it saves the same shoes each time. So that
  part of rule 10 isn't proved.
- **The winner.** A match is won exactly when six or more whole innings have been played and the
  totals differ, and by the side with more. It takes no throws after that.
- **A saved match** that can be read goes on with the same shoes and rival, and all of its throws in
  order, up to a win. It's set aside only if one of its shoes fails inspection.
- **The rack** never has over 12 shoes, a shape that inspection would refuse, the same shape twice, or
  names that are empty, too long or the same but for case, whatever is saved. Hanging and renaming are
  refused for nothing else, except a shoe that's gone, and a refusal changes nothing. A new shoe comes
  last, and renaming or removing one changes no other. A saved list that keeps these rules opens exactly
  as it is. Leaving out just the damaged shoes, and giving the right reason, are only tested. Counting
  characters and ignoring case are left to Stet's library.
- **Aims.** A hung shape has its own aim on each pitch, and any other has the shared one. Setting a hung
  shoe's aim on one pitch changes nothing else on the rack. It's only tested that a shoe is hung with
  the aims that it had just before.
- **Picking a shoe.** Setting the pick saves nothing. That's all that's proved of rules 20 to 22. It's
  only tested that a second click, which was meant for the list, does nothing to what lay under it.
- **The best figure** on the rack is the highest, and there's none until all are known.
- **A showdown** depends on nothing but its two shoes. At every stage, swapping them swaps the wins and
  each pitch's points, and a shape against itself is exactly level. Each match is played until it has a
  winner, the wins add up to the matches played, and it's over only at 500. A shoe is called the better
  exactly when it has 275 wins or more. It's only tested that it gets to 500, that each shoe has the
  coach's aims and the player's hand, and that wins and points go to the right shoe and pitch.
- **The coach's list of turns** goes all the way round, with no gap of over 20 degrees, once a bar is
  found to cross the line between its tips, as an S does. Finding that, and throwing each turn, are only
  tested. Nothing is proved of how good the coach's aim is, for any shoe, and the forge's figures, the
  rack's and a showdown all depend on that.
- **A shoe never sinks into a stake** by more than a hundredth of an inch, if it starts clear of them.
  That's checked at every step of its flight, and a step that would sink it is taken back. It's only
  tested that the overlap is measured correctly, that a throw starts clear, that it bounces, and that a
  stake doesn't jump across the bar between two steps.

It's checked at run time, and not proved, that no number overflows and every length is finite.

## What's only tested

`stet test` runs the tests, some of them in Chromium, and takes several minutes.

- **The physics.** The shoe is a flat rigid body, seen from above. Each link drags on the ground, and
  blows act about the real balance point. Tests compare skids and balance with sums done by hand.
  They throw generated shoes of any legal shape, and send funnels and narrow necks straight onto each
  stake, and check that those stop inside the boards without sinking in. A shoe moves about 0.4 inches
  in a step, and a spinning tip up to an inch, so a stake can slip through a neck that's a little too
  narrow. The most seen in eight million throws was 0.06 inches, and a test checks that a tenth stops
  it. The speeds and the bounce were tuned for play, and not measured from real shoes.
- **The judge's measurements.** Generated shoes are laid out in the pit and judged again, by angles.
  So is each step of their throws, to see which flew free.
- **How a hand strays, bending, the coach and links.** The coach finds a good aim, though not always
  the best. Generated shoes check which aims it tries, and that those land the open side toward the
  stake. Two S shapes and one with deep hooks check what it finds.
- **The page.** Tests drag, aim and play whole matches, with interrupted gestures, double clicks, a
  second finger, reloads and two tabs at once. They judge the drawn shoe afresh, and rescore the card
  from its words. On each pitch, and in extra innings, they check the stakes that are
  drawn, the aims that are saved, and where both shoes rest. Drawn runs of bends, Undos and reloads in
  two tabs are compared with a plain list of steps, and runs of hanging, aiming and removing with a
  plain map. So are runs of picking and throwing while another tab hangs and removes shoes. Tests
  also read back the rack and a showdown, and check when that stops. One follows the example above.
- **Small screens.** Five phones' sizes and 16 others are checked against rule 27, and two of them for
  swipes, in Chromium's imitation of a touch screen. Seven windows are checked for the drawings' sizes.
  No real phone has been tried.

Nothing tests how it sounds, or how long a frame takes.

## The code

The program is in site/src.

- rules has no state or views. A spec function there, or a plain model in its tests, may look like a
  copy of the code that it checks. Keep the two apart, so that one slip can't change both.
- forge, rack, practice and game are the four rooms. pit draws a pitch and plays a throw for the last
  two, and holds their aims and their pick.
- parts draws the iron, and guards against double clicks. Before you add a button or a list, read the
  top of parts/shield.stet, which says what it needs.
- The page's tests share helpers.tests, and rules/shapes.tests makes odd shoes for any test.

site/layout.css has the three layouts, and site/style.css has the look that the rooms share. Any other
style sheet is just for the file beside it.

The page uses Stet's look, icons, tabs, dialogs, toasts, shortcuts and extra/data_table. It leaves out
tooltips, since everything is explained on the page. extra/undo's steps can't be saved, so it only
serves as the model in history.tests. The forge's results are buttons with bars in them, so they
aren't a data table. It leaves out menus and the combobox too: a hung shoe's four buttons fit in its
row, and a plain select holds the 13 choices for a showdown or the pitch.
