# Reviews

## 2027-01-09, of dfa6cb6

### Bugs, worst first

**1. A double click on a name in the "Shoe" list overwrites that shoe's saved aim.**

- Input: in a window 1280 pixels wide, hang the Farrier as "Old faithful", the Half moon as "Wide" and
  the Crook as "Hook". Use the coach's aims for Wide. In Practice, open the list with the mouse, and
  double-click Wide.
- Right answer: Wide is picked at 38 ft 7 in, 1.25 turns, 2.0 in left, as it is after one click. Rule 15
  says that picking changes no saved aim, and the ticket says that this must hold.
- What it did: Wide is picked at 38 ft 6 in, 1.25 turns, **8.0 in left**. That's saved, so it's the same
  after a reload. There's no warning, and an aim has no Undo.
- This was seen with a pointer in Chromium with a window. A headless one sends no clicks to an open
  list. There, choose Wide by the arrow keys and Enter, and click at (150, 163), where its name was.

**2. The coach throws a shoe with deep hooks backward, so it's rated 0% though it rings.**

- Input: with Mirror on, drag the Farrier's right tip to 1.7 inches right of the toe and 1.7 above it.
  Or open `?shoe=242d323739393838383d4e50505030242d323739393838383d4e50505030`, and put it on the anvil.
  The shoe is legal, and opens 2.8 in. Read the forge's figures. Then in Practice, on the Backyard,
  click "Throw 100", "Ask the coach" and "Throw 100".
- Right answer: an aim that rings about as often as the starting one, or more. That got 11, 12, 13, 19
  and 19 ringers in five volleys. Rule 7 lets the coach miss the very best aim, but the README says
  that it finds a good one, and comparing shapes is what the page is for.
- What it did: the forge shows **0 on all six pitches**. "Ask the coach" replaces the aim with 0.68
  turns, which lands the closed side toward the stake, and got 0 ringers in 500. With the tip dragged
  0.4 inches less far down, the forge shows 17%.
- One such drag does the same to the League, the Crab and the Half moon. The rack's figures, a showdown
  and a friend's shoe in a match go by the same coach.

**3. A match can say that the anvil's shoe has changed when it hasn't.** This is minor.

- Input: hang the Half moon alone, and click League. Pick the hung shoe, and start a match. Remove it
  from the rack.
- Right answer: a note that's true, like the one that's shown while the rack has other shoes.
- What it did: "The shoe on your anvil has changed", though the anvil has had the League all along.

### For the owner to decide

- **A killed browser loses a hung shoe,** as the README says it can. One that was hung 10 seconds before
  Chromium was killed was gone, though the page had said that it hung.
- **One bad aim in storage loses the whole shoe, and nothing says so** (rule 14). With a saved distance
  changed by hand from 463 to 461, the shoe was left off the rack, though its shape was sound.
- **Names can look alike.** A shoe may be called "The anvil's shoe". The list then has that twice, and
  a showdown between the two ends "The anvil's shoe is the better". "Big hook" with one space and with
  two look the same in the list, and a name that's one zero-width space looks blank.
- **The coach can be far from the best on other shapes too** (rule 7). On the Backyard, 7 of 500 odd
  shoes had an aim that seemed over 20 in 100 better, though each such aim was only thrown 30 times.

### What else was tried, with nothing found

- In the built page: odd names, damaged links, and a whole match with reloads, scored again by hand,
  while another tab removed its shoe. Storage that was full, freed or blocked, and coming back by Back
  after another tab had changed the rack. A shoe that's rated 0% in a showdown with itself.
- Double clicks on the pitches and on a match's button at six window sizes, and on "Remove" and
  "Concede the match" where the confirming button opens under the pointer.
- Through the rules: 360,000 throws of odd shoes all came to rest. In another 120,000, which were long
  and spun fast, no stake passed through the bar. Narrow necks kept within rule 8.

## 2027-01-09, a second review, of 2ecff79

The code hasn't changed since the review above, so its three bugs stand. These are numbered on from them.

### Bugs, worst first

**4. On a phone that's held sideways, scrolling to "Throw" overwrites the saved aim, and the throw
can't be watched.**

- Input: on a touch screen of 844 by 390 pixels, hang the Half moon as "Wide". In Practice, ask the
  coach, which gives 38 ft 7 in, 1.25 turns, 2.0 in left. From the top of the page, swipe up from
  (600, 350) to (600, 150) to reach "Throw". Then scroll there some other way, and tap it.
- Right answer: the player can reach "Throw" with the aim as it was, and see the shoe meet the stake.
  Watching that is what the page is for, and the README says that it's tested on a phone's screen.
- What it did: the pit is 820 by 506 pixels, so it fills the screen but for 12 pixels at each side.
  Three swipes scrolled nothing, and Wide's aim became **40 ft 5 in, 8.0 in left**, and stayed so after
  a reload. Once "Throw" is in view, the stake is 143 pixels above the top of the screen, and stays
  there while the shoe flies. The stake is out of sight in a match too.
- At 667 by 375 and 740 by 360, the stake and the button don't fit on one screen either. The anvil
  also fills the screen and doesn't scroll. This was Chromium's touch emulation, and not a real phone.

**5. A shoe that gets round a stake and comes off again can be reported as never getting round it.**

- Input: click Lyre, and in Practice choose The Twins. Leave the aim at 39 ft 2 in, 1.25 turns,
  Straight, and watch 20 throws or so. For a test, that's `Aim {}` with the luck 1733.
- Right answer: "Flew free. It had the stake, and then let it go." The brief asks the page to show
  whether a shoe catches, spins around or flies free.
- What it did: "Clanged off. It struck a stake, but **didn't get round one that counts**." In 18 of 150
  throws it said so of a shoe that had been drawn lying as a ringer, for 4 to 17 frames, with the stake
  up to 2.2 inches inside the line between its tips. "Throw 100" and the forge's bars use the same ruling.
- It happens with one stake too. The Crab on the Backyard, at the coach's aim, did it in 2 of 70 throws
  on the page, and in 44 of 1,000 through the rules, as with the luck 1972. No score is affected.

### For the owner to decide

- **A showdown can call one of two all but identical shoes the better** (rules 7 and 13). Hang the
  League. Focus "Joint 13 of the right arm", and press Up and then Down, which leaves every joint within
  0.04 inches of where it was. The showdown says "League is the better", by 292 to 208, with 1,033
  points to 290 on The Twins. At the League's aim, both ring 73 in 100 there, but the coach gives the
  other an aim that rings 48. Of 30 pairs made by a key and its opposite, 3 got a verdict.
- **The coach can make a ready-made shoe worse** (rule 7). The Lyre on the Backyard got 597 ringers in
  1,000 at the starting aim, and 502 after "Ask the coach". Through the rules, 40 ft 2 in, 1.33 turns,
  1.0 in left gets 718. The coach was 10 or more in 100 short in 7 of the 36 pairs of pattern and pitch.
- **Clicking a pitch under "How it pitches" replaces a hung shoe's own aim** with the coach's. The hint
  says that it takes that aim into practice, but not that the one set by hand is gone for good.
- **On an upright phone, a swipe or a pinch on the pit changes the saved aim too,** though there's room
  to scroll elsewhere. At 390 by 750, "Play Marge" opens the match with the pit scrolled out of sight.
- **One bad throw in a saved match loses the trophies as well,** and nothing says so. With a distance
  changed by hand to 461, the match was gone, and Cousin Pip was no longer "Beaten".

### What else was tried, with nothing found

- In the built page: a whole match in two tabs, leaving the room during every throw, and conceding with
  a shoe in the air. 1,100 bends by a held key, and 200 Undos. Ctrl+Z behind a dialog and after typing
  a name, a right click during a pull, a held Enter on "Play Marge", and double taps at two phone
  sizes. Names with line separators, a right-to-left override or 3,000 accents outlasted a reload.
- Through the rules: in 540,000 throws on all six pitches, no shoe jumped an inch in one step or came
  to rest outside the boards.
