# Reviews

## 2027-01-09, of dfa6cb6

### Bugs, worst first

**1. A double click on a name in the "Shoe" list overwrites that shoe's saved aim.**

- Input: in a window 1280 pixels wide, hang the Farrier as "Old faithful", the Half moon as "Wide" and
  the Crook as "Hook". Use the coach's aims for Wide. In Practice, open the list with the mouse, and
  double-click Wide.
- Right answer: Wide is picked at 38 ft 7 in, 1.25 turns, 2.0 in left, as it is after one click. Rule 15
  says that picking changes no saved aim, and the ticket says that this must hold.
- What it did: Wide is picked at 38 ft 6 in, 1.25 turns, **8.0 in left**. That's saved, so it's the same
  after a reload. There's no warning, and an aim has no Undo.
- This was seen with a pointer in Chromium with a window. A headless one sends no clicks to an open
  list. There, choose Wide by the arrow keys and Enter, and click at (150, 163), where its name was.

**2. The coach throws a shoe with deep hooks backward, so it's rated 0% though it rings.**

- Input: with Mirror on, drag the Farrier's right tip to 1.7 inches right of the toe and 1.7 above it.
  Or open `?shoe=242d323739393838383d4e50505030242d323739393838383d4e50505030`, and put it on the anvil.
  The shoe is legal, and opens 2.8 in. Read the forge's figures. Then in Practice, on the Backyard,
  click "Throw 100", "Ask the coach" and "Throw 100".
- Right answer: an aim that rings about as often as the starting one, or more. That got 11, 12, 13, 19
  and 19 ringers in five volleys. Rule 7 lets the coach miss the very best aim, but the README says
  that it finds a good one, and comparing shapes is what the page is for.
- What it did: the forge shows **0 on all six pitches**. "Ask the coach" replaces the aim with 0.68
  turns, which lands the closed side toward the stake, and got 0 ringers in 500. With the tip dragged
  0.4 inches less far down, the forge shows 17%.
- One such drag does the same to the League, the Crab and the Half moon. The rack's figures, a showdown
  and a friend's shoe in a match go by the same coach.

**3. A match can say that the anvil's shoe has changed when it hasn't.** This is minor.

- Input: hang the Half moon alone, and click League. Pick the hung shoe, and start a match. Remove it
  from the rack.
- Right answer: a note that's true, like the one that's shown while the rack has other shoes.
- What it did: "The shoe on your anvil has changed", though the anvil has had the League all along.

### For the owner to decide

- **A killed browser loses a hung shoe,** as the README says it can. One that was hung 10 seconds before
  Chromium was killed was gone, though the page had said that it hung.
- **One bad aim in storage loses the whole shoe, and nothing says so** (rule 14). With a saved distance
  changed by hand from 463 to 461, the shoe was left off the rack, though its shape was sound.
- **Names can look alike.** A shoe may be called "The anvil's shoe". The list then has that twice, and
  a showdown between the two ends "The anvil's shoe is the better". "Big hook" with one space and with
  two look the same in the list, and a name that's one zero-width space looks blank.
- **The coach can be far from the best on other shapes too** (rule 7). On the Backyard, 7 of 500 odd
  shoes had an aim that seemed over 20 in 100 better, though each such aim was only thrown 30 times.

### What else was tried, with nothing found

- In the built page: odd names, damaged links, and a whole match with reloads, scored again by hand,
  while another tab removed its shoe. Storage that was full, freed or blocked, and coming back by Back
  after another tab had changed the rack. A shoe that's rated 0% in a showdown with itself.
- Double clicks on the pitches and on a match's button at six window sizes, and on "Remove" and
  "Concede the match" where the confirming button opens under the pointer.
- Through the rules: 360,000 throws of odd shoes all came to rest. In another 120,000, which were long
  and spun fast, no stake passed through the bar. Narrow necks kept within rule 8.
