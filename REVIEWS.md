# Reviews

Bugs 1 to 5 below have been fixed, and the owner's answers to the questions are in README.md's rules
of play. Bug 6, where one hole's number hides another's, is still open.

## 2027-01-08, at 923399e

I played the built page in Chromium, with a software GPU, by mouse, touch and keyboard, on screens
from 320 to 1920 pixels wide. I tried the list of meadows, going back to the top, double clicks on
the dialogs' buttons, erasing and changing marks, odd and extreme seeds, a reload, and 2,700 random
steps. Nothing panicked, and no points were lost.

I found nothing wrong in the rules. In 1,000 caves, with and without a dam, every bottle showed at
just its own springs within 29 seconds and drained, and "underground" was within a point. In
another 1,000 the kit settled every connection, and in 2,500 each plume gave its channel's kind away.

### Bugs

Places are in pixels from the window's top left. The first two also show in Stet's test tab.

**1. A double click that closes a dialog also uses the tool in hand.**
- Input, at `/?seed=7&meadow=bracken`:
  - At 1920 by 1000, click Drill and Meadows, and double-click "Back to the meadow".
  - At 1280 by 800, click Drill and "Turn the ground transparent", and double-click "Cancel".
  - At 1280 by 800, click Meadows, and double-click outside the list, on sinkhole A (141, 172).
    A double tap there does the same, at 768 by 1024 (117, 163).
- Right: the dialog closes, and the kit is whole. The ticket and README.md say that closing the list
  changes nothing, and README.md that a double click counts once. A single click does just that.
- Seen: the first two bore a hole under the button, and leave "Drill ×3". The third pours "Green
  into A". Neither can be taken back.

**2. On a phone, a tap on one sinkhole's label can go to its neighbor.**
- Input: at `/?seed=19&meadow=owl`, on a screen of 390 by 800, tap the "16" of F's label (327, 93).
  That's 4 pixels inside the label, and in no ring. At 320 by 800, the place is (268, 76).
- Right: it's F that gets the bottle, the dam or the line, since the player tapped F's own label.
  The same tap does mean F when it ends a line.
- Seen: the bottle goes "Green into E". With Dam in hand, E is dammed. With a pencil, that tap and
  one on Trout mark "E to Trout", while the same taps in the other order mark "F to Trout".
- Of Owl Moor's seeds 1 to 20, 3 have such a label at 390 pixels, 10 at 320 and none at 1280. It's
  up to a tenth of the label. Besides that, up to a fifth of a label reaches no sinkhole or spring
  at all. In the same cave at 390, a tap on A's label at (32, 124) says "Pour the dye into one of
  the lettered sinkholes."

**3. A double tap on a meadow that's slow to open also presses the button behind it.**
- Input: at `/?seed=172`, on a screen of 390 by 664, tap Meadows. Tap Owl Moor twice at (320, 470),
  160 ms apart. Seeds 142 and 166 do it too. These caves took 0.7 to 1.2 seconds to open here.
- Right: Owl Moor opens with Hurry off, as the ticket says. It does for seeds 7 and 136, which open
  quickly.
- Seen: it opens with Hurry on.

### For the owner to decide

- **Should choosing a meadow ask before it throws a round away?** One tap loses the bottles, holes
  and sketch for good, even on the row that says "You're here". Only the list's note warns of it.
  Leaving the page does ask, as does ending a round early.
- **Should the address follow the meadow?** It never changes, so a link that's copied after choosing
  Owl Moor at `/?seed=7` opens Cowslip Meadow. And reloading an address with a seed brings back a
  cave whose answer has been seen, with a fresh kit, though README.md says that one never comes back.
- **Should a short screen show the score?** At 320 by 568, or on a phone on its side, the page goes
  back to the top and shows the replay, but the score is below the screen's edge.
- **Should O, P and G change a mark?** Just after picking a mark's kind in the notebook, G doesn't
  take up the gravel pencil. It changes that mark to gravel, since its list still has the focus.

## 2027-01-08, a second look, at 6ff8207

I looked where the review above didn't, on the built page in Chromium with a software GPU: the labels
after a dam, phones on their side, holes close together, swipes and pinches, double clicks on the
erasers and "On to", a held Enter, shortcuts inside the dialogs, a drag that leaves the meadow, a
window shrunk to nothing and back, and a long, hurried replay with 70 extra bottles. Nothing panicked.

I found nothing wrong in the rules. In 15,000 more caves, a sketch that followed each channel and
pinned each junction got at least 99% of the points. In 20 caves of Owl Moor, the replay kept dyeing
every sinkhole for 500 seconds. The code hasn't changed, so the three bugs above are still open.

### Bugs

Places are in pixels from the window's top left, and columns and rows count from 1. A screen of 844
by 340 stands for a phone on its side, less the browser's bar.

**4. On a phone on its side, a tap on one spring's name can mark its neighbor.**
- Input: at `/?seed=19&meadow=owl`, on a screen of 844 by 340, dam D. Take the Passage pencil, tap
  F, and tap the "Tr" of "Trout" (526, 180). That's in no ring, and Trout's label is the one on top.
- Right: the mark is "F to Trout". README.md says that a click on a label ends the line there, and
  that a click on a spring's label always chooses that spring.
- Seen: the mark is "F to Heron". With the Junction tool, the same tap says "Now click the place
  where Heron's channels meet." Unlike bug 2, this is the tap that ends a line.

**5. On a phone on its side, one label can hide the gauge that a dam has just lowered.**
- Input: at `/?seed=19&meadow=owl`, on a screen of 844 by 340, dam C and D.
- Right: Heron reads "22 → 18 L/s". How far a spring falls is what a dam is spent to learn, and the
  notebook doesn't give it.
- Seen: it reads "Heron 22 → Trout 4 → 2 L/s", with the 18 under Trout's label.
- In 8 of Owl Moor's seeds 1 to 20, a single dam can put a digit at least half under another label
  at that size. None does at 844 by 390, 390 by 800, 320 by 568 or 1280 by 800.

**6. One hole's number can hide another's.**
- Input: at `/?seed=7&meadow=bracken`, at 1280 by 800 or 390 by 800, bore at column 26, row 19, and
  then at column 31, row 19. Then bore at column 42, rows 18 and 23.
- Right: each hole shows its own number. README.md says that holes are numbered on the ground, and
  that's all that ties a hole to its entry in the log.
- Seen: 2 covers 1, and 4 covers 3. Each number that's left stands just where its pair of holes
  meet, so it could be either's. The log has "pool, 12 L/s" for Hole 3, and "solid rock" for Hole 4.

### For the owner to decide

- **Should a swipe or a pinch on the meadow use up the kit?** At `/?seed=7`, at 390 by 664 with Drill
  in hand, a swipe up from (195, 160) bores a hole and doesn't scroll. A pinch, as if to enlarge the
  labels, bores another and doesn't zoom. On a phone on its side, the meadow is most of the screen.
- **Should a hole that's logged as "solid rock" show dye?** At `/?seed=7&meadow=bracken`, bore at
  column 42, row 19, and pour pink into E. The hole's edge glows pink, from a pool that's just out of
  the log's reach. The log keeps its rule, but the picture tells more than it does.
