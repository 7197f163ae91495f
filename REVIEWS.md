# Reviews

## 2027-01-08, at 923399e

I played the built page in Chromium, with a software GPU, by mouse, touch and keyboard, on screens
from 320 to 1920 pixels wide. I tried the list of meadows, going back to the top, double clicks on
the dialogs' buttons, erasing and changing marks, odd and extreme seeds, a reload, and 2,700 random
steps. Nothing panicked, and no points were lost.

I found nothing wrong in the rules. In 1,000 caves, with and without a dam, every bottle showed at
just its own springs within 29 seconds and drained, and "underground" was within a point. In
another 1,000 the kit settled every connection, and in 2,500 each plume gave its channel's kind away.

### Bugs

Places are in pixels from the window's top left. The first two also show in Stet's test tab.

**1. A double click that closes a dialog also uses the tool in hand.**
- Input, at `/?seed=7&meadow=bracken`:
  - At 1920 by 1000, click Drill and Meadows, and double-click "Back to the meadow".
  - At 1280 by 800, click Drill and "Turn the ground transparent", and double-click "Cancel".
  - At 1280 by 800, click Meadows, and double-click outside the list, on sinkhole A (141, 172).
    A double tap there does the same, at 768 by 1024 (117, 163).
- Right: the dialog closes, and the kit is whole. The ticket and README.md say that closing the list
  changes nothing, and README.md that a double click counts once. A single click does just that.
- Seen: the first two bore a hole under the button, and leave "Drill ×3". The third pours "Green
  into A". Neither can be taken back.

**2. On a phone, a tap on one sinkhole's label can go to its neighbor.**
- Input: at `/?seed=19&meadow=owl`, on a screen of 390 by 800, tap the "16" of F's label (327, 93).
  That's 4 pixels inside the label, and in no ring. At 320 by 800, the place is (268, 76).
- Right: it's F that gets the bottle, the dam or the line, since the player tapped F's own label.
  The same tap does mean F when it ends a line.
- Seen: the bottle goes "Green into E". With Dam in hand, E is dammed. With a pencil, that tap and
  one on Trout mark "E to Trout", while the same taps in the other order mark "F to Trout".
- Of Owl Moor's seeds 1 to 20, 3 have such a label at 390 pixels, 10 at 320 and none at 1280. It's
  up to a tenth of the label. Besides that, up to a fifth of a label reaches no sinkhole or spring
  at all. In the same cave at 390, a tap on A's label at (32, 124) says "Pour the dye into one of
  the lettered sinkholes."

**3. A double tap on a meadow that's slow to open also presses the button behind it.**
- Input: at `/?seed=172`, on a screen of 390 by 664, tap Meadows. Tap Owl Moor twice at (320, 470),
  160 ms apart. Seeds 142 and 166 do it too. These caves took 0.7 to 1.2 seconds to open here.
- Right: Owl Moor opens with Hurry off, as the ticket says. It does for seeds 7 and 136, which open
  quickly.
- Seen: it opens with Hurry on.

### For the owner to decide

- **Should choosing a meadow ask before it throws a round away?** One tap loses the bottles, holes
  and sketch for good, even on the row that says "You're here". Only the list's note warns of it.
  Leaving the page does ask, as does ending a round early.
- **Should the address follow the meadow?** It never changes, so a link that's copied after choosing
  Owl Moor at `/?seed=7` opens Cowslip Meadow. And reloading an address with a seed brings back a
  cave whose answer has been seen, with a fresh kit, though README.md says that one never comes back.
- **Should a short screen show the score?** At 320 by 568, or on a phone on its side, the page goes
  back to the top and shows the replay, but the score is below the screen's edge.
- **Should O, P and G change a mark?** Just after picking a mark's kind in the notebook, G doesn't
  take up the gravel pencil. It changes that mark to gravel, since its list still has the focus.
