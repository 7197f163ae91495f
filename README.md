# Follow the Green Dye

This is a deduction game about where water goes underground. Streams vanish into a meadow's
sinkholes and come back at its springs, by hidden channels. You pour dye, dam streams and bore test
holes to work out which goes where, and you sketch your answer. Then the ground turns transparent,
your sketch is scored, and the whole flow is replayed with a color for every sinkhole.

There are five meadows, from spring to winter and a moor at night, and each has a new cave every
time. The game is written in Stet, and needs a browser that has WebGPU.

## Play a first round

Run this in the project's folder, and open <http://127.0.0.1:8080/?seed=1>.

    stet run

1. Click sinkholes A, B and C, which pours green, pink and blue dye into them.
2. Watch the notebook for 12 seconds. Green shows at Willow "after 7 s", pink at Mill "after 2 s",
   and blue at Otter "after 2 s".
3. Read the plumes. Green's is late and round, which means gravel. Pink's is long and faint, which
   means a pool. Blue's is quick and sharp, which means an open passage.
4. Click Gravel. Reach A's label with Tab or Shift+Tab and press Enter, and then do the same on
   Willow's. That draws a straight line. You could also drag one along the course that you expect.
5. In the same way, mark B to Mill with Pool, and C to Otter with Passage.
6. Click "Turn the ground transparent". The three straight lines earn 200, 183 and 188 points, and
   the score reads "571 of 600".

The later meadows have fewer bottles than sinkholes, so you'll need the other tools. A dam halves a
stream, and you can see which springs' gauges fall. A test hole shows the water and dye under it,
and rushes hint at where to bore one. "How to play", in the notebook, lists the keys.

## The rules

### Dye and dams

- A pour, a dam or a hole costs one item of the kit, and a refusal costs nothing. A stream can only
  be dammed once, and its dam stays for the round.
- A dam takes away half of its own stream's water, and halves the speed of its dye.
- A plume's chart spans 60 seconds and the guide's shapes span 30. Both are labeled.
- The notebook says which spring's plume a dam slowed, and from when, once the dye has been seen
  there. Until then, a bottle in a dammed stream has a note that names no spring.
- The gauges give the flow of the water that's on show. The replay has no dams, so there they give
  the full flow, while the notebook keeps its notes on dams.

### Junctions and pins

- From Bracken Side on, two channels that feed one spring may join, and run on through the same
  cells. Every such cave has a pair that joins and a pair that doesn't. Other channels cross without
  mixing, and the first two meadows have no junctions.
- The junction is their first shared cell. It's at least six rows from every sinkhole and eight from
  every spring, and a hole can be bored right over it.
- The shared stretch carries both flows, and moves both dyes alike. It may hold a pool, which makes
  both channels pools. No channel meets both a pool and gravel. Each is still sketched and scored
  from its sinkhole to its spring.
- A dam on either stream slows the dye in both channels, from end to end. Two dams slow it no more.
- To pin a junction, take the Junction tool (J), click any spring, and then click the place. Escape
  or another tool drops the chosen spring. A spring has one pin at most, so a new one replaces it.
  Pins are erased in the notebook.
- The replay shows each junction and each pin. Where two joined channels' plumes could miss each
  other, it pours an extra bottle so that their colors meet.

### Test holes

- A hole is refused near water, or within two cells of another hole.
- Holes are numbered on the ground, and each has a log in the notebook. The log has a line for each
  stretch with a cell within three cells of the hole's center, or else says "solid rock". A stretch
  is a whole channel or, where two join, either arm or the shared part.
- A line gives the stretch's ground, flow and dyes. The ground is pool or gravel if any of those
  cells is. The flow has a dam's arrow, as on the gauges. A dye is listed if those cells have
  together held 80 units of a bottle at once, when the hole was bored or at any time since.
- Lines go by undammed flow, largest first, and then by open passage, pool and gravel. They never
  name a sinkhole or spring. Lines that still tie go by what else they say, so that their order
  tells nothing.

### The score

- A true mark earns 100 points, 50 more for the right kind, and up to 50 for its course. A line is
  on course within two cells of its channel, since one cell would punish a finger. Each cell of a
  line counts once, however often the pencil went over it.
- A pin for a spring whose channels join earns 100, and 50 more within three cells of the junction,
  whatever else is sketched.
- Each false mark or false pin costs 100, but a round's score never goes below 0.
- The results list every channel and junction as found or missed, and every false mark and pin.
- A perfect score grows by 150 for each junction, so it isn't shown during the round.

### Rounds and meadows

- A round can never be undone. Once the ground is transparent, its moves, logs, sketch and score are
  final, and "On to" leads to the meadow that follows.
- "Meadows", in the notebook's heading, lists the five in order and marks the present one. Each has
  its numbers of sinkholes and springs, and "junctions" if it has them. Escape, the list's own
  button or a click outside closes it, and changes nothing.
- Any meadow can be chosen at any time, even the present one. It opens with its whole kit, an empty
  notebook, the green bottle in hand and Hurry off. The points so far stay, with those of a round
  whose ground is transparent. A round that's left part way isn't scored.
- A round has *begun* if a bottle, dam or boring has been used, or there's a mark or a pin. If it
  has begun and its ground is solid, the game asks before it opens another. The question takes the
  list's place, and "Cancel" or Escape changes nothing.
- A seed and a meadow decide the cave, so `/?seed=7&meadow=owl` always opens the same one. Choosing
  a meadow keeps the seed if the round hasn't begun and its ground is solid. Otherwise the seed goes
  up by one, as it does for "On to", so a cave that has been tried or seen doesn't come back.
- The page goes back to its top when the ground turns transparent, and whenever a meadow opens.
- A game isn't saved, so a reload starts a new one. The browser asks first if the round has begun or
  there are points to lose.

### The mouse, fingers and keys

- With a keyboard, Tab goes to each sinkhole and spring, and Enter uses the tool in hand. From there
  the arrow keys move a cursor, to steer a line, aim the drill or place a pin.
- A tap, Enter on the cursor and a press that strays less than a cell are all clicks, and count
  where they began.
- Each sinkhole and spring has a label, and a ring that reaches three cells. All of either means
  that place, for pouring (in the replay too), damming, choosing a spring, and beginning or ending a
  line. Where one place's label laps over another's ring, the ring wins.
- Away from those, the same things reach five cells, except while a line is under way or a spring is
  chosen. Then a click there steers the line or places the pin, and a drag from there carries the
  line on. A drag still ends its line if it's let go within five cells.
- A click in a ring or on a label where the line can't end, such as its own, begins it again there.
- A double click counts once. If its first press closes a dialog, any press within a second and 30
  pixels of that one does nothing, wherever it lands. A press elsewhere works at once.
- On a touch screen, only a tap uses a bottle, Dam, Drill or Junction, or pours in the replay, and
  it acts as the finger lifts. A touch isn't a tap if it strays more than 12 pixels, is interrupted,
  or has another finger with it anywhere on the page, or if the tool changes meanwhile. A stylus
  counts as a finger.
- A swipe up or down scrolls the page, unless a pencil is in hand. A pencil draws from the moment
  that it touches, and other fingers are ignored. A pinch on the meadow does nothing, and a swipe
  down never reloads the page.
- On any screen of at least 320 pixels each way, no label hides any of another's text, whatever is
  dammed. A label wraps before it could reach its neighbor, and a very short window scrolls.

## What is proved and what is only tested

These two commands are the full check. The times are from a machine with four cores and no GPU.

    stet prove --thorough             # about 2 minutes, and seconds if little has changed
    stet test --thorough --scripts    # about 25 minutes, since Chromium draws in software

While you work, run just one subject. `stet test site/src/tests/help.tests` takes a few seconds,
and most other files take a few minutes.

The proofs are about calls that return, so they don't rule out a panic. They end at the numbers that
the rules hand to the page. So all that the page draws is only tested, as are its clock, its gauges
and its replay. How a click, a tap or a key becomes a move, a line, a pin or a choice of meadow is
only tested too, apart from two small proofs. One is that a click is in a ring just when it's within
three cells. The other is that a click which hits no ring or label doesn't end a line, or change its
start or its course so far.

**Every unit of dye is underground or has come out somewhere.** It's proved that:
- A bottle has a million units, and those underground and those that have come out always add up to
  just that. No count is ever negative, and no dye is lost or doubled at a junction.
- A spring's readings add up to its total, and never change afterward. Dye only comes out of a
  spring that its sinkhole feeds. The replay only forgets a bottle once it has drained.
- The notebook's figures for a bottle come to 100%. It lists just the springs where the dye has been
  seen, each to the nearest percent.

The notebook's "underground" is whatever those leave of 100%, so it includes dye that's too faint to
see. It's only tested that this figure never rises or goes below 0, and is within 1.5 points of the
truth. It's also only tested that a bottle divides as its water does, and drains to the last unit.

**Each connection that's scored carries enough flow to be detected.** It's proved that:
- A bottle is seen at each spring that its sinkhole feeds within 40 seconds of the game's time, or
  80 if a dam slows that channel. "Seen" means that 80 units come out in a twentieth of a second.
- A channel carries at least 2 liters a second, even when dammed. A new dam lowers each spring that
  its stream feeds by at least that much, and leaves the others alone. A shared stretch carries just
  the sum of its arms' water.
- A channel counts as slowed just when the rules above say so, and slowed dye moves at half speed.
- Water only passes between cells that touch. A channel is scored as a pool or as gravel just when
  it has cells of that kind, and as an open passage just when it has nothing else.
- Joined channels keep apart until their junction, which is as far from the sinkholes and springs as
  the rules say. A hole right over it finds both arms and the shared stretch.
- The player gets the whole kit, whose bottles and dams can try all the sinkholes but one.

The facts about a cave's shape and timing are checked on every new cave, and one that fails is
thrown away. It's proved that none escapes the checks. It's only tested that a fair cave is always
found, that it has the right sinkholes, springs and junctions, and that a junction is dry enough to
bore and clear of the labels. It's also only tested that a round slows just the right channels' dye,
that a plume gives its channel's kind away, and that the kit is enough to settle every connection.

**The channels never change during a round.** It's proved that:
- No move, mark or passing of time changes the cave, or takes back a bottle, a dam, a hole or a
  logged dye. The replay has the same cave, and no dams.
- A move is refused just when the kit lacks the item, there's no such sinkhole, the stream is
  already dammed or another hole is too near. Otherwise it's made where the page asks, costs one
  item and changes nothing else. Refusing a hole near water is only tested.
- Only choosing a meadow can cut a round short. Once the ground is transparent, the round is final,
  and its results are those of its own sketch and cave.
- The page never replaces a begun round whose ground is solid, unless a question was answered yes.
  It's only tested that it's the right question, that no changes nothing, and that other rounds
  need none.
- A new round has just its meadow's kit, with nothing left over, and its seed follows the rule
  above. Choosing leaves the total of points as it was, and nothing ever lowers it. That the new
  cave is the one at that seed's address is only tested.

It's proved that the page starts only one game, but not that it never puts back an earlier copy of
that game. So it's only tested that there's no Undo, by trying every button and shortcut.

**A hole's log tells the truth.** It's proved that a log has just the lines that the rules give it,
in order of flow and then of ground, and that each has the right ground, flows and dyes. No dye is
listed unless its sinkhole feeds that stretch. Those proofs take the game's own list of stretches on
trust. It's proved that the list has each junction's three parts, but only tested that it leaves out
no other channel. It's also only tested that the order of tied lines gives nothing away.

**The sketch is scored fairly.** It's proved that the results list just the cave's channels as found
or missed, with their true kinds and the player's. A true mark earns 150 to 200 points with the
right kind and 100 to 150 with the wrong one, and a missed channel earns none. It's proved that
false marks and all pins score as the rules say, and that a score is never negative or above
perfect. Adding or erasing a mark or pin leaves the others alone, and nothing else in a round
changes one. The points for a line's course, and the adding up of the exact score, are only tested.

## Known limits

- One bug is open, where a hole's number can hide another's. At `/?seed=7&meadow=bracken`, holes at
  columns 26 and 31 of row 19 put their numbers in one place.
- The game hasn't been tried on a real phone or a real GPU. The tests use Chromium, with emulated
  touch and a software GPU, so the rule that a swipe never reloads the page is untried.
- A few channels run right through another's ring or under its label, and a click can't steer a line
  there. Click on either side, or cross it by dragging or with the arrow keys.
- The kit can leave a channel's kind and course, and the junctions, to a guess.

These four things are meant to be as they are:
- The address doesn't follow the meadow, so reloading one with a seed gives its first cave again.
- A short screen has to be scrolled to the score.
- A list that has the focus keeps its letter keys, so they don't pick up tools.
- Dye may glow at the edge of a hole in solid rock.

## A guide to the code

All of the code is in site/src.

- rules/ has the cave, the dye and the score, with no page in them. Start with plume.stet, cave.stet
  and round.stet. geology.stet invents the caves, and expedition.stet joins a round to its sketch
  and its score. Each channel is followed from end to end, even where it's joined, and stretch.stet
  puts them together for the holes and the picture. forecast.stet and proofs/ are for the prover.
- game.stet holds the game that's being played. transitions.stet ends a round and opens the next,
  and lists all that the page clears then.
- pointer.stet follows a press, and decides whether it's a click, a drag or a tap. tools.stet says
  what the tool in hand then does, and double_clicks.stet drops the second press of a double click.
- meadow.stet runs the frames. picture/ has the shaders and shapes, beginning with scene.stet.
- panels/ has the notebook and the toolbar, and the labels, markers and keyboard's cursor that lie
  over the picture. A *label* names a sinkhole or spring, and a *pin* always marks a junction.
- tests/ has the page's tests, with a file for each subject, and tests/helpers/ has what they share.
  app.tests tries the page as a whole, and the rules' tests are beside the rules.

**Don't write a `@container` query on height.** The simulated browser can't follow one, so every
page test moves to Chromium, and the tests get far slower.

The page uses Stet's look, icons, dialog, toasts, tooltips and shortcuts. It leaves out data_table,
since the marks, logs, results and meadows are short lists with no columns to sort or search. The
meadows are in a dialog and not one of menus, since their list has a note and a button to close it.
It leaves out zoomable, since dragging draws, and panes and tabs, since the whole meadow and the
charts are meant to be seen together. It leaves out gestures, whose guide doesn't say how far a tap
may stray, and which wouldn't hear a second finger that's off the meadow.
