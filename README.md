# Follow the Green Dye

A deduction game, written in Stet and drawn by WebGPU. Streams vanish into a meadow's sinkholes and
come back at its springs, through hidden passages, pools and gravel. Which goes where?

- **Pour** a bottle into a sinkhole, and watch the springs. A quick, sharp plume means an open
  passage, a long, faint one a pool, and a late, round one gravel. A chart spans 60 seconds and the
  guide's shapes 30, and both are labeled.
- **Dam** a stream to halve it, and see which springs' gauges fall. A dam stays for the round.
- **Bore** a test hole to see the water and dye under it, which the notebook logs. Rushes hint at
  where to try.
- **Sketch** each channel, by dragging or clicking from a sinkhole to a spring.
- **Pin** each junction, from Bracken Side on. Click a spring, and then where its channels meet.
- **Turn the ground transparent.** The sketch is scored on its connections, their kinds, their
  courses and its pins, and the whole flow is replayed with a color for every sinkhole.

There are five meadows, from spring to winter and a moor at night, each with a new cave every time.
After the first there are fewer bottles than sinkholes. The notebook's "Meadows" button goes straight
to any of them, and `/?seed=7&meadow=owl` opens a particular cave.

With a keyboard, Tab goes to each sinkhole and spring, and Enter uses the tool in hand. From there
the arrow keys cross the meadow, to steer a line, aim the drill or place a pin. A double click
counts once.

    stet run     # serves it at http://127.0.0.1:8080, for a browser that has WebGPU
    stet prove
    stet test    # takes a few minutes, since it draws the page in software

## The rules of play

- **On a touch screen, only a tap uses a bottle, Dam, Drill or Junction,** or pours in the replay.
  It acts as the finger lifts, and counts where it began. A touch isn't a tap if it strays more than
  12 pixels, is interrupted, or has another finger with it anywhere on the page. Nor is it if the
  tool changes meanwhile. A stylus counts as a finger.
- **A swipe up or down scrolls the page,** unless a pencil is in hand. A pencil draws from the moment
  that it touches, and other fingers are ignored. A pinch on the meadow does nothing, and a swipe
  down never reloads the page.
- **The rest of a double click or tap that closes a dialog does nothing,** whether it lands on the
  meadow, a button or the next question. That's any press within a second and 30 pixels of the one
  that closed it. A press elsewhere works at once.
- **While a line is under way, a click steers it.** It only ends the line, or begins it again,
  within three cells of a sinkhole or spring, which is the ring's size, or on its label. A tap,
  Enter on the cursor and a press that strays less than a cell are all clicks, and count where they
  began. A click back in the line's own ring, or on its label, begins it again there. A drag that
  begins outside the rings and labels carries the line on.
- **All of a ring or a label means its own place:** for pouring, in the replay too, for damming, and
  for beginning or ending a line, by a click or a drag.
- **Away from those, everything else reaches five cells:** letting go of a drag, beginning a line
  when none is under way, pouring and damming.
- **The ring or the label always wins.** A few channels run right through another's ring or under
  its label, and can't be steered by a click there. Click on either side, or cross it by dragging or
  with the arrow keys. Where one place's label laps over another's ring, the ring wins.
- **On any screen of at least 320 pixels each way, no label hides any of another's text,** whatever
  is dammed. A label wraps before it could reach its neighbor, and a very short window scrolls.
- **The gauges give the flow of the water that's on show.** The replay has no dams, so once the
  ground is transparent they give the full flow. The notebook keeps its record of the round, with
  its notes on dams.
- **A round may never be undone.** Once the ground is transparent, no button or key brings that
  round back.
- **A game isn't saved.** The browser asks before leaving one that has begun, and that's enough.
- **Four things are meant to be as they are.** The address doesn't follow the meadow, a short screen
  has to be scrolled to the score, a focused list keeps its letter keys, and dye may glow at the
  edge of a hole in solid rock.
- **A line is on course within two cells** of its channel. One cell would punish a finger.

### Choosing a meadow

- **"Meadows", in the notebook's heading, lists the five in order,** with the present one marked.
  Each has its numbers of sinkholes and springs, and "junctions" if it has them. Escape, the list's
  own button or a click outside closes it, and changes nothing.
- **Any can be chosen at any time,** even the present one. It opens with its whole kit, an empty
  notebook, the green bottle in hand and Hurry off. "On to" then leads to the one that follows it.
- **The points so far stay,** with those of a round whose ground is transparent. A round that's left
  part way isn't scored.
- **The game asks before it throws a round away,** once a bottle, dam or boring has been used, or
  there's a mark or a pin. The question takes the list's place. "Cancel" or Escape changes nothing.
  An untouched round, or one whose ground is transparent, needs no question.
- **A meadow that's chosen straight away has the same seed,** so choosing Owl Moor at `/?seed=7`
  gives the cave of `/?seed=7&meadow=owl`. That lasts while the notebook is empty, the kit is whole
  and the ground is solid. Otherwise the seed goes up by one, as it does for "On to", so a cave that
  has been tried or seen never comes back with a fresh kit.
- **The page goes back to its top** when the ground turns transparent, and whenever a meadow opens.

### Junctions

- **From Bracken Side on, two channels that feed one spring may join,** and run on through the same
  cells. Every such cave has a pair that joins and a pair that doesn't. Other channels cross without
  mixing. The first two meadows have no junctions.
- **The junction is their first shared cell.** It's at least eight cells from their spring, and a
  hole can be bored right over it.
- **The shared stretch carries both flows, and moves both dyes alike.** It may hold a pool, which
  makes both channels pools. No channel meets both a pool and gravel. Each is still sketched and
  scored from its sinkhole to its spring.
- **A dam takes away only its own stream's water, but joined channels move as one.** A dam on either
  stream halves the speed of dye in both, from end to end, and two dams slow it no further.
- **The notebook says which spring's plume was slowed, and from when,** once the dye has been seen
  there. Until then, a bottle in a dammed stream has a note that names no spring.
- **The replay shows each junction and each pin.** Where two joined channels' plumes could miss each
  other, it pours an extra bottle so that their colors meet.

### The log

- **Holes are numbered on the ground, and each has an entry in the notebook,** in every meadow. It
  has a line for each stretch with a cell within three cells of the hole's center, or else says
  "solid rock". A stretch is a whole channel or, where two join, either arm or the shared part.
- **A line gives its ground there, its flow and its dyes.** The ground is pool or gravel if any of
  those cells is. The flow has a dam's arrow, as on the gauges. A dye is listed if those cells have
  together held 80 units of it at once, when the hole was bored or at any tick since.
- **Lines go by undammed flow, largest first, and then open passage, pool, gravel.** They never name
  a sinkhole or spring. Lines that still tie go by what else they say, so their order tells nothing.
- **The log is kept as it stood when the ground turned transparent.**

### Pins

- **The Junction tool is on the key J, from Bracken Side on.** Click any spring, and then the place.
  With no spring chosen, a click reaches five cells. A click on a spring's ring or label always
  chooses that spring. Escape or another tool drops the choice.
- **A spring has one pin at most,** and a new one replaces it. Pins are erased in the notebook.
- **A pin for a spring whose channels join earns 100, and 50 more within three cells of the
  junction,** whatever else is sketched. Any other pin costs 100, and a total never goes below 0.
  The results list every junction, found or missed, and every false pin.
- **A perfect score grows by 150 a junction,** so it isn't shown during the round.

## The rules that it keeps

The proofs are about the game's rules. How a click, a tap or a key becomes a move, a line, a pin or
a choice of meadow is only tested. So it's only tested, in Chromium with emulated touch, that a
swipe, a pinch or the closing of a dialog costs no kit, that all of a label means its own place, and
that no label hides another. The rule against reloading by a swipe hasn't been tried on a phone.

**Every unit of dye is underground or has come out somewhere.** It's proved that:
- A bottle has a million units, and those underground and those that have come out of the cave's
  springs always add up to just that. No count is ever negative.
- A spring's readings add up to its total. Dye only comes out of a spring that its sinkhole feeds.
- Dye that has come out stays out: no reading changes, and no total falls. A pour in the replay
  forgets old bottles, but only once they have drained.
- The notebook's figures for a bottle always come to 100%. It lists just the springs where the dye
  has been seen, each to the nearest percent.
- No dye is lost or doubled at a junction. What's underground in two joined channels is just what
  their arms and their shared stretch hold.
- A shared stretch carries just the sum of its arms' water, whatever is dammed. A dam halves only
  its own stream's.

The notebook's "underground" is whatever its springs' figures leave of 100%, so it includes dye
that's too faint to have been seen. It's only tested that this figure never rises or goes below 0,
and is within 1.5 points of the truth. That a bottle divides as its water does, and drains to the
last unit, is also only tested.

**Each connection that's scored carries enough flow to be detected.** It's proved that:
- A bottle is seen at each spring that its sinkhole feeds within 40 seconds of the game's time, or
  80 if a dam slows that channel. It's never seen at any other spring. "Seen" means that at least
  80 units come out in one tick, which is a twentieth of a second.
- A channel carries at least 2 liters a second, even when dammed. A new dam lowers each spring that
  its stream feeds by at least that much, and leaves the others alone.
- Water only passes between cells that touch.
- A channel is scored as a pool or as gravel just when it has cells of that kind, and as an open
  passage just when it has nothing else.
- A hole right over a junction finds both arms and the shared stretch.

Those proofs rest on checks that are made on every new cave, and it's proved that none escapes them.
A cave is thrown away unless a trial bottle shows in time, its channels are of their kinds, and
water only passes between cells that touch. Channels that join have to keep apart until their
junction, and run as one from there. The junction has to be at least six rows from every sinkhole,
and eight from every spring.

It's only tested that a fair cave is always found, and that a junction is dry enough to bore and
clear of the springs' labels. It's also only tested that each later meadow has a pair that joins and
a pair that doesn't, and that the first two have the caves that they had before junctions were added.

It's proved that a channel counts as slowed just when its own stream or one that it joins is dammed,
and that slowed dye moves at half speed. It's only tested that a round slows just those channels'
dye, and that the notebook says which and from when.

**A hole's log tells the truth, and nothing more.** It's proved that:
- It has one line for each stretch with a cell within three cells of the hole, and no other. They go
  by undammed flow, and then by ground.
- A line has that stretch's flow, with and without the dams. It says pool or gravel only if one of
  those cells is, and open passage only if they all are.
- A line lists a dye just when those cells have held 80 units of a bottle at once, since the hole was
  bored. No dye is ever taken off, and none is listed unless its sinkhole feeds that stretch.

Those proofs take the game's own list of stretches on trust. It's proved that the list has each
junction's arms and shared part, but only tested that it leaves out no other channel.

The page is only given a line's ground, flows and dyes, so it can't let on which channel that is.
It's only tested that the order of tied lines gives nothing away.

A meadow's kit is enough to settle every connection. It's proved that the player gets the whole kit,
and that its bottles and dams can try all the sinkholes but one. The rest is tested on generated
caves, by a player who pours from west to east, dams the next streams and adds up the gauges. What
can be left to a guess is the kind and the course of a channel, and the junctions.

**The channels never change during a round.** It's proved that:
- No move, mark or passing of time changes the cave or its junctions, or takes back a bottle, a dam,
  a hole or a logged dye. The replay has the same cave, and no dams.
- Only choosing a meadow can cut a round short, and "On to" does nothing until the ground is
  transparent. From then on the moves, the logs, the sketch, the pins and the score are final, and
  the results are those of that sketch and that cave.

It's proved that the page starts only one game, but not that it never puts back an earlier copy of
that game. So it's only tested that there's no Undo: finality.tests ends a round, and then tries
every button and shortcut. Reloading the page starts a new game, with no points, and an address with
a seed then gives the same cave again.

**A round that has begun is only thrown away after the player has said yes.** It's proved that the
page never opens a meadow in place of a round with a bottle, dam, hole, mark or pin and solid
ground, unless that same choice has led to a question that was answered yes. It's only tested that
the question is the right one, that no changes nothing, and that other rounds need no question.

**A chosen meadow starts afresh, and no points are lost.** It's proved that:
- The new round has the chosen meadow's name, and just its bottles, dams and borings. It has solid
  ground, and no dye, dam, hole, mark, pin or score.
- Choosing leaves the total of points exactly as it was, and nothing in a game ever lowers it. A
  sketch has earned nothing until its ground is transparent.
- Choosing keeps the seed if the kit is whole, the sketch is empty and the ground is solid, and
  otherwise adds one. "On to" always adds one, and nothing else changes it.

The cave under the new round is only tested: that it has that meadow's sinkholes, springs and
junctions, that it's the one at that seed's address, and that a new seed gives another. So is the
page's part: the list, the tool in hand, Hurry, the picture, the cursor, the toasts and going back
to the top.

**A pour, a dam or a hole costs one item, and a refusal costs nothing.** It's proved that during a
round such a move is refused if the kit lacks the item, there's no such sinkhole, the stream is
already dammed, or there's a hole within two cells. Otherwise it's made at the place that the page
asks for, and changes nothing else. The page also refuses a hole near water, which is only tested.

**A click in the open only steers a line.** It's proved that a click is in a ring just when it's
within three cells of that sinkhole or spring. It's also proved that a click which hits no ring or
label doesn't end the line, or change its start or its course so far. Where the course then goes,
and that a click on a ring or label does end the line, are only tested.

**The sketch is scored fairly.** It's proved that:
- The results list every channel as found or missed, with its true kind and any that the player
  gave it. Nothing else counts as found or missed.
- A true mark earns 150 to 200 points with the right kind, and 100 to 150 with the wrong one. A
  missed channel earns none.
- Each false mark costs 100, once. A round's score is never negative, or above perfect.
- Each junction earns 150 for a pin within three cells, 100 for one farther off, and nothing without
  one. Every other pin costs 100. The marks make no difference to those.
- Adding or erasing one mark or pin leaves the others alone, and nothing else in a round changes
  one.

The points for a line's course, and the adding up of the exact score, are only tested. Each cell of
a line counts once, however often the pencil went over it.

**Where the proofs stop.** They're about calls that return, so they don't rule out a panic. They end
at the numbers that the rules hand to the page, so all that it draws is only tested, as are its
clock, its gauges, the running of the replay, and that a plume's timing gives its channel's kind
away. Tests on generated caves check that each connection colors its spring and rises on its chart.
The page's tests look in the picture for the water, dyes, bottle, dam, holes, channels, junctions,
mingled colors, sketch and scenery. They use a software GPU, and the game hasn't been run on a real
one.

## The code

It's all in site/src.

- rules/ has the cave, the dye and the score, with no page in them. Start with plume.stet,
  cave.stet and round.stet. geology.stet invents the caves, and expedition.stet joins a round to
  its sketch and its score. Each channel is followed from end to end, even where it's joined, and
  stretch.stet puts them together for the holes and the picture. forecast.stet and proofs/ are only
  for the prover.
- picture/ has the shaders and shapes. Start with scene.stet.
- game.stet and tools.stet hold the page's state, meadow.stet runs the frames, and panels/ has the
  notebook and the toolbar. closing.stet drops the second click after a dialog, for the whole page.

The page uses Stet's look, icons, dialog, toasts, tooltips and shortcuts. It leaves out data_table,
since the marks, logs, results and meadows are short lists with no columns to sort or search. The
meadows are in a dialog and not one of menus, since their list has a note and a button to close it.
It leaves out zoomable, since dragging draws, and panes and tabs, since the whole meadow and the
charts are meant to be seen together. It leaves out gestures, whose guide doesn't say how far a tap
may stray, and which wouldn't hear a second finger that's off the meadow.
