# Follow the Green Dye

A deduction game, written in Stet and drawn by WebGPU. Streams vanish into a meadow's sinkholes and
come back at its springs, through hidden passages, pools and gravel. Which goes where?

- **Pour** a bottle into a sinkhole, and watch the springs. A quick, sharp plume means an open
  passage, a long, faint one a pool, and a late, round one gravel. A chart spans 60 seconds and the
  guide's shapes 30, and both are labeled.
- **Dam** a stream to halve it, and see which springs' gauges fall. A dam stays for the round.
- **Bore** a test hole to see the water and dye under it, which the notebook logs. Rushes hint at
  where to try.
- **Sketch** each channel, by dragging or clicking from a sinkhole to a spring.
- **Pin** each junction, from Bracken Side on. Click a spring, and then where its channels meet.
- **Turn the ground transparent.** The sketch is scored on its connections, their kinds, their
  courses and its pins, and the whole flow is replayed with a color for every sinkhole.

There are five meadows, from spring to winter and a moor at night, each with a new cave every time.
After the first there are fewer bottles than sinkholes. The notebook's "Meadows" button goes straight
to any of them, and `/?seed=7&meadow=owl` opens a particular cave.

With a keyboard, Tab goes to each sinkhole and spring, and Enter uses the tool in hand. From there
the arrow keys cross the meadow, to steer a line, aim the drill or place a pin. A double click
counts once, and while one finger is down the others are ignored.

    stet run     # serves it at http://127.0.0.1:8080, for a browser that has WebGPU
    stet prove
    stet test    # takes a few minutes, since it draws the page in software

## The rules of play

- **While a line is under way, a click steers it.** It only ends the line, or begins it again,
  within three cells of a sinkhole or spring, which is the ring's size, or on its label. A tap,
  Enter on the cursor and a press that strays less than a cell are all clicks, and count where they
  began. A click back in the line's own ring, or on its label, begins it again there. A drag that
  begins outside the rings and labels carries the line on.
- **Everything else reaches five cells:** letting go of a drag, beginning a line when none is under
  way, pouring and damming.
- **The ring or the label always wins.** A few channels run right through another's ring or under
  its label, and can't be steered by a click there. Click on either side, or cross it by dragging or
  with the arrow keys. Where one place's label laps over another's ring, the ring wins.
- **The gauges give the flow of the water that's on show.** The replay has no dams, so once the
  ground is transparent they give the full flow. The notebook keeps its record of the round, with
  its notes on dams.
- **A round may never be undone.** Once the ground is transparent, no button or key brings that
  round back.
- **A game isn't saved.** The browser asks before leaving one that has begun, and that's enough.
- **A line is on course within two cells** of its channel. One cell would punish a finger.

### Choosing a meadow

- **"Meadows", in the notebook's heading, lists the five in order,** with the present one marked.
  Each has its numbers of sinkholes and springs, and "junctions" if it has them. Escape, the list's
  own button or a click outside closes it, and changes nothing.
- **Any can be chosen at any time,** even the present one. It opens with its whole kit, an empty
  notebook, the green bottle in hand and Hurry off. "On to" then leads to the one that follows it.
- **The points so far stay,** with those of a round whose ground is transparent. A round that's left
  part way isn't scored. The list says so, and asks no further question.
- **A meadow that's chosen straight away has the same seed,** so choosing Owl Moor at `/?seed=7`
  gives the cave of `/?seed=7&meadow=owl`. That lasts while the notebook is empty, the kit is whole
  and the ground is solid. Otherwise the seed goes up by one, as it does for "On to", so a cave that
  has been tried or seen never comes back with a fresh kit.
- **The page goes back to its top** when the ground turns transparent, and whenever a meadow opens.

### Junctions

- **From Bracken Side on, two channels that feed one spring may join,** and run on through the same
  cells. Every such cave has a pair that joins and a pair that doesn't. Other channels cross without
  mixing. The first two meadows have no junctions.
- **The junction is their first shared cell.** It's at least eight cells from their spring, and a
  hole can be bored right over it.
- **The shared stretch carries both flows, and moves both dyes alike.** It may hold a pool, which
  makes both channels pools. No channel meets both a pool and gravel. Each is still sketched and
  scored from its sinkhole to its spring.
- **A dam takes away only its own stream's water, but joined channels move as one.** A dam on either
  stream halves the speed of dye in both, from end to end, and two dams slow it no further.
- **The notebook says which spring's plume was slowed, and from when,** once the dye has been seen
  there. Until then, a bottle in a dammed stream has a note that names no spring.
- **The replay shows each junction and each pin.** Where two joined channels' plumes could miss each
  other, it pours an extra bottle so that their colors meet.

### The log

- **Holes are numbered on the ground, and each has an entry in the notebook,** in every meadow. It
  has a line for each stretch with a cell within three cells of the hole's center, or else says
  "solid rock". A stretch is a whole channel or, where two join, either arm or the shared part.
- **A line gives its ground there, its flow and its dyes.** The ground is pool or gravel if any of
  those cells is. The flow has a dam's arrow, as on the gauges. A dye is listed if those cells have
  together held 80 units of it at once, when the hole was bored or at any tick since.
- **Lines go by undammed flow, largest first, and then open passage, pool, gravel.** They never name
  a sinkhole or spring. Lines that still tie go by what else they say, so their order tells nothing.
- **The log is kept as it stood when the ground turned transparent.**

### Pins

- **The Junction tool is on the key J, from Bracken Side on.** Click any spring, and then the place.
  With no spring chosen, a click reaches five cells. A click on a spring's ring or label always
  chooses that spring. Escape or another tool drops the choice.
- **A spring has one pin at most,** and a new one replaces it. Pins are erased in the notebook.
- **A pin for a spring whose channels join earns 100, and 50 more within three cells of the
  junction,** whatever else is sketched. Any other pin costs 100, and a total never goes below 0.
  The results list every junction, found or missed, and every false pin.
- **A perfect score grows by 150 a junction,** so it isn't shown during the round.

## The rules that it keeps

**Every unit of dye is underground or has come out somewhere.** It's proved that:
- A bottle has a million units, and those underground and those that have come out of the cave's
  springs always add up to just that. No count is ever negative.
- A spring's readings add up to its total. Dye only comes out of a spring that its sinkhole feeds.
- Dye that has come out stays out: no reading changes, and no total falls. A pour in the replay
  forgets old bottles, but only once they have drained.
- The notebook's figures for a bottle always come to 100%. It lists just the springs where the dye
  has been seen, each to the nearest percent.
- No dye is lost or doubled at a junction. What's underground in two joined channels is just what
  their arms and their shared stretch hold.
- A shared stretch carries just the sum of its arms' water, whatever is dammed. A dam halves only
  its own stream's.

The notebook calls the rest underground, including dye that's too faint to have been seen. It's only
tested that this figure never rises or goes below 0, and is within 1.5 points of the truth. That a
bottle divides as its water does, and drains to the last unit, is also only tested.

**Each connection that's scored carries enough flow to be detected.** It's proved that:
- In a real round, a bottle is seen at each spring that its sinkhole feeds within 40 seconds of the
  game's time, or 80 if a dam slows that channel, whenever it was built. It's never seen at any
  other spring. "Seen" means a reading of at least 80 units in one tick.
- A channel carries at least 2 liters a second, even when dammed. A new dam lowers each spring that
  its stream feeds by at least that much, and leaves the others alone.
- Water only passes between cells that touch.
- A channel is scored as a pool or as gravel just when it has cells of that kind, and as an open
  passage just when it has nothing else.
- A hole right over a junction finds both arms and the shared stretch. A junction is at least six
  rows from every sinkhole, and eight from every spring. It's only tested that this is dry enough
  to bore, and clear of the springs' labels.

Each cave is checked as it's made. It's thrown away unless a trial bottle shows in time, its
channels are of their kinds, and water only passes between cells that touch. Channels that join have
to keep apart until their junction, and then have the same cells and pass water between them alike.
It's proved that no cave escapes those checks, and the proofs above build on that. It's only tested
that the search for a fair cave ends, that each later meadow has a pair that joins and a pair that
doesn't, and that the first two have kept their caves.

It's proved that a channel counts as slowed just when its own stream or one that it joins is dammed,
and that slowed dye moves at half speed. It's only tested that a round slows just those channels'
dye, and that the notebook says which and from when.

**A hole's log tells the truth, and nothing more.** It's proved that:
- It has one line for each stretch with a cell within three cells of the hole, and no other. They go
  by undammed flow, and then by ground.
- A line has that stretch's flow, with and without the dams. It says pool or gravel only if one of
  those cells is, and open passage only if they all are.
- A new hole has just the dyes of which those cells hold 80 units. Each tick adds just those that
  they then hold, and none is ever taken off. A stretch holds none of a bottle that didn't go into
  one of its own sinkholes.

Those claims share the code's list of a cave's stretches. It's proved to have each junction's three,
and only tested to have every other channel.

The 80 units are counted by the bottle, and a kit has one of each dye. The page is only given a
line's ground, flows and dyes, and can't ask a hole which channel that is. It's only tested that the
order of tied lines gives nothing away, and that the whole log agrees with a plain model of it.

A meadow's kit is enough to settle every connection. It's proved that the player gets the whole kit,
and that its bottles and dams can try all the sinkholes but one. The rest is tested on generated
caves, by a player who pours from west to east, dams the next streams and adds up the gauges. What
can be left to a guess is the kind and the course of a channel, and the junctions.

**The channels never change during a round.** It's proved that:
- No move, mark or passing of time changes the cave or its junctions, or takes back a bottle, a dam,
  a hole or a logged dye. The replay has the same cave, and no dams.
- Only choosing a meadow can cut a round short, and "On to" does nothing until the ground is
  transparent. From then on the moves, the logs, the sketch, the pins and the score are final, and
  the verdicts are those of that sketch and that cave.

The page keeps all of that in one `Expedition`, and the compiler checks that no handler or task can
make another. No claim would stop game.stet from saving a copy of it, and putting that back later,
so it's only tested that there's no Undo. finality.tests ends a round, and tries every button that
it finds on the page or in a dialog, every shortcut that the help lists, and the usual keys besides.
It does so again in the next meadow, and after choosing the same one. pinning.tests tries clicks and
keys on a finished round's pin.

**A chosen meadow starts afresh, and no points are lost.** It's proved that:
- The meadow that opens is the one that was chosen. It has just its own bottles, dams and borings,
  solid ground, and no dye, dam, hole, mark, pin or score.
- Choosing leaves the total of points exactly as it was, and nothing in a game ever lowers it.
- The seed stays the same if nothing has been used, sketched or seen, and otherwise goes up by one.
  "On to" always adds one, and nothing else changes it.

It's only tested that the cave is the one at that seed's address, and that a new seed gives another
cave. So is the page's part: the list, the tool in hand, Hurry, the picture, the cursor, the toasts
and going back to the top.

**A move does what the player asked.** It's proved that during a round a move is made just when the
kit has what it needs, and its sinkhole exists, its stream has no dam yet or its hole is clear of
the others. It's made at the place that it names, costs one item, and changes nothing else in the
round. A refused move changes nothing. Turning a click into a move is only tested, and that includes
refusing a hole near water and ignoring a double click.

**A click in the open only steers a line.** It's proved that a click is in a ring just when it's
within three cells of that sinkhole or spring. It's also proved that if a click hits no ring or
label, the line gives no mark, and keeps its start and its course so far. Finding the label under a
click, telling a click from a drag and handing it to the line are only tested, as are where the
course then goes and that a hit ends the line.

**The sketch is scored fairly.** It's proved that:
- Every channel gets a verdict, with its own kind and the one that the player gave it. Nothing else
  counts as found or missed.
- A true mark earns 150 to 200 points with the right kind, and 100 to 150 with the wrong one. A
  missed channel earns none.
- Every false mark gets one verdict, which costs 100. A score is never negative, or above perfect.
- Every junction gets a verdict: 150 for a pin within three cells, 100 for one farther off, and none
  without one. Every other pin gets one that costs 100. The marks make no difference to those.
- Adding or erasing one mark or pin leaves the others alone, and nothing else in a round changes
  one.

The points for a line's course, the adding up of the exact score, and turning clicks into a pin are
only tested. Each cell of a line counts once, however often the pencil went over it.

**Where the proofs stop.** They're about calls that return, so they don't rule out a panic. They end
at the numbers that the rules hand to the page, so all that it draws is only tested, as are its
clock, its gauges, the running of the replay, and that a plume's timing gives its channel's kind
away. Tests on generated caves check that each connection colors its spring and rises on its chart.
The page's tests look in the picture for the water, dyes, bottle, dam, holes, channels, junctions,
mingled colors, sketch and scenery. They use a software GPU, and the game hasn't been run on a real
one.

## The code

It's all in site/src.

- rules/ has the cave, the dye and the score, with no page in them. Start with plume.stet,
  cave.stet and round.stet. geology.stet invents the caves, and expedition.stet joins a round to
  its sketch and its score. Each channel is followed from end to end, even where it's joined, and
  stretch.stet puts them together for the holes and the picture. forecast.stet and proofs/ are only
  for the prover.
- picture/ has the shaders and shapes. Start with scene.stet.
- game.stet and tools.stet hold the page's state, meadow.stet runs the frames, and panels/ has the
  notebook and the toolbar.

The page uses Stet's look, icons, dialog, toasts, tooltips and shortcuts. It leaves out data_table,
since the marks, logs, results and meadows are short lists with no columns to sort or search. The
meadows are in a dialog and not one of menus, since their list has a note and a button to close it.
It leaves out zoomable, since dragging draws, and panes and tabs, since the whole meadow and the
charts are meant to be seen together.
