# Follow the Green Dye

A deduction game, written in Stet and drawn by WebGPU. Streams vanish into a meadow's sinkholes and
come back at its springs, through hidden passages, pools and gravel. Which goes where?

- **Pour** a bottle into a sinkhole, and watch the springs. A quick, sharp plume means an open
  passage, a long, faint one a pool, and a late, round one gravel.
- **Dam** a stream to halve it, and see which springs' gauges fall. A dam stays for the round.
- **Bore** a test hole to see the water and dye under it. Rushes hint at where to try.
- **Sketch** each channel, by dragging or clicking from a sinkhole to a spring.
- **Turn the ground transparent.** The sketch is scored on its connections, their kinds and their
  courses, and the whole flow is replayed with a color for every sinkhole.

There are five meadows, from spring to winter and a moor at night, each with a new cave every time.
After the first there are fewer bottles than sinkholes. `/?seed=7&meadow=owl` opens a particular
cave. Nothing is saved between visits.

    stet run     # serves it at http://127.0.0.1:8080, for a browser that has WebGPU
    stet prove
    stet test    # takes a few minutes, since it draws the page in software

## The rules that it keeps

**Every unit of dye is underground or has come out somewhere.** This is proved. Each bottle that's
poured has a million units, and those in the cells and those recorded at the springs always add up
to just that. No count is ever negative. Dye is only recorded at a spring that its sinkhole feeds.
That it moves at all, and drains to the last unit, is only tested. A replay forgets old bottles
once they have drained.

**Each connection that's scored carries enough flow to be detected.**
- It's proved that every channel gets a verdict, that nothing else counts as found or missed, and
  that a verdict gains points just when it's of a real channel that the player marked.
- It's proved that a channel carries at least 2 liters a second, even when dammed. A new dam lowers
  each spring that its stream feeds by at least that much, and leaves the others alone.
- That dye shows is checked for every cave as it's made. Each channel is tried with its share of a
  bottle, and the cave is thrown away unless the dye reaches the detection limit within 40 seconds.
  It's proved that no cave escapes that check, or the check that water only passes between cells
  that touch.
- It's only tested that a real round agrees with that trial, taking up to twice as long below a
  dam, and that the search for a fair cave ends.

**The channels never change during a round.** It's proved that no move and no passing of time
changes the cave, and that the replay has the same one. A refused move changes nothing.

The proofs are about calls that return, so they don't rule out a panic.

These are only tested: that a plume's timing gives its channel's kind away, the sizes of scores and
penalties, the limits of the kit, the readings that are charted, and all that the page shows. The
page's tests look in the picture for the water, dyes, bottle, dam, holes, channels, sketch and
scenery. They use a software GPU, and the game hasn't been run on a real one.

A meadow's kit is enough to settle every connection. That's tested on generated caves, by a player
who pours from west to east, dams the next streams and adds up the gauges. What can be left to a
guess is the kind and the course of a channel.

## The code

It's all in site/src.

- rules/ has the cave, the dye and the score, with no page in them. Start with plume.stet,
  cave.stet and round.stet. geology.stet invents the caves.
- picture/ has the shaders and shapes. Start with scene.stet.
- game.stet and tools.stet hold the page's state, meadow.stet runs the frames, and panels/ has the
  notebook and the toolbar.

The page uses Stet's look, icons, dialog, toasts, tooltips and shortcuts. It leaves out data_table,
since the marks and results are short lists with no columns to sort or search. It leaves out
zoomable, since dragging draws, and panes and tabs, since the whole meadow and the charts are meant
to be seen together.
