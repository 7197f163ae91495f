// What the springs have shown of each bottle, and how to read it.
import ../game
import ../names
import ../rules/account { Account, Sighting }
import ../rules/channel { Ground }
import ../rules/plume { ticks_per_second }
import ../rules/tracing { Trace }
import ./curves

table signature(kind: Ground) -> Str {
  :passage => "quick and sharp"
  :pool    => "long and faint"
  :gravel  => "late and round"
}

pub view FieldGuide() {
  <ul class="guide" aria-label="How to read a plume">
    for kind in Ground.all {
      <li>
        <svg viewBox="0 0 {curves.guide_width} {curves.height}" aria-hidden="true">
          <path d={curves.typical(kind)}/>
        </svg>
        <TimeAxis span={curves.guide_seconds} step={curves.guide_seconds}/>
        <b>{kind.label}</b>
        <small class="muted">{signature(kind)}</small>
      </li>
    }
  </ul>
}

pub view Readings() {
  if game.round.traces.is_empty() and not game.is_revealed {
    <p class="trace">
      "The streams vanish into the hill, and their water comes back at the springs. "
      "But which goes where? Pour in a dye, and its plume will be charted here."
    </p>
  }
  for poured in game.round.traces key poured.dye {
    figures = Account(poured, game.round.cave)
    <article class="trace dye-{poured.dye.name}">
      <header>
        <b class="poured">"{poured.dye.label} into {names.sinkhole(poured.sinkhole)}"</b>
        <small class="muted underground">"{figures.underground}% underground"</small>
      </header>
      for seen in figures.sightings { <Plume poured={poured} seen={seen}/> }

      // A slowed plume says so itself, but its spring can't be named until the dye shows there.
      is_told = figures.sightings.any(seen => seen.slowed_from is not none)
      if game.round.dams.has(poured.sinkhole)
          and not is_told
          and poured.slowed_from() is some(age) {
        <small class="muted">
          if age < ticks_per_second {
            "Below a dam, dye moves at half speed."
          } else {
            {slowing(age)}
          }
        </small>
      }
    </article>
  }
}

view Plume(poured: Trace, seen: Sighting) {
  <figure>
    <figcaption>
      <b>{names.spring(seen.spring)}</b>
      " after {seen.delay / ticks_per_second} s, {seen.percent}% so far"
    </figcaption>
    <svg
      viewBox="0 0 {curves.width} {curves.height}"
      role="img"
      aria-label="The dye at {names.spring(seen.spring)} in its first {curves.seconds} seconds"
    >
      <path d={curves.outline(poured.readings(seen.spring))}/>
    </svg>
    <TimeAxis span={curves.seconds} step={10}/>
  </figure>
  if seen.slowed_from is some(age) {
    <small class="muted slowed">"{names.spring(seen.spring)}'s plume: {slowing(age)}"</small>
  }
}

fn slowing(age: Int) -> Text {
  when = if age < ticks_per_second { "from the start" } else { "after {age / ticks_per_second} s" }
  "A dam slowed it to half speed {when}."
}

// Labels the seconds under a drawing that spans so many.
view TimeAxis(span: Int, step: Int) {
  <div class="axis muted">
    for k in 0..=span / step {
      <span style.left="{F64(100 * k * step) / F64(span)}%">"{k * step} s"</span>
    }
  </div>
}
