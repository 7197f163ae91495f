// Where the notebook says that a bottle's dye is, in whole percents.
import ./cave { Cave }
import ./channel { bottle, percent_of_bottle }
import ./tracing { Trace, total_at }

// The dye showed at this spring after `delay` ticks. A dam slowed that plume after `slowed_from`.
pub data Sighting { key spring: Size, delay: Int, percent: Int, slowed_from: Int? }

pub type Account { pub readonly sightings: List<Sighting>, pub readonly underground: Int }
  claim @underground + @sightings.sum(seen => seen.percent) == 100

pub fn Account.new(poured: Trace, cave: Cave) -> Account {
  // It lists just the springs where the dye has been seen, each to the nearest percent.
  claim every seen in result.sightings { seen.is_true_of(poured) }
  claim every spring in 0..cave.springs.size {
    poured.first_seen(spring) is none or any seen in result.sightings { seen.spring == spring }
  }

  var sightings = List<Sighting>()
  for spring in 0..cave.springs.size {
    delay = poured.first_seen(spring) else continue
    sightings.push(Sighting {
      spring,
      delay,
      percent: percent_of_bottle(poured.emerged_at(spring)),
      slowed_from: poured.slowed_toward(spring),
    })
  }

  // Dye that's too faint to have been seen counts as underground, since the player can't tell.
  Account { sightings, underground: 100 - sightings.sum(seen => seen.percent) }
}

spec fn Sighting.is_true_of(self, poured: Trace) -> Bool {
  poured.first_seen(@spring) == @delay
    and poured.slowed_toward(@spring) == @slowed_from
    and (@percent * bottle - 100 * total_at(poured.plumes, @spring)).abs() <= bottle / 2
}
