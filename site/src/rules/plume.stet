// The dye from one bottle in one channel, counted in whole units.
import ./channel { Channel, Dose, Seep, whole_share }
import ./forecast

pub const ticks_per_second = 20

// A spring shows a dye once this many units come out of it in one tick.
pub const detection_limit = 80

pub type Plume {
  pub readonly spring: Size,
  pub readonly dose: Dose,
  // The units in each of the channel's cells.
  pub readonly held: List<Int>,
  // The units that left by the spring in each tick, until none were left.
  pub readonly arrivals: List<Int> = [],
  // How many ticks it had run when a dam first held it back, if one has.
  pub readonly slowed_from: Int? = none,
}
  // Every unit is underground or has come out, and no place ever owes any.
  claim @held.sum() + @arrivals.sum() == @dose
  claim every units in @held { units >= 0 }
  claim every units in @arrivals { units >= 0 }

// The whole dose starts under the sinkhole.
pub fn Plume.new(channel: Channel, dose: Dose) -> Plume {
  claim result.dose == dose and result.spring == channel.link.spring and result.arrivals.is_empty()
  claim result.held == just_poured(channel, dose)

  var held = List.filled(channel.cells.size, 0)
  held[0] = dose
  Plume { spring: channel.link.spring, dose, held }
}

spec fn just_poured(channel: Channel, dose: Dose) -> [Int] {
  range_list(0, channel.cells.size).map(cell => if cell == 0 { dose } else { 0 })
}

pub fn Plume.underground(self) -> Int { @held.sum() }

// The water takes two steps in a tick, or only one if a dam slows it. So a dam stretches a plume
// out in time, and doesn't otherwise change it.
pub fn Plume.tick(edit self, channel: Channel, is_slowed: Bool) {
  claim @dose == old @dose and @spring == old @spring
  claim @arrivals.starts_with(old @arrivals)
  claim if old @is_on_time(channel, is_slowed) { @is_on_time(channel, is_slowed) }

  spec stepped = forecast.remainder(old @held, channel.seeps)
  claim if old @held.sum() > 0 {
    @held == if is_slowed { stepped } else { forecast.remainder(stepped, channel.seeps) }
  }

  // It counts as slowed from the first slow tick that left any of it underground.
  claim @slowed_from
    == if is_slowed and old @slowed_from is none and @held.sum() > 0 {
      some(old @arrivals.size)
    } else {
      old @slowed_from
    }

  if @dose == 0 or @underground() == 0 { return }
  var arrived = step(edit @held, channel.seeps)
  if not is_slowed { arrived += step(edit @held, channel.seeps) }
  if is_slowed and @slowed_from is none and @held.sum() > 0 { @slowed_from = @arrivals.size }
  @arrivals.push(arrived)
  proof forecast.more_time_does_no_harm(
    @held,
    channel.seeps,
    detection_limit,
    trial_steps - @arrivals.size - 1,
  )
}

// Moves dye along every seep, and returns what leaves by the spring.
fn step(edit held: List<Int>, seeps: [Seep]) -> Int {
  proved require every units in held { units >= 0 }
  claim every units in held { units >= 0 }
  claim result >= 0 and held.sum() + result == old held.sum()
  claim result == forecast.outflow(old held, seeps) and held == forecast.remainder(old held, seeps)

  // Shares are taken of what a cell began with, so that no dye moves twice in one step.
  before = copy held
  for done, seep in seeps {
    invariant held == forecast.seeped(before, seeps[..done])

    moved = min(carried(seep, before[seep.from]), held[seep.from])
    held[seep.from] -= moved
    held[seep.to] += moved
  }

  last = held.size - 1
  replace(edit held[last], 0)
}

// Rounding favors the way downhill, so that the last few units drain away too.
fn carried(seep: Seep, units: Int) -> Int {
  rounding = if seep.to > seep.from { whole_share - 1 } else { 0 }
  (units * seep.share + rounding) / whole_share
}

// The longest that a player has to wait for a dye to show, or twice this below a dam.
pub const longest_wait = 40 * ticks_per_second
const trial_steps = 2 * longest_wait

// Tries the channel with its share of a bottle. A single step has to reach the limit, since that's
// all that a tick has below a dam.
pub fn is_traceable(channel: Channel) -> Bool {
  claim result == will_show(channel)

  var held = Plume(channel, channel.dose).held
  for done in 0..trial_steps {
    invariant will_show(channel)
      == forecast.reaches(held, channel.seeps, detection_limit, trial_steps - done)

    if step(edit held, channel.seeps) >= detection_limit { return true }
  }

  false
}

pub spec fn will_show(channel: Channel) -> Bool {
  forecast.reaches(just_poured(channel, channel.dose), channel.seeps, detection_limit, trial_steps)
}

// A dam may be built at any time, so a plume always has to be on time at the slower pace.
pub spec fn Plume.is_on_time(self, channel: Channel, is_slowed: Bool) -> Bool {
  @is_due(channel, 1) and (is_slowed or @is_due(channel, 2))
}

// At `pace` steps a tick, it has shown within the steps of the trial, or will in those that are
// left.
spec fn Plume.is_due(self, channel: Channel, pace: Int) -> Bool {
  forecast.reaches(@held, channel.seeps, detection_limit, trial_steps - pace * @arrivals.size)
    or any tick, units in @arrivals { units >= detection_limit and pace * tick < trial_steps }
}
