// A hidden channel, which takes water from one sinkhole to one spring. Each lies at a depth of its
// own, so two can cross without mixing, unless the cave has a junction for them.
import ./grid { Spot }

pub table Ground | label: Str {
  passage        | "open passage"
  pool           | "pool"
  gravel         | "gravel"
}

// A sinkhole and a spring, by their positions in the cave's lists.
pub data Link { sinkhole: Size, spring: Size }

// Liters a second. The least is enough to show on a spring's gauge even when a dam halves it.
pub type Flow = Int where 4 <= it <= 16

// The units of dye in one bottle.
pub const bottle = 1_000_000
pub type Dose = Int where 0 <= it <= bottle

// A tie goes to the even number, or 37.5% and 62.5% would make 101%.
pub fn percent_of_bottle(units: Dose) -> Int {
  claim (result * bottle - units * 100).abs() <= bottle / 2

  (percent, rest) = (units * 100 / bottle, units * 100 % bottle)
  is_nearer_the_next = if rest == bottle / 2 { percent % 2 == 1 } else { rest > bottle / 2 }
  if is_nearer_the_next { percent + 1 } else { percent }
}

pub proof fn two_parts_make_a_whole(part: Dose) {
  claim percent_of_bottle(part) + percent_of_bottle(bottle - part) == 100
}

pub const whole_share = 4096
pub type Share = Int where 1 <= it <= whole_share

pub data Cell { spot: Spot, ground: Ground }

// At each step, this share of one cell's water passes to another. Both are positions in `cells`.
pub data Seep { from: Size, to: Size, share: Share }

pub data Channel {
  link: Link,
  // What the water meets on its way, which is what the player has to name.
  kind: Ground,
  flow: Flow,
  // How much of a bottle comes this way, since a sinkhole may feed two channels.
  dose: Dose,
  // They run downhill, so the first is under the sinkhole and the last is at the spring.
  cells: List<Cell>,
  seeps: List<Seep>,
}

// What this channel gets of a bottle that's poured into a sinkhole.
pub fn Channel.dose_from(self, sinkhole: Int) -> Dose {
  if @link.sinkhole == sinkhole { @dose } else { 0 }
}

pub fn total_dose(channels: [Channel], sinkhole: Int) -> Int {
  channels.sum(way => way.dose_from(sinkhole))
}

// A dam holds back half of a stream. `dams` lists the dammed sinkholes.
pub fn Channel.flow_with(self, dams: [Size]) -> Int {
  // No dam can make a channel run dry.
  claim result >= 2

  if dams.has(@link.sinkhole) { @flow / 2 } else { @flow }
}

pub fn Channel.flow_into(self, spring: Size, dams: [Size]) -> Int {
  if @link.spring == spring { @flow_with(dams) } else { 0 }
}

// An open passage is nothing else. A pool or gravel has some cells of its kind, and open passage
// for the rest.
pub fn Channel.is_true_to_kind(self) -> Bool {
  @cells.any(cell => cell.ground == @kind)
    and @cells.all(cell => cell.ground == @kind or cell.ground == :passage)
}

// Water only passes between cells that touch, and every cell has a way down toward the spring.
pub fn Channel.is_unbroken(self) -> Bool {
  @seeps.all(seep => @joins_neighbors(seep)) and @has_no_dead_end()
}

fn Channel.joins_neighbors(self, seep: Seep) -> Bool {
  seep.from < @cells.size
    and seep.to < @cells.size
    and @cells[seep.from].spot.touches(@cells[seep.to].spot)
}

fn Channel.has_no_dead_end(self) -> Bool {
  for cell in 0..@cells.size - 1 {
    if not @seeps.any(seep => seep.from == cell and seep.to > cell) { return false }
  }

  true
}
