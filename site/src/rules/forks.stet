// Chooses the cells for two channels that join: an arm for each, and a shared stretch.
import random { Rng }
import ./carving { carve_part }
import ./channel { Cell, Ground }
import ./grid { Spot }
import ./junction { rows_above_springs, rows_below_sinkholes }

// Each part's first cell is where it begins, and its second is where it ends.
pub data Fork { junction: Spot, first: List<Cell>, second: List<Cell>, shared: List<Cell> }

// One of the two channels, which begins at this sinkhole.
pub data Source { sinkhole: Spot, kind: Ground }

// A junction in these rows is far enough from any sinkhole or spring.
const top_row = grid.last_sinkhole_row + rows_below_sinkholes
const bottom_row = grid.first_spring_row - rows_above_springs

// If both channels are to be pools, they share one. Any other pool or gravel is in its own arm.
pub fn carve(one: Source, other: Source, spring: Spot, edit rng: Rng) -> Fork? {
  columns = [one.sinkhole.x, other.sinkhole.x, spring.x].sorted()
  junction = Spot { x: rng.between(columns[0], columns[2]), y: rng.between(top_row, bottom_row) }
  kinds: [Ground; 3] = match (one.kind, other.kind) {
    (:pool, :pool) => [:passage, :passage, :pool]
    else => [one.kind, other.kind, :passage]
  }

  first = try carve_part(one.sinkhole, junction, kinds[0], edit rng)
  second = try carve_part(other.sinkhole, junction, kinds[1], edit rng)
  shared = try carve_part(junction, spring, kinds[2], edit rng)
  is_tidy = meet_only_at(junction, first, second)
    and meet_only_at(junction, first, shared)
    and meet_only_at(junction, second, shared)

  if is_tidy { Fork { junction, first, second, shared } } else { none }
}

// Parts that ran side by side would look as if they had joined somewhere else.
fn meet_only_at(junction: Spot, part: [Cell], other: [Cell]) -> Bool {
  part.all(cell => other.all(near => {
    if cell.spot == near.spot { return cell.spot == junction }
    not cell.spot.touches(near.spot)
      or (cell.spot.is_within(2, junction) and near.spot.is_within(2, junction))
  }))
}

pub fn Fork.cells(self) -> List<Cell> { @first + @second + @shared }
