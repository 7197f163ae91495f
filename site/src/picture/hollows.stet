// Lays a cave out for the GPU. Each channel is drawn as square tiles, and a tile blends the nine
// cells around it, so that a chain of cells looks like one smooth tunnel.
import shading { Rgba, Vec2, transparent }
import ../rules/cave { Cave }
import ../rules/channel { Channel }
import ../rules/grid { Spot, spot_at }
import ../rules/round { Round }
import ./layout { center_of }
import ./tints { tint }

// What a cell is like. `openness` is 1 for any cell of a channel, and `pool` and `gravel` are 1 for
// those kinds. The current is in cells a second.
pub data Hollow { openness: F32 = 0, pool: F32 = 0, gravel: F32 = 0, east: F32 = 0, south: F32 = 0 }
pub Hollow is vector

// `around` has positions in the list of hollows, in rows from the northwest. The water reaches to
// where the blended openness falls to `waterline`.
pub data Tile { center: Vec2, around: [u32; 9], waterline: F32 }

pub fn Tile.own_cell(self) -> u32 { @around[4] }

// The first is solid rock, and then come the cells of each channel in turn.
pub fn of_cave(cave: Cave) -> List<Hollow> { [Hollow {}] + cave.channels.flat_map(of_channel) }

fn of_channel(way: Channel) -> List<Hollow> {
  var drifts = List.filled(way.cells.size, Vec2.zero())
  for seep in way.seeps {
    push =
      (center_of(way.cells[seep.to].spot) - center_of(way.cells[seep.from].spot)) * F32(seep.share)
    drifts[seep.from] += push
    drifts[seep.to] += push
  }

  List.filled_by(way.cells.size, k => {
    heading = drifts[k].normalize_or_zero()
    moving = Hollow { east: heading.x, south: heading.y }
    match way.cells[k].ground {
      :passage => Hollow { openness: 1 } + moving * 3
      :pool => Hollow { openness: 1, pool: 1 } + moving * 0.5
      :gravel => Hollow { openness: 1, gravel: 1 } + moving * 0.8
    }
  })
}

pub fn tiles_of(cave: Cave) -> List<Tile> {
  var tiles = List<Tile>(), first = 1
  for way in cave.channels {
    var places = Map<Spot, u32>()
    for k, cell in way.cells { places[cell.spot] = u32(first + k) }
    first += way.cells.size

    // A stronger flow has worn a wider passage.
    waterline = 0.92 - F32(way.flow) * 0.018
    for spot in Set.of(way.cells.flat_map(cell => cell.spot.spots_within(2))) {
      tiles.push(Tile { center: center_of(spot), around: neighbors(spot, places), waterline })
    }
  }

  tiles
}

fn neighbors(middle: Spot, places: Map<Spot, u32>) -> [u32; 9] {
  var around: [u32; 9] = [0; 9]
  for k in 0..9 {
    spot = spot_at(middle.x + k % 3 - 1, middle.y + k / 3 - 1) else continue
    around[k] = places.get(spot) else 0
  }

  around
}

// The dye in each hollow.
pub fn tints_of(round: Round) -> List<Rgba> {
  var tints: List<Rgba> = [transparent]
  for number, way in round.cave.channels {
    first = tints.size
    tints.grow_by(way.cells.size, transparent)
    for poured in round.traces {
      for k, units in poured.plumes[number].held {
        if units > 0 {
          tints[first + k] += tint(poured.dye, (F32(units) / 17_000).pow(0.7))
        }
      }
    }
  }

  tints
}
