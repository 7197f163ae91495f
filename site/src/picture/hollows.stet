// Lays a cave out for the GPU. Each channel is drawn as square tiles, and a tile blends the nine
// cells around it, so that a chain of cells looks like one smooth tunnel. Two that join share their
// tiles, so there's no wall between them.
import shading { Rgba, Vec2, transparent }
import ../rules/cave { Cave }
import ../rules/channel { Channel }
import ../rules/grid { Spot, spot_at }
import ../rules/round { Round }
import ../rules/stretch as stretches { Stretch }
import ./layout { center_of }
import ./tints { tint }

// What a cell is like. `openness` is 1 for any cell of a channel, and `pool` and `gravel` are 1 for
// those kinds. The current is in cells a second, and the flow in liters.
pub data Hollow {
  openness: F32 = 0,
  pool: F32 = 0,
  gravel: F32 = 0,
  east: F32 = 0,
  south: F32 = 0,
  flow: F32 = 0,
}

pub Hollow is vector

// `around` has positions in the list of hollows, in rows from the northwest.
pub data Tile { center: Vec2, around: [u32; 9] }

pub fn Tile.own_cell(self) -> u32 { @around[4] }

// The first is solid rock, and then come the cells of each stretch in turn.
pub fn of_cave(cave: Cave) -> List<Hollow> {
  var hollows: List<Hollow> = [Hollow {}]
  for stretch in stretches.all_in(cave) {
    along = of_channel(cave.channels[stretch.channel])
    flow = F32(stretch.flow_with(cave, []))
    hollows += stretch.part_of(along).map(hollow => Hollow { ..hollow, flow })
  }

  hollows
}

fn of_channel(way: Channel) -> List<Hollow> {
  var drifts = List.filled(way.cells.size, Vec2.zero())
  for seep in way.seeps {
    push =
      (center_of(way.cells[seep.to].spot) - center_of(way.cells[seep.from].spot)) * F32(seep.share)
    drifts[seep.from] += push
    drifts[seep.to] += push
  }

  List.filled_by(way.cells.size, k => {
    heading = drifts[k].normalize_or_zero()
    moving = Hollow { east: heading.x, south: heading.y }
    match way.cells[k].ground {
      :passage => Hollow { openness: 1 } + moving * 3
      :pool => Hollow { openness: 1, pool: 1 } + moving * 0.5
      :gravel => Hollow { openness: 1, gravel: 1 } + moving * 0.8
    }
  })
}

pub fn tiles_of(cave: Cave) -> List<Tile> {
  var layers = List.filled(cave.channels.size, Map<Spot, u32>()), first = 1
  for stretch in stretches.all_in(cave) {
    edit places = layers[second_of(stretch, cave) else stretch.channel]
    for k, cell in stretch.cells(cave) { places[cell.spot] = u32(first + k) }
    first += stretch.length
  }

  var tiles = List<Tile>()
  for places in layers {
    for spot in Set.of(places.keys().flat_map(spot => spot.spots_within(2))) {
      tiles.push(Tile { center: center_of(spot), around: neighbors(spot, places) })
    }
  }

  tiles
}

// The second of the two channels that join, if this is one of their stretches.
fn second_of(stretch: Stretch, cave: Cave) -> Size? {
  cave.junctions.first_where(meeting => meeting.has(stretch.channel))?.second
}

fn neighbors(middle: Spot, places: Map<Spot, u32>) -> [u32; 9] {
  var around: [u32; 9] = [0; 9]
  for k in 0..9 {
    spot = spot_at(middle.x + k % 3 - 1, middle.y + k / 3 - 1) else continue
    around[k] = places.get(spot) else 0
  }

  around
}

// Where two channels join, the second one's dye is kept apart, so that both colors can be drawn.
pub data Dyes { first: Rgba = transparent, second: Rgba = transparent }

pub fn Dyes.total(self) -> Rgba { @first + @second }

// The dye in each hollow.
pub fn tints_of(round: Round) -> List<Dyes> {
  var tints: List<Dyes> = [Dyes {}]
  for stretch in stretches.all_in(round.cave) {
    (top, second) = (tints.size, second_of(stretch, round.cave))
    tints.grow_by(stretch.length, Dyes {})
    for number in [some(stretch.channel), stretch.partner].filter_map(it => it) {
      for poured in round.traces {
        for k, units in stretch.part_of(poured.plumes[number].held) {
          if units == 0 { continue }
          color = tint(poured.dye, (F32(units) / 17_000).pow(0.7))
          if number == second {
            tints[top + k].second += color
          } else {
            tints[top + k].first += color
          }
        }
      }
    }
  }

  tints
}
