// The meadow is a grid of square cells. North is at the top, and the water runs south.

pub const width = 56
pub const height = 40

// Every sinkhole is in a band of rows in the north, and every spring in one in the south.
pub const first_sinkhole_row = 6
pub const last_sinkhole_row = 10
pub const first_spring_row = 30
pub const last_spring_row = 32

pub type Column = Int where 0 <= it < width
pub type Row = Int where 0 <= it < height

pub data Spot { x: Column, y: Row }

// Returns none for a place outside the meadow.
pub fn spot_at(x: Int, y: Int) -> Spot? { Spot { x: try Column.of(x), y: try Row.of(y) } }

// Whether two different cells share a side or a corner.
pub fn Spot.touches(self, other: Spot) -> Bool {
  self != other and (@x - other.x).abs() <= 1 and (@y - other.y).abs() <= 1
}

pub fn Spot.is_within(self, cells: u8, other: Spot) -> Bool {
  (across, down) = (@x - other.x, @y - other.y)
  across * across + down * down <= Int(cells) * cells
}

pub fn Spot.spots_within(self, cells: u8) -> List<Spot> {
  var spots = List<Spot>()
  for y in @y - cells..=@y + cells {
    for x in @x - cells..=@x + cells {
      if spot_at(x, y) is some(spot) and @is_within(cells, spot) { spots.push(spot) }
    }
  }

  spots
}

expect Spot { x: 9, y: 9 }.spots_within(2).size == 13
expect Spot { x: 0, y: 0 }.spots_within(2).size == 6
expect spot_at(55, 39) == Spot { x: 55, y: 39 }
expect spot_at(56, 0) is none and spot_at(0, -1) is none
expect Spot { x: 3, y: 3 }.touches(Spot { x: 4, y: 2 })
expect not Spot { x: 3, y: 3 }.touches(Spot { x: 5, y: 3 })
expect Spot { x: 0, y: 0 }.is_within(5, Spot { x: 3, y: 4 })
expect not Spot { x: 0, y: 0 }.is_within(5, Spot { x: 4, y: 4 })
