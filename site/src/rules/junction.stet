// The place where two channels that feed one spring join, and run on through the same cells.
import ./channel { Cell, Channel, Seep }
import ./grid { Spot }

// A junction is at least this many rows from every sinkhole, and from every spring. So it's clear
// of the ponds, where no hole can be bored, and of the springs' labels, where no pin can be put.
pub const rows_below_sinkholes = 6
pub const rows_above_springs = 8

pub data Junction {
  spring: Size,
  // The first cell that the channels share.
  spot: Spot,
  // The two channels, by their positions in the cave's list.
  first: Size,
  second: Size,
  // They share this many cells, which come last in each. The cells before those are its arm.
  length: Size,
}

pub fn Junction.has(self, channel: Size) -> Bool { channel == @first or channel == @second }

pub fn Junction.arm_of(self, way: Channel) -> [Cell] { way.cells[..way.cells.size - @length] }
pub fn Junction.shared_by(self, way: Channel) -> [Cell] { way.cells[way.cells.size - @length..] }

pub fn Junction.is_in_the_open(self, sinkholes: [Spot], springs: [Spot]) -> Bool {
  sinkholes.all(sinkhole => @spot.y - sinkhole.y >= rows_below_sinkholes)
    and springs.all(spring => spring.y - @spot.y >= rows_above_springs)
}

// Its channels keep apart until the junction, and from there they have the same cells and seeps.
pub fn Junction.is_true_of(self, channels: [Channel]) -> Bool {
  if not (@first < @second < channels.size) { return false }
  (one, other) = (channels[@first], channels[@second])
  @is_on(one)
    and @is_on(other)
    and @shared_by(one) == @shared_by(other)
    and @shared_seeps(one) == @shared_seeps(other)
    and are_apart(@arm_of(one), other.cells)
    and are_apart(@arm_of(other), one.cells)
}

// The arm leads into the junction and no other shared cell, and no water runs back up it.
fn Junction.is_on(self, way: Channel) -> Bool {
  top = way.cells.size - @length
  way.link.spring == @spring
    and 0 < top < way.cells.size
    and way.cells[top].spot == @spot
    and way.cells[top - 1].spot.touches(@spot)
    and way.seeps.all(seep => if seep.from < top { seep.to <= top } else { seep.to >= top })
}

// Their cells are counted from the junction, since the arms' lengths differ.
fn Junction.shared_seeps(self, way: Channel) -> List<Seep> {
  top = way.cells.size - @length
  way.seeps
    .filter(seep => seep.from >= top)
    .map(seep => Seep { ..seep, from: seep.from - top, to: seep.to - top })
}

fn are_apart(some_cells: [Cell], others: [Cell]) -> Bool {
  some_cells.all(cell => others.all(other => other.spot != cell.spot))
}
