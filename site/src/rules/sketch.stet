// The sketch map, which is a sheet of 1,000 by 700 units.
import json { Json }

pub const width = 1000
pub const height = 700

pub type Across = Int where 0 <= it <= width
pub type Down = Int where 0 <= it <= height

pub data Spot is Json { x: Across, y: Down }

pub const middle = Spot { x: width / 2, y: height / 2 }

// A name that's written on the map, such as a village's.
pub data Place is Json { name: Text, spot: Spot }

// The spot that's this far across and down the sheet, from 0 to 1, or else the nearest one.
pub fn Spot.within(across: F64, down: F64) -> Spot {
  Spot {
    x: (across * F64(width)).round().to_int_clamped(0, width),
    y: (down * F64(height)).round().to_int_clamped(0, height),
  }
}

pub fn Spot.shifted(self, across: Int, down: Int) -> Spot {
  Spot { x: (@x + across).clamp(0, width), y: (@y + down).clamp(0, height) }
}

// The straight line between two spots. It's rounded up, so that calling somewhere on the way can
// never make a route shorter.
pub fn Spot.units_to(self, other: Spot) -> Int {
  spec square = (other.x - @x) * (other.x - @x) + (other.y - @y) * (other.y - @y)
  claim 0 <= result <= width + height
  claim square <= result * result and (result == 0 or (result - 1) * (result - 1) < square)

  (across, down) = (other.x - @x, other.y - @y)
  squared = across * across + down * down
  root = squared.isqrt()
  if root * root == squared { root } else { root + 1 }
}

expect Spot { x: 10, y: 50 }.units_to(Spot { x: 40, y: 10 }) == 50
expect Spot { x: 0, y: 0 }.units_to(Spot { x: 1, y: 1 }) == 2

test "there are no short cuts" (start: Spot, stop: Spot, end: Spot) {
  expect start.units_to(end) <= start.units_to(stop) + stop.units_to(end)
}
