// The sketch map, which is a sheet of 1,000 by 700 units.
import json { Json }

pub const width = 1000
pub const height = 700

pub type Across = Int where 0 <= it <= width
pub type Down = Int where 0 <= it <= height

pub data Spot is Json { x: Across, y: Down }

pub const middle = Spot { x: width / 2, y: height / 2 }

// A name that's written on the map, such as a village's.
pub data Place is Json { name: Text, spot: Spot }

// The spot that's this far across and down the sheet, from 0 to 1, or else the nearest one.
pub fn Spot.within(across: F64, down: F64) -> Spot {
  Spot {
    x: (across * F64(width)).round().to_int_clamped(0, width),
    y: (down * F64(height)).round().to_int_clamped(0, height),
  }
}

pub fn Spot.shifted(self, across: Int, down: Int) -> Spot {
  Spot { x: (@x + across).clamp(0, width), y: (@y + down).clamp(0, height) }
}

// The straight line between two spots. It's rounded up, so that calling somewhere on the way can
// never make a route shorter.
pub fn Spot.units_to(self, other: Spot) -> Int {
  spec square = (other.x - @x) * (other.x - @x) + (other.y - @y) * (other.y - @y)
  claim 0 <= result <= width + height
  claim square <= result * result and (result == 0 or (result - 1) * (result - 1) < square)

  (across, down) = (other.x - @x, other.y - @y)
  squared = across * across + down * down
  root = squared.isqrt()
  if root * root == squared { root } else { root + 1 }
}

pub proof fn no_short_cuts(start: Spot, stop: Spot, end: Spot) {
  claim start.units_to(end) <= start.units_to(stop) + stop.units_to(end)

  triangle(
    stop.x - start.x,
    stop.y - start.y,
    start.units_to(stop),
    end.x - stop.x,
    end.y - stop.y,
    stop.units_to(end),
  )
}

// If a step of (x, y) is at most `first` long, and one of (u, v) at most `second`, then the two
// together are at most their sum.
proof fn triangle(x: Int, y: Int, first: Int, u: Int, v: Int, second: Int) {
  require first >= 0 and x * x + y * y <= first * first
  require second >= 0 and u * u + v * v <= second * second
  claim (x + u) * (x + u) + (y + v) * (y + v) <= (first + second) * (first + second)

  dot = x * u + y * v
  cross = x * v - y * u
  prove dot * dot + cross * cross == (x * x + y * y) * (u * u + v * v)
  products_keep_order(x * x + y * y, first * first, u * u + v * v, second * second)
  prove dot * dot <= (first * second) * (first * second)
  roots_keep_order(dot, first * second)
}

proof fn products_keep_order(small: Int, large: Int, low: Int, high: Int) {
  require 0 <= small <= large and 0 <= low <= high
  claim small * low <= large * high
}

proof fn roots_keep_order(small: Int, large: Int) {
  require large >= 0 and small * small <= large * large
  claim small <= large
}

expect Spot { x: 10, y: 50 }.units_to(Spot { x: 40, y: 10 }) == 50
expect Spot { x: 0, y: 0 }.units_to(Spot { x: 1, y: 1 }) == 2

test "there are no short cuts" (start: Spot, stop: Spot, end: Spot) {
  expect start.units_to(end) <= start.units_to(stop) + stop.units_to(end)
}
