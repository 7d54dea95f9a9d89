// Slow, plain geometry to compare the engine's with, and random outlines to do that on. It shares
// no code or method with the engine.
import random { Rng }

// East and north, on a small grid.
pub type Spot = (Int, Int)
pub type Shape = List<Spot>

fn turn(a: Spot, b: Spot, c: Spot) -> Int {
  ((b.0 - a.0) * (c.1 - a.1) - (b.1 - a.1) * (c.0 - a.0)).sign()
}

fn is_on(spot: Spot, a: Spot, b: Spot) -> Bool {
  turn(a, b, spot) == 0 and min(a, b) <= spot <= max(a, b)
}

fn cross(a: Spot, b: Spot, c: Spot, d: Spot) -> Bool {
  turn(a, b, c) * turn(a, b, d) < 0 and turn(c, d, a) * turn(c, d, b) < 0
}

fn edges(shape: Shape) -> List<(Spot, Spot)> {
  List.filled_by(shape.size, i => (shape[i], shape[(i + 1) % shape.size]))
}

fn have_crossing_edges(one: Shape, other: Shape) -> Bool {
  others = edges(other)
  edges(one).any(((a, b)) => others.any(((c, d)) => cross(a, b, c, d)))
}

// No two edges cross, and each corner is on its own two edges and no more.
pub fn is_simple(shape: Shape) -> Bool {
  all = edges(shape)
  not have_crossing_edges(shape, shape)
    and shape.all(spot => all.count(((a, b)) => is_on(spot, a, b)) == 2)
}

type Place = outside | boundary | inside

fn place(spot: Spot, outline: [(Spot, Spot)]) -> Place {
  if outline.any(((a, b)) => is_on(spot, a, b)) { return :boundary }
  crossings = outline.count(
    ((a, b)) => (a.1 <= spot.1) != (b.1 <= spot.1) and turn(a, b, spot) * (b.1 - a.1) > 0
  )
  if crossings % 2 == 1 { :inside } else { :outside }
}

// Cuts one outline at the other's corners, and says where in the other each part's middle is.
fn places(one: Shape, other: Shape) -> List<Place> {
  doubled = edges(other.map(((east, north)) => (2 * east, 2 * north)))
  var found = List<Place>()
  for (a, b) in edges(one) {
    stops = (other.filter(spot => is_on(spot, a, b)) + [a, b]).sorted()
    for i in 1..stops.size {
      found.push(place((stops[i - 1].0 + stops[i].0, stops[i - 1].1 + stops[i].1), doubled))
    }
  }

  found
}

// Two simple outlines share area if they cross, if one goes inside the other, or if they're equal.
pub fn share_area(one: Shape, other: Shape) -> Bool {
  if have_crossing_edges(one, other) { return true }
  found = places(one, other) + places(other, one)
  found.has(:inside) or found.all(each => each == :boundary)
}

pub const grid_size = 12

// Draws an outline in a small part of the grid, so that corners often fall on edges. Most are
// simple.
pub fn draw(edit rng: Rng) -> Shape {
  span = rng.between(1, 6)
  (west, south) = (rng.between(0, grid_size - span), rng.between(0, grid_size - span))
  var shape: Shape = [], tries = rng.below(20)
  while shape.size < 3 or tries > 0 {
    tries -= 1
    spot = (west + rng.between(0, span), south + rng.between(0, span))
    if shape.has(spot) { continue }
    at = rng.between(0, shape.size)
    shape.insert(at, spot)
    if shape.size >= 3 and not is_simple(shape) and rng.below(50) > 0 { _ = shape.remove(at) }
  }

  shape
}

// Ways to lay the grid on the map, none of which changes what touches what. Each gives the
// millimeters east and north for a step east and a step north, and where the grid starts.
pub table Layout | east: (Int, Int, Int)                            | north: (Int, Int, Int) {
  tiny           | (1, 0, 0)                                        | (0, 1, 0)
  tiny_and_far   | (0, -1, 100_000_000_000)                         | (1, 0, -100_000_000_000)
  huge           | (16_666_666_666, 0, -100_000_000_000)            | (0, -16_666_666_666, 100_000_000_000)
  sliver         | (8_000_000_001, 8_000_000_000, -100_000_000_000) | (8_000_000_000, 7_999_999_999, -100_000_000_000)
}

fn meters(spot: Spot, steps: (Int, Int, Int)) -> Text {
  millimeters = steps.0 * spot.0 + steps.1 * spot.1 + steps.2
  sign = if millimeters < 0 { "-" } else { "" }
  "{sign}{millimeters.abs() / 1000}.{(millimeters.abs() % 1000).zero_pad(3)}"
}

// Corners are named for their spots, so that neighbors always agree about them.
pub fn Layout.parcel_text(self, shape: Shape) -> Text {
  lines =
    shape.map(spot => "corner c{spot.0}-{spot.1} {meters(spot, @east)} {meters(spot, @north)}\n")
  "owner Ada\n{lines.join("")}"
}
