// Cuts the ground inside an outline into strips, which are easy to compare.
//
// Nothing is divided or rounded. Coordinates are in whole millimeters, and an i128 holds the
// product of any three.
import ./parcel { Coordinate, Corner, Point }

// A straight piece of an outline. `from` is its west end, or its south end if it runs due north.
pub data Edge { from: Point, to: Point }

fn sweep_order(point: Point) -> (Int, Int) { (point.east.units, point.north.units) }

fn edge_between(one: Point, other: Point) -> Edge {
  if sweep_order(one) < sweep_order(other) {
    Edge { from: one, to: other }
  } else {
    Edge { from: other, to: one }
  }
}

fn Edge.run(self) -> i128 { @to.east.units - @from.east.units }
fn Edge.rise(self) -> i128 { @to.north.units - @from.north.units }

// Returns 1 for a point to the left of the edge's line, which is its north side, -1 for one to the
// right, and 0 for one on it.
fn Edge.side_of(self, point: Point) -> Int {
  across = @run() * (point.north.units - @from.north.units)
  along = @rise() * (point.east.units - @from.east.units)
  if across > along { 1 } else if across < along { -1 } else { 0 }
}

// Whether each passes through the other, away from their ends.
fn Edge.crosses(self, other: Edge) -> Bool {
  @side_of(other.from) * @side_of(other.to) < 0 and other.side_of(@from) * other.side_of(@to) < 0
}

// The edge's northing at an easting, times its run.
fn Edge.scaled_northing(self, at: Coordinate) -> i128 {
  @run() * @from.north.units + @rise() * (at.units - @from.east.units)
}

// Compares two edges at one easting. Neither may run due north, and a strip's edges never do.
pub fn Edge.is_north_of(self, other: Edge, at: Coordinate) -> Bool {
  @scaled_northing(at) * other.run() > other.scaled_northing(at) * @run()
}

// The ground between two eastings and two edges. It has some area, though it may come to a point.
pub data Strip { west: Coordinate, east: Coordinate, south: Edge, north: Edge }

// Returns strips that cover the outline's inside once, or none if it crosses or touches itself.
//
// A line sweeps from west to east, and stops at each corner. An outline can only touch itself, or
// double back, where a corner is on another edge. And the first two edges to cross are next to each
// other on the line before they do.
pub fn strips(corners: [Corner]) -> List<Strip>? {
  claim never panics

  count = corners.size
  edges = List.filled_by(count, i => edge_between(corners[i].at, corners[(i + 1) % count].at))
  var stops = List.filled_by(count, i => i)
  stops.sort_by(i => sweep_order(corners[i].at))

  // `met` has the edges that the line is on, from south to north, so the inside is between the
  // first and second, the third and fourth, and so on. `began` has the west end of the unfinished
  // strip that's north of each edge.
  var met = List<Int>(), began = edges.map(edge => edge.from.east), found = List<Strip>()
  for stop in stops {
    invariant met.size % 2 == 0 and began.size == count and every i in met { 0 <= i < count }

    here = corners[stop].at
    var starting = [(stop + count - 1) % count, stop].filter(i => edges[i].from == here)
    if starting is [one, other] and edges[one].side_of(edges[other].to) < 0 { starting.reverse() }

    // The only edges at this corner should be those of its own that end here.
    first = met.partition_point(i => edges[i].side_of(here) > 0)
    end = met.partition_point(i => edges[i].side_of(here) >= 0)
    if end - first + starting.size != 2 { return none }

    // The strips beside the corner end here.
    for place in first - first % 2..end by 2 {
      (south, north) = (met[place], met[place + 1])
      if began[south] < here.east {
        found.push(Strip {
          west: began[south],
          east: here.east,
          south: edges[south],
          north: edges[north],
        })
      }

      began[south] = here.east
    }

    met.remove_range(first, end)
    for offset, i in starting { met.insert(first + offset, i) }
    for place in [first, first + starting.size] {
      if 0 < place < met.size and edges[met[place - 1]].crosses(edges[met[place]]) { return none }
    }
  }

  found
}
