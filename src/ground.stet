// Finds where parcels would have their ground counted wrongly.
import ./outline
import ./overlap { Piece }
import ./parcel { Name, Parcel, Parcels, Point }

// `tangled` has the parcels whose outlines cross or touch themselves, and `overlaps` the pairs that
// share area. All of it is in name order.
pub data Faults { tangled: List<Name>, overlaps: List<(Name, Name)> }

pub fn Faults.is_empty(self) -> Bool { @tangled.is_empty() and @overlaps.is_empty() }

// Returns the faults that involve a parcel in `checked`. A tangled outline has no clear inside, so
// it's compared with no other.
pub fn faults(parcels: Parcels, checked: Set<Name>) -> Faults {
  claim if checked.is_empty() { result.is_empty() }

  if checked.is_empty() { return Faults { tangled: [], overlaps: [] } }
  var tangled = List<Name>(), pieces = List<Piece>()
  names = candidates(parcels, checked).sorted()
  for number, name in names {
    is_new = checked.has(name)
    if outline.strips(parcels[name].corners) is some(strips) {
      for strip in strips { pieces.push(Piece { parcel: number, strip, is_new }) }
    } else if is_new {
      tangled.push(name)
    }
  }

  overlaps = overlap.pairs(pieces).keys().sorted().map(((one, other)) => (names[one], names[other]))
  Faults { tangled, overlaps }
}

// Returns the checked parcels, and the others that reach the rectangle around them. For most
// changes, that leaves out nearly the whole office.
fn candidates(parcels: Parcels, checked: Set<Name>) -> List<Name> {
  var around: Extent? = none
  for name in checked {
    extent = extent_of(parcels[name])
    around = extent.joined(around else extent)
  }

  region = around else return []
  parcels.filter_map((name, parcel) => if extent_of(parcel).meets(region) { name } else { none })
}

// A rectangle, by its southwest and northeast corners.
data Extent { low: Point, high: Point }

fn extent_of(parcel: Parcel) -> Extent {
  var extent = Extent { low: parcel.corners[0].at, high: parcel.corners[0].at }
  for corner in parcel.corners {
    extent = extent.joined(Extent { low: corner.at, high: corner.at })
  }

  extent
}

fn Extent.joined(self, other: Extent) -> Extent {
  Extent {
    low: Point { east: min(@low.east, other.low.east), north: min(@low.north, other.low.north) },
    high: Point {
      east: max(@high.east, other.high.east),
      north: max(@high.north, other.high.north),
    },
  }
}

fn Extent.meets(self, other: Extent) -> Bool {
  @low.east <= other.high.east
    and other.low.east <= @high.east
    and @low.north <= other.high.north
    and other.low.north <= @high.north
}
