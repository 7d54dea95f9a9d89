// The smallest upright rectangle around some parcels.
import ./parcel { Parcel }

// The sides are in millimeters. `Extent {}` holds nothing, and meets no other.
pub data Extent {
  west: Int = Int.max_value(),
  east: Int = Int.min_value(),
  south: Int = Int.max_value(),
  north: Int = Int.min_value(),
}

pub fn of(parcel: Parcel) -> Extent {
  var around = Extent {}
  around.include(parcel)
  around
}

pub fn Extent.include(edit self, parcel: Parcel) {
  for corner in parcel.corners {
    @west = min(@west, corner.at.east.units)
    @east = max(@east, corner.at.east.units)
    @south = min(@south, corner.at.north.units)
    @north = max(@north, corner.at.north.units)
  }
}

// Touching at a side or a corner counts.
pub fn Extent.meets(self, other: Extent) -> Bool {
  @west <= other.east and other.west <= @east and @south <= other.north and other.south <= @north
}
