// Finds where neighboring parcels disagree.
import ./parcel { Corner, Name, Parcel, Parcels, Point }

// Two corners agree if they have the same name just when they're at the same position.
pub spec fn agree(first: Corner, second: Corner) -> Bool {
  (first.name == second.name) == (first.at == second.at)
}

pub spec fn all_agree(parcels: Parcels) -> Bool {
  every _, one in parcels {
    every _, other in parcels {
      every first in one.corners {
        every second in other.corners { agree(first, second) }
      }
    }
  }
}

// Whether some parcel disagrees with this corner.
pub spec fn is_disputed(parcels: Parcels, corner: Corner) -> Bool {
  any _, parcel in parcels {
    any other in parcel.corners { not agree(corner, other) }
  }
}

// Returns the names of the corners that have two positions, or share a position with another name.
pub fn disputed_corners(parcels: Parcels) -> Set<Name> {
  claim result.is_empty() == all_agree(parcels)
  claim every _, parcel in parcels {
    every corner in parcel.corners { result.has(corner.name) == is_disputed(parcels, corner) }
  }

  disputed_among(all_corners(parcels))
}

fn all_corners(parcels: Parcels) -> List<Corner> {
  claim every _, parcel in parcels {
    every corner in parcel.corners { result.has(corner) }
  }

  claim every corner in result {
    any _, parcel in parcels { parcel.corners.has(corner) }
  }

  var corners = List<Corner>()
  for _, parcel in parcels { corners.extend(parcel.corners) }
  corners
}

fn disputed_among(corners: [Corner]) -> Set<Name> {
  claim result.is_empty() == every first in corners {
    every second in corners { agree(first, second) }
  }

  claim every corner in corners {
    result.has(corner.name) == any other in corners { not agree(corner, other) }
  }

  // Each corner is compared with the last to have its name, and the last to have its position.
  var by_name = Map<Name, Size>(), by_position = Map<Point, Size>()
  for index, corner in corners {
    invariant every i in 0..index {
      by_name.has(corners[i].name) and by_position.has(corners[i].at)
    }

    invariant every name, i in by_name { i < index and corners[i].name == name }
    invariant every at, i in by_position { i < index and corners[i].at == at }

    by_name[corner.name] = index
    by_position[corner.at] = index
  }

  var disputed = Set<Name>()
  for index, corner in corners {
    invariant disputed.is_empty() == every i in 0..index {
      agree(corners[i], corners[by_name[corners[i].name]])
        and agree(corners[i], corners[by_position[corners[i].at]])
    }

    invariant every i in 0..index {
      if corners[by_name[corners[i].name]].at != corners[i].at { disputed.has(corners[i].name) }
    }

    invariant every i in 0..index {
      if corners[by_position[corners[i].at]].name != corners[i].name {
        disputed.has(corners[i].name) and disputed.has(corners[by_position[corners[i].at]].name)
      }
    }

    invariant every one in corners {
      if disputed.has(one.name) {
        any other in corners { not agree(one, other) }
      }
    }

    namesake = corners[by_name[corner.name]]
    coincident = corners[by_position[corner.at]]
    if namesake.at != corner.at { disputed.add(corner.name) }
    if coincident.name != corner.name {
      disputed.add(corner.name)
      disputed.add(coincident.name)
    }
  }

  disputed
}

// What one parcel says of a disputed corner.
pub data Sighting { parcel: Name, corner: Corner }

pub spec fn is_true_of(parcels: Parcels, seen: Sighting) -> Bool {
  parcels.get(seen.parcel) is some(parcel) and parcel.corners.has(seen.corner)
}

// Whether the sightings are of all the disputed corners, in every parcel that has one, and no more.
pub spec fn are_the_disputes(parcels: Parcels, found: [Sighting]) -> Bool {
  every seen in found {
    is_true_of(parcels, seen) and is_disputed(parcels, seen.corner)
  }
    and every name, parcel in parcels {
      every corner in parcel.corners {
        if is_disputed(parcels, corner) { found.has(Sighting { parcel: name, corner }) }
      }
    }
}

pub fn sightings(parcels: Parcels, disputed: Set<Name>) -> List<Sighting> {
  claim every seen in result { is_true_of(parcels, seen) and disputed.has(seen.corner.name) }
  claim every name, parcel in parcels {
    every corner in parcel.corners {
      if disputed.has(corner.name) { result.has(Sighting { parcel: name, corner }) }
    }
  }

  var found = List<Sighting>()
  for name, parcel in parcels {
    for corner in parcel.corners {
      if disputed.has(corner.name) { found.push(Sighting { parcel: name, corner }) }
    }
  }

  found.sort_by(sighting => (sighting.corner.name[..], sighting.parcel[..]))
  found
}

// A boundary line, by the corners at its ends. They're in order, since two neighbors usually go
// along it in opposite directions.
pub data Line { low: Name, high: Name }

pub fn lines_of(parcel: Parcel) -> List<Line> {
  List.filled_by(parcel.corners.size, index => {
    from = parcel.corners[index].name
    to = parcel.corners[(index + 1) % parcel.corners.size].name
    if from < to { Line { low: from, high: to } } else { Line { low: to, high: from } }
  })
}

// The parcels that have each of some lines.
pub type Sides = Map<Line, List<Name>>

pub fn sides_of(parcels: Parcels, lines: [Line]) -> Sides {
  var sides: Sides = Map.of(lines, line => (line, List<Name>()))
  for name, parcel in parcels {
    for line in lines_of(parcel) {
      if edit sides.get(line) is some(holders) { holders.push(name) }
    }
  }

  sides
}

pub data OneSidedLine { line: Line, kept_by: Name, dropped_by: List<Name> }

// Finds the lines that were shared, and that just one parcel still has. That's how half a move
// looks if it adds, drops or renames a corner, since the corners that remain all agree.
pub fn one_sided_lines(before: Sides, parcels: Parcels) -> List<OneSidedLine> {
  var found = List<OneSidedLine>()
  for line, holders in sides_of(parcels, before.keys()) {
    if holders is [kept_by] and before[line].size > 1 {
      dropped_by = before[line].filter(name => name != kept_by).sorted()
      found.push(OneSidedLine { line, kept_by, dropped_by })
    }
  }

  found
}

// Returns the named parcels, and those that share a corner with one of them.
pub fn with_neighbors(parcels: Parcels, names: [Name]) -> List<Name> {
  corners = Set.of(names.flat_map(name => parcels[name].corners.map(corner => corner.name)))
  parcels.filter_map((name, parcel) => {
    if parcel.corners.any(corner => corners.has(corner.name)) { name } else { none }
  })
}
