// Finds where neighboring parcels disagree.
import ./parcel { Corner, Name, Parcel, Parcels, Point }

// Two corners agree if they have the same name just when they're at the same position.
pub spec fn agree(first: Corner, second: Corner) -> Bool {
  (first.name == second.name) == (first.at == second.at)
}

pub spec fn all_agree(parcels: Parcels) -> Bool {
  every _, one in parcels {
    every _, other in parcels {
      every first in one.corners {
        every second in other.corners { agree(first, second) }
      }
    }
  }
}

// Whether some parcel disagrees with this corner.
pub spec fn is_disputed(parcels: Parcels, corner: Corner) -> Bool {
  any _, parcel in parcels {
    any other in parcel.corners { not agree(corner, other) }
  }
}

// Returns the names of the corners that have two positions, or share a position with another name.
pub fn disputed_corners(parcels: Parcels) -> Set<Name> {
  claim result.is_empty() == all_agree(parcels)
  claim every _, parcel in parcels {
    every corner in parcel.corners { result.has(corner.name) == is_disputed(parcels, corner) }
  }

  disputed_among(all_corners(parcels))
}

fn all_corners(parcels: Parcels) -> List<Corner> {
  claim every _, parcel in parcels {
    every corner in parcel.corners { result.has(corner) }
  }

  claim every corner in result {
    any _, parcel in parcels { parcel.corners.has(corner) }
  }

  var corners = List<Corner>()
  for _, parcel in parcels { corners.extend(parcel.corners) }
  corners
}

fn disputed_among(corners: [Corner]) -> Set<Name> {
  claim result.is_empty() == every first in corners {
    every second in corners { agree(first, second) }
  }

  claim every corner in corners {
    result.has(corner.name) == any other in corners { not agree(corner, other) }
  }

  // Each corner is compared with the last to have its name, and the last to have its position.
  var by_name = Map<Name, Size>(), by_position = Map<Point, Size>()
  for index, corner in corners {
    invariant every i in 0..index {
      by_name.has(corners[i].name) and by_position.has(corners[i].at)
    }

    invariant every name, i in by_name { i < index and corners[i].name == name }
    invariant every at, i in by_position { i < index and corners[i].at == at }

    by_name[corner.name] = index
    by_position[corner.at] = index
  }

  var disputed = Set<Name>()
  for index, corner in corners {
    invariant disputed.is_empty() == every i in 0..index {
      agree(corners[i], corners[by_name[corners[i].name]])
        and agree(corners[i], corners[by_position[corners[i].at]])
    }

    invariant every i in 0..index {
      if corners[by_name[corners[i].name]].at != corners[i].at { disputed.has(corners[i].name) }
    }

    invariant every i in 0..index {
      if corners[by_position[corners[i].at]].name != corners[i].name {
        disputed.has(corners[i].name) and disputed.has(corners[by_position[corners[i].at]].name)
      }
    }

    invariant every one in corners {
      if disputed.has(one.name) {
        any other in corners { not agree(one, other) }
      }
    }

    namesake = corners[by_name[corner.name]]
    coincident = corners[by_position[corner.at]]
    if namesake.at != corner.at { disputed.add(corner.name) }
    if coincident.name != corner.name {
      disputed.add(corner.name)
      disputed.add(coincident.name)
    }
  }

  disputed
}

// What one parcel says of a disputed corner.
pub data Sighting { parcel: Name, corner: Corner }

pub spec fn is_true_of(parcels: Parcels, seen: Sighting) -> Bool {
  parcels.get(seen.parcel) is some(parcel) and parcel.corners.has(seen.corner)
}

// Whether the sightings are of all the disputed corners, in every parcel that has one, and no more.
pub spec fn are_the_disputes(parcels: Parcels, found: [Sighting]) -> Bool {
  every seen in found {
    is_true_of(parcels, seen) and is_disputed(parcels, seen.corner)
  }
    and every name, parcel in parcels {
      every corner in parcel.corners {
        if is_disputed(parcels, corner) { found.has(Sighting { parcel: name, corner }) }
      }
    }
}

pub fn sightings(parcels: Parcels, disputed: Set<Name>) -> List<Sighting> {
  claim every seen in result { is_true_of(parcels, seen) and disputed.has(seen.corner.name) }
  claim every name, parcel in parcels {
    every corner in parcel.corners {
      if disputed.has(corner.name) { result.has(Sighting { parcel: name, corner }) }
    }
  }

  var found = List<Sighting>()
  for name, parcel in parcels {
    for corner in parcel.corners {
      if disputed.has(corner.name) { found.push(Sighting { parcel: name, corner }) }
    }
  }

  found.sort_by(sighting => (sighting.corner.name[..], sighting.parcel[..]))
  found
}

// A boundary line, by the corners at its ends. They're in order, since two neighbors usually go
// along it in opposite directions.
pub data Line { low: Name, high: Name }

spec fn joins(line: Line, one: Corner, other: Corner) -> Bool {
  line.low <= line.high
    and ((line.low == one.name and line.high == other.name)
      or (line.low == other.name and line.high == one.name))
}

// An outline goes from each corner to the next, and from the last back to the first.
pub spec fn has_line(parcel: Parcel, line: Line) -> Bool {
  corners = parcel.corners
  any i in 0..corners.size {
    joins(line, corners[i], corners[if i + 1 == corners.size { 0 } else { i + 1 }])
  }
}

pub spec fn is_side(parcels: Parcels, name: Name, line: Line) -> Bool {
  parcels.get(name) is some(parcel) and has_line(parcel, line)
}

pub spec fn is_shared(parcels: Parcels, line: Line) -> Bool {
  any one: Name {
    any other: Name {
      one != other and is_side(parcels, one, line) and is_side(parcels, other, line)
    }
  }
}

pub spec fn is_only_side(parcels: Parcels, name: Name, line: Line) -> Bool {
  is_side(parcels, name, line)
    and every other: Name { other == name or not is_side(parcels, other, line) }
}

pub fn lines_of(parcel: Parcel) -> List<Line> {
  claim every line: Line { result.has(line) == has_line(parcel, line) }

  List.filled_by(parcel.corners.size, index => {
    from = parcel.corners[index].name
    to = parcel.corners[(index + 1) % parcel.corners.size].name
    if from < to { Line { low: from, high: to } } else { Line { low: to, high: from } }
  })
}

// The parcels that have each of some lines.
pub type Sides = Map<Line, List<Name>>

// Whether `holders` has every parcel with this line, once, and no other.
spec fn are_holders(parcels: Parcels, line: Line, holders: [Name]) -> Bool {
  holders.all_distinct(name => name)
    and every name: Name { holders.has(name) == is_side(parcels, name, line) }
}

pub spec fn are_sides_in(parcels: Parcels, sides: Sides) -> Bool {
  every line, holders in sides { are_holders(parcels, line, holders) }
}

proof fn count_sides(parcels: Parcels, line: Line, holders: [Name]) {
  require are_holders(parcels, line, holders)
  claim is_shared(parcels, line) == (holders.size > 1)
  claim every name: Name { is_only_side(parcels, name, line) == (holders == [name]) }
}

pub fn sides_of(parcels: Parcels, lines: [Line]) -> Sides {
  claim every line: Line { result.has(line) == lines.has(line) }
  claim are_sides_in(parcels, result)

  var sides: Sides = Map.of(lines, line => (line, List<Name>()))
  for name, parcel in parcels {
    invariant every line: Line { sides.has(line) == lines.has(line) }
    invariant every _, holders in sides { holders.all_distinct(each => each) }
    invariant every line, holders in sides {
      every each: Name {
        holders.has(each) == (not _rest.has(each) and is_side(parcels, each, line))
      }
    }

    spec earlier = sides
    outline = lines_of(parcel)
    for index, line in outline {
      invariant every each: Line { sides.has(each) == earlier.has(each) }
      invariant every each, holders in sides {
        holders == if outline[..index].has(each) { earlier[each] + [name] } else { earlier[each] }
      }

      // Being shared takes two parcels, so none is listed twice.
      if edit sides.get(line) is some(holders) and holders.last() != name { holders.push(name) }
    }
  }

  sides
}

// Returns those of the lines that just one parcel has.
pub fn lone_lines(parcels: Parcels, lines: [Line]) -> Set<Line> {
  claim every line: Line {
    result.has(line) == (lines.has(line) and any name: Name { is_only_side(parcels, name, line) })
  }

  sides = sides_of(parcels, lines)
  prove every line, holders in sides {
    every name: Name { is_only_side(parcels, name, line) == (holders == [name]) }
  } by {
    count_sides(parcels, line, holders)
  }

  var lone = Set<Line>()
  for line, holders in sides {
    if holders is [only] {
      prove is_only_side(parcels, only, line)
      lone.add(line)
    }
  }

  lone
}

pub data OneSidedLine { line: Line, kept_by: Name, dropped_by: List<Name> }

// Whether a line was shared before a change, and just one parcel has it afterward.
pub spec fn is_left_one_sided(before: Parcels, after: Parcels, line: Line) -> Bool {
  is_shared(before, line) and any name: Name { is_only_side(after, name, line) }
}

// Whether `found` has all such lines that aren't `excused`, and no others. Each comes with the
// parcel that's left with it and those that gave it up.
pub spec fn are_the_one_sided(
  before: Parcels,
  after: Parcels,
  excused: Set<Line>,
  found: [OneSidedLine],
) -> Bool {
  every each in found {
    is_shared(before, each.line)
      and not excused.has(each.line)
      and is_only_side(after, each.kept_by, each.line)
      and every name: Name {
        each.dropped_by.has(name) == (name != each.kept_by and is_side(before, name, each.line))
      }
  }
    and every line: Line {
      if is_left_one_sided(before, after, line) and not excused.has(line) {
        any each in found { each.line == line }
      }
    }
}

// Finds the lines that were shared, and that just one parcel still has. That's how half a move
// looks if it adds, drops or renames a corner, since the corners that remain all agree.
pub fn one_sided_lines(before: Sides, parcels: Parcels, excused: Set<Line>) -> List<OneSidedLine> {
  claim every each in result { before.has(each.line) }

  // `before` only needs the lines that the change could have left one-sided.
  claim every earlier: Parcels {
    if are_sides_in(earlier, before) and every line: Line {
      before.has(line) or not is_left_one_sided(earlier, parcels, line)
    } {
      are_the_one_sided(earlier, parcels, excused, result)
    }
  }

  var found = List<OneSidedLine>()
  after = sides_of(parcels, before.keys())
  prove every line, holders in after {
    every name: Name { is_only_side(parcels, name, line) == (holders == [name]) }
  } by {
    count_sides(parcels, line, holders)
  }

  prove every earlier: Parcels {
    if are_sides_in(earlier, before) {
      every line, holders in before { is_shared(earlier, line) == (holders.size > 1) }
    }
  } by {
    prove every line, holders in before { is_shared(earlier, line) == (holders.size > 1) } by {
      count_sides(earlier, line, holders)
    }
  }

  for line, holders in after {
    invariant every each in found {
      before.has(each.line)
        and before[each.line].size > 1
        and not excused.has(each.line)
        and is_only_side(parcels, each.kept_by, each.line)
        and every name: Name {
          each.dropped_by.has(name) == (name != each.kept_by and before[each.line].has(name))
        }
    }

    invariant every done, left in after {
      if not _rest.has(done)
          and left.size == 1
          and before[done].size > 1
          and not excused.has(done) {
        any each in found { each.line == done }
      }
    }

    if holders is [kept_by] and before[line].size > 1 and not excused.has(line) {
      dropped_by = before[line].filter(name => name != kept_by).sorted()
      found.push(OneSidedLine { line, kept_by, dropped_by })
    }
  }

  found
}

pub proof fn only_outlines_matter(one: Parcels, other: Parcels) {
  require every name: Name { one.get(name)?.corners == other.get(name)?.corners }
  claim if all_agree(one) { all_agree(other) }
  claim every line: Line { is_shared(one, line) == is_shared(other, line) }
  claim every line: Line {
    every name: Name {
      is_only_side(one, name, line) == is_only_side(other, name, line)
    }
  }
}

// Returns the named parcels, and those that share a corner with one of them.
pub fn with_neighbors(parcels: Parcels, names: [Name]) -> List<Name> {
  corners = Set.of(names.flat_map(name => parcels[name].corners.map(corner => corner.name)))
  parcels.filter_map((name, parcel) => {
    if parcel.corners.any(corner => corners.has(corner.name)) { name } else { none }
  })
}
