// Decides whether a change may be committed. Nothing here touches the disk.
import ./change { Edit, Edits }
import ./neighbors { Line, OneSidedLine, Sighting }
import ./parcel { Name, Parcels }

pub type Refusal =
  | stale(List<Name>)
  | disputed_corners(List<Sighting>)
  | one_sided_lines(List<OneSidedLine>)

pub fn Refusal.explanation(self) -> Text {
  match self {
    :stale(names) => "changed in the office since being checked out: {names.sorted().join(", ")}"
    :disputed_corners(sightings) => {
      lines = sightings.map(seen => {
        "\n  {seen.parcel} has {seen.corner.name} at {seen.corner.at.east} {seen.corner.at.north}"
      })

      "neighbors disagree about a shared corner:{lines.join("")}"
    }
    :one_sided_lines(found) => {
      lines = found.map(each => {
        ends = "from {each.line.low} to {each.line.high}"
        "\n  {each.kept_by} has the line {ends}, but {each.dropped_by.join(", ")} no longer does"
      })

      "neighbors disagree about a shared line:{lines.join("")}"
    }
  }
}

// Only `approve` makes one, and the office commits nothing else. `parcels` is the whole office as
// the edits leave it.
pub check Approved { pub edits: Edits, pub parcels: Parcels }

spec fn is_stale(office: Parcels, name: Name, made: Edit) -> Bool {
  office.get(name) != made.before and office.get(name) != made.after
}

spec fn only_retires(before: Parcels, after: Parcels) -> Bool {
  every name, version in after { before.get(name) == version }
}

spec fn keeps_lines_shared(before: Parcels, after: Parcels) -> Bool {
  only_retires(before, after)
    or every line: Line { not neighbors.is_left_one_sided(before, after, line) }
}

// An edit that the office already has is left out of the result, so that a commit that was cut off
// before it could report can simply be run again.
pub fn approve(take office: Parcels, proposed: Edits) -> Approved {
  // Nothing is overwritten unless its surveyor started from that very version.
  claim if succeeds {
    every name: Name {
      result.parcels.get(name) == (old office).get(name)
        or (proposed.get(name) is some(made) and made.before == (old office).get(name))
    }
  }

  // Every edit is made.
  claim if succeeds {
    every name, made in proposed { result.parcels.get(name) == made.after }
  }

  // The edits that the office will write lead to just the parcels that were checked.
  claim if succeeds {
    every name: Name {
      result.parcels.get(name)
        == if result.edits.get(name) is some(made) { made.after } else { (old office).get(name) }
    }
  }

  // They're the surveyor's own edits, less those that the office has, and each replaces the version
  // that it says it does.
  claim if succeeds {
    every name, made in result.edits {
      proposed.get(name) == made
        and made.before == (old office).get(name)
        and made.before != made.after
    }
  }

  // A refusal for stale copies names all of them and no others.
  claim if fails Refusal.stale(names) { names == stale_names(old office, proposed) }
  claim (fails Refusal.stale(_)) == any name, made in proposed { is_stale(old office, name, made) }

  // No two parcels are left disagreeing about a corner.
  claim if succeeds { neighbors.all_agree(result.parcels) }

  // A change is only refused over corners if it would leave some disputed. The refusal names every
  // parcel that has one of those, and no other.
  claim if fails Refusal.disputed_corners(found) {
    not found.is_empty() and any after: Parcels {
      change.leads_to(old office, proposed, after)
        and not neighbors.all_agree(after)
        and neighbors.are_the_disputes(after, found)
    }
  }

  // No shared line is left with one side, unless the change does nothing but retire parcels.
  claim if succeeds { keeps_lines_shared(old office, result.parcels) }

  // A change is only refused over lines if it would break that rule. The refusal has all the lines
  // that it would leave with one side, and names the parcels on both.
  claim if fails Refusal.one_sided_lines(found) {
    any after: Parcels {
      change.leads_to(old office, proposed, after)
        and not keeps_lines_shared(old office, after)
        and neighbors.are_the_one_sided(old office, after, found)
    }
  }

  stale = stale_names(office, proposed)
  if not stale.is_empty() { fail Refusal.stale(stale) }

  var edits = copy proposed
  edits.retain((name, made) => office.get(name) != made.after)
  sides_before = neighbors.sides_of(office, lines_at_stake(edits))
  change.apply(edit office, edits)

  prove change.leads_to(old office, proposed, office)
  disputed = neighbors.disputed_corners(office)
  if not disputed.is_empty() {
    fail Refusal.disputed_corners(neighbors.sightings(office, disputed))
  }

  prove only_retires(old office, office) == every _, made in edits { made.after is none }
  prove only_retires(old office, office) or every line: Line {
    sides_before.has(line) or not neighbors.is_left_one_sided(old office, office, line)
  }

  one_sided = neighbors.one_sided_lines(sides_before, office)
  if not one_sided.is_empty() {
    // A line is only at stake if the change does more than retire parcels.
    prove not only_retires(old office, office)
    prove neighbors.is_left_one_sided(old office, office, one_sided[0].line)
    fail Refusal.one_sided_lines(one_sided)
  }

  Approved { edits, parcels: office }
}

// Returns the lines that have to stay shared if they stay at all. A change that only retires
// parcels moves no boundary, so it may leave a hole in the map.
fn lines_at_stake(edits: Edits) -> List<Line> {
  claim every line: Line {
    result.has(line)
      == (any _, made in edits { made.after is not none }
        and any _, made in edits { made.before is some(was) and neighbors.has_line(was, line) })
  }

  if edits.all((_, made) => made.after is none) { return [] }
  edits.filter_map((_, made) => made.before).flat_map(before => neighbors.lines_of(before))
}

pub fn stale_names(office: Parcels, proposed: Edits) -> List<Name> {
  claim every name: Name {
    result.has(name)
      == (proposed.get(name) is some(made)
        and office.get(name) != made.before
        and office.get(name) != made.after)
  }

  var stale = List<Name>()
  for name, made in proposed {
    current = office.get(name)
    if current != made.before and current != made.after { stale.push(name) }
  }

  stale
}

// A change goes through unless it has a stale copy, or would leave neighbors disagreeing.
pub proof fn any_other_change_goes_through(office: Parcels, proposed: Edits, after: Parcels) {
  require change.leads_to(office, proposed, after)
  require every name, made in proposed { not is_stale(office, name, made) }
  require neighbors.all_agree(after), keeps_lines_shared(office, after)
  claim approve(office, proposed) succeeds

  prove every same: Parcels {
    if change.leads_to(office, proposed, same) {
      neighbors.all_agree(same) and keeps_lines_shared(office, same)
    }
  } by {
    neighbors.only_outlines_matter(after, same)
  }
}

// Whether each edit is to the office's own version of a parcel, and keeps its corners.
spec fn moves_nothing(office: Parcels, edits: Edits) -> Bool {
  every name, made in edits {
    made.before is some(was)
      and made.after is some(now)
      and office.get(name) == was
      and now.corners == was.corners
  }
}

// Nobody is kept from recording a sale, whatever has become of the neighbors.
pub proof fn a_sale_goes_through(office: Parcels, proposed: Edits) {
  require neighbors.all_agree(office), moves_nothing(office, proposed)
  claim approve(office, proposed) succeeds

  prove every after: Parcels {
    if change.leads_to(office, proposed, after) {
      neighbors.all_agree(after) and keeps_lines_shared(office, after)
    }
  } by {
    neighbors.only_outlines_matter(office, after)
  }
}
