// Decides whether a change may be committed. Nothing here touches the disk.
import ./change { Edit, Edits }
import ./ground { Faults }
import ./neighbors { Line, OneSidedLine, Sighting }
import ./parcel { Name, Parcels }

pub type Refusal =
  | stale(List<Name>)
  | stale_neighbors(List<Name>)
  | disputed_corners(List<Sighting>)
  | one_sided_lines(List<OneSidedLine>)
  | never_had(List<Name>)
  | miscounted(Faults)

pub fn Refusal.explanation(self) -> Text {
  match self {
    :stale(names) => "changed in the office since being checked out: {names.sorted().join(", ")}"
    :stale_neighbors(names) => {
      listed = names.sorted().join(", ")
      "the edits follow a line that's gone from the office. Check out again: {listed}"
    }
    :disputed_corners(sightings) => {
      lines = sightings.map(seen => {
        "\n  {seen.parcel} has {seen.corner.name} at {seen.corner.at.east} {seen.corner.at.north}"
      })

      "neighbors disagree about a shared corner:{lines.join("")}"
    }
    :one_sided_lines(found) => {
      lines = found.map(each => {
        ends = "from {each.line.low} to {each.line.high}"
        "\n  {each.kept_by} has the line {ends}, but {each.dropped_by.join(", ")} no longer does"
      })

      "neighbors disagree about a shared line:{lines.join("")}"
    }
    :never_had(names) =>
      "the office has never had a parcel to retire named {names.sorted().join(", ")}"
    :miscounted(faults) => {
      lines = faults.tangled.map(name => "\n  {name} crosses or touches itself")
        + faults.overlaps.map(((one, other)) => "\n  {one} and {other} overlap")
      "the change would miscount the ground:{lines.join("")}"
    }
  }
}

// Only `approve` makes one, and the office commits nothing else. `parcels` is the whole office as
// the edits leave it.
pub check Approved { pub edits: Edits, pub parcels: Parcels }

spec fn is_stale(office: Parcels, name: Name, made: Edit) -> Bool {
  office.get(name) != made.before and office.get(name) != made.after
}

spec fn draws(proposed: Edits, line: Line) -> Bool {
  any _, made in proposed { made.after is some(now) and neighbors.has_line(now, line) }
}

spec fn is_absent(office: Parcels, line: Line) -> Bool {
  every name: Name { not neighbors.is_side(office, name, line) }
}

// Whether an unedited copy shares a line with an edited one, and the office no longer has that
// line. The two agree on the desk, but the line would have just one side in the office.
spec fn is_stale_neighbor(office: Parcels, proposed: Edits, bases: Parcels, name: Name) -> Bool {
  not proposed.has(name) and any line: Line {
    neighbors.is_side(bases, name, line) and draws(proposed, line) and is_absent(office, line)
  }
}

spec fn only_retires(before: Parcels, after: Parcels) -> Bool {
  every name, version in after { before.get(name) == version }
}

spec fn keeps_lines_shared(before: Parcels, after: Parcels, excused: Set<Line>) -> Bool {
  only_retires(before, after) or every line: Line {
    excused.has(line) or not neighbors.is_left_one_sided(before, after, line)
  }
}

// Whether `names` has just the parcels that a change adds, or whose corners it alters.
spec fn are_the_redrawn(before: Parcels, after: Parcels, names: Set<Name>) -> Bool {
  every name: Name {
    names.has(name) == (after.has(name) and after.get(name)?.corners != before.get(name)?.corners)
  }
}

// `bases` has the version that each copy on the desk started from, edited or not. `never_had` has
// the names that the edits retire and that the office's history doesn't have. `excused` has the
// lines that an undo may leave with one side.
//
// An edit that the office already has is left out of the result.
pub fn approve(
  take office: Parcels,
  proposed: Edits,
  bases: Parcels,
  never_had: [Name] = [],
  excused: Set<Line> = Set(),
) -> Approved {
  // Nothing is overwritten unless its surveyor started from that very version.
  claim if succeeds {
    every name: Name {
      result.parcels.get(name) == (old office).get(name)
        or (proposed.get(name) is some(made) and made.before == (old office).get(name))
    }
  }

  // Every edit is made.
  claim if succeeds {
    every name, made in proposed { result.parcels.get(name) == made.after }
  }

  // The edits that the office will write lead to just the parcels that were checked.
  claim if succeeds {
    every name: Name {
      result.parcels.get(name)
        == if result.edits.get(name) is some(made) { made.after } else { (old office).get(name) }
    }
  }

  // They're the surveyor's own edits, less those that the office has, and each replaces the version
  // that it says it does.
  claim if succeeds {
    every name, made in result.edits {
      proposed.get(name) == made
        and made.before == (old office).get(name)
        and made.before != made.after
    }
  }

  // A refusal for stale copies names all of them and no others.
  claim if fails Refusal.stale(names) { names == stale_names(old office, proposed) }
  claim (fails Refusal.stale(_)) == any name, made in proposed { is_stale(old office, name, made) }

  // Nothing is drawn along a neighbor's line that has since gone. A refusal for that names all such
  // neighbors and no others.
  claim if succeeds {
    every name: Name { not is_stale_neighbor(old office, proposed, bases, name) }
  }

  claim if fails Refusal.stale_neighbors(names) {
    not names.is_empty() and every name: Name {
      names.has(name) == is_stale_neighbor(old office, proposed, bases, name)
    }
  }

  // No two parcels are left disagreeing about a corner.
  claim if succeeds { neighbors.all_agree(result.parcels) }

  // A change is only refused over corners if it would leave some disputed. The refusal names every
  // parcel that has one of those, and no other.
  claim if fails Refusal.disputed_corners(found) {
    not found.is_empty() and any after: Parcels {
      change.leads_to(old office, proposed, after)
        and not neighbors.all_agree(after)
        and neighbors.are_the_disputes(after, found)
    }
  }

  // No shared line is left with one side, unless it's excused or the change only retires parcels.
  claim if succeeds { keeps_lines_shared(old office, result.parcels, excused) }

  // A change is only refused over lines if it would break that rule. The refusal has all the lines
  // that it would leave with one side, and names the parcels on both.
  claim if fails Refusal.one_sided_lines(found) {
    any after: Parcels {
      change.leads_to(old office, proposed, after)
        and not keeps_lines_shared(old office, after, excused)
        and neighbors.are_the_one_sided(old office, after, excused, found)
    }
  }

  // Nothing is retired that the office has never had, and a refusal for that names all of those.
  claim if succeeds { never_had.is_empty() }
  claim if fails Refusal.never_had(names) { names == never_had and not names.is_empty() }

  // Each parcel that's added or redrawn is checked against the whole office as the change leaves
  // it, and any fault that's found refuses the change.
  claim if succeeds {
    any checked: Set<Name> {
      are_the_redrawn(old office, result.parcels, checked)
        and ground.faults(result.parcels, checked).is_empty()
    }
  }

  // A change is only refused over its ground for what that check finds, and if it breaks no other
  // rule.
  claim if fails Refusal.miscounted(found) {
    not found.is_empty() and any after: Parcels {
      change.leads_to(old office, proposed, after)
        and neighbors.all_agree(after)
        and keeps_lines_shared(old office, after, excused)
        and any checked: Set<Name> {
          are_the_redrawn(old office, after, checked) and found == ground.faults(after, checked)
        }
    }
  }

  // So whatever faults the office has, they don't stop a change that only sells or retires.
  claim if fails Refusal.miscounted(_) {
    any name, made in proposed {
      made.after is some(now) and (old office).get(name)?.corners != now.corners
    }
  }

  stale = stale_names(office, proposed)
  if not stale.is_empty() { fail Refusal.stale(stale) }

  outdated = stale_neighbors(office, proposed, bases)
  if not outdated.is_empty() { fail Refusal.stale_neighbors(outdated) }

  var edits = copy proposed
  edits.retain((name, made) => office.get(name) != made.after)
  sides_before = neighbors.sides_of(office, lines_at_stake(edits))
  change.apply(edit office, edits)

  prove change.leads_to(old office, proposed, office)
  disputed = neighbors.disputed_corners(office)
  if not disputed.is_empty() {
    fail Refusal.disputed_corners(neighbors.sightings(office, disputed))
  }

  prove only_retires(old office, office) == every _, made in edits { made.after is none }
  prove only_retires(old office, office) or every line: Line {
    sides_before.has(line) or not neighbors.is_left_one_sided(old office, office, line)
  }

  one_sided = neighbors.one_sided_lines(sides_before, office, excused)
  if not one_sided.is_empty() {
    // A line is only at stake if the change does more than retire parcels.
    prove not only_retires(old office, office)
    prove neighbors.is_left_one_sided(old office, office, one_sided[0].line)
    fail Refusal.one_sided_lines(one_sided)
  }

  if not never_had.is_empty() { fail Refusal.never_had(never_had) }

  checked = redrawn(edits)
  prove are_the_redrawn(old office, office, checked)
  faults = ground.faults(office, checked)
  if not faults.is_empty() {
    spec first = checked.keys()[0]
    prove checked.has(first) and proposed.has(first) and edits.get(first) == proposed.get(first)
    fail Refusal.miscounted(faults)
  }

  Approved { edits, parcels: office }
}

// Returns the lines that an undo's edits may leave with one side. `earlier` is the office just
// before the change that they take back.
pub fn excused_lines(earlier: Parcels, undoing: Edits) -> Set<Line> {
  claim every line in result {
    any name: Name { neighbors.is_only_side(earlier, name, line) }
  }

  neighbors.lone_lines(earlier, lines_at_stake(undoing))
}

fn redrawn(edits: Edits) -> Set<Name> {
  claim every name: Name {
    result.has(name)
      == (edits.get(name) is some(made)
        and made.after is some(now)
        and not (made.before is some(was) and was.corners == now.corners))
  }

  var names = Set<Name>()
  for name, made in edits {
    now = made.after else continue
    if not (made.before is some(was) and was.corners == now.corners) { names.add(name) }
  }

  names
}

// Returns the lines that have to stay shared if they stay at all. A change that only retires
// parcels moves no boundary, so it may leave a hole in the map.
fn lines_at_stake(edits: Edits) -> List<Line> {
  claim every line: Line {
    result.has(line)
      == (any _, made in edits { made.after is not none }
        and any _, made in edits { made.before is some(was) and neighbors.has_line(was, line) })
  }

  if edits.all((_, made) => made.after is none) { return [] }
  edits.filter_map((_, made) => made.before).flat_map(before => neighbors.lines_of(before))
}

pub fn stale_names(office: Parcels, proposed: Edits) -> List<Name> {
  claim every name: Name {
    result.has(name)
      == (proposed.get(name) is some(made)
        and office.get(name) != made.before
        and office.get(name) != made.after)
  }

  var stale = List<Name>()
  for name, made in proposed {
    current = office.get(name)
    if current != made.before and current != made.after { stale.push(name) }
  }

  stale
}

fn stale_neighbors(office: Parcels, proposed: Edits, bases: Parcels) -> List<Name> {
  claim every name: Name {
    result.has(name) == is_stale_neighbor(office, proposed, bases, name)
  }

  // Most desks are up to date, and this saves going through the office's lines for them.
  var stale = List<Name>()
  if bases.all((name, base) => proposed.has(name) or office.get(name) == base) { return stale }

  gone = new_lines(office, proposed)
  for name, base in bases {
    if not proposed.has(name) and neighbors.lines_of(base).any(line => gone.has(line)) {
      stale.push(name)
    }
  }

  stale
}

// Returns the lines of the edited parcels that no parcel in the office has.
fn new_lines(office: Parcels, proposed: Edits) -> Set<Line> {
  claim every line: Line {
    result.has(line) == (draws(proposed, line) and is_absent(office, line))
  }

  drawn = proposed.filter_map((_, made) => made.after).flat_map(after => neighbors.lines_of(after))
  prove every line: Line { drawn.has(line) == draws(proposed, line) }

  var lines = Set<Line>()
  sides = neighbors.sides_of(office, drawn)
  prove every line, holders in sides { holders.is_empty() == is_absent(office, line) } by {
    prove holders.is_empty() or neighbors.is_side(office, holders[0], line)
  }

  for line, holders in sides {
    if holders.is_empty() { lines.add(line) }
  }

  lines
}

// A change that retires no unknown name goes through unless it rests on a stale copy, would leave
// neighbors disagreeing, or is found to miscount the ground.
pub proof fn any_other_change_goes_through(
  office: Parcels,
  proposed: Edits,
  bases: Parcels,
  after: Parcels,
) {
  require change.leads_to(office, proposed, after)
  require every name, made in proposed { not is_stale(office, name, made) }
  require every name: Name { not is_stale_neighbor(office, proposed, bases, name) }
  require neighbors.all_agree(after), keeps_lines_shared(office, after, Set())
  claim approve(office, proposed, bases) succeeds
    or approve(office, proposed, bases) fails Refusal.miscounted(_)

  prove every same: Parcels {
    if change.leads_to(office, proposed, same) {
      neighbors.all_agree(same) and keeps_lines_shared(office, same, Set())
    }
  } by {
    neighbors.only_outlines_matter(after, same)
  }
}

// Whether each edit is to the office's own version of a parcel, and keeps its corners.
spec fn moves_nothing(office: Parcels, edits: Edits) -> Bool {
  every name, made in edits {
    made.before is some(was)
      and made.after is some(now)
      and office.get(name) == was
      and now.corners == was.corners
  }
}

// Nobody is kept from recording a sale, whatever has become of the neighbors, and whatever faults
// the office's ground has.
pub proof fn a_sale_goes_through(office: Parcels, proposed: Edits, bases: Parcels) {
  require neighbors.all_agree(office), moves_nothing(office, proposed)
  claim approve(office, proposed, bases) succeeds

  prove every after: Parcels {
    if change.leads_to(office, proposed, after) {
      neighbors.all_agree(after) and keeps_lines_shared(office, after, Set())
    }
  }
}

// `edits` are an earlier change's, and `office` is whatever has come of it since.
pub proof fn an_undo_only_takes_back_its_change(
  office: Parcels,
  edits: Edits,
  never_had: [Name],
  excused: Set<Line>,
) {
  require approve(office, change.reversed(edits), Map(), never_had, excused) succeeds

  spec undo = approve(office, change.reversed(edits), Map(), never_had, excused)

  // Every parcel in the change is as it was before, and every other is as it is now.
  claim every name: Name {
    undo.parcels.get(name)
      == if edits.get(name) is some(made) { made.before } else { office.get(name) }
  }

  // No later work is lost, since the only versions that it replaces are those that the change made.
  // A parcel that's already as it was isn't written at all.
  claim every name, _ in undo.edits {
    edits.get(name) is some(made)
      and office.get(name) == made.after
      and office.get(name) != made.before
  }
}
