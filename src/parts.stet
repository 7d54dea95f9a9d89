// Combines two edits of one parcel, part by part: its owner, each corner's position, and each
// stretch of its outline. `base` is always the version that both sides started from.
import ./parcel { Corner, Name, Parcel, Point }

pub type Side = desk | office

pub type Part =
  | whole_parcel
  | owner
  | position(Name)
  | stretch(from: Name, to: Name)
  | all_names
  | repeated_name(Name)
  | repeated_position(Point)

// `desk` and `office` say what each side has, in words.
pub data Clash { part: Part, desk: Text, office: Text }
pub data Clashes { found: List<Clash> }

pub fn Clash.explanation(self) -> Text {
  subject: Text = match @part {
    :whole_parcel => "the whole parcel"
    :owner => "owner"
    :position(name) => "corner {name}"
    :stretch(from, to) => "the stretch from {from} to {to}"
    :all_names => "the list of corners"
    :repeated_name(name) => "corner {name} would be repeated"
    :repeated_position(at) => "position {at.east} {at.north} would be repeated"
  }

  "{subject}: the desk has {@desk}, and the office has {@office}"
}

// The values that lost to the preferred side's. The corners are in name order.
pub data Dropped { owner: Text? = none, corners: List<Corner> = [] }

pub data Combined { owner: Text, corners: List<Corner>, dropped: Dropped }

// Returns the side whose value a part takes, or none if they changed it differently.
pub fn side_to_take<T: Equal>(base: T, desk: T, office: T) -> Side? {
  if desk == base or desk == office { :office } else if office == base { :desk } else { none }
}

// Fails with every clash that `prefer` doesn't settle.
pub fn combine(base: Parcel, desk: Parcel, office: Parcel, prefer: Side?) -> Combined {
  // Every owner and position comes from one of the two sides.
  claim if succeeds { result.owner == desk.owner or result.owner == office.owner }
  claim if succeeds {
    every corner in result.corners { desk.corners.has(corner) or office.corners.has(corner) }
  }

  // A sale is kept, unless the other side is preferred and it's reported as dropped.
  claim if succeeds and desk.owner != base.owner {
    result.owner == desk.owner or (prefer == :office and result.dropped.owner == desk.owner)
  }

  claim if succeeds and office.owner != base.owner {
    result.owner == office.owner or (prefer == :desk and result.dropped.owner == office.owner)
  }

  var clashes = List<Clash>(), dropped = Dropped {}
  changer = side_to_take(base.owner, desk.owner, office.owner)
  (owner, other_owner) = if (changer else prefer) == :desk {
    (desk.owner, office.owner)
  } else {
    (office.owner, desk.owner)
  }

  if changer is none and prefer is none {
    clashes.push(Clash { part: :owner, desk: desk.owner, office: office.owner })
  } else if changer is none {
    dropped.owner = other_owner
  }

  placed = combine_positions(positions_of(base), positions_of(desk), positions_of(office), prefer)
  clashes.extend(placed.clashes)
  dropped.corners = placed.dropped

  // Parts that clash are left out of these, so a repeat is one however those are settled.
  names = combine_names(names_of(base), names_of(desk), names_of(office), edit clashes)
  corners = names.filter_map(name => Corner { name, at: try placed.positions.get(name) })
  clashes.extend(repeated_names(names, desk, office))
  clashes.extend(repeated_positions(corners, desk, office))

  if not clashes.is_empty() { fail Clashes { found: clashes } }
  Combined { owner, corners, dropped }
}

type Positions = Map<Name, Point>

fn positions_of(version: Parcel) -> Positions {
  claim every name, at in result { version.corners.has(Corner { name, at }) }

  Map.of(version.corners, corner => (corner.name, corner.at))
}

fn names_of(version: Parcel) -> List<Name> { version.corners.map(corner => corner.name) }

data Placed { positions: Positions = Map(), dropped: List<Corner> = [], clashes: List<Clash> = [] }

// Places each corner that either side has. The stretches decide which of those stay.
fn combine_positions(base: Positions, desk: Positions, office: Positions, prefer: Side?) -> Placed {
  claim every name, at in result.positions { desk.get(name) == at or office.get(name) == at }

  var placed = Placed {}
  for name in Set.of(desk.keys() + office.keys()).keys().sorted() {
    (ours, theirs) = (desk.get(name), office.get(name))
    if choose_position(base.get(name), ours, theirs, prefer) is some(choice) {
      placed.positions[name] = choice.kept
      if choice.dropped is some(at) { placed.dropped.push(Corner { name, at }) }
    } else {
      placed.clashes.push(Clash {
        part: :position(name),
        desk: position_text(ours),
        office: position_text(theirs),
      })
    }
  }

  placed
}

data Choice { kept: Point, dropped: Point? = none }

// A version that doesn't have the corner has none for its position. Returns none for a clash.
fn choose_position(base: Point?, desk: Point?, office: Point?, prefer: Side?) -> Choice? {
  claim if result is some(choice) { choice.kept == desk or choice.kept == office }

  // A new position is kept, unless the other side is preferred and it's reported as dropped.
  claim if result is some(choice) and desk is not none and desk != base {
    choice.kept == desk or (prefer == :office and choice.dropped == desk)
  }

  claim if result is some(choice) and office is not none and office != base {
    choice.kept == office or (prefer == :desk and choice.dropped == office)
  }

  // Only different changes clash, and a preference only settles one between two positions.
  claim if desk is not none or office is not none {
    (result is none)
      == (desk != base
        and office != base
        and desk != office
        and (prefer is none or desk is none or office is none))
  }

  match side_to_take(base, desk, office) {
    some(:desk) => Choice { kept: try (desk else office) }
    some(:office) => Choice { kept: try (office else desk) }
    none => match try prefer {
      :desk => Choice { kept: try desk, dropped: try office }
      :office => Choice { kept: try office, dropped: try desk }
    }
  }
}

fn position_text(position: Point?) -> Text {
  if position is some(at) { "{at.east} {at.north}" } else { "dropped it" }
}

// Unless there's a clash, the result has three common corners or one side's whole list. So edits
// that would leave fewer than three corners between them always clash here.
fn combine_names(
  base: [Name],
  desk: [Name],
  office: [Name],
  edit clashes: List<Clash>,
) -> List<Name> {
  common = Set.of(base).intersection(Set.of(desk)).intersection(Set.of(office))
  (was, ours, theirs) =
    (stretches(base, common), stretches(desk, common), stretches(office, common))
  is_same_order = was.all((ends, _) => ours.has(ends) and theirs.has(ends))
  if common.size < 3 or not is_same_order {
    return choose_names(:all_names, base, desk, office, edit clashes)
  }

  var names = List<Name>()
  for ends, between in was {
    names.push(ends.0)
    names.append(
      choose_names(:stretch(ends.0, ends.1), between, ours[ends], theirs[ends], edit clashes)
    )
  }

  starting_like(if office.first() == base.first() { desk } else { office }, names)
}

// Returns the names between each common corner and the next, in order around the outline.
fn stretches(names: [Name], common: Set<Name>) -> Map<(Name, Name), List<Name>> {
  var found = Map<(Name, Name), List<Name>>()
  start = names.find_where(name => common.has(name)) else return found
  var from = names[start], between = List<Name>()
  for name in names[start + 1..] + names[..start + 1] {
    if common.has(name) {
      found[(from, name)] = replace(edit between, [])
      from = name
    } else {
      between.push(name)
    }
  }

  found
}

fn choose_names(
  take part: Part,
  base: [Name],
  desk: [Name],
  office: [Name],
  edit clashes: List<Clash>,
) -> List<Name> {
  match side_to_take(base, desk, office) {
    some(:desk) => desk
    some(:office) => office
    none => {
      clashes.push(Clash { part, desk: names_text(desk), office: names_text(office) })
      []
    }
  }
}

fn names_text(names: [Name]) -> Text {
  if names.is_empty() { "no corners" } else { names.join(" ") }
}

// Turns an outline so that it starts at the first of the leader's corners that it has.
fn starting_like(leader: [Name], names: [Name]) -> List<Name> {
  kept = Set.of(names)
  first = leader.first_where(name => kept.has(name)) else panic("the common corners are kept")
  start = names.find(first) else panic("it was kept")
  names[start..] + names[..start]
}

fn repeated_names(names: [Name], desk: Parcel, office: Parcel) -> List<Clash> {
  repeated = repeats(names)
  if repeated.is_empty() { return [] }
  (ours, theirs) = (whereabouts(desk), whereabouts(office))
  repeated.map(name => Clash { part: :repeated_name(name), desk: ours[name], office: theirs[name] })
}

fn whereabouts(version: Parcel) -> Map<Name, Text> {
  var found = Map<Name, Text>()
  for index, corner in version.corners {
    previous = version.corners[(index - 1).floor_mod(version.corners.size)]
    found[corner.name] = "it after {previous.name} at {position_text(corner.at)}"
  }

  found
}

fn repeated_positions(corners: [Corner], desk: Parcel, office: Parcel) -> List<Clash> {
  repeated = repeats(Set.of(corners).map(corner => corner.at))
  if repeated.is_empty() { return [] }
  ours = Map.of(desk.corners, corner => (corner.at, "{corner.name} there"))
  theirs = Map.of(office.corners, corner => (corner.at, "{corner.name} there"))
  repeated.map(at => Clash { part: :repeated_position(at), desk: ours[at], office: theirs[at] })
}

// Neither side repeats a name or a position by itself, so both sides have any that this finds.
fn repeats<T: Key + Copy>(items: [T]) -> List<T> {
  var seen = Set<T>(), repeated = List<T>()
  for item in items {
    if seen.has(item) { repeated.push(item) } else { seen.add(item) }
  }

  repeated
}
