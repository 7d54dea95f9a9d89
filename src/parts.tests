import random

// Reads a sketch such as "Ada a b c=5": the owner, and then each corner. A corner's letter gives
// its easting, and its northing is 0. With a number, it's at that easting and at northing 1.
fn drawn(sketch: Str) -> Parcel {
  words = sketch.words().list()
  lines = words[1..].map(word => match word.cut('=') {
    (name, some(east)) => "corner {name} {east} 1\n"
    (name, none) => "corner {name} {Int(name[0])} 0\n"
  })

  parcel.parse("owner {words[0]}\n{lines.join("")}")
}

fn sketch_of(corner: Corner) -> Text {
  if corner.at.north == 0 { return corner.name }
  "{corner.name}={corner.at.east.text().without_trailing_zeros()}"
}

// Returns a sketch of the result and of what was dropped, or else the clashes.
fn combined(desk: Str, office: Str, prefer: Side? = none) -> Text {
  found = combine(drawn("Ada a b c d e"), drawn(desk), drawn(office), prefer) catch Clashes(e) {
    return e.found.map(clash => clash.explanation()).join("\n")
  }

  var sketch = "{found.owner} {found.corners.map(sketch_of).join(" ")}"
  if found.dropped.owner is some(owner) { sketch.add(", not {owner}") }
  for corner in found.dropped.corners { sketch.add(", not {sketch_of(corner)}") }
  sketch
}

test "a part takes the change that one side made, or that both made alike" {
  (one, other, expected) = each(
    ("Ada a b=1 c d e", "Cy a b c d=2 e", "Cy a b=1 c d=2 e"),
    ("Cy a b=1 m c d", "Cy a b=1 m c=2 d", "Cy a b=1 m c=2 d"),
    ("Ada a m b c d e", "Ada a b n c d e", "Ada a m b n c d e"),
    ("Ada m a b c d e n", "Ada a b d e", "Ada m a b d e n"),
    ("Ada b c d e", "Ada a b c m d e", "Ada b c m d e"),
    ("Ada c d e m a b", "Ada a b n c d e", "Ada c d e m a b n"),
    ("Ada c d e a b", "Ada a b d e", "Ada d e a b"),
    ("Ada e d m c b a", "Cy a b=1 c d e", "Cy e d m c b=1 a"),
    ("Ada a b m", "Ada a=1 b c d e", "Ada a=1 b m"),
  )
  prefer: Side? = each(none, some(Side.desk), some(Side.office))
  expect combined(one, other, prefer) == expected and combined(other, one, prefer) == expected
}

test "a preference settles owners and positions, and the other parts still combine" {
  (desk, office) = ("Di m=1 a b=2 c=3 d e", "Cy m=4 a b=5 c d=6 e")
  expect combined(desk, office) == """
    owner: the desk has Di, and the office has Cy
    corner b: the desk has 2.000 1.000, and the office has 5.000 1.000
    corner m: the desk has 1.000 1.000, and the office has 4.000 1.000
    """
  expect combined(desk, office, :desk) == "Di m=1 a b=2 c=3 d=6 e, not Cy, not b=5, not m=4"
  expect combined(desk, office, :office) == "Cy m=4 a b=5 c=3 d=6 e, not Di, not b=2, not m=1"
}

test "no preference settles the other clashes" {
  prefer: Side? = each(none, some(Side.desk), some(Side.office))
  expect combined("Ada a c d e", "Ada a b=1 c d e", prefer)
    == "corner b: the desk has dropped it, and the office has 1.000 1.000"
  expect combined("Ada m a b c d e", "Ada a b c d e n", prefer)
    == "the stretch from e to a: the desk has m, and the office has n"
  expect combined("Ada a b m c d e", "Ada a c d e", prefer)
    == "the stretch from a to c: the desk has b m, and the office has no corners"
  expect combined("Ada e d c b a", "Ada a m b c d e", prefer)
    == "the list of corners: the desk has e d c b a, and the office has a m b c d e"
  expect combined("Ada a b d", "Ada b c d e", prefer)
    == "the list of corners: the desk has a b d, and the office has b c d e"
  expect combined("Ada a m=1 b c d e", "Ada a b c m=1 d e", prefer)
    == "corner m would be repeated: the desk has it after a at 1.000 1.000, and the office has it after c at 1.000 1.000"
  expect combined("Ada a m=1 b c d e", "Ada a b c d=1 e", prefer)
    == "position 1.000 1.000 would be repeated: the desk has m there, and the office has d there"
}

test "a preferred position can be a repeat" {
  (desk, office) = ("Ada a=1 b c d e", "Ada a=2 b=1 c d e")
  expect combined(desk, office, :desk).starts_with("position 1.000 1.000 would be repeated")
  expect combined(desk, office, :office) == "Ada a=2 b=1 c d e, not a=1"
}

// What follows is a slow model of the rules for merging, which is kept apart from the code that it
// checks. Each function gives none for a clash.
fn model_part<T: Equal + Copy>(base: T, desk: T, office: T, prefer: Side? = none) -> T? {
  if desk != base and office != base and desk != office {
    return if (try prefer) == :desk { desk } else { office }
  }

  if desk != base { desk } else { office }
}

fn turned_to(first: Name, names: [Name]) -> List<Name> {
  var turned = copy names
  while turned[0] != first { turned.push(turned.remove(0)) }
  turned
}

fn model_names(versions: [Parcel]) -> List<Name>? {
  lists = versions.map(version => version.corners.map(corner => corner.name))
  common = lists[0].filter(name => lists.all(list => list.has(name)))
  if common.size < 3
      or lists.any(list => turned_to(common[0], list).filter(name => common.has(name)) != common) {
    return model_part(lists[0], lists[1], lists[2])
  }

  var names = List<Name>()
  for index, from in common {
    runs = lists.map(list => {
      var run = turned_to(from, list)
      while run.has(common[(index + 1) % common.size]) { _ = run.pop() }
      run
    })

    names.append(try model_part(runs[0], runs[1], runs[2]))
  }

  names
}

fn model_position(version: Parcel, name: Name) -> Text? {
  corner = try version.corners.first_where(each => each.name == name)
  "{corner.at.east} {corner.at.north}"
}

fn model(base: Parcel, desk: Parcel, office: Parcel, prefer: Side?) -> Parcel? {
  for corner in base.corners {
    left = [desk, office].filter(side => model_position(side, corner.name) is not none)
    if left.size == 1 and not left[0].corners.has(corner) { return none }
  }

  var text = "owner {try model_part(base.owner, desk.owner, office.owner, prefer)}\n"
  for name in try model_names([base, desk, office]) {
    was = model_position(base, name) else ""
    (ours, theirs) = (model_position(desk, name) else was, model_position(office, name) else was)
    text.add("corner {name} {try model_part(was, ours, theirs, prefer)}\n")
  }

  Parcel.read(text)  // This refuses repeats, and fewer than three corners.
}

// Makes up to three edits, from so few names and positions that two sides often collide.
fn edited(edit rng: random.Rng) -> Parcel {
  var owner = "Ada", words: List<Text> = ["a", "b", "c", "d", "e"]
  for _ in 0..=rng.below(3) {
    at = rng.below(words.size)
    match rng.below(10) {
      0 | 1 => owner = "Heir{rng.below(2)}"
      2 | 3 => words[at] = "{words[at].cut('=').0}={rng.below(4)}"
      4 | 5 => words.insert(rng.below(words.size + 1), "m{rng.below(2)}={rng.below(4)}")
      6 => { _ = words.remove(at) }
      7 => words = words[at..] + words[..at]
      8 => words.swap(at, rng.below(words.size))
      else => words.reverse()
    }
  }

  drawn("{owner} {words.join(" ")}") catch _ { edited(edit rng) }
}

test "random edits combine as a slow model says" (seed: u64, prefer: Side?) {
  var rng = random.new(seed)
  base = drawn("Ada a b c d e")
  for _ in 0..40 {
    (desk, office) = (edited(edit rng), edited(edit rng))
    expected = model(base, desk, office, prefer) else {
      expect combine(base, desk, office, prefer) fails Clashes { .. }
      continue
    }

    found = combine(base, desk, office, prefer)
    start = found.corners.find(expected.corners[0]) else panic("a corner is missing")
    expect found.owner == expected.owner
    expect found.corners[start..] + found.corners[..start] == expected.corners

    // What's reported as dropped is exactly the new values that the result lacks.
    lost = (desk.corners + office.corners).filter(
      corner => not base.corners.has(corner) and not found.corners.has(corner)
    )
    expect found.dropped.corners == lost.sorted_by(corner => corner.name)
    expect found.dropped.owner
      == [desk.owner, office.owner].first_where(owner => owner != "Ada" and owner != found.owner)
  }
}
