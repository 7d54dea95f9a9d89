import random
import ./samples { boundary_move, east, edits_of, far, moved, parcels_of, sold, west }
import ./shapes { Layout }

// Returns what a surveyor is told of these edits to the sample office.
fn verdict(rows: [(Name, Text, Text)]) -> Text {
  (office, edits) = (samples.office(), edits_of(rows))
  approved = approve(office, edits, office) catch refusal { return refusal.explanation() }
  "approved {approved.edits.keys().join(" ")}"
}

test "a boundary move changes both parcels and nothing else" {
  expect approve(samples.office(), boundary_move(), samples.office()).parcels
    == parcels_of([("east", moved(east)), ("far", far), ("west", moved(west))])
}

test "only the stale copies are named" {
  expect verdict([("west", sold(west), moved(west)), ("east", east, moved(east))])
    == "changed in the office since being checked out: west"
}

test "adding and retiring can be stale too" {
  expect verdict([("far", "", sold(far)), ("gone", far, sold(far)), ("east", sold(east), "")])
    == "changed in the office since being checked out: east, far, gone"
}

test "an edit that the office already has is left out" {
  expect verdict([("west", sold(west), west), ("gone", far, ""), ("far", far, sold(far))])
    == "approved far"
}

test "moving a shared corner in one parcel names both" {
  expect verdict([("west", west, moved(west))]) == """
    neighbors disagree about a shared corner:
      east has e at 10.000 10.000
      west has e at 12.000 10.000
    """
}

test "two edited parcels have to agree with each other, to the millimeter" {
  expect verdict([("west", west, west.replace("e 10", "e 12.001")), ("east", east, moved(east))])
    == """
      neighbors disagree about a shared corner:
        east has e at 12.000 10.000
        west has e at 12.001 10.000
      """
}

test "a new parcel can't give an existing corner another name" {
  expect verdict([("north", "", "owner Di\ncorner q 0 10\ncorner e 10 10\ncorner g 5 20")]) == """
    neighbors disagree about a shared corner:
      west has d at 0.000 10.000
      north has q at 0.000 10.000
    """
}

test "every disputed corner is named at once, in every parcel that has it" {
  north = "owner Di\ncorner d 0 10\ncorner q 10 10\ncorner g 5 20"
  expect verdict([("north", "", north), ("west", west, west.replace("b 10 0", "b 9 0"))]) == """
    neighbors disagree about a shared corner:
      east has b at 10.000 0.000
      west has b at 9.000 0.000
      east has e at 10.000 10.000
      west has e at 10.000 10.000
      north has q at 10.000 10.000
    """
}

test "a corner that nobody shares moves freely" {
  expect verdict([("west", west, west.replace("a 0 0", "a -1 0"))]) == "approved west"
}

test "bending, cutting or renaming one side of a shared line is half a move" {
  edited = each(
    west.replace("corner e", "corner bend 11 5\ncorner e"),
    west.replace("corner e 10 10\n", ""),
    west.replace("e 10 10", "e2 12 10"),
  )
  expect verdict([("west", west, edited)]) == """
    neighbors disagree about a shared line:
      east has the line from b to e, but west no longer does
    """
}

test "a line may be bent on both sides" {
  bent_west = west.replace("corner e", "corner bend 11 5\ncorner e")
  expect verdict([("west", west, bent_west), ("east", east, "{east}corner bend 11 5")])
    == "approved west east"
}

test "a line that three parcels have can't be left with one" {
  inset = "owner Di\ncorner b 10 0\ncorner i 12 5\ncorner e 10 10\n"
  office = parcels_of([("west", west), ("inset", inset), ("east", east)])
  bent_west = west.replace("corner e", "corner bend 11 5\ncorner e")
  edits = edits_of([("west", west, bent_west), ("east", east, "{east}corner bend 11 5")])
  expect approve(office, edits, office) fails Refusal.one_sided_lines([
    OneSidedLine {
      line: Line { low: "b", high: "e" },
      kept_by: "inset",
      dropped_by: ["east", "west"],
    },
  ])
}

test "retiring a parcel can't leave a hole if the change does more" {
  expect verdict([("west", west, ""), ("far", far, sold(far))]).contains("shared line")

  // An edit that the office already has isn't part of the change.
  expect verdict([("west", west, ""), ("far", sold(far), far)]) == "approved west"
}

test "parcels can be split, merged and retired" {
  upper = "owner Ada\ncorner a 0 0\ncorner e 10 10\ncorner d 0 10"
  lower = "owner Ada\ncorner a 0 0\ncorner b 10 0\ncorner e 10 10"
  expect verdict([("west", west, ""), ("w1", "", upper), ("w2", "", lower)])
    == "approved west w1 w2"
  expect verdict([("west", west, ""), ("w1", "", upper)]).contains("shared line")

  both = "owner Ada\ncorner a 0 0\ncorner c 20 0\ncorner f 20 10\ncorner d 0 10"
  expect verdict([("west", west, both), ("east", east, "")]) == "approved west east"
  expect verdict([("west", west, "")]) == "approved west"
}

test "an old copy of a neighbor only matters if an edit follows a line that's gone" {
  office = parcels_of([("east", east)])
  north = "owner Di\ncorner d 0 10\ncorner e 10 10\ncorner g 5 20"
  expect approve(
    office,
    edits_of([("north", "", north)]),
    samples.office(),
  ) fails Refusal.stale_neighbors(["west"])

  // These have only lines that the office still has, or that no unedited copy has.
  edits = edits_of([
    each(
      ("east", east, sold(east)),
      ("east", east, moved(east)),
      ("north", "", north.replace("e 10 10", "h -5 20")),
      ("west", "", west),
    ),
  ])
  expect approve(office, edits, samples.office()).edits == edits
}

const bow_tie = "owner Di\ncorner p 1 1\ncorner q 9 9\ncorner r 9 1\ncorner s 1 9\n"

test "every fault is named once, and a tangled outline isn't said to overlap" {
  expect verdict([("z", "", west), ("bow", "", bow_tie), ("a", "", west), ("b", "", bow_tie)])
    == """
      the change would miscount the ground:
        b crosses or touches itself
        bow crosses or touches itself
        a and west overlap
        a and z overlap
        west and z overlap
      """
}

test "a disagreement between neighbors is refused first" {
  expect verdict([("bow", "", bow_tie), ("west", west, moved(west))]).ends_with("at 12.000 10.000")
}

test "a shared line can't be bent two ways into each other" {
  bent_west = west.replace("corner e", "corner one 11 5\ncorner e")
  expect verdict([("west", west, bent_west), ("east", east, "{east}corner two 9 5")])
    .ends_with(":\n  east and west overlap")
}

test "an office's old faults don't stop a sale, a retirement or work elsewhere" {
  office = parcels_of([("west", west), ("west-old", west), ("bow", bow_tie), ("far", far)])
  edits = edits_of([
    each(
      ("west", west, sold(west)),
      ("bow", bow_tie, sold(bow_tie.replace("p 1 1", "p 1.000 1"))),
      ("west-old", west, ""),
      ("far", far, far.replace("x 50 0", "x 10 5")),
      ("east", "", east),
    ),
  ])
  expect approve(office, edits, office).edits == edits
}

// The model's parcels differ in their owner, and in what they do to the line from b to e.
type Shape = absent | plain | sold | moved | renamed | bent

fn text_of(shape: Shape, plain: Str) -> Text {
  match shape {
    :absent => ""
    :plain => plain
    :sold => sold(plain)
    :moved => moved(plain)
    :renamed => plain.replace("corner e", "corner e2")
    :bent if plain == west => west.replace("corner e", "corner bend 11 5\ncorner e")
    :bent => "{plain}corner bend 11 5"
  }
}

// The corner that follows b on the shared side, and the one at the top of that side.
table side(shape: Shape) -> (Str, Str) {
  :absent         => ("", "")
  :plain or :sold => ("e", "e 10")
  :moved          => ("e", "e 12")
  :renamed        => ("e2", "e2 10")
  :bent           => ("bend", "e 10")
}

fn corners_fit(left: Shape, right: Shape) -> Bool {
  tops = [side(left).1, side(right).1].sorted()
  tops != ["e 10", "e 12"] and tops != ["e 10", "e2 10"]
}

// Of the shapes whose corners fit, these are the ones in which west bulges into east.
fn overlap(left: Shape, right: Shape) -> Bool {
  (left == :bent and right is :plain | :sold) or (left == :moved and right == :renamed)
}

test "a change is refused just when the model says, for every pair of edits" {
  for had_west in Shape.all {
    for had_east in Shape.all {
      if not corners_fit(had_west, had_east) { continue }
      for base in Shape.all {
        for new_west in Shape.all {
          for new_east in Shape.all {
            compare_with_model(had_west, had_east, base, new_west, new_east)
          }
        }
      }
    }
  }
}

// East is edited from the office's version, and west from `base`.
fn compare_with_model(
  had_west: Shape,
  had_east: Shape,
  base: Shape,
  new_west: Shape,
  new_east: Shape,
) {
  was_shared = had_west != :absent and side(had_west).0 == side(had_east).0
  keepers = [new_west, new_east].count(shape => side(shape).0 == side(had_west).0)
  only_retires =
    (new_west == had_west or new_west == :absent) and (new_east == had_east or new_east == :absent)
  is_redrawn = side(new_west) != side(had_west) or side(new_east) != side(had_east)
  expected = if had_west != base and had_west != new_west {
    "stale"
  } else if not corners_fit(new_west, new_east) {
    "corner"
  } else if was_shared and keepers == 1 and not only_retires {
    "line"
  } else if is_redrawn and overlap(new_west, new_east) {
    "ground"
  } else {
    "approved"
  }

  had: List<(Name, Text)> = [("west", text_of(had_west, west)), ("east", text_of(had_east, east))]
  office = parcels_of(had.filter(((_, text)) => text != ""))
  edits = edits_of([
    ("west", text_of(base, west), text_of(new_west, west)),
    ("east", text_of(had_east, east), text_of(new_east, east)),
  ])
  _ = approve(office, edits, office) catch refusal {
    expect expected == match refusal {
      :stale(_) => "stale"
      :stale_neighbors(_) => "neighbor"
      :disputed_corners(_) => "corner"
      :one_sided_lines(_) => "line"
      :never_had(_) => "unknown"
      :miscounted(_) => "ground"
    }

    return
  }

  expect expected == "approved"
}

// What a change does with a parcel that was drawn at random.
type Fate = kept | sold | retired | added | redrawn
data Lot { name: Name, fate: Fate, shape: shapes.Shape, earlier: shapes.Shape }

fn Lot.is_checked(self) -> Bool {
  @fate == :added or (@fate == :redrawn and @shape != @earlier)
}

// The lines that a refusal should have, for lots that are in name order.
fn expected_faults(lots: [Lot]) -> List<Text> {
  standing = lots.filter(lot => lot.fate != :retired)
  var faults = standing
    .filter(lot => lot.is_checked() and not shapes.is_simple(lot.shape))
    .map(lot => "  {lot.name} crosses or touches itself")
  simple = standing.filter(lot => shapes.is_simple(lot.shape))
  for index, one in simple {
    for other in simple[index + 1..] {
      if (one.is_checked() or other.is_checked()) and shapes.share_area(one.shape, other.shape) {
        faults.push("  {one.name} and {other.name} overlap")
      }
    }
  }

  faults
}

fn compare_ground(seed: u64, layout: Layout, count: Int) {
  var rng = random.new(seed), lots = List<Lot>()
  for number in 0..count {
    fate = Fate.all[rng.below(Fate.all.size)]
    (shape, earlier) = (shapes.draw(edit rng), shapes.draw(edit rng))
    lots.push(Lot { name: "lot{number.zero_pad(2)}", fate, shape, earlier })
  }

  expected = expected_faults(lots)
  rng.shuffle(edit lots)
  var had = List<(Name, Text)>(), rows = List<(Name, Text, Text)>()
  for lot in lots {
    text = layout.parcel_text(lot.shape)
    (before, after): (Text, Text) = match lot.fate {
      :kept => (text, text)
      :sold => (text, sold(text))
      :retired => (text, "")
      :added => ("", text)
      :redrawn => (layout.parcel_text(lot.earlier), text)
    }

    if before != "" { had.push((lot.name, before)) }
    if before != after { rows.push((lot.name, before, after)) }
  }

  (office, edits) = (parcels_of(had), edits_of(rows))
  _ = approve(office, edits, Map()) catch refusal {
    // Now and then two lots had a line in common, and that refusal comes first.
    if refusal is :one_sided_lines(_) { return }
    expect not expected.is_empty()
      and refusal.explanation().lines()[1..].join("\n") == expected.join("\n")
    return
  }

  expect expected.join("\n") == ""
}

test "a change is refused for just the ground that it would miscount, in any office" (
  seed: u64,
  layout: Layout,
) {
  for count in [1, 2, 3, 5, 8, 25] { compare_ground(seed +% u64(count), layout, count) }
}
