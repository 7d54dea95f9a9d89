import random
import ./samples { parcels_of }
import ./shapes { Layout, Shape }

fn overlap_found(one: Shape, other: Shape, layout: Layout, checked: [Name]) -> Bool {
  parcels = parcels_of([("b", layout.parcel_text(other)), ("a", layout.parcel_text(one))])
  found = faults(parcels, Set.of(checked))
  expect found.tangled.is_empty() and found.overlaps.all(pair => pair == ("a", "b"))
  not found.is_empty()
}

const square: Shape = [(2, 2), (6, 2), (6, 6), (2, 6)]

table Neighbor | shape: Shape                             | overlaps_square: Bool {
  equal        | [(6, 6), (2, 6), (2, 2), (4, 2), (6, 2)] | true
  inside       | [(3, 3), (4, 3), (3, 4)]                 | true
  inscribed    | [(4, 2), (6, 4), (4, 6), (2, 4)]         | true
  half         | [(2, 2), (6, 2), (6, 6)]                 | true
  around       | [(0, 0), (9, 0), (9, 9), (0, 9)]         | true
  across       | [(0, 3), (9, 3), (9, 4), (0, 4)]         | true
  same_side    | [(6, 2), (9, 2), (9, 6), (6, 6)]         | false
  part_of_side | [(3, 6), (5, 6), (4, 9)]                 | false
  at_corner    | [(3, 9), (9, 3), (9, 9)]                 | false
  at_side      | [(6, 4), (9, 2), (9, 6)]                 | false
  wrapped      | [(0, 0), (9, 0), (9, 6), (6, 6), (6, 2), (2, 2), (2, 6), (0, 6)] | false
}

test "parcels may touch, but not share any area" {
  neighbor = each(Neighbor.all)
  shape = if each(true, false) { neighbor.shape.reversed() } else { neighbor.shape }
  for layout in Layout.all {
    expect overlap_found(square, shape, layout, ["a"]) == neighbor.overlaps_square
    expect overlap_found(square, shape, layout, ["b"]) == neighbor.overlaps_square
    expect overlap_found(square, shape, layout, ["a", "b"]) == neighbor.overlaps_square
    expect not overlap_found(square, shape, layout, [])
  }
}

// The long side goes from one end of the map to the other, and misses the two points beside its
// ends by less than a hundred-thousandth of a nanometer.
test "there's no tolerance, even across the whole map" {
  long = """
    owner Ada
    corner a -100000000 -100000000
    corner b 100000000 -100000000
    corner c 100000000 99999999.999
    """
  (tip, overlaps) =
    each(("99999999.999 99999999.998", true), ("-99999999.999 -99999999.999", false))
  other = "owner Bo\ncorner d {tip}\ncorner e 0 100000000\ncorner f -100000000 100000000"
  found = faults(parcels_of([("long", long), ("other", other)]), Set.of(["other"]))
  expect found.tangled.is_empty() and found.overlaps.size == if overlaps { 1 } else { 0 }
}

test "two outlines overlap just when plain geometry says so" (seed: u64, layout: Layout) {
  var rng = random.new(seed)
  one = shapes.draw(edit rng)
  for _ in 0..30 {
    other = shapes.draw(edit rng)
    if shapes.is_simple(one) and shapes.is_simple(other) {
      expect overlap_found(one, other, layout, ["a"]) == shapes.share_area(one, other)
    }
  }
}
