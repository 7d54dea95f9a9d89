import random
import ./parcel
import ./shapes { Layout, Shape }

fn strips_of(shape: Shape, layout: Layout) -> List<Strip>? {
  strips(parcel.parse(layout.parcel_text(shape)).corners)
}

table Sample       | shape: Shape                             | is_simple: Bool {
  corners_in_sides | [(0, 0), (1, 0), (2, 0), (2, 1), (2, 2), (0, 2), (0, 1)] | true
  notched          | [(0, 0), (4, 0), (4, 4), (2, 1), (0, 4)] | true
  bow_tie          | [(0, 0), (4, 3), (4, 0), (0, 3)]         | false
  pinched          | [(0, 0), (4, 0), (4, 4), (2, 0), (0, 4)] | false
  spike            | [(0, 0), (6, 0), (4, 0), (4, 4)]         | false
  flat             | [(0, 0), (1, 1), (2, 2)]                 | false
  star             | [(0, 3), (6, 3), (1, 0), (3, 5), (5, 0)] | false
}

test "an outline may not cross, touch or double back, whichever way it goes" {
  sample = each(Sample.all)
  shape = if each(true, false) { sample.shape.reversed() } else { sample.shape }
  expect (strips_of(shape, each(Layout.all)) is not none) == sample.is_simple
}

// Tries every way to go on from this start, on a grid of 3 by 4.
fn compare_all(edit shape: Shape, corners_left: Int) {
  if shape.size >= 3 {
    corners = shape.map(((east, north)) => Corner { name: "c", at: point(east, north) })
    expect (strips(corners) is not none) == shapes.is_simple(shape)
  }

  if corners_left == 0 { return }
  for number in 0..12 {
    spot = (number / 4, number % 4)
    if shape.has(spot) or spot < shape[0] { continue }
    shape.push(spot)
    compare_all(edit shape, corners_left - 1)
    _ = shape.pop()
  }
}

fn point(east: Int, north: Int) -> Point {
  Point { east: parcel.Meters.units(east), north: parcel.Meters.units(north) }
}

test "every outline of up to six corners on a small grid is judged as plain geometry says" {
  set_time_limit(120s)
  number = each(0..12)
  var shape: Shape = [(number / 4, number % 4)]
  compare_all(edit shape, 5)
}

test "so is a longer one, with two corners swapped or not" (seed: u64, layout: Layout) {
  var rng = random.new(seed)
  for _ in 0..10 {
    var shape = shapes.draw(edit rng)
    if rng.chance(0.5) { shape.swap(rng.below(shape.size), rng.below(shape.size)) }
    expect (strips_of(shape, layout) is not none) == shapes.is_simple(shape)
  }
}
