import random
import ./samples
import ./shapes { Layout }

test "the map fills the page, with north at the top" {
  svg = map(3, samples.office())
  expect svg.contains(`viewBox="0 0 1040 237"`) and svg.count("<polygon") == 3
  expect svg.contains(`points="20.000,186.667 186.667,186.667 186.667,20.000 20.000,20.000"`)
  expect svg.contains(">west</text>") and svg.contains("3 parcels at change 3")
}

test "an empty office and a parcel with no area can be drawn" {
  expect map(0, Map()).contains("0 parcels")
  flat = samples.parcels_of([("flat", "owner Ada\ncorner a 0 0\ncorner b 1 0\ncorner c 2 0")])
  expect not map(1, flat).contains("NaN")
}

// A name as it's drawn. Its middle is a third of its size above the line that it stands on.
data Drawn { x: F64, y: F64, size: F64 }

fn attribute(tag: Str, name: Str) -> Text {
  (_, some(rest)) = tag.cut_text(" {name}=\"") else panic("the tag has that attribute")
  rest.cut('"').0
}

fn number_in(text: Str) -> F64 { text.to_float() else panic("it's a number") }

fn find_name(svg: Str, name: Str) -> Drawn {
  tag = svg.lines().first_where(line => line.ends_with(">{name}</text>"))
    else panic("every parcel is named")
  size = number_in(attribute(tag, "font-size"))
  Drawn { x: number_in(attribute(tag, "x")), y: number_in(attribute(tag, "y")) - size / 3.0, size }
}

// Adds up the angles that the outline turns through, as seen from the name.
fn is_named_inside(svg: Str, name: Str, place: Int) -> Bool {
  drawn = find_name(svg, name)
  polygon = svg.lines().filter(line => line.starts_with("<polygon"))[place]
  points = attribute(polygon, "points").words().map(pair => {
    (x, some(y)) = pair.cut(',') else panic("a point has two numbers")
    (number_in(x) - drawn.x, number_in(y) - drawn.y)
  })

  var angle = 0.0
  for index, (x, y) in points {
    (next_x, next_y) = points[(index + 1) % points.size]
    (across, along) = (x * next_y - y * next_x, x * next_x + y * next_y)
    if across == 0.0 and along <= 0.0 { return false }  // It's on the outline.
    angle += across.atan2(along)
  }

  drawn.size > 0.0 and angle.abs() > 6.0
}

fn is_any_name_painted_over(svg: Str) -> Bool {
  svg.cut_text("<text").1?.contains("<polygon") == true
}

test "an L-shaped parcel's name is on its own land, and isn't painted over" {
  ell = "owner Di\ncorner g 0 100\ncorner h 40 100\ncorner i 40 110\ncorner j 10 110\ncorner k 10 140\ncorner l 0 140\n"
  house = "owner Flo\ncorner j 10 110\ncorner i 40 110\ncorner m 40 140\ncorner k 10 140\n"
  (name, place) = each(("yard", 1), ("farm", 0))
  svg = map(2, samples.parcels_of([(name, ell), ("house", house)]))
  expect is_named_inside(svg, name, place) and is_named_inside(svg, "house", 1 - place)
  expect not is_any_name_painted_over(svg)
}

// A parcel that's far away makes the others specks on the page.
test "every name is centered inside its own parcel, and none is painted over" (
  seed: u64,
  has_far_parcel: Bool,
) {
  layout = each(Layout.tiny, :tiny_and_far, :huge)
  var rng = random.new(seed)
  outlines = List.filled_by(9, _ => shapes.draw(edit rng))
  var texts: List<(parcel.Name, Text)> = []
  for index, shape in outlines { texts.push(("lot{index}", layout.parcel_text(shape))) }
  if has_far_parcel {
    texts.push(("remote", samples.far.replace("x 50", "x -9000")))
  }

  svg = map(1, samples.parcels_of(texts))
  expect not is_any_name_painted_over(svg) and not svg.contains("NaN")
  for index, shape in outlines {
    expect svg.contains(">lot{index}</text>")
    if shapes.is_simple(shape) { expect is_named_inside(svg, "lot{index}", index) }
  }
}
