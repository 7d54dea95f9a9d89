// Draws the parcels as an SVG map, with north at the top.
import markup
import ./change { Number }
import ./extent { Extent }
import ./outline { Edge, Strip }
import ./parcel { Parcel, Parcels, Point }

const longest_side = 1000.0
const margin = 20.0
const caption_height = 30.0
const fills: List<Text> = ["#e8f0d8", "#f6ecd0", "#dcebf0", "#f2e0da", "#e6e2f0"]

// An empty office is drawn as a blank square.
const blank_ground = Extent { west: 0, east: 1, south: 0, north: 1 }

// Maps the ground to the page. Viewers draw in single precision, which can't hold grid coordinates.
data Page { ground: Extent, scale: F64 }

fn Page.x(self, east: Int) -> F64 { margin + F64(east - @ground.west) * @scale }
fn Page.y(self, north: Int) -> F64 { margin + F64(@ground.north - north) * @scale }

// A place on the page.
data Spot { x: F64, y: F64 }

fn Page.spot(self, point: Point) -> Spot {
  Spot { x: @x(point.east.units), y: @y(point.north.units) }
}

// Returns the size of the largest name that has room at `middle`, or 0 if that's outside `spots`.
// A name is taken to be an oval, one size high and 0.6 of a size wide for each letter.
fn room_at(middle: Spot, spots: [Spot], letters: Int) -> F64 {
  // Seen from its middle and at this scale, a name is a circle whose radius is its size.
  seen = spots.map(spot => Spot {
    x: (spot.x - middle.x) / (0.3 * F64(letters)),
    y: (spot.y - middle.y) / 0.5,
  })

  var nearest = F64.infinity(), is_inside = false
  for index, from in seen {
    to = seen[(index + 1) % seen.size]
    (run, rise) = (to.x - from.x, to.y - from.y)
    if (from.y > 0.0) != (to.y > 0.0) and from.x - from.y * run / rise > 0.0 {
      is_inside = not is_inside
    }

    along = (-(from.x * run + from.y * rise) / (run * run + rise * rise)).clamp(0.0, 1.0)
    (x, y) = (from.x + along * run, from.y + along * rise)
    nearest = min(nearest, x * x + y * y)
  }

  if is_inside { nearest.sqrt() } else { 0.0 }
}

fn Page.y_on(self, edge: Edge, x: F64) -> F64 {
  (from, to) = (@spot(edge.from), @spot(edge.to))
  from.y + (to.y - from.y) * (x - from.x) / (to.x - from.x)
}

// Returns a strip's middle and its area.
fn Page.measure(self, strip: Strip) -> (Spot, F64) {
  (west, east) = (@x(strip.west.units), @x(strip.east.units))
  x = (west + east) / 2.0
  (north, south) = (@y_on(strip.north, x), @y_on(strip.south, x))
  (Spot { x, y: (north + south) / 2.0 }, (east - west) * (south - north))
}

data Label { middle: Spot, size: F64 }

// A name goes at the average of its parcel's corners, unless it's cramped there and has more room
// in the middle of the largest strip. An outline that crosses or touches itself has no strips.
fn Page.place(self, parcel: Parcel, spots: [Spot], letters: Int, full_size: F64) -> Label {
  count = F64(spots.size)
  average = Spot { x: spots.sum(spot => spot.x) / count, y: spots.sum(spot => spot.y) / count }
  room = room_at(average, spots, letters)
  if room >= full_size { return Label { middle: average, size: full_size } }

  strips = outline.strips(parcel.corners) else return Label { middle: average, size: full_size }
  (middle, _) = strips.map(strip => @measure(strip)).max_by(((_, area)) => area)
    else panic("an outline with an inside has a strip")
  strip_room = room_at(middle, spots, letters)
  if room > strip_room {
    Label { middle: average, size: room }
  } else {
    Label { middle, size: min(strip_room, full_size) }
  }
}

// Returns the parcel's shape and its name.
fn Page.draw(self, name: Str, parcel: Parcel, fill: Str) -> (Html, Html) {
  spots = parcel.corners.map(corner => @spot(corner.at))

  // The label and the outline shrink with the parcel, so that a dense map can be zoomed into.
  box = extent.of(parcel)
  width = @x(box.east) - @x(box.west)
  height = @y(box.south) - @y(box.north)
  full_size = min(min(width / F64(name.size + 1), height / 3.0), 20.0)
  Label { middle, size } = @place(parcel, spots, name.size, full_size)

  // A speck gets more decimal places, or rounding could put its name outside it.
  places = (2.0 - size.log10()).ceil().to_int_clamped(3, 12)
  corners = spots.map(spot => "{spot.x.to_fixed(places)},{spot.y.to_fixed(places)}").join(" ")
  (x, y) = (middle.x.to_fixed(places), (middle.y + size / 3.0).to_fixed(places))
  shape: Html = """
    <polygon points="{corners}" fill="{fill}" stroke="#444" stroke-width="{(full_size / 14.0).to_fixed(places)}"/>\n
    """
  label: Html = """
    <text x="{x}" y="{y}" font-size="{size.to_fixed(places)}">{name}</text>\n
    """
  (shape, label)
}

pub fn map(number: Number, parcels: Parcels) -> Text {
  var ground = if parcels.is_empty() { blank_ground } else { Extent {} }
  for _, parcel in parcels { ground.include(parcel) }

  // A parcel's corners are all different, so the extent is never a single point.
  span = max(ground.east - ground.west, ground.north - ground.south)
  page = Page { ground, scale: longest_side / F64(span) }
  width = max(page.x(ground.east) + margin, 400.0).to_fixed(0)
  height = page.y(ground.south) + margin + caption_height

  // The names come after all of the shapes, so that none is painted over.
  var shapes = List<Html>(), labels = List<Html>()
  for index, name in parcels.keys().sorted() {
    (shape, label) = page.draw(name, parcels[name], fills[index % fills.size])
    shapes.push(shape)
    labels.push(label)
  }

  caption = "{parcels.size.with_noun("parcel", "parcels")} at change {number}"
  svg: Html = """
    <svg xmlns="http://www.w3.org/2000/svg" viewBox="0 0 {width} {height.to_fixed(0)}" font-family="sans-serif">
    <rect width="100%" height="100%" fill="white"/>
    <g text-anchor="middle" stroke-linejoin="round">
    {shapes}{labels}</g>
    <text x="{margin}" y="{(height - margin).to_fixed(0)}" font-size="16">{caption}</text>
    </svg>\n
    """
  svg.text()
}
