// Draws the parcels as an SVG map, with north at the top.
import markup
import ./change { Number }
import ./parcel { Parcel, Parcels, Point }

const longest_side = 1000.0
const margin = 20.0
const caption_height = 30.0
const fills: List<Text> = ["#e8f0d8", "#f6ecd0", "#dcebf0", "#f2e0da", "#e6e2f0"]

// A rectangle on the ground, in millimeters.
data Extent { west: Int, east: Int, south: Int, north: Int }

fn extent_of(points: [Point]) -> Extent {
  easts = points.map(point => point.east.units)
  norths = points.map(point => point.north.units)
  Extent {
    west: easts.min() else return Extent { west: 0, east: 1, south: 0, north: 1 },
    east: easts.max() else panic("there's a point"),
    south: norths.min() else panic("there's a point"),
    north: norths.max() else panic("there's a point"),
  }
}

fn points_of(parcel: Parcel) -> List<Point> { parcel.corners.map(corner => corner.at) }

// Maps the ground to the page. Viewers draw in single precision, which can't hold grid coordinates.
data Page { ground: Extent, scale: F64 }

fn Page.x(self, east: Int) -> F64 { margin + F64(east - @ground.west) * @scale }
fn Page.y(self, north: Int) -> F64 { margin + F64(@ground.north - north) * @scale }

fn Page.draw(self, name: Str, parcel: Parcel, fill: Str) -> Html {
  points = points_of(parcel)
  outline = points
    .map(point => "{@x(point.east.units).to_fixed(3)},{@y(point.north.units).to_fixed(3)}")
    .join(" ")

  // The label and the outline shrink with the parcel, so that a dense map can be zoomed into.
  box = extent_of(points)
  width = @x(box.east) - @x(box.west)
  height = @y(box.south) - @y(box.north)
  size = min(min(width / F64(name.size + 1), height / 3.0), 20.0)
  x = points.sum(point => @x(point.east.units)) / F64(points.size)
  y = points.sum(point => @y(point.north.units)) / F64(points.size) + size / 3.0
  """
    <polygon points="{outline}" fill="{fill}" stroke="#444" stroke-width="{(size / 14.0).to_fixed(3)}"/>
    <text x="{x.to_fixed(3)}" y="{y.to_fixed(3)}" font-size="{size.to_fixed(3)}">{name}</text>\n
    """
}

pub fn map(number: Number, parcels: Parcels) -> Text {
  ground = extent_of(parcels.values().flat_map(parcel => points_of(parcel)))

  // A parcel's corners are all different, so the extent is never a single point.
  span = max(ground.east - ground.west, ground.north - ground.south)
  page = Page { ground, scale: longest_side / F64(span) }
  width = max(page.x(ground.east) + margin, 400.0).to_fixed(0)
  height = page.y(ground.south) + margin + caption_height

  var shapes = List<Html>()
  for index, name in parcels.keys().sorted() {
    shapes.push(page.draw(name, parcels[name], fills[index % fills.size]))
  }

  caption = "{parcels.size.with_noun("parcel", "parcels")} at change {number}"
  svg: Html = """
    <svg xmlns="http://www.w3.org/2000/svg" viewBox="0 0 {width} {height.to_fixed(0)}" font-family="sans-serif">
    <rect width="100%" height="100%" fill="white"/>
    <g text-anchor="middle" stroke-linejoin="round">
    {shapes}</g>
    <text x="{margin}" y="{(height - margin).to_fixed(0)}" font-size="16">{caption}</text>
    </svg>\n
    """
  svg.text()
}
