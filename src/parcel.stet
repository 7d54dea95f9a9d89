// The text of a parcel file:
//
//     # A comment.
//     owner Ada Byron
//     corner C1 100.000 200.000
//     corner C2 140.250 200.000
//     corner C3 140.250 230.500
//
// The corners go around the outline in order, each with its easting and northing. A corner's name
// means the same point in every parcel that has it.

// The name of a parcel or a corner. It's safe as a file's name and on a terminal.
pub type Name = Text where is_name(it), "has to be a letter or digit, and then those or . _ -"

pub fn is_name(text: Str) -> Bool {
  first = text.get(0) else return false
  first is not '.' | '_' | '-'
    and text.bytes.all(byte => byte.is_letter() or byte.is_digit() or byte is '.' | '_' | '-')
}

pub fn file_name(name: Str) -> Text { "{name}.parcel" }

// Returns none for a file that isn't a parcel's, such as an editor's backup.
pub fn name_of_file(file: Str) -> Name? {
  claim if result is some(name) { file == "{name}.parcel" and not file.starts_with(".") }

  Name.of(try file.strip_suffix(".parcel"))
}

// Exact to the millimeter, so that neighbors are compared with no tolerance.
pub type Meters = Decimal(3)

// This reaches more than twice around the Earth, so it has room for any map grid.
pub type Coordinate = Meters where -100_000_000 <= it <= 100_000_000

pub data Point { east: Coordinate, north: Coordinate }
pub data Corner { name: Name, at: Point }

// `text` is the file as its surveyor wrote it, and the other fields were read from that.
pub type Parcel {
  pub readonly text: Text,
  pub readonly owner: Text,
  pub readonly corners: List<Corner>,
}

// The parcels of a whole office.
pub type Parcels = Map<Name, Parcel>

pub table Mistake | message: Str {
  unknown_line    | "expected `owner NAME` or `corner NAME EAST NORTH`"
  second_owner    | "the owner was already given"
  bad_name        | "a corner's name is a letter or digit, and then those or . _ -"
  bad_coordinate  | "a coordinate is in meters, to at most 3 places and within 100,000,000"
  repeated_corner | "an earlier corner has the same name or position"
  no_owner        | "there's no `owner` line"
  too_few_corners | "a parcel needs at least three corners"
}

// `line_number` is none for a mistake in the file as a whole.
pub data Malformed { mistake: Mistake, line_number: Int? = none }

pub fn Malformed.explanation(self) -> Text {
  if @line_number is some(number) { "line {number}: {@mistake.message}" } else { @mistake.message }
}

pub fn parse(text: Str) -> Parcel {
  claim if succeeds { result.text == text }

  var owner: Text? = none, corners = List<Corner>(), names = Set<Text>(), points = Set<Point>()
  for index, line in text.lines() {
    words = line.words().list()
    if words.is_empty() or words[0].starts_with("#") { continue }
    match words {
      ["owner", _, ..] => {
        if owner is not none { fail Mistake.second_owner }
        owner = words[1..].join(" ")
      }
      ["corner", word, east, north] => {
        name = Name.of(word) else fail Mistake.bad_name
        at = Point { east: parse_coordinate(east), north: parse_coordinate(north) }
        if names.has(name) or points.has(at) { fail Mistake.repeated_corner }
        names.add(name)
        points.add(at)
        corners.push(Corner { name, at })
      }
      else => fail Mistake.unknown_line
    } catch mistake {
      fail Malformed { mistake, line_number: index + 1 }
    }
  }

  if corners.size < 3 { fail Malformed { mistake: :too_few_corners } }
  Parcel { text, owner: owner else fail Malformed { mistake: :no_owner }, corners }
}

fn parse_coordinate(word: Str) -> Coordinate {
  meters = Meters.read(word) else fail Mistake.bad_coordinate
  Coordinate.of(meters) else fail Mistake.bad_coordinate
}

// A record of a change holds each parcel as its text.
pub Parcel is Shown, FromText {
  misfit = "must be the text of a parcel"
  fn text(self) -> Text { @text }
  fn read(text: Str) -> Parcel? {
    parse(text) catch _ { none }
  }
}
