const triangle = "owner Ada\ncorner a 0 0\ncorner b 10 0\ncorner c 0 10\n"

test "a parcel keeps its text, comments and all" {
  text = "# Lot 7\r\n\r\n  owner Ada  Byron\r\ncorner a -1.5 0\r\ncorner b 10 0\r\ncorner c 0 0.001"
  parcel = parse(text)
  expect parcel.text == text and parcel.owner == "Ada Byron"
  expect parcel.corners.map(corner => "{corner.name} {corner.at.east} {corner.at.north}")
    == ["a -1.500 0.000", "b 10.000 0.000", "c 0.000 0.001"]
}

fn mistake_in(line: Str) -> Mistake? {
  _ = parse("{triangle}{line}") catch e {
    expect e.line_number == 5
    return e.mistake
  }

  none
}

test "a wrong line is refused with its number" {
  expect mistake_in(each("owner", "corner d 1", "corner d 1 2 3", "area 5")) == :unknown_line
  expect mistake_in("owner Bo") == :second_owner
  expect mistake_in("corner ../d 1 2") == :bad_name
  expect mistake_in(each("corner a 5 5", "corner d 10.000 0")) == :repeated_corner
}

test "a coordinate is never rounded or wrapped" {
  expect mistake_in("corner d 100000000 -100000000") is none
  east = each("1.0005", "100000000.001", "99999999999999999999", "1,5", "NaN")
  expect mistake_in("corner d {east} 1") == :bad_coordinate
}

expect parse("") fails Malformed { mistake: :too_few_corners, line_number: none }

expect parse(triangle.replace("owner", "#")) fails Malformed {
  mistake: :no_owner,
  line_number: none,
}

test "names can't leave a folder or hide" {
  expect is_name(each("7", "lot-12.b_2"))
  expect not is_name(each("", ".", "..", ".a", "-a", "a/b", "a b", "a\n"))
}

test "a parcel's file is recognized, whichever letter or digit it begins with" {
  for first in "0123456789abcdefghijklmnopqrstuvwxyzABCDEFGHIJKLMNOPQRSTUVWXYZ".chars {
    for name in ["{first}", "{first}-mill.2_b"] { expect name_of_file("{name}.parcel") == name }
  }

  expect name_of_file(each("west", "west.parcel~", ".west.parcel", ".parcel")) is none
}

test "any position reads back exactly" (at: Point) {
  if parse(triangle).corners.any(corner => corner.at == at) { return }
  expect parse("{triangle}corner d {at.east} {at.north}").corners[3].at == at
}

test "damaged text is read or refused, with no panic" (position: u8, inserted: Text) {
  at = Int(position) % triangle.size
  text = "{triangle[..at]}{inserted}{triangle[at..]}"
  if Parcel.read(text) is some(parcel) { expect parcel.text == text and parcel.corners.size >= 3 }
}
