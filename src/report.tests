import ./parcel
import ./samples

fn area(corners: Str) -> Text {
  square_meters(doubled_area(parcel.parse("owner Ada\n{corners}")))
}

test "an area is the same in either direction" {
  expect area("corner a 0 0\ncorner b 3 0\ncorner c 0 0.7") == "1.05"
  expect area("corner c 0 0.7\ncorner b 3 0\ncorner a 0 0") == "1.05"
}

test "an area is exact at the edge of the grid" {
  (edge, near) = (100_000_000, 99_999_999)
  expect area("corner a {near} {near}\ncorner b {edge} {near}\ncorner c {edge} {edge}") == "0.50"
  expect area("corner a -{edge} -{edge}\ncorner b {edge} -{edge}\ncorner c {edge} {edge}")
    == "20000000000000000.00"
}

test "the table has a row for each parcel, and a total" {
  expect area_table(4, samples.office()) == """
    parcel             owner  corners  area (m2)
    east               Bo           4     100.00
    far                Cy           3      50.00
    west               Ada          4     100.00
    total at change 4                     250.00\n
    """
}
