import ./samples

test "the map fills the page, with north at the top" {
  svg = map(3, samples.office())
  expect svg.contains(`viewBox="0 0 1040 237"`) and svg.count("<polygon") == 3
  expect svg.contains(`points="20.000,186.667 186.667,186.667 186.667,20.000 20.000,20.000"`)
  expect svg.contains(">west</text>") and svg.contains("3 parcels at change 3")
}

test "an empty office and a parcel with no area can be drawn" {
  expect map(0, Map()).contains("0 parcels")
  flat = samples.parcels_of([("flat", "owner Ada\ncorner a 0 0\ncorner b 1 0\ncorner c 2 0")])
  expect not map(1, flat).contains("NaN")
}
