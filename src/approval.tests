import ./samples { boundary_move, east, edits_of, far, moved, parcels_of, sold, west }

// Returns what a surveyor is told of these edits to the sample office.
fn verdict(rows: [(Name, Text, Text)]) -> Text {
  (office, edits) = (samples.office(), edits_of(rows))
  approved = approve(office, edits) catch refusal { return refusal.explanation() }
  "approved {approved.edits.keys().join(" ")}"
}

test "a boundary move changes both parcels and nothing else" {
  expect approve(samples.office(), boundary_move()).parcels
    == parcels_of([("east", moved(east)), ("far", far), ("west", moved(west))])
}

test "only the stale copies are named" {
  expect verdict([("west", sold(west), moved(west)), ("east", east, moved(east))])
    == "changed in the office since being checked out: west"
}

test "adding and retiring can be stale too" {
  expect verdict([("far", "", sold(far)), ("gone", far, sold(far)), ("east", sold(east), "")])
    == "changed in the office since being checked out: east, far, gone"
}

test "an edit that the office already has is left out" {
  expect verdict([("west", sold(west), west), ("gone", far, ""), ("far", far, sold(far))])
    == "approved far"
}

test "moving a shared corner in one parcel names both" {
  expect verdict([("west", west, moved(west))]) == """
    neighbors disagree about a shared corner:
      east has e at 10.000 10.000
      west has e at 12.000 10.000
    """
}

test "two edited parcels have to agree with each other, to the millimeter" {
  expect verdict([("west", west, west.replace("e 10", "e 12.001")), ("east", east, moved(east))])
    == """
      neighbors disagree about a shared corner:
        east has e at 12.000 10.000
        west has e at 12.001 10.000
      """
}

test "a new parcel can't give an existing corner another name" {
  expect verdict([("north", "", "owner Di\ncorner q 0 10\ncorner e 10 10\ncorner g 5 20")]) == """
    neighbors disagree about a shared corner:
      west has d at 0.000 10.000
      north has q at 0.000 10.000
    """
}

test "a corner that nobody shares moves freely" {
  expect verdict([("west", west, west.replace("a 0 0", "a -1 0"))]) == "approved west"
}
