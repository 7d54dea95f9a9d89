import ./samples { boundary_move, east, edits_of, far, moved, parcels_of, sold, west }

// Returns what a surveyor is told of these edits to the sample office.
fn verdict(rows: [(Name, Text, Text)]) -> Text {
  (office, edits) = (samples.office(), edits_of(rows))
  approved = approve(office, edits) catch refusal { return refusal.explanation() }
  "approved {approved.edits.keys().join(" ")}"
}

test "a boundary move changes both parcels and nothing else" {
  expect approve(samples.office(), boundary_move()).parcels
    == parcels_of([("east", moved(east)), ("far", far), ("west", moved(west))])
}

test "only the stale copies are named" {
  expect verdict([("west", sold(west), moved(west)), ("east", east, moved(east))])
    == "changed in the office since being checked out: west"
}

test "adding and retiring can be stale too" {
  expect verdict([("far", "", sold(far)), ("gone", far, sold(far)), ("east", sold(east), "")])
    == "changed in the office since being checked out: east, far, gone"
}

test "an edit that the office already has is left out" {
  expect verdict([("west", sold(west), west), ("gone", far, ""), ("far", far, sold(far))])
    == "approved far"
}
