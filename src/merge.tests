import ./samples { east, edits_of, far, moved, parcels_of, sold, west }

test "only stale copies are merged" {
  office = parcels_of([("east", east), ("far", sold(far)), ("west", sold(west))])
  edits = edits_of([
    ("east", east, moved(east)),
    ("far", far, sold(far)),
    ("gone", far, ""),
    ("new", "", far),
    ("west", west, moved(west)),
  ])
  replacements = plan(office, edits, none).replacements
  expect replacements.keys() == ["west"]
  Replacement { desk, office: current, merged } = replacements["west"]
  expect [desk.text, current.text, merged.text] == [moved(west), sold(west), sold(moved(west))]
}

test "retiring or adding a parcel clashes with the other side's version, whatever is preferred" {
  office = parcels_of([("p", sold(far)), ("r", sold(far)), ("s", far), ("west", sold(west))])
  edits = edits_of([
    ("s", "", ""),
    ("r", "", far),
    ("q", far, "# Surveyed.\n{far}"),
    ("p", far, ""),
    ("west", west, moved(west)),
  ])
  corners = "corner x 50.000 0.000, corner y 60.000 0.000, corner z 50.000 10.000"
  expect refusal(office, edits, each(none, some(Side.desk), some(Side.office))) == """
    the desk's edits clash with the office's:
      p: the whole parcel: the desk has retired it, and the office has edited it (owner Heirs of Cy, {corners})
      q: the whole parcel: the desk has edited it (owner Cy, {corners}), and the office has retired it
      r: the whole parcel: the desk has added it (owner Cy, {corners}), and the office has added it (owner Heirs of Cy, {corners})
      s: the whole parcel: the desk has retired it, and the office has added it (owner Cy, {corners})
    """
}

fn refusal(office: Parcels, edits: Edits, prefer: Side?) -> Text {
  _ = plan(office, edits, prefer) catch e { return e.text() }
  "none"
}

test "a clash can't control the terminal" {
  office = parcels_of([("far", far.replace("Cy", "\u{1b}[8m"))])
  said = refusal(office, edits_of([("far", far, sold(far))]), none)
  expect said.contains("far: owner") and not said.contains("\u{1b}")
}
