// Finds where parcels would have their ground counted wrongly.
import ./extent { Extent }
import ./outline
import ./overlap { Piece }
import ./parcel { Name, Parcels }

// `tangled` has the parcels whose outlines cross or touch themselves, and `overlaps` the pairs that
// share area. All of it is in name order.
pub data Faults { tangled: List<Name>, overlaps: List<(Name, Name)> }

pub fn Faults.is_empty(self) -> Bool { @tangled.is_empty() and @overlaps.is_empty() }

// Returns the faults that involve a parcel in `checked`. A tangled outline has no clear inside, so
// it's compared with no other.
pub fn faults(parcels: Parcels, checked: Set<Name>) -> Faults {
  claim never panics except ["deep recursion"]
  claim if checked.is_empty() { result.is_empty() }

  if checked.is_empty() { return Faults { tangled: [], overlaps: [] } }
  var tangled = List<Name>(), pieces = List<Piece>()
  names = candidates(parcels, checked).sorted()
  for number, name in names {
    invariant every piece in pieces { piece.parcel < names.size }

    is_new = checked.has(name)
    if outline.strips(parcels[name].corners) is some(strips) {
      for strip in strips { pieces.push(Piece { parcel: number, strip, is_new }) }
    } else if is_new {
      tangled.push(name)
    }
  }

  overlaps = overlap.pairs(pieces).keys().sorted().map(((one, other)) => (names[one], names[other]))
  Faults { tangled, overlaps }
}

// Returns the checked parcels, and the others that reach the rectangle around them. For most
// changes, that leaves out nearly the whole office.
fn candidates(parcels: Parcels, checked: Set<Name>) -> List<Name> {
  claim every name in result { parcels.has(name) }

  var region = Extent {}
  for name, parcel in parcels {
    if checked.has(name) { region.include(parcel) }
  }

  parcels.filter_map((name, parcel) => if region.meets(extent.of(parcel)) { name } else { none })
}
