// A change: edits to several parcels that stand or fall together.
import ./parcel { Name, Parcel, Parcels }

// `before` is the version that the surveyor started from, or none for a new parcel. `after` is none
// for a parcel that's being retired.
pub data Edit { before: Parcel?, after: Parcel? }

pub type Edits = Map<Name, Edit>

pub fn apply(edit parcels: Parcels, edits: Edits) {
  claim every name: Name {
    parcels.get(name)
      == if edits.get(name) is some(made) { made.after } else { (old parcels).get(name) }
  }

  for name, made in edits {
    if made.after is some(version) {
      parcels[name] = version
    } else {
      _ = parcels.swap_remove(name)
    }
  }
}
