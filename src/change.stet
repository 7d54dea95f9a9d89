// A change: edits to several parcels that stand or fall together.
import ./parcel { Name, Parcel, Parcels }

// `before` is the version that the surveyor started from, or none for a new parcel. `after` is none
// for a parcel that's being retired.
pub data Edit { before: Parcel?, after: Parcel? }

pub type Edits = Map<Name, Edit>

// Changes are numbered from 1, and 0 stands for the empty office before the first.
pub type Number = Int where it >= 0

// Whether `after` is `before` with all of these edits made, and nothing else changed.
pub spec fn leads_to(before: Parcels, edits: Edits, after: Parcels) -> Bool {
  every name: Name {
    after.get(name) == if edits.get(name) is some(made) { made.after } else { before.get(name) }
  }
}

pub fn apply(edit parcels: Parcels, edits: Edits) {
  claim every name: Name {
    parcels.get(name)
      == if edits.get(name) is some(made) { made.after } else { (old parcels).get(name) }
  }

  for name, made in edits {
    if made.after is some(version) {
      parcels[name] = version
    } else {
      _ = parcels.swap_remove(name)
    }
  }
}

// Returns the edits that take these back. They start from the versions that these made, so they're
// stale for any parcel that has been altered since.
pub fn reversed(edits: Edits) -> Edits {
  claim every name: Name { result.has(name) == edits.has(name) }
  claim every name, made in edits {
    result.get(name) == Edit { before: made.after, after: made.before }
  }

  Map.of_pairs(edits.map((name, made) => (name, Edit { before: made.after, after: made.before })))
}
