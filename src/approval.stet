// Decides whether a change may be committed. Nothing here touches the disk.
import ./change { Edits }
import ./neighbors { Sighting }
import ./parcel { Name, Parcels }

pub type Refusal = stale(List<Name>) | disputed_corners(List<Sighting>)

pub fn Refusal.explanation(self) -> Text {
  match self {
    :stale(names) => "changed in the office since being checked out: {names.sorted().join(", ")}"
    :disputed_corners(sightings) => {
      lines = sightings.map(seen => {
        "\n  {seen.parcel} has {seen.corner.name} at {seen.corner.at.east} {seen.corner.at.north}"
      })

      "neighbors disagree about a shared corner:{lines.join("")}"
    }
  }
}

// Only `approve` makes one, and the office commits nothing else. `parcels` is the whole office as
// the edits leave it.
pub check Approved { pub edits: Edits, pub parcels: Parcels }

// An edit that the office already has is left out of the result, so that a commit that was cut off
// before it could report can simply be run again.
pub fn approve(take office: Parcels, proposed: Edits) -> Approved {
  // Nothing is overwritten unless its surveyor started from that very version.
  claim if succeeds {
    every name: Name {
      result.parcels.get(name) == (old office).get(name)
        or (proposed.get(name) is some(made) and made.before == (old office).get(name))
    }
  }

  // Every edit is made.
  claim if succeeds {
    every name, made in proposed { result.parcels.get(name) == made.after }
  }

  // No two parcels are left disagreeing about a corner.
  claim if succeeds { neighbors.all_agree(result.parcels) }

  stale = stale_names(office, proposed)
  if not stale.is_empty() { fail Refusal.stale(stale) }

  var edits = copy proposed
  edits.retain((name, made) => office.get(name) != made.after)
  change.apply(edit office, edits)
  disputed = neighbors.disputed_corners(office)
  if not disputed.is_empty() {
    fail Refusal.disputed_corners(neighbors.sightings(office, disputed))
  }

  Approved { edits, parcels: office }
}

pub fn stale_names(office: Parcels, proposed: Edits) -> List<Name> {
  claim every name: Name {
    result.has(name)
      == (proposed.get(name) is some(made)
        and office.get(name) != made.before
        and office.get(name) != made.after)
  }

  var stale = List<Name>()
  for name, made in proposed {
    current = office.get(name)
    if current != made.before and current != made.after { stale.push(name) }
  }

  stale
}
