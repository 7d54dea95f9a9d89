// Checks that a desk's copies came from this office. They may not have, if the desk was used with
// another, or if this one was restored from a backup. Such a copy looks unedited, though the office
// doesn't have its text.
import io
import ./change { Number }
import ./history
import ./parcel { Name, Parcels }
import ./records { Record }

pub data Foreign { names: List<Name> }

pub Foreign is Shown {
  fn text(self) -> Text {
    """
      these copies start from a text that this office has never had: {@names.sorted().join(", ")}
        Move them aside, check out again, and put them back
      """
  }
}

pub data Untraceable { names: List<Name>, why: Text }

pub Untraceable is Shown {
  fn text(self) -> Text {
    "can't tell whether the copies of {@names.sorted().join(", ")} came from this office: {@why}"
  }
}

// Returns the bases of the `copied` parcels that aren't the office's `current` versions.
pub fn outdated(current: Parcels, bases: Parcels, copied: [Name]) -> Parcels {
  claim every name in copied {
    if bases.get(name) is some(base) { current.get(name) == base or result.get(name) == base }
  }

  var found: Parcels = Map()
  for name in copied {
    if bases.get(name) is some(base) and current.get(name) != base { found[name] = base }
  }

  found
}

// Fails unless the office has had each of these versions. `current` is how change `latest` left it.
pub fn require_recorded(office: io.Folder, latest: Number, current: Parcels, versions: Parcels) {
  claim if succeeds {
    last unrecorded(_, _, _, sought) returned names
      and names.is_empty()
      and identical(sought, versions)
  }

  names = unrecorded(office, latest, current, versions)
  if not names.is_empty() { fail Foreign { names } }
}

// Returns the names of the versions that no change ever gave to their parcels.
//
// It goes back from the latest change, to the ones that made those versions. A shortcut usually
// ends that at the desk's last checkout, since by then each has been quoted as some edit's earlier
// text. Those may be damaged, so they're only believed if the office that they rewind to has the
// right digest.
fn unrecorded(
  office: io.Folder,
  latest: Number,
  current: Parcels,
  versions: Parcels,
) -> List<Name> {
  if versions.is_empty() { return [] }
  var search = Search { missing: Set.of(versions.keys()) }
  var shortcut: history.Rewind? = history.Rewind(), read_failure: Text? = none
  for number in reverse 1..latest + 1 {
    record = history.read_record(office, number) catch e {
      read_failure = "{e}"
      continue
    }

    // A digest is of the whole office, so the shortcut is only tried once.
    if search.missing.is_empty() and shortcut.take() is some(rewind) {
      if records.digest(rewind.texts(current)) == record.digest { return [] }
    }

    if edit shortcut is some(rewind) { rewind.take_back(record) }
    search.look_in(record, versions)
    if search.missing.is_empty() and search.only_quoted.is_empty() { return [] }
  }

  why = read_failure else return search.missing.keys() + search.only_quoted.keys()

  // A record that can't be read may have made the quoted ones, so the quotes have to do.
  if not search.missing.is_empty() { fail Untraceable { names: search.missing.keys(), why } }
  []
}

// The versions that no record so far has made. Those that one has as an earlier text are
// `only_quoted`, and the rest are `missing`.
data Search { missing: Set<Name>, only_quoted: Set<Name> = Set() }

fn Search.look_in(edit self, record: Record, versions: Parcels) {
  for name, made in record.edits {
    version = versions.get(name) else continue
    if made.after == version.text {
      _ = @missing.swap_remove(name)
      _ = @only_quoted.swap_remove(name)
    } else if made.before == version.text and @missing.has(name) {
      _ = @missing.swap_remove(name)
      @only_quoted.add(name)
    }
  }
}
