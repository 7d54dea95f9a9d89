// Checks that a desk's copies came from this office. They may not have, if the desk was used with
// another, or if this one was restored from a backup. Such a copy looks unedited, though the office
// doesn't have its text.
import io
import ./change { Number }
import ./history
import ./parcel { Name, Parcels }
import ./records

pub data Foreign { names: List<Name> }

pub Foreign is Shown {
  fn text(self) -> Text {
    """
      these copies start from a text that this office has never had: {@names.sorted().join(", ")}
        Move them aside, check out again, and put them back
      """
  }
}

pub data Untraceable { names: List<Name>, why: Text }

pub Untraceable is Shown {
  fn text(self) -> Text {
    "can't tell whether the copies of {@names.sorted().join(", ")} came from this office: {@why}"
  }
}

// `current` is the office after change `latest`, and `copied` names the copies on the desk. Returns
// those copies' bases that the office used to have, and fails if there are any that it never had.
pub fn superseded(
  office: io.Folder,
  latest: Number,
  current: Parcels,
  bases: Parcels,
  copied: [Name],
) -> Parcels {
  // Every copy's base is the office's version, or else was found in the history.
  claim if succeeds {
    every name in copied {
      if bases.get(name) is some(base) { current.get(name) == base or result.get(name) == base }
    }
  }

  claim if succeeds {
    last unrecorded(_, _, _, sought) returned names
      and names.is_empty()
      and identical(sought, result)
  }

  var outdated: Parcels = Map()
  for name in copied {
    if bases.get(name) is some(base) and current.get(name) != base { outdated[name] = base }
  }

  names = unrecorded(office, latest, current, outdated)
  if not names.is_empty() { fail Foreign { names } }
  outdated
}

// Returns the names of the versions that no change ever gave to their parcels.
//
// It goes back from the latest change, and usually only as far as the desk's last checkout. By then
// each version has turned up as some edit's earlier text. Those may be damaged, so they're only
// believed if the office that they rewind to has the right digest.
fn unrecorded(
  office: io.Folder,
  latest: Number,
  current: Parcels,
  versions: Parcels,
) -> List<Name> {
  if versions.is_empty() { return [] }
  var unconfirmed = Set.of(versions.keys()), unseen = Set.of(versions.keys())
  var rewound = Map<Name, Text?>(), has_compared = false, trouble: Text? = none
  for number in reverse 1..latest + 1 {
    record = history.read_record(office, number) catch e {
      trouble = "{e}"
      continue
    }

    if unseen.is_empty() and not has_compared {
      if digest_with(current, rewound) == record.digest { return [] }
      has_compared = true
    }

    for name, made in record.edits {
      rewound[name] = made.before
      version = versions.get(name) else continue
      if made.after == version.text { _ = unconfirmed.swap_remove(name) }
      if made.after == version.text or made.before == version.text { _ = unseen.swap_remove(name) }
    }

    if unconfirmed.is_empty() { return [] }
  }

  why = trouble else return unconfirmed.keys()

  // A record that can't be read may have made these, so the later records' word has to do.
  if not unseen.is_empty() { fail Untraceable { names: unseen.keys(), why } }
  []
}

fn digest_with(current: Parcels, replaced: Map<Name, Text?>) -> Text {
  var texts = history.texts_of(current)
  for name, earlier in replaced { history.set_text(edit texts, name, earlier) }
  records.digest(texts)
}
