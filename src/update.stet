// Brings a desk up to date with the office, by a checkout or a merge. Both take the same steps:
//
//     catch_up      finishes a commit that was cut off
//     take_stock    reads the office, and takes the edits that it has as done
//     refresh       removes those edits' markers, and replaces the unedited copies
//
// Each decides between the last two whether to go on. So one that's turned down there has still
// noted the done edits, but has left their markers.
//
// The caller has the desk open, since a desk is always locked before the office.
import ./change { Edits, Number }
import ./desk
import ./merge
import ./neighbors
import ./office
import ./parcel { Name, Parcels }
import ./parts { Dropped, Side }
import ./provenance

// The desk is now at change `number`. The markers that went are among the outcome's discarded
// copies, and `merged` has the values that each merged copy dropped.
pub data Summary { number: Number, outcome: desk.Outcome, merged: Map<Name, Dropped> = Map() }

// Whether a checkout copies just the named parcels, their neighbors too, or every parcel.
pub type Scope = named | neighbors | all

pub data UnknownParcels { names: List<Name> }

pub UnknownParcels is Shown {
  fn text(self) -> Text { "the office has no parcel named {@names.join(", ")}" }
}

pub data SavedDuringMerge {}

pub SavedDuringMerge is Shown {
  fn text(self) -> Text { "a copy was saved during the merge, so merge again" }
}

pub fn check_out(
  office_path: Path,
  edit copies: desk.Desk,
  named: [Name],
  scope: Scope,
) -> Summary {
  claim never uses files except [catch_up, take_stock, refresh]
  claim before refresh(_, reading, _, _) { is_latest(reading) }

  // Even one that names an unknown parcel takes the edits that the office has as done.
  claim if succeeds or fails UnknownParcels { .. } { take_stock returned _ }

  markers = catch_up(office_path, edit copies)
  reading = take_stock(office_path, edit copies)
  unknown = named.filter(name => not reading.parcels.has(name))
  if not unknown.is_empty() { fail UnknownParcels { names: unknown } }
  names = match scope {
    :named => copy named
    :neighbors => neighbors.with_neighbors(reading.parcels, named)
    :all => reading.parcels.keys()
  }

  Summary { number: reading.number, outcome: refresh(edit copies, reading, names, markers) }
}

// A stale copy that's saved meanwhile may be left out of the summary's `merged`.
pub fn merge_stale(office_path: Path, edit copies: desk.Desk, prefer: Side?) -> Summary {
  // It commits nothing, and changes no copy until it has a plan with no clash.
  claim never uses files except [files.read, catch_up, take_stock, refresh, desk.Desk.merge]
  claim before desk.Desk.edits(_) { catch_up returned _ }
  claim before refresh(_, reading, _, _) { is_latest(reading) and merge.plan returned _ }
  claim before desk.Desk.merge(_, replacements) {
    last merge.plan returned plan and identical(plan.replacements, replacements)
  }

  // The plan is for this desk and this office. Even one that clashes comes after `take_stock`.
  claim before merge.plan(current, proposed, preferred) {
    preferred == prefer
      and last desk.Desk.edits returned edits
      and identical(edits, proposed)
      and last take_stock returned found
      and identical(found.parcels, current)
  }

  markers = catch_up(office_path, edit copies)
  edits = copies.edits()
  reading = take_stock(office_path, edit copies)
  plan = merge.plan(reading.parcels, edits, prefer)

  // This comes first, so that its failure can't leave a dropped value unreported.
  outcome = refresh(edit copies, reading, [], markers) catch desk.Problem.saved_meanwhile {
    fail SavedDuringMerge {}
  }

  merged = Map.of(copies.merge(plan.replacements), name => (name, plan.dropped[name]))
  Summary { number: reading.number, outcome, merged }
}

// If the desk's last commit was cut off after it took effect, this does what was left to do on the
// desk. Otherwise its edits would look new again once a colleague had undone them. Returns the
// names of the `retired` markers that it took away.
pub fn catch_up(office_path: Path, edit copies: desk.Desk) -> List<Name> {
  claim never uses files except [files.read, office.open, desk.Desk.note_committed]

  // The desk takes the attempt's edits as committed just when the office has that very change.
  claim before desk.Desk.note_committed(_, edits) {
    last desk.Desk.attempt returned some(attempt)
      and identical(edits, attempt.edits)
      and last desk.Attempt.took_effect(looked_up) returned true
      and identical(looked_up, attempt)
  }

  claim if succeeds {
    desk.Desk.attempt returned none
      or desk.Attempt.took_effect returned false
      or desk.Desk.note_committed returned _
  }

  attempt = copies.attempt() else return []
  opened = office.open(office_path)

  // Catching up may take a marker away, and no copy may change on a desk from another office.
  parcels = opened.parcels()
  opened.require_recorded(parcels, provenance.outdated(parcels, copies.bases(), copies.copied()))

  past = opened.into_history()
  if attempt.took_effect(past) { copies.note_committed(attempt.edits) } else { [] }
}

// The office at one moment. `superseded` has its earlier versions that a desk's copies start from,
// and `done` has the desk's edits that it has already.
data Reading { number: Number, parcels: Parcels, superseded: Parcels, done: Edits }

spec fn is_latest(reading: Reading) -> Bool {
  last take_stock returned found and identical(found, reading)
}

// Reads the office, and has the desk take the edits that it finds there as done. It changes no
// copy.
fn take_stock(office_path: Path, edit copies: desk.Desk) -> Reading {
  claim never uses files except [files.read, office.open, desk.Desk.note_done]
  claim if succeeds {
    last read_office returned found
      and identical(found, result)
      and last desk.Desk.note_done(_, noted) returned _
      and identical(noted, result.done)
  }

  reading = read_office(office_path, copies)
  copies.note_done(reading.done)
  reading
}

// Fails if one of the desk's copies didn't come from this office.
fn read_office(office_path: Path, copies: desk.Desk) -> Reading {
  claim if succeeds {
    last provenance.outdated(current, bases, checked) returned known
      and identical(known, result.superseded)
      and identical(current, result.parcels)
      and identical(bases, copies.bases())
      and last desk.Desk.copied returned names
      and names == checked
      and last provenance.require_recorded(_, _, searched, sought) returned _
      and identical(searched, result.parcels)
      and identical(sought, result.superseded)
  }

  claim if succeeds {
    last desk.Desk.done_edits(_, current) returned found
      and identical(current, result.parcels)
      and every name, made in result.done { found.get(name) == made }
  }

  opened = office.open(office_path)
  (parcels, copied) = (opened.parcels(), copies.copied())
  superseded = provenance.outdated(parcels, copies.bases(), copied)
  opened.require_recorded(parcels, superseded)
  var done = copies.done_edits(parcels, copied)
  for misspelled in opened.never_had(parcels, done) { _ = done.swap_remove(misspelled) }
  Reading { number: opened.latest, parcels, superseded, done }
}

// Brings the unedited copies up to date, and adds those of `names`. `markers` are the ones that
// `catch_up` took away, to be reported with the rest.
fn refresh(
  edit copies: desk.Desk,
  reading: Reading,
  names: [Name],
  markers: [Name],
) -> desk.Outcome {
  // Markers only go for edits that were found done, and old copies on the word of the history.
  claim never uses files except [desk.Desk.remove_markers, desk.Desk.check_out]
  claim before desk.Desk.remove_markers(_, removed) { identical(removed, reading.done) }
  claim before desk.Desk.check_out(_, _, known, _) { identical(known, reading.superseded) }

  removed = markers + copies.remove_markers(reading.done)
  var outcome = copies.check_out(reading.parcels, reading.superseded, names)
  outcome.discarded += removed
  outcome
}
