// The office's folder, and the only code that changes its parcels.
//
//     office.lock   marks the folder as an office, and is locked along with the folder
//     .queue.lock   keeps waiting commands in order, and is only there once one has had to wait
//     parcels/      the current versions, which are replaced but never written in place
//     history/      a record of each change
//     staging/      files that are being written, and mean nothing after a crash
//     snapshots/    a folder for each reader
//     set-aside/    files that a repair found altered
//
// A commit holds the lock while it takes these steps, and recovery finishes any that has an intent:
//
//     1. It writes the new versions and an intent record in staging/, and flushes them.
//     2. It renames the record to history/N.intent and flushes that folder, which commits it.
//     3. It renames the new versions into parcels/, and flushes that folder.
//     4. It renames the record to history/N.json, and flushes its folder again.
import io
import ./approval { Approved }
import ./change { Edit, Edits, Number }
import ./history { History }
import ./neighbors { Line }
import ./parcel { Name, Parcel, Parcels }
import ./provenance
import ./queue
import ./records { Record }
import ./steps { Steps }

const lock_file = "office.lock"
const subfolders: List<Text> = ["parcels", "history", "staging", "snapshots"]
const draft_intent = "staging/intent"
const read_only = 0o444

// While this exists, the office is locked and no change is half made. `latest` is the number of its
// last change.
pub type Office {
  pub readonly folder: io.Folder,
  turn: io.Lock,
  lock: io.File,
  pub readonly latest: Number,
}

pub type Problem =
  | not_an_office(path: Text)
  | folder_in_use(path: Text)
  | altered
  | interrupted(Number, cause: io.Error)

pub Problem is Shown {
  fn text(self) -> Text {
    match self {
      :not_an_office(path) =>
        "{path} isn't an office. Name one with --office, or make one with init"
      :folder_in_use(path) => "{path} has other files in it, so it can't become an office"
      :altered => "the office's parcel files were altered outside the engine. Run verify"
      :interrupted(number, cause) =>
        "change {number} may or may not be saved, so commit again to be sure: {cause}"
    }
  }
}

// It's harmless to call this again, whether or not the first call finished.
pub fn create(path: Path) {
  folder = io.Folder.open_or_create(path)
  _turn = queue.lock(folder)
  if not is_office(folder) {
    for name in folder.list_names() {
      is_ours = name == "lost+found"
        or name == queue.file_name
        or (subfolders.has(name) and folder.list_names(name).is_empty())
      if not is_ours { fail Problem.folder_in_use(folder.name) }
    }
  }

  _ = make_missing_parts(folder)
}

// If the lock file is gone, an office is known by its first record, or by having no parcels and no
// history yet. Folders with the right names aren't enough, since opening an office clears staging/.
fn is_office(folder: io.Folder) -> Bool {
  folder.exists(lock_file)
    or history.Status.all.any(status => folder.exists(history.record_path(1, status)))
    or (is_empty_folder(folder, "parcels") and is_empty_folder(folder, "history"))
}

fn is_empty_folder(folder: io.Folder, name: Str) -> Bool {
  folder.stat(name)?.kind == :folder and folder.list_names(name).is_empty()
}

// Backups drop empty folders, and people delete lock files. Returns the lock file.
fn make_missing_parts(folder: io.Folder) -> io.File {
  claim never uses files except [files.read, io.Folder.make_folders, io.Folder.open_to_write]
  claim before io.Folder.open_to_write(_, path, _, _, _) { path == lock_file }

  present = folder.list_names()
  for name in subfolders {
    if present.has(name) { continue }

    // A history that had records can't be made again, and an empty one would disown the parcels.
    if name == "history" and not is_empty_folder(folder, "parcels") { continue }
    Steps.reach("making {name}/")
    folder.make_folders(name)
  }

  // This flushes the office's folder, and so any name that a killed command made there.
  folder.open_to_write(lock_file)
}

// Waits for the office's lock, and finishes any commit that was interrupted.
pub fn open(path: Path) -> Office {
  // Nobody gets at the parcels, or recovers them, without the lock.
  claim before recover(_) {
    io.Folder.lock(shared: false) returned _ and io.File.lock(shared: false) returned _
  }

  claim if succeeds { recover returned _ }
  claim io.File.unlock never called
  claim never uses files except [
    files.read,
    io.Folder.open_to_edit,
    queue.lock,
    make_missing_parts,
    io.File.lock,
    recover,
  ]

  // The latest change is looked for after recovery, which may have finished it.
  claim before history.numbers(_, status) {
    if status == :finished { recover returned _ }
  }

  folder = io.Folder.open_to_edit(path) catch io.Error { reason: :missing, .. } {
    fail Problem.not_an_office("{path}")
  }

  if not is_office(folder) { fail Problem.not_an_office("{path}") }

  // The folder's lock holds even if somebody replaces the file. The file's is for earlier releases,
  // and for scripts that flock it.
  turn = queue.lock(folder)
  lock = make_missing_parts(folder)
  lock.lock()
  recover(folder)
  latest = history.numbers(folder, :finished).last() else 0
  Office { folder, turn, lock, latest }
}

// Releases the lock, which reading the history doesn't need.
pub fn Office.into_history(take self) -> History {
  History { office: take @folder, latest: @latest }
}

pub fn Office.parcels(self) -> Parcels {
  read_parcels(@folder.subfolder("parcels"), history.digest_at(@folder, @latest))
}

// Fails unless the files are exactly those that the digest was made from.
pub fn read_parcels(folder: io.Folder, digest: Str) -> Parcels {
  claim if succeeds {
    last records.digest<Parcel>(found) returned actual
      and identical(found, result)
      and actual == digest
  }

  var parcels: Parcels = Map()
  for file in folder.list_names() {
    name = parcel.name_of_file(file) else continue
    text = folder.read(file).into_text() else fail Problem.altered
    parcels[name] = parcel.parse(text) catch _ { fail Problem.altered }
  }

  if records.digest(parcels) != digest { fail Problem.altered }
  parcels
}

// Returns the names that these edits retire, and that the office has never had. The history is only
// read for those that aren't among its `current` parcels.
pub fn Office.never_had(self, current: Parcels, proposed: Edits) -> List<Name> {
  claim if succeeds {
    every name in result {
      proposed.get(name) is some(made) and made.after is none and not current.has(name)
    }
  }

  var unknown =
    proposed.keys().filter(name => proposed[name].after is none and not current.has(name))
  for number in reverse 1..@latest + 1 {
    if unknown.is_empty() { break }
    edits = history.read_record(@folder, number).edits
    unknown.retain(name => not edits.has(name))
  }

  unknown
}

// Fails unless the office has had each of these versions, which a desk's copies start from.
pub fn Office.require_recorded(self, current: Parcels, versions: Parcels) {
  provenance.require_recorded(@folder, @latest, current, versions)
}

// Some edits, and what they're to be checked with. `bases` and `copied` are those of the desk that
// they came from, if any. `excused` has the lines that an undo may leave with one side.
pub data Proposal {
  edits: read Edits,
  bases: read Parcels = no_parcels,
  copied: List<Name> = [],
  excused: Set<Line> = Set(),
}

const no_parcels: Parcels = Map()

// All that a proposal's verdict needs from the office, so that it can be given without the lock.
pub type Review { parcels: Parcels, never_had: List<Name> }

// Both `status` and a commit begin with this. It fails if the desk's copies came from elsewhere.
pub fn Office.review(self, proposal: Proposal) -> Review {
  parcels = @parcels()
  @require_recorded(parcels, provenance.outdated(parcels, proposal.bases, proposal.copied))
  never_had = @never_had(parcels, proposal.edits)
  Review { parcels, never_had }
}

pub fn Review.verdict(take self, proposal: Proposal) -> Approved {
  approval.approve(take @parcels, proposal.edits, proposal.bases, @never_had, proposal.excused)
}

// Who is committing, and why.
pub data Note { author: Text, message: Text, time: Moment }

pub fn tell_nobody(_number: Number) {}

// Returns the number of the change once it's durable, or none if the office has all of it already.
// `announce` is given that number once the change is approved, and before any of it is written.
pub fn Office.commit<E>(
  edit self,
  proposal: Proposal,
  note: Note,
  announce: fn(Number) fails E = tell_nobody,
) -> Number? {
  claim if succeeds and result is some(saved) { write_change(number: saved) returned _ }
  claim if succeeds and result is none {
    any approval.approve(_, _, _, _, _) returned approved { approved.edits.is_empty() }
  }

  // What's written is the approval of these edits, against the files that the office has now.
  claim never uses files except [files.read, write_change, announce]
  claim write_change.calls.size <= 1
  claim before approval.approve(current, edits, seen, unknown, lines) {
    identical(edits, proposal.edits)
      and identical(lines, proposal.excused)
      and identical(seen, proposal.bases)
      and last Office.parcels returned found
      and identical(found, current)
      and last Office.never_had(_, _, retiring) returned names
      and identical(retiring, proposal.edits)
      and names == unknown
  }

  claim before write_change(_, number, written, _) {
    number == old @latest + 1
      and last approval.approve returned approved
      and identical(approved, written)
  }

  // There's no verdict on a desk whose copies came from somewhere else.
  claim before approval.approve(current, _, _, _, _) {
    last provenance.outdated(found, checked, names) returned versions
      and identical(found, current)
      and identical(checked, proposal.bases)
      and names == proposal.copied
      and last Office.require_recorded(_, parcels, sought) returned _
      and identical(parcels, current)
      and identical(sought, versions)
  }

  // Nothing else refuses a change, and one that's refused writes nothing.
  claim (fails approval.Refusal(_)) == approval.approve failed _
  claim if fails approval.Refusal(_) { write_change never called }

  approved = @review(proposal).verdict(proposal)
  if approved.edits.is_empty() { return none }

  number = @latest + 1
  announce(number)
  write_change(@folder, number, approved, note)
  @latest = number
  number
}

fn write_change(folder: io.Folder, number: Number, approved: Approved, note: Note) {
  // The intent record is flushed, then given its name, and then that name is flushed.
  claim before io.Folder.rename(_, _, _, _, _) { io.Folder.sync(path: draft_intent) returned _ }
  claim before io.Folder.sync(_, path) {
    if path == "history" { io.Folder.rename(from: draft_intent) returned _ }
  }

  // Only then is any parcel touched, and success is only reported after all of that.
  claim before install(_, _) {
    io.Folder.sync(path: "history") returned _ and stage returned _
  }

  claim before finish(_, _) { install returned _ }
  claim if succeeds { install returned _ and finish returned _ }

  // The record holds the approved edits and the digest of their outcome, and is named for `number`.
  claim before io.Folder.sync(_, path) {
    if path == draft_intent { write_intent returned _ }
  }

  claim before write_intent(_, record) {
    last records.text_edits(edits) returned texts
      and identical(edits, approved.edits)
      and identical(record.edits, texts)
      and last records.digest<Parcel>(parcels) returned digest
      and identical(parcels, approved.parcels)
      and record.digest == digest
      and record.author == note.author
      and record.message == note.message
      and record.time == note.time
  }

  claim before name_intent(_, named) { named == number and stage returned _ }

  // Those same edits are staged and installed, and that same record is marked finished.
  claim before stage(_, edits) { identical(edits, approved.edits) }
  claim before install(_, edits) { identical(edits, approved.edits) }
  claim before finish(_, finished) { finished == number }
  claim never uses files except [stage, write_intent, name_intent, io.Folder.sync, install, finish]

  Note { author, message, time } = note
  digest = records.digest(approved.parcels)
  record = Record { author, message, time, edits: records.text_edits(approved.edits), digest }

  // Everything is written before the change is committed, so that a full disk refuses it cleanly.
  stage(folder, approved.edits)
  write_intent(folder, record)
  Steps.reach("flushing the intent")
  folder.sync(draft_intent)

  {
    name_intent(folder, number)
    flush_intent(folder)
    install(folder, approved.edits)
    finish(folder, number)
  } catch cause {
    fail Problem.interrupted(number, cause)
  }
}

fn write_intent(folder: io.Folder, record: Record) {
  claim never uses files except [write_new]
  claim before write_new(_, path, contents) {
    path == draft_intent
      and last records.encode(given) returned text
      and identical(given, record)
      and contents == text.bytes
  }

  claim if succeeds { write_new returned _ }

  Steps.reach("writing the intent")
  write_new(folder, draft_intent, records.encode(record))
}

fn name_intent(folder: io.Folder, number: Number) {
  claim never uses files except [io.Folder.rename]
  claim before io.Folder.rename(_, from, to, _, into) {
    from == draft_intent and to == history.record_path(number, :intent) and into is none
  }

  Steps.reach("naming the intent")
  folder.rename(draft_intent, history.record_path(number, :intent), durable: false)
}

// A change that has an intent is finished, and one that hasn't is dropped. The intent stays until
// the end, so if this is interrupted, the next run does the same again.
fn recover(folder: io.Folder) {
  claim never uses files except [files.read, clear_staging, redo]

  // No intent is passed over.
  claim if succeeds {
    last history.numbers(_, status) returned pending
      and status == :intent
      and every number in pending { redo(number: number) returned _ }
  }

  clear_staging(folder)
  for number in history.numbers(folder, :intent) { redo(folder, number) }
}

fn clear_staging(folder: io.Folder) {
  claim never uses files except [files.read, io.Folder.remove]
  claim before io.Folder.remove(_, path, _) { path.starts_with("staging/") }

  for file in folder.list_names("staging") {
    Steps.reach("clearing staging/{file}")
    folder.remove("staging/{file}", durable: false)
  }
}

fn redo(folder: io.Folder, number: Number) {
  // Recovery keeps the same order as a commit.
  claim before install(_, _) {
    io.Folder.sync(path: "history") returned _ and stage returned _
  }

  claim before finish(_, _) { install returned _ }
  claim if succeeds { finish returned _ }

  // It makes only the edits in this change's intent, and all of those that aren't in place already.
  claim never uses files except [files.read, stage, flush_intent, install, finish]
  claim before history.read_edits(_, wanted, status) { wanted == number and status == :intent }
  claim before stage(_, staged) { is_rest_of_record(staged) }
  claim before install(_, installed) {
    last stage(_, staged) returned _ and identical(staged, installed)
  }

  claim before finish(_, finished) { finished == number }

  edits = history.read_edits(folder, number, :intent)

  // What's in place isn't written again, so this needs no more room than the staged files had.
  var remaining: Edits = Map()
  for name, made in edits {
    if not is_installed(folder, name, made) { remaining[name] = made }
  }

  stage(folder, remaining)
  flush_intent(folder)  // Its writer may have been killed before flushing it.
  install(folder, remaining)
  finish(folder, number)
}

spec fn is_rest_of_record(remaining: Edits) -> Bool {
  last history.read_edits returned recorded
    and every name, made in remaining { recorded.get(name) == made }
    and every name, made in recorded {
      remaining.has(name) or is_installed(name: name, made: made) returned true
    }
}

pub fn is_installed(folder: io.Folder, name: Str, made: Edit) -> Bool {
  // It's only true if the parcel's file was found to have the new text, or to be gone if retired.
  claim before io.Folder.read(_, path, _) { path == current_path(name) }
  claim if succeeds and result {
    if made.after is some(version) {
      last io.Folder.read returned contents and contents == version.text.bytes
    } else {
      any io.Folder.read failed e { e.reason is :missing }
    }
  }

  contents = folder.read(current_path(name)) catch io.Error { reason: :missing, .. } {
    return made.after is none
  }

  made.after is some(version) and contents == version.text.bytes
}

// Puts back versions that the history already has.
pub fn Office.restore(self, edits: Edits) {
  claim never uses files except [stage, install]
  claim before install(_, installed) {
    identical(installed, edits) and last stage(_, staged) returned _ and identical(staged, edits)
  }

  stage(@folder, edits)
  install(@folder, edits)
}

fn staged_path(name: Str) -> Text {
  claim result == "staging/{name}.parcel"

  "staging/{parcel.file_name(name)}"
}

pub fn current_path(name: Str) -> Text {
  claim result == "parcels/{name}.parcel"

  "parcels/{parcel.file_name(name)}"
}

// The file is read-only since snapshots will share it.
pub fn write_new(folder: io.Folder, path: Str, contents: [u8]) {
  // It writes just these contents, once, to a file that wasn't there.
  claim never uses files except [io.Folder.create_new, io.File.add, io.File.close]
  claim before io.Folder.create_new(_, created, _, _, _) { created == path }
  claim before io.File.add(_, data) { data == contents and not io.File.add called }
  claim if succeeds { io.File.add returned _ and io.File.close returned _ }

  file = folder.create_new(path, replacing: none, mode: read_only)
  file.add(contents)
  file.close()
}

// Writes the new versions, and flushes them so that no rename can outlast its file's contents.
fn stage(folder: io.Folder, edits: Edits) {
  // It writes nothing but the new versions, each under its own parcel's name.
  claim never uses files except [write_new, io.Folder.sync_all]
  claim before write_new(_, path, contents) {
    any name, made in edits {
      made.after is some(version) and path == staged_path(name) and contents == version.text.bytes
    }
  }

  // Every one of them is written, and then flushed.
  claim if succeeds { io.Folder.sync_all returned _ }
  claim before io.Folder.sync_all(_, flushed) {
    every name, made in edits {
      if made.after is some(version) {
        write_new(path: staged_path(name), contents: version.text.bytes) returned _
          and flushed.has(staged_path(name))
      }
    }
  }

  var paths = List<Text>()
  for name, made in edits {
    version = made.after else continue
    Steps.reach("staging {name}")
    write_new(folder, staged_path(name), version.text)
    paths.push(staged_path(name))
  }

  Steps.reach("flushing the staged files")
  folder.sync_all(paths)
}

// This is the point after which the change survives a power cut.
fn flush_intent(folder: io.Folder) {
  Steps.reach("flushing the intent's name")
  folder.sync("history")
}

fn install(folder: io.Folder, edits: Edits) {
  // The folder is flushed, and only after the last rename or removal.
  claim if succeeds { io.Folder.sync(path: "parcels") returned _ }
  claim before io.Folder.rename(_, _, _, _, _) { not io.Folder.sync called }
  claim before io.Folder.remove(_, _, _) { not io.Folder.sync called }

  // A parcel is only replaced by its own staged file, and only removed if it's being retired.
  claim never uses files except [io.Folder.rename, io.Folder.remove, io.Folder.sync]
  claim before io.Folder.rename(_, from, to, _, into) {
    into is none and any name, made in edits {
      made.after is not none and from == staged_path(name) and to == current_path(name)
    }
  }

  claim before io.Folder.remove(_, path, _) {
    any name, made in edits { made.after is none and path == current_path(name) }
  }

  // No edit is left out.
  claim before io.Folder.sync(_, _) {
    every name, made in edits {
      if made.after is none {
        io.Folder.remove(path: current_path(name)) returned _
      } else {
        io.Folder.rename(from: staged_path(name), to: current_path(name)) returned _
      }
    }
  }

  for name, made in edits {
    if made.after is none {
      Steps.reach("removing {name}")
      folder.remove(current_path(name), durable: false)
    } else {
      Steps.reach("installing {name}")
      folder.rename(staged_path(name), current_path(name), durable: false)
    }
  }

  Steps.reach("flushing parcels/")
  folder.sync("parcels")
}

fn finish(folder: io.Folder, number: Number) {
  claim never uses files except [io.Folder.rename, io.Folder.sync]
  claim before io.Folder.rename(_, from, to, _, into) {
    from == history.record_path(number, :intent)
      and to == history.record_path(number, :finished)
      and into is none
  }

  claim before io.Folder.sync(_, _) { io.Folder.rename returned _ }
  claim if succeeds { io.Folder.sync(path: "history") returned _ }

  intent = history.record_path(number, :intent)
  Steps.reach("marking the intent finished")
  folder.rename(intent, history.record_path(number, :finished), durable: false)
  Steps.reach("flushing the finished record's name")
  folder.sync("history")
}
