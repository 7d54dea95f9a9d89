// A desk is a surveyor's own folder of copies. A hidden file there has the version that each copy
// started from, which is its base. A copy is never on the disk with another version's base, unless
// a merge has noted that, and then opening the desk puts it right.
//
// An editor ignores the desk's lock, so a copy may be saved between any two file operations here.
import file_changes
import io
import json { Json }
import ./change { Edit, Edits, Number }
import ./history { History }
import ./merge { Replacements }
import ./parcel { Name, Parcel, Parcels, file_name }
import ./queue
import ./records

// A copy with just this word in it asks for its parcel to be retired. Deleting a copy only discards
// it.
pub const retired_marker = "retired"
const checkout_file = ".checkout.json"
const attempt_file = ".commit.json"
const merge_file = ".merge.json"

// A copy has this before its parcel's name while it's being discarded. It's no longer than
// ".parcel", so that the longest names still fit.
const held_prefix = ".held~"

// A merged text has this before its parcel's name until it takes its copy's place.
const draft_prefix = ".merge~"

data Checkout { bases: Parcels = Map() }

Checkout is Json { is_saved = true }

// A commit that the desk hasn't seen the end of, and the number that its change was to have. The
// edits are all of the desk's, even those that the office already had.
pub data Attempt { number: Number, author: Text, message: Text, time: Moment, edits: Edits }

Attempt is Json { is_saved = true }

// If the attempt came to nothing, a colleague's change may have its number, and even its edits. But
// the time is read under the office's lock, so it won't have that too.
pub fn Attempt.took_effect(self, past: History) -> Bool {
  if not 1 <= @number <= past.latest { return false }
  record = past.record(@number)
  record.time == @time
    and record.author == @author
    and record.message == @message
    and record.edits.all(
      (name, made) => @edits.get(name).map(ours => records.text_edit(ours)) == made
    )
}

// A merge that the desk hasn't seen the end of. Every draft is written before this is, and none is
// removed while it's there. So a draft is gone just if it has taken its copy's place, whatever an
// editor has saved since.
data Merging { replacements: Replacements }

Merging is Json { is_saved = true }

// While this exists, other commands that use the desk wait.
pub type Desk { folder: io.Folder, lock: io.Lock, checkout: Checkout }

pub type Problem = malformed(List<Text>) | damaged(file: Text, why: Text) | saved_meanwhile

pub Problem is Shown {
  fn text(self) -> Text {
    match self {
      :malformed(mistakes) => "some copies can't be read:\n  {mistakes.join("\n  ")}"
      :damaged(file, why) => "the desk's {file} is damaged, so check out to a new folder: {why}"
      :saved_meanwhile => "a copy was saved during the checkout, so check out again"
    }
  }
}

// Any folder is a desk. In one that had no checkout, every parcel is new.
pub fn open(path: Path) -> Desk {
  claim never uses files except [
    files.read,
    io.Folder.open_to_edit,
    queue.lock,
    put_back,
    Desk.end_merge,
  ]

  // Of a cut-off merge, it only finishes the replacements that are found to have been made.
  claim before Desk.end_merge(_, made) {
    made.is_empty() or (last find_installed returned found and identical(found, made))
  }

  folder = io.Folder.open_to_edit(path)
  lock = queue.lock(folder)
  files = folder.list_names()
  installed: Replacements = if files.has(merge_file) { find_installed(folder) } else { Map() }

  // A command that was cut off may have been holding a copy.
  for file in files {
    if file.strip_prefix(held_prefix) is some(name) and not installed.has(name) {
      put_back(folder, name)
    }
  }

  checkout = read_checkout(folder)
  var desk = Desk { folder, lock, checkout }
  if files.any(file => file == merge_file or file.starts_with(draft_prefix)) {
    _ = desk.end_merge(installed)
  }

  desk
}

fn read_checkout(folder: io.Folder) -> Checkout {
  saved = folder.read(checkout_file) catch io.Error { reason: :missing, .. } { return Checkout {} }
  json.decode_saved<Checkout>(saved) catch e { fail Problem.damaged(checkout_file, "{e}") }
}

pub fn Desk.bases(self) -> read Parcels { @checkout.bases }

// Returns the names of the parcels that have a copy here.
pub fn Desk.copied(self) -> List<Name> {
  @folder.list_names().filter_map(file => parcel.name_of_file(file))
}

fn Desk.read_copy(self, name: Str) -> List<u8>? {
  claim before io.Folder.read(_, path, _) { path == file_name(name) }
  claim if succeeds {
    if result is some(contents) {
      was_read_as(file_name(name), contents)
    } else {
      any io.Folder.read failed e { e.reason is :missing }
    }
  }

  @folder.read(file_name(name)) catch io.Error { reason: :missing, .. } { none }
}

// Gives these copies new bases. Editors seldom flush what they save, and a copy that lost its last
// save to a power cut would look like an edit that undoes its new base. So the copies go first.
fn Desk.rebase(edit self, updates: Edits) {
  claim change.leads_to(old @checkout.bases, updates, @checkout.bases)
  claim never uses files except [io.Folder.sync_all, io.Folder.sync, io.Folder.save]
  claim before io.Folder.save(_, path, _, _, _) {
    path == checkout_file
      and io.Folder.sync(path: "") returned _
      and last io.Folder.sync_all(_, flushed) returned _
      and every name, update in updates {
        (old @checkout.bases).get(name) == update.after or flushed.has(file_name(name))
      }
  }

  var files = List<Text>()
  for name, update in updates {
    invariant every done, made in updates {
      _rest.has(done) or @checkout.bases.get(done) == made.after or files.has(file_name(done))
    }

    if @checkout.bases.get(name) != update.after { files.push(file_name(name)) }
  }

  change.apply(edit @checkout.bases, updates)
  @folder.sync_all(files)
  @folder.sync()
  @folder.save(checkout_file, json.encode(@checkout))
}

fn held_name(name: Str) -> Text { "{held_prefix}{name}" }

spec fn was_read_as(file: Str, contents: [u8]) -> Bool {
  last io.Folder.read(_, path) returned found and path == file and found == contents
}

spec fn was_name_taken() -> Bool {
  any io.Folder.rename_new failed e { e.reason is :exists }
}

type Hold = held | missing | different

// Moves a copy to its hidden name, and keeps it there if it has just these contents. It's compared
// once it's out of an editor's reach, so that a later save can't be lost in its place.
fn hold(folder: io.Folder, name: Str, expected: [u8]) -> Hold {
  held = held_name(name)
  folder.rename_new(file_name(name), held, durable: false) catch io.Error { reason: :missing, .. } {
    return :missing
  }

  if folder.read(held) == expected { return :held }
  put_back(folder, name)
  :different
}

// Removes a copy if it has just these contents, and returns whether it's gone.
fn discard(folder: io.Folder, name: Str, expected: [u8]) -> Bool {
  claim never uses files except [files.read, io.Folder.rename_new, io.Folder.remove, put_back]
  claim before io.Folder.rename_new(_, from, to, _, _) {
    (from == file_name(name) and to == held_name(name))
      or (from == held_name(name) and to == file_name(name))
  }

  // What it holds is only removed if it has those contents, or the surveyor has replaced it.
  claim before io.Folder.remove(_, removed, _) {
    removed == held_name(name) and (was_read_as(removed, expected) or was_name_taken())
  }

  // It doesn't say that a copy with other contents is gone.
  claim if succeeds and result {
    was_read_as(held_name(name), expected)
      or any io.Folder.rename_new failed e { e.reason is :missing }
  }

  found = hold(folder, name, expected)
  if found == :held { folder.remove(held_name(name), durable: false) }
  found != :different
}

// If the surveyor has saved the copy again since, that save replaces the one that was held.
fn put_back(folder: io.Folder, name: Str) {
  claim never uses files except [io.Folder.rename_new, io.Folder.remove]
  claim before io.Folder.rename_new(_, from, to, _, into) {
    from == held_name(name) and to == file_name(name) and into is none
  }

  claim before io.Folder.remove(_, removed, _) { removed == held_name(name) and was_name_taken() }

  folder.rename_new(held_name(name), file_name(name)) catch io.Error { reason: :exists, .. } {
    folder.remove(held_name(name))
  }
}

fn is_retirement(contents: [u8]) -> Bool { contents.trim() == retired_marker.bytes }

fn is_copy_of(contents: [u8], version: read Parcel?) -> Bool {
  version is some(known) and contents == known.text.bytes
}

spec fn was_unedited(file: Str, base: Parcel?) -> Bool {
  base is some(version) and io.Folder.read(path: file) returned version.text.bytes
}

// Returns the copies that differ from their bases.
pub fn Desk.edits(self) -> Edits {
  // Each edit says which version its copy started from, and has that copy's text.
  claim never uses files except [files.read]
  claim if succeeds {
    every name, made in result {
      made.before == @checkout.bases.get(name)
        and any io.Folder.read(_, file, _) returned contents {
          parcel.name_of_file(file) == name
            and if made.after is some(version) {
              contents == version.text.bytes
            } else {
              contents.trim() == "retired".bytes
            }
        }
    }
  }

  // No copy that was listed is left out, unless it has its base's text.
  claim if succeeds {
    last io.Folder.list_names returned listed and every file in listed {
      if parcel.name_of_file(file) is some(name) {
        result.has(name) or was_unedited(file, @checkout.bases.get(name))
      }
    }
  }

  var edits: Edits = Map(), mistakes = List<Text>()
  files = @folder.list_names()
  for index, file in files {
    invariant if mistakes.is_empty() {
      every done in files[..index] {
        if parcel.name_of_file(done) is some(name) {
          edits.has(name) or was_unedited(done, @checkout.bases.get(name))
        }
      }
    }

    if file.starts_with(".") or not file.ends_with(".parcel") { continue }
    name = parcel.name_of_file(file) else {
      mistakes.push("{file}: a parcel's name is a letter or digit, and then those or . _ -")
      continue
    }

    contents = @folder.read(file)
    before: read Parcel? = @checkout.bases.get(name)
    if is_copy_of(contents, before) { continue }
    if is_retirement(contents) {
      edits[name] = Edit { before, after: none }
    } else if contents.utf8() is some(text) {
      after = parcel.parse(text) catch e {
        mistakes.push("{file}: {e.explanation()}")
        continue
      }

      edits[name] = Edit { before, after }
    } else {
      mistakes.push("{file}: it isn't UTF-8 text")
    }
  }

  if not mistakes.is_empty() { fail Problem.malformed(mistakes) }
  edits
}

// The attempt's edits may become bases after a power cut, so its copies are flushed first, as they
// are in `rebase`.
pub fn Desk.note_attempt(self, attempt: Attempt) {
  claim never uses files except [io.Folder.sync_all, io.Folder.sync, io.Folder.save]
  claim before io.Folder.save(_, path, _, _, durable) {
    path == attempt_file
      and durable
      and io.Folder.sync(path: "") returned _
      and last io.Folder.sync_all(_, flushed) returned _
      and every name, _ in attempt.edits { flushed.has(file_name(name)) }
  }

  claim if succeeds { io.Folder.save returned _ }

  @folder.sync_all(attempt.edits.map((name, _) => file_name(name)))
  @folder.sync()
  @folder.save(attempt_file, json.encode(attempt))
}

pub fn Desk.attempt(self) -> Attempt? {
  saved = @folder.read(attempt_file) catch io.Error { reason: :missing, .. } { return none }
  json.decode_saved<Attempt>(saved) catch e { fail Problem.damaged(attempt_file, "{e}") }
}

// Makes the committed versions the bases for further edits, and ends the attempt. If it's cut off,
// it can be called again. Returns the names of the `retired` markers that it took away.
pub fn Desk.note_committed(edit self, edits: Edits) -> List<Name> {
  // The only copies that it removes are markers, of the retirements that were committed.
  claim never uses files except [files.read, Desk.rebase, discard, io.Folder.sync, forget_attempt]
  claim before discard(_, name, expected) {
    expected.trim() == "retired".bytes
      and any retired, made in edits { retired == name and made.after is none }
  }

  claim change.leads_to(old @checkout.bases, edits, @checkout.bases)

  // The attempt is kept until there's nothing left to do.
  claim before forget_attempt(_) { Desk.rebase returned _ }
  claim before discard(_, _, _) { not forget_attempt called }

  @rebase(edits)
  markers = @remove_markers(edits)
  forget_attempt(@folder)
  markers
}

// Takes away the `retired` markers of edits that the office has, and returns their names.
pub fn Desk.remove_markers(self, edits: Edits) -> List<Name> {
  claim never uses files except [files.read, discard, io.Folder.sync]
  claim before discard(_, name, expected) {
    expected.trim() == "retired".bytes
      and any retired, made in edits { retired == name and made.after is none }
  }

  var markers = List<Name>()
  for name, made in edits {
    if made.after is none and @read_copy(name) is some(contents) and is_retirement(contents) {
      if discard(@folder, name, contents) { markers.push(name) }
    }
  }

  if edits.any((_, made) => made.after is none) { @folder.sync() }
  markers
}

fn forget_attempt(folder: io.Folder) { folder.remove(attempt_file) }

// Returns the edits to the `copied` parcels that ask for just what the office has. Unlike `edits`,
// it doesn't mind a copy that's half written.
pub fn Desk.done_edits(self, office: Parcels, copied: [Name]) -> Edits {
  claim never uses files except [files.read]
  claim if succeeds {
    every name, made in result {
      made.after == office.get(name)
        and any Desk.read_copy(_, wanted) returned some(contents) {
          wanted == name
            and if made.after is some(version) {
              contents == version.text.bytes
            } else {
              contents.trim() == "retired".bytes
            }
        }
    }
  }

  var done: Edits = Map()
  for name in copied {
    base: read Parcel? = @checkout.bases.get(name)
    current: read Parcel? = office.get(name)
    if current is not none and base == current { continue }

    // A stray that only has a copy's name is left for `edits` to report.
    found = @read_copy(name) catch io.Error {
      reason: :is_folder | :not_file | :link | :denied,
      ..,
    } {
      continue
    }

    contents = found else continue
    if is_copy_of(contents, current) or (current is none and is_retirement(contents)) {
      done[name] = Edit { before: base, after: current }
    }
  }

  done
}

// Has these copies start from the office's versions, and changes none of them. If the office then
// undoes an edit, its copy is merely old, or its marker is stale, so a commit can't make it again.
pub fn Desk.note_done(edit self, done: Edits) {
  claim never uses files except [Desk.rebase]
  claim change.leads_to(old @checkout.bases, done, @checkout.bases)

  if not done.is_empty() { @rebase(done) }
}

type CopyState = up_to_date | replaceable | edited

fn copy_state(contents: [u8]?, base: read Parcel?, current: read Parcel?) -> CopyState {
  // A copy is only replaced if it's missing, or is still just as it was checked out.
  claim if result == :replaceable and contents is some(bytes) {
    base is some(version) and bytes == version.text.bytes
  }

  found = contents else return :replaceable
  if is_copy_of(found, current) {
    :up_to_date
  } else if is_copy_of(found, base) {
    :replaceable
  } else {
    :edited
  }
}

// The names of the copies that a checkout took away, of those that it then wrote, and of the edited
// ones that it had to leave stale.
pub data Outcome { discarded: List<Name> = [], written: List<Name> = [], stale: List<Name> = [] }

// Whether the desk was found to have no copy of a parcel but this version, or its copy was
// discarded.
spec fn was_clear(name: Name, version: Parcel?) -> Bool {
  discard(name: name) returned true
    or any Desk.read_copy(_, wanted) returned found {
      wanted == name and (found is none or (version is some(known) and found == known.text.bytes))
    }
}

// Adds copies of the named parcels. It also brings the desk's unedited copies up to date, since
// otherwise old and new ones could show half of a boundary move. `superseded` has the old bases
// that the office is known to have had.
pub fn Desk.check_out(edit self, office: Parcels, superseded: Parcels, names: [Name]) -> Outcome {
  // The only copies that it removes are just as they were checked out.
  claim never uses files except [files.read, Desk.rebase, discard, add_copies]
  claim before discard(_, name, expected) {
    (old @checkout.bases).get(name) is some(base) and expected == base.text.bytes
  }

  // The office has had their text.
  claim before discard(_, name, expected) {
    superseded.get(name) is some(version) and expected == version.text.bytes
  }

  // Its removals are flushed before the bases change, and the new copies come after that.
  claim before io.Folder.save(_, _, _, _, _) { io.Folder.sync returned _ }
  claim before discard(_, _, _) { not io.Folder.sync called }
  claim before add_copies(_, _, _) { Desk.rebase returned _ }

  // An edited copy keeps its base, so that it's still found to be stale.
  claim every name: Name {
    @checkout.bases.get(name) == (old @checkout.bases).get(name)
      or (@checkout.bases.get(name) == office.get(name) and was_clear(name, office.get(name)))
  }

  var wanted = Set.of(names), outcome = Outcome {}, updates: Edits = Map()
  wanted.extend(@checkout.bases.keys())
  for name in wanted.keys().sorted() {
    invariant every each, update in updates {
      update.before == @checkout.bases.get(each)
        and update.after == office.get(each)
        and was_clear(each, office.get(each))
    }

    base: read Parcel? = @checkout.bases.get(name)
    current: read Parcel? = office.get(name)
    contents = @read_copy(name)
    var state = copy_state(contents, base, current)

    // A copy may have been put here since the bases were looked up, and then it's left alone.
    if state == :replaceable and contents is not none and superseded.get(name) != base {
      state = :edited
    }

    // The old copy has to go first, which it doesn't if the surveyor has just saved it.
    if state == :replaceable and contents is some(found) {
      is_gone = discard(@folder, name, found)
      if is_gone { outcome.discarded.push(name) } else { state = :edited }
    }

    if state == :edited {
      if base != current { outcome.stale.push(name) }
      continue
    }

    if state == :replaceable and current is not none { outcome.written.push(name) }
    updates[name] = Edit { before: base, after: current }
  }

  // The old copies go before their bases change, and the new ones come after. So a crash can only
  // leave copies missing, and the next checkout writes those.
  @rebase(updates)
  add_copies(@folder, office, outcome.written) catch io.Error { reason: :exists, .. } {
    @restore_bases(updates)
    fail Problem.saved_meanwhile
  }

  outcome
}

// Fails with :exists if the surveyor has saved one of these meanwhile.
fn add_copies(folder: io.Folder, office: Parcels, names: [Name]) {
  claim before file_changes.SaveBatch.stage(_, _, _, options, _) { options.overwrite is :nothing }
  claim never uses files except [file_changes.save_many, file_changes.SaveBatch.stage]

  options = file_changes.SaveOptions { overwrite: :nothing }
  file_changes.save_many(
    (edit batch) => for name in names {
      batch.stage(folder, file_name(name), options, add => add(office[name].text))
    }
  )
}

// A copy that was saved during a checkout may have started from the old version, so it gets its old
// base back. Otherwise committing it could undo a colleague's work.
fn Desk.restore_bases(edit self, updates: Edits) {
  claim every name: Name {
    @checkout.bases.get(name) == (old @checkout.bases).get(name)
      or (updates.get(name) is some(update) and @checkout.bases.get(name) == update.before)
  }

  var reverts: Edits = Map()
  for name, update in updates {
    if @read_copy(name) is some(contents) and not is_copy_of(contents, update.after) {
      reverts[name] = Edit { before: update.after, after: update.before }
    }
  }

  @rebase(reverts)
}

fn draft_name(name: Str) -> Text { "{draft_prefix}{name}" }

// Replaces stale copies with their merged texts, and returns their names. It leaves out any that
// the surveyor has saved since it was read. If it's cut off, the desk next opens with each copy
// either merged or still stale, and with none missing for a commit to leave out.
pub fn Desk.merge(edit self, replacements: Replacements) -> List<Name> {
  // No copy is touched until the merge is noted, and each has to be the one that was merged.
  claim never uses files except [note_merge, install_draft, Desk.end_merge]
  claim before install_draft(_, name, expected) {
    last note_merge(_, noted) returned _
      and identical(noted, replacements)
      and replacements.get(name) is some(made)
      and expected == made.desk.text.bytes
  }

  // A base only changes for a copy that was replaced, and to the version that it was merged with.
  claim every name: Name {
    @checkout.bases.get(name) == (old @checkout.bases).get(name)
      or (replacements.get(name) is some(made)
        and @checkout.bases.get(name) == made.office
        and install_draft(name: name) returned true)
  }

  if replacements.is_empty() { return [] }
  note_merge(@folder, replacements)
  var installed: Replacements = Map()
  for name, replacement in replacements {
    invariant every done, made in installed {
      replacements.get(done) == made and install_draft(name: done) returned true
    }

    if install_draft(@folder, name, replacement.desk.text) { installed[name] = replacement }
  }

  @end_merge(installed)
}

fn note_merge(folder: io.Folder, replacements: Replacements) {
  // Every draft is written and flushed before the merge is noted.
  claim never uses files except [write_draft, io.Folder.sync_all, io.Folder.sync, io.Folder.save]
  claim before write_draft(_, _, _) { not io.Folder.sync_all called and not io.Folder.sync called }
  claim before io.Folder.save(_, path, _, _, durable) {
    path == merge_file
      and durable
      and io.Folder.sync(path: "") returned _
      and last io.Folder.sync_all(_, flushed) returned _
      and every name, made in replacements {
        write_draft(name: name, contents: made.merged.text.bytes) returned _
          and flushed.has(draft_name(name))
      }
  }

  claim if succeeds { io.Folder.save returned _ }

  for name, replacement in replacements { write_draft(folder, name, replacement.merged.text) }
  folder.sync_all(replacements.map((name, _) => draft_name(name)))
  folder.sync()
  folder.save(merge_file, json.encode(Merging { replacements }))
}

// A draft has the permissions of the copy that it's to replace.
fn write_draft(folder: io.Folder, name: Str, contents: [u8]) {
  claim never uses files except [io.Folder.create_new, io.File.add, io.File.close]
  claim before io.Folder.create_new(_, created, _, _, _) { created == draft_name(name) }
  claim before io.File.add(_, data) { data == contents and not io.File.add called }
  claim if succeeds { io.File.add returned _ and io.File.close returned _ }

  file = folder.create_new(draft_name(name), replacing: file_name(name))
  file.add(contents)
  file.close()
}

// Puts a draft in its copy's place if the copy has just these contents, and returns whether it did.
// The old copy is then left held, since the draft's new name may not be on the disk yet.
fn install_draft(folder: io.Folder, name: Str, expected: [u8]) -> Bool {
  claim never uses files except [files.read, io.Folder.rename_new, put_back]
  claim before io.Folder.rename_new(_, from, to, _, _) {
    (from == file_name(name) and to == held_name(name))
      or (from == held_name(name) and to == file_name(name))
      or (from == draft_name(name)
        and to == file_name(name)
        and was_read_as(held_name(name), expected))
  }

  claim if succeeds and result { io.Folder.rename_new(from: draft_name(name)) returned _ }

  if hold(folder, name, expected) != :held { return false }
  file = file_name(name)
  folder.rename_new(draft_name(name), file, durable: false) catch io.Error { reason: :exists, .. } {
    put_back(folder, name)
    return false
  }

  true
}

// Returns the replacements that a cut-off merge had made.
fn find_installed(folder: io.Folder) -> Replacements {
  saved = folder.read(merge_file)
  var noted = json.decode_saved<Merging>(saved) catch e { fail Problem.damaged(merge_file, "{e}") }
  present = Set.of(folder.list_names())
  noted.replacements.retain((name, _) => not present.has(draft_name(name)))
  noted.replacements
}

// Gives the merged copies their new bases, and returns their names. It then clears away the rest of
// the merge. If it's cut off, it can be called again.
fn Desk.end_merge(edit self, installed: Replacements) -> List<Name> {
  // An old copy is only removed once its replacement's name has been flushed.
  claim never uses files except [files.read, io.Folder.sync, io.Folder.remove, Desk.rebase]
  claim before io.Folder.remove(_, path, _) {
    io.Folder.sync(path: "") returned _
      and (path == merge_file
        or path.starts_with(draft_prefix)
        or any name, _ in installed { path == held_name(name) })
  }

  // The note outlasts the old bases, and the drafts outlast the note.
  claim before Desk.rebase(_, _) { not forget_merge called }
  claim before clear_drafts(_) { io.Folder.remove(path: merge_file, durable: true) returned _ }

  claim every name: Name {
    @checkout.bases.get(name) == (old @checkout.bases).get(name)
      or (installed.get(name) is some(made) and @checkout.bases.get(name) == made.office)
  }

  @folder.sync()
  var updates: Edits = Map()
  for name, replacement in installed {
    invariant every done, update in updates {
      installed.get(done) is some(made) and update.after == made.office
    }

    @folder.remove(held_name(name), durable: false)

    // If an editor has saved the old text again, a new base would let it undo the office's work.
    is_undone = replacement.merged != replacement.desk
      and @read_copy(name) is some(contents)
      and is_copy_of(contents, replacement.desk)
    if not is_undone {
      updates[name] = Edit { before: @checkout.bases.get(name), after: replacement.office }
    }
  }

  if not updates.is_empty() { @rebase(updates) }
  forget_merge(@folder)
  clear_drafts(@folder)
  updates.keys()
}

fn forget_merge(folder: io.Folder) { folder.remove(merge_file) }

fn clear_drafts(folder: io.Folder) {
  for file in folder.list_names() {
    if file.starts_with(draft_prefix) { folder.remove(file, durable: false) }
  }
}
