// Puts merged texts in their copies' places, and recovers a merge that was cut off.
part of desk

const merge_file = ".merge.json"

// A merged text has this before its parcel's name until it takes its copy's place.
const draft_prefix = ".merge~"

// A merge that the desk hasn't seen the end of. Every draft is written before this is, and none is
// removed while it's there. So a draft is gone just if it has taken its copy's place, whatever an
// editor has saved since.
data Merging { replacements: Replacements }

Merging is Json { is_saved = true }

fn draft_name(name: Str) -> Text { "{draft_prefix}{name}" }

// Replaces stale copies with their merged texts, and returns their names. It leaves out any that
// the surveyor has saved since it was read. If it's cut off, the desk next opens with each copy
// either merged or still stale, and with none missing for a commit to leave out.
pub fn Desk.merge(edit self, replacements: Replacements) -> List<Name> {
  // No copy is touched until the merge is noted, and each has to be the one that was merged.
  claim never uses files except [note_merge, install_draft, Desk.end_merge]
  claim before install_draft(_, name, expected) {
    last note_merge(_, noted) returned _
      and identical(noted, replacements)
      and replacements.get(name) is some(made)
      and expected == made.desk.text.bytes
  }

  // A base only changes for a copy that was replaced, and to the version that it was merged with.
  claim every name: Name {
    @checkout.bases.get(name) == (old @checkout.bases).get(name)
      or (replacements.get(name) is some(made)
        and @checkout.bases.get(name) == made.office
        and install_draft(name: name) returned true)
  }

  if replacements.is_empty() { return [] }
  note_merge(@folder, replacements)
  var installed: Replacements = Map()
  for name, replacement in replacements {
    invariant every done, made in installed {
      replacements.get(done) == made and install_draft(name: done) returned true
    }

    if install_draft(@folder, name, replacement.desk.text) { installed[name] = replacement }
  }

  @end_merge(installed)
}

fn note_merge(folder: io.Folder, replacements: Replacements) {
  // Every draft is written and flushed before the merge is noted.
  claim never uses files except [write_draft, io.Folder.sync_all, io.Folder.sync, io.Folder.save]
  claim before write_draft(_, _, _) { not io.Folder.sync_all called and not io.Folder.sync called }
  claim before io.Folder.save(_, path, _, _, durable) {
    path == merge_file
      and durable
      and io.Folder.sync(path: "") returned _
      and last io.Folder.sync_all(_, flushed) returned _
      and every name, made in replacements {
        write_draft(name: name, contents: made.merged.text.bytes) returned _
          and flushed.has(draft_name(name))
      }
  }

  claim if succeeds { io.Folder.save returned _ }

  for name, replacement in replacements { write_draft(folder, name, replacement.merged.text) }
  folder.sync_all(replacements.map((name, _) => draft_name(name)))
  folder.sync()
  folder.save(merge_file, json.encode(Merging { replacements }))
}

// A draft has the permissions of the copy that it's to replace.
fn write_draft(folder: io.Folder, name: Str, contents: [u8]) {
  claim never uses files except [io.Folder.create_new, io.File.add, io.File.close]
  claim before io.Folder.create_new(_, created, _, _, _) { created == draft_name(name) }
  claim before io.File.add(_, data) { data == contents and not io.File.add called }
  claim if succeeds { io.File.add returned _ and io.File.close returned _ }

  file = folder.create_new(draft_name(name), replacing: file_name(name))
  file.add(contents)
  file.close()
}

// Puts a draft in its copy's place if the copy has just these contents, and returns whether it did.
// The old copy is then left held, since the draft's new name may not be on the disk yet.
fn install_draft(folder: io.Folder, name: Str, expected: [u8]) -> Bool {
  claim never uses files except [files.read, io.Folder.rename_new, put_back]
  claim before io.Folder.rename_new(_, from, to, _, _) {
    (from == file_name(name) and to == held_name(name))
      or (from == held_name(name) and to == file_name(name))
      or (from == draft_name(name)
        and to == file_name(name)
        and was_read_as(held_name(name), expected))
  }

  claim if succeeds and result { io.Folder.rename_new(from: draft_name(name)) returned _ }

  if hold(folder, name, expected) != :held { return false }
  file = file_name(name)
  folder.rename_new(draft_name(name), file, durable: false) catch io.Error { reason: :exists, .. } {
    put_back(folder, name)
    return false
  }

  true
}

// Returns the replacements that a cut-off merge had made.
fn find_installed(folder: io.Folder) -> Replacements {
  saved = folder.read(merge_file)
  var noted = json.decode_saved<Merging>(saved) catch e { fail Problem.damaged(merge_file, "{e}") }
  present = Set.of(folder.list_names())
  noted.replacements.retain((name, _) => not present.has(draft_name(name)))
  noted.replacements
}

// Gives the merged copies their new bases, and returns their names. It then clears away the rest of
// the merge. If it's cut off, it can be called again.
fn Desk.end_merge(edit self, installed: Replacements) -> List<Name> {
  // An old copy is only removed once its replacement's name has been flushed.
  claim never uses files except [files.read, io.Folder.sync, io.Folder.remove, Desk.rebase]
  claim before io.Folder.remove(_, path, _) {
    io.Folder.sync(path: "") returned _
      and (path == merge_file
        or path.starts_with(draft_prefix)
        or any name, _ in installed { path == held_name(name) })
  }

  // The note outlasts the old bases, and the drafts outlast the note.
  claim before Desk.rebase(_, _) { not forget_merge called }
  claim before clear_drafts(_) { io.Folder.remove(path: merge_file, durable: true) returned _ }

  claim every name: Name {
    @checkout.bases.get(name) == (old @checkout.bases).get(name)
      or (installed.get(name) is some(made) and @checkout.bases.get(name) == made.office)
  }

  @folder.sync()
  var updates: Edits = Map()
  for name, replacement in installed {
    invariant every done, update in updates {
      installed.get(done) is some(made) and update.after == made.office
    }

    @folder.remove(held_name(name), durable: false)

    // If an editor has saved the old text again, a new base would let it undo the office's work.
    is_undone = replacement.merged != replacement.desk
      and @read_copy(name) is some(contents)
      and is_copy_of(contents, replacement.desk)
    if not is_undone {
      updates[name] = Edit { before: @checkout.bases.get(name), after: replacement.office }
    }
  }

  if not updates.is_empty() { @rebase(updates) }
  forget_merge(@folder)
  clear_drafts(@folder)
  updates.keys()
}

fn forget_merge(folder: io.Folder) { folder.remove(merge_file) }

fn clear_drafts(folder: io.Folder) {
  for file in folder.list_names() {
    if file.starts_with(draft_prefix) { folder.remove(file, durable: false) }
  }
}
