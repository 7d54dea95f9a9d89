// Adds copies to a desk, and brings its unedited ones up to date.
part of desk

type CopyState = up_to_date | replaceable | edited

fn copy_state(contents: [u8]?, base: read Parcel?, current: read Parcel?) -> CopyState {
  // A copy is only replaced if it's missing, or is still just as it was checked out.
  claim if result == :replaceable and contents is some(bytes) {
    base is some(version) and bytes == version.text.bytes
  }

  found = contents else return :replaceable
  if is_copy_of(found, current) {
    :up_to_date
  } else if is_copy_of(found, base) {
    :replaceable
  } else {
    :edited
  }
}

// The names of the copies that a checkout took away, of those that it then wrote, and of the edited
// ones that it had to leave stale.
pub data Outcome { discarded: List<Name> = [], written: List<Name> = [], stale: List<Name> = [] }

// Whether the desk was found to have no copy of a parcel but this version, or its copy was
// discarded.
spec fn was_clear(name: Name, version: Parcel?) -> Bool {
  discard(name: name) returned true
    or any Desk.read_copy(_, wanted) returned found {
      wanted == name and (found is none or (version is some(known) and found == known.text.bytes))
    }
}

// Adds copies of the named parcels. It also brings the desk's unedited copies up to date, since
// otherwise old and new ones could show half of a boundary move. `superseded` has the old bases
// that the office is known to have had.
pub fn Desk.check_out(edit self, office: Parcels, superseded: Parcels, names: [Name]) -> Outcome {
  // The only copies that it removes are just as they were checked out.
  claim never uses files except [files.read, Desk.rebase, discard, add_copies]
  claim before discard(_, name, expected) {
    (old @checkout.bases).get(name) is some(base) and expected == base.text.bytes
  }

  // The office has had their text.
  claim before discard(_, name, expected) {
    superseded.get(name) is some(version) and expected == version.text.bytes
  }

  // Its removals are flushed before the bases change, and the new copies come after that.
  claim before io.Folder.save(_, _, _, _, _) { io.Folder.sync returned _ }
  claim before discard(_, _, _) { not io.Folder.sync called }
  claim before add_copies(_, _, _) { Desk.rebase returned _ }

  // An edited copy keeps its base, so that it's still found to be stale.
  claim every name: Name {
    @checkout.bases.get(name) == (old @checkout.bases).get(name)
      or (@checkout.bases.get(name) == office.get(name) and was_clear(name, office.get(name)))
  }

  var wanted = Set.of(names), outcome = Outcome {}, updates: Edits = Map()
  wanted.extend(@checkout.bases.keys())
  for name in wanted.keys().sorted() {
    invariant every each, update in updates {
      update.before == @checkout.bases.get(each)
        and update.after == office.get(each)
        and was_clear(each, office.get(each))
    }

    base: read Parcel? = @checkout.bases.get(name)
    current: read Parcel? = office.get(name)
    contents = @read_copy(name)
    var state = copy_state(contents, base, current)

    // A copy may have been put here since the bases were looked up, and then it's left alone.
    if state == :replaceable and contents is not none and superseded.get(name) != base {
      state = :edited
    }

    // The old copy has to go first, which it doesn't if the surveyor has just saved it.
    if state == :replaceable and contents is some(found) {
      is_gone = discard(@folder, name, found)
      if is_gone { outcome.discarded.push(name) } else { state = :edited }
    }

    if state == :edited {
      if base != current { outcome.stale.push(name) }
      continue
    }

    if state == :replaceable and current is not none { outcome.written.push(name) }
    updates[name] = Edit { before: base, after: current }
  }

  // The old copies go before their bases change, and the new ones come after. So a crash can only
  // leave copies missing, and the next checkout writes those.
  @rebase(updates)
  add_copies(@folder, office, outcome.written) catch io.Error { reason: :exists, .. } {
    @restore_bases(updates)
    fail Problem.saved_meanwhile
  }

  outcome
}

// Fails with :exists if the surveyor has saved one of these meanwhile.
fn add_copies(folder: io.Folder, office: Parcels, names: [Name]) {
  claim before file_changes.SaveBatch.stage(_, _, _, options, _) { options.overwrite is :nothing }
  claim never uses files except [file_changes.save_many, file_changes.SaveBatch.stage]

  options = file_changes.SaveOptions { overwrite: :nothing }
  file_changes.save_many(
    (edit batch) => for name in names {
      batch.stage(folder, file_name(name), options, add => add(office[name].text))
    }
  )
}

// A copy that was saved during a checkout may have started from the old version, so it gets its old
// base back. Otherwise committing it could undo a colleague's work.
fn Desk.restore_bases(edit self, updates: Edits) {
  claim every name: Name {
    @checkout.bases.get(name) == (old @checkout.bases).get(name)
      or (updates.get(name) is some(update) and @checkout.bases.get(name) == update.before)
  }

  var reverts: Edits = Map()
  for name, update in updates {
    if @read_copy(name) is some(contents) and not is_copy_of(contents, update.after) {
      reverts[name] = Edit { before: update.after, after: update.before }
    }
  }

  @rebase(reverts)
}
