// Reads the copies to find the surveyor's edits, and settles those that the office already has.
part of desk

spec fn was_unedited(file: Str, base: Parcel?) -> Bool {
  base is some(version) and io.Folder.read(path: file) returned version.text.bytes
}

// Returns the copies that differ from their bases.
pub fn Desk.edits(self) -> Edits {
  // Each edit says which version its copy started from, and has that copy's text.
  claim never uses files except [files.read]
  claim if succeeds {
    every name, made in result {
      made.before == @checkout.bases.get(name)
        and any io.Folder.read(_, file, _) returned contents {
          parcel.name_of_file(file) == name
            and if made.after is some(version) {
              contents == version.text.bytes
            } else {
              contents.trim() == "retired".bytes
            }
        }
    }
  }

  // No copy that was listed is left out, unless it has its base's text.
  claim if succeeds {
    last io.Folder.list_names returned listed and every file in listed {
      if parcel.name_of_file(file) is some(name) {
        result.has(name) or was_unedited(file, @checkout.bases.get(name))
      }
    }
  }

  var edits: Edits = Map(), mistakes = List<Text>()
  files = @folder.list_names()
  for index, file in files {
    invariant if mistakes.is_empty() {
      every done in files[..index] {
        if parcel.name_of_file(done) is some(name) {
          edits.has(name) or was_unedited(done, @checkout.bases.get(name))
        }
      }
    }

    if file.starts_with(".") or not file.ends_with(".parcel") { continue }
    name = parcel.name_of_file(file) else {
      mistakes.push("{file}: a parcel's name is a letter or digit, and then those or . _ -")
      continue
    }

    contents = @folder.read(file)
    before: read Parcel? = @checkout.bases.get(name)
    if is_copy_of(contents, before) { continue }
    if is_retirement(contents) {
      edits[name] = Edit { before, after: none }
    } else if contents.utf8() is some(text) {
      after = parcel.parse(text) catch e {
        mistakes.push("{file}: {e.explanation()}")
        continue
      }

      edits[name] = Edit { before, after }
    } else {
      mistakes.push("{file}: it isn't UTF-8 text")
    }
  }

  if not mistakes.is_empty() { fail Problem.malformed(mistakes) }
  edits
}

// Returns the edits to the `copied` parcels that ask for just what the office has. Unlike `edits`,
// it doesn't mind a copy that's half written.
pub fn Desk.done_edits(self, office: Parcels, copied: [Name]) -> Edits {
  claim never uses files except [files.read]
  claim if succeeds {
    every name, made in result {
      made.after == office.get(name)
        and any Desk.read_copy(_, wanted) returned some(contents) {
          wanted == name
            and if made.after is some(version) {
              contents == version.text.bytes
            } else {
              contents.trim() == "retired".bytes
            }
        }
    }
  }

  var done: Edits = Map()
  for name in copied {
    base: read Parcel? = @checkout.bases.get(name)
    current: read Parcel? = office.get(name)
    if current is not none and base == current { continue }

    // A stray that only has a copy's name is left for `edits` to report.
    found = @read_copy(name) catch io.Error {
      reason: :is_folder | :not_file | :link | :denied,
      ..,
    } {
      continue
    }

    contents = found else continue
    if is_copy_of(contents, current) or (current is none and is_retirement(contents)) {
      done[name] = Edit { before: base, after: current }
    }
  }

  done
}

// Has these copies start from the office's versions, and changes none of them. If the office then
// undoes an edit, its copy is merely old, or its marker is stale, so a commit can't make it again.
pub fn Desk.note_done(edit self, done: Edits) {
  claim never uses files except [Desk.rebase]
  claim change.leads_to(old @checkout.bases, done, @checkout.bases)

  if not done.is_empty() { @rebase(done) }
}

// Takes away the `retired` markers of edits that the office has, and returns their names.
pub fn Desk.remove_markers(self, edits: Edits) -> List<Name> {
  claim never uses files except [files.read, discard, io.Folder.sync]
  claim before discard(_, name, expected) {
    expected.trim() == "retired".bytes
      and any retired, made in edits { retired == name and made.after is none }
  }

  var markers = List<Name>()
  for name, made in edits {
    if made.after is none and @read_copy(name) is some(contents) and is_retirement(contents) {
      if discard(@folder, name, contents) { markers.push(name) }
    }
  }

  if edits.any((_, made) => made.after is none) { @folder.sync() }
  markers
}
