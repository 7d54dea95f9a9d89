// Compares the parcel files with the history, to find what was changed outside the engine.
import codec
import io
import ./change { Edit, Edits }
import ./history
import ./office { Office }
import ./parcel

// Returns an edit for each parcel whose file is wrong, missing or extra, that would put it right.
pub fn corrections(opened: Office) -> Edits {
  recorded = history.replay(opened.folder, opened.latest)
  var names = Set.of(recorded.keys()), edits: Edits = Map()
  names.extend(opened.folder.list_names("parcels").filter_map(file => parcel.name_of_file(file)))
  for name in names.keys().sorted() {
    correction = Edit { before: none, after: recorded.get(name) }
    if not office.is_installed(opened.folder, name, correction) { edits[name] = correction }
  }

  edits
}

// The wrong files may be somebody's work, so they're copied to a folder, whose path this returns.
// It needs no intent record, because readers refuse the office until every file is right.
pub fn repair(opened: Office, edits: Edits) -> Text {
  // No file is replaced or removed until it has been copied.
  claim never uses files except [
    files.read,
    io.Folder.make_folders,
    io.Folder.copy_file,
    Office.restore,
  ]
  claim before io.Folder.copy_file(_, _, to, durable) { to.starts_with("set-aside/") and durable }
  claim before Office.restore(_, restored) {
    every name, _ in restored {
      io.Folder.exists(path: office.current_path(name)) returned false
        or io.Folder.copy_file(from: office.current_path(name)) returned _
    }
  }

  aside = "set-aside/{opened.latest}-{codec.hex(Random.bytes(4))}"
  if not edits.is_empty() { opened.folder.make_folders(aside) }
  for name, _ in edits {
    current = office.current_path(name)
    if opened.folder.exists(current) {
      opened.folder.copy_file(current, "{aside}/{parcel.file_name(name)}")
    }
  }

  // Even with nothing left to do, this flushes the work of a repair that was killed.
  opened.restore(edits)
  opened.folder.name_of(aside)
}
