// A desk is a surveyor's own folder of copies. A hidden file there has the version that each copy
// started from, which is its base. A copy is never on the disk with another version's base.
import file_changes
import io
import json { Json }
import ./change { Edit, Edits }
import ./parcel { Name, Parcel, Parcels, file_name }

// A copy with just this word in it asks for its parcel to be retired. Deleting a copy only discards
// it.
pub const retired_marker = "retired"
const checkout_file = ".checkout.json"

data Checkout { bases: Parcels = Map() }

Checkout is Json { is_saved = true }

// While this exists, other commands that use the desk wait.
pub type Desk { folder: io.Folder, lock: io.Lock, checkout: Checkout }

pub type Problem = malformed(List<Text>) | damaged(why: Text)

pub Problem is Shown {
  fn text(self) -> Text {
    match self {
      :malformed(mistakes) => "some copies can't be read:\n  {mistakes.join("\n  ")}"
      :damaged(why) => "the desk's {checkout_file} is damaged, so check out to a new folder: {why}"
    }
  }
}

// Any folder is a desk. In one that had no checkout, every parcel is new.
pub fn open(path: Path) -> Desk {
  folder = io.Folder.open_to_edit(path)
  lock = folder.lock()
  saved = folder.read(checkout_file) catch io.Error { reason: :missing, .. } {
    return Desk { folder, lock, checkout: Checkout {} }
  }

  checkout = json.decode_saved<Checkout>(saved) catch e { fail Problem.damaged("{e}") }
  Desk { folder, lock, checkout }
}

fn Desk.read_copy(self, name: Str) -> List<u8>? {
  @folder.read(file_name(name)) catch io.Error { reason: :missing, .. } { none }
}

fn Desk.save_bases(self) { @folder.save(checkout_file, json.encode(@checkout)) }

fn is_retirement(contents: [u8]) -> Bool { contents.trim() == retired_marker.bytes }

fn is_copy_of(contents: [u8], version: read Parcel?) -> Bool {
  version is some(known) and contents == known.text.bytes
}

// Returns the copies that differ from their bases.
pub fn Desk.edits(self) -> Edits {
  var edits: Edits = Map(), mistakes = List<Text>()
  for file in @folder.list_names() {
    if file.starts_with(".") or not file.ends_with(".parcel") { continue }
    name = parcel.name_of_file(file) else {
      mistakes.push("{file}: a parcel's name is a letter or digit, and then those or . _ -")
      continue
    }

    contents = @folder.read(file)
    before: read Parcel? = @checkout.bases.get(name)
    if is_copy_of(contents, before) { continue }
    if is_retirement(contents) {
      edits[name] = Edit { before, after: none }
    } else if contents.utf8() is some(text) {
      after = parcel.parse(text) catch e {
        mistakes.push("{file}: {e.explanation()}")
        continue
      }

      edits[name] = Edit { before, after }
    } else {
      mistakes.push("{file}: it isn't UTF-8 text")
    }
  }

  if not mistakes.is_empty() { fail Problem.malformed(mistakes) }
  edits
}

// Makes the committed versions the bases for further edits.
pub fn Desk.note_committed(edit self, edits: Edits) {
  change.apply(edit @checkout.bases, edits)
  @save_bases()

  // Markers go last, so that after a crash the next commit sees what's left to do.
  for name, made in edits {
    if made.after is none and @read_copy(name) is some(contents) and is_retirement(contents) {
      @folder.remove(file_name(name))
    }
  }
}

type CopyState = up_to_date | replaceable | edited

fn copy_state(contents: [u8]?, base: read Parcel?, current: read Parcel?) -> CopyState {
  // A copy is only replaced if it's missing, or is still just as it was checked out.
  claim if result == :replaceable and contents is some(bytes) {
    base is some(version) and bytes == version.text.bytes
  }

  found = contents else return :replaceable
  if is_copy_of(found, current) {
    :up_to_date
  } else if is_copy_of(found, base) {
    :replaceable
  } else {
    :edited
  }
}

// The names of the copies that a checkout wrote, and of the edited ones that it had to leave stale.
pub data Outcome { written: List<Name> = [], stale: List<Name> = [] }

// Adds copies of the named parcels. It also brings the desk's unedited copies up to date, since
// otherwise old and new ones could show half of a boundary move.
pub fn Desk.check_out(edit self, office: Parcels, names: [Name]) -> Outcome {
  var wanted = Set.of(names), outcome = Outcome {}, updates: Edits = Map()
  wanted.extend(@checkout.bases.keys())
  for name in wanted.keys().sorted() {
    base: read Parcel? = @checkout.bases.get(name)
    current: read Parcel? = office.get(name)
    contents = @read_copy(name)
    match copy_state(contents, base, current) {
      :edited => {
        if base != current { outcome.stale.push(name) }
        continue
      }
      :replaceable => {
        if contents is not none { @folder.remove(file_name(name), durable: false) }
        if current is not none { outcome.written.push(name) }
      }
      :up_to_date => {}
    }

    updates[name] = Edit { before: base, after: current }
  }

  // The old copies go before their bases change, and the new ones come after. So a crash can only
  // leave copies missing, and the next checkout writes those.
  @folder.sync()
  change.apply(edit @checkout.bases, updates)
  @save_bases()
  file_changes.save_many(
    (edit batch) => for name in outcome.written {
      batch.stage(
        @folder,
        file_name(name),
        file_changes.SaveOptions {},
        add => add(office[name].text),
      )
    }
  )

  outcome
}
