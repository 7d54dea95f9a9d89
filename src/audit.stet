// Compares the parcel files with the history, and the records with each other, to find what was
// changed outside the engine.
import codec
import io
import ./change { Edit, Edits, Number }
import ./history { Texts }
import ./office { Office }
import ./parcel
import ./records

// `corrections` has an edit for each parcel whose file is wrong, missing or extra, that would put
// it right. `misquoting` has the changes whose earlier texts disagree with the history before them.
pub data Findings { corrections: Edits = Map(), misquoting: List<Number> = [] }

pub fn examine(opened: Office) -> Findings {
  history.Replay { texts, misquoting } = history.replay(opened.folder, opened.latest)
  recorded = history.parse_all(texts)
  var names = Set.of(recorded.keys()), edits: Edits = Map()
  names.extend(opened.folder.list_names("parcels").filter_map(file => parcel.name_of_file(file)))
  for name in names.keys().sorted() {
    correction = Edit { before: none, after: recorded.get(name) }
    if not office.is_installed(opened.folder, name, correction) { edits[name] = correction }
  }

  Findings { corrections: edits, misquoting }
}

pub data Misquoted { numbers: List<Number> }

pub Misquoted is Shown {
  fn text(self) -> Text {
    changes = @numbers.map(number => "change {number}").join(" and in ")
    "the earlier text in {changes} disagrees with the history before it, so restore the damaged record from a backup"
  }
}

// Returns the office as it was just before a change, and fails unless that change's earlier texts
// are true. If an older record can't be read, it works back from the parcel files instead.
pub fn texts_before(opened: Office, number: Number) -> Texts {
  // The answer has the previous change's digest, and every earlier text in the record is from it.
  claim if succeeds {
    last records.digest<Text>(hashed) returned actual
      and identical(hashed, result)
      and last history.digest_at(_, previous) returned recorded
      and previous == number - 1
      and actual == recorded
  }

  claim if succeeds {
    any history.read_record(_, wanted) returned record {
      wanted == number and every name, made in record.edits { result.get(name) == made.before }
    }
  }

  history.require_change(number, opened.latest)
  texts = history.add_up(opened.folder, number - 1).texts catch _ { work_back(opened, number) }

  if history.misquotes(history.read_record(opened.folder, number), texts)
      or records.digest(texts) != history.digest_at(opened.folder, number - 1) {
    fail Misquoted { numbers: [number] }
  }

  texts
}

fn work_back(opened: Office, number: Number) -> Texts {
  current = opened.parcels()
  var rewind = history.Rewind()
  for later in reverse number..opened.latest + 1 {
    rewind.take_back(history.read_record(opened.folder, later))
  }

  rewind.texts(current)
}

// The wrong files may be somebody's work, so they're copied to a folder, whose path this returns.
// It needs no intent record, because readers refuse the office until every file is right.
pub fn repair(opened: Office, edits: Edits) -> Text {
  // No file is replaced or removed until it has been copied.
  claim never uses files except [
    files.read,
    io.Folder.make_folders,
    io.Folder.copy_file,
    Office.restore,
  ]
  claim before io.Folder.copy_file(_, _, to, durable) { to.starts_with("set-aside/") and durable }
  claim before Office.restore(_, restored) {
    every name, _ in restored {
      io.Folder.exists(path: office.current_path(name)) returned false
        or io.Folder.copy_file(from: office.current_path(name)) returned _
    }
  }

  aside = "set-aside/{opened.latest}-{codec.hex(Random.bytes(4))}"
  if not edits.is_empty() { opened.folder.make_folders(aside) }
  for name, _ in edits {
    current = office.current_path(name)
    if opened.folder.exists(current) {
      opened.folder.copy_file(current, "{aside}/{parcel.file_name(name)}")
    }
  }

  // Even with nothing left to do, this flushes the work of a repair that was killed.
  opened.restore(edits)
  opened.folder.name_of(aside)
}
