// The folder of change records. A record is never rewritten, so reading one needs no lock.
import io
import ./change { Edits, Number }
import ./parcel { Name, Parcels }
import ./records { Record }

// A change is committed once its record is there as an intent, and the record is renamed as
// finished once the parcel files match it.
pub table Status | suffix: Str {
  intent         | ".intent"
  finished       | ".json"
}

pub data DamagedRecord { file: Text, why: Text }

pub DamagedRecord is Shown {
  fn text(self) -> Text { "{@file} is damaged, and has to come from a backup: {@why}" }
}

pub fn record_path(number: Number, status: Status) -> Text {
  "history/{number.zero_pad(6)}{status.suffix}"
}

// Returns the numbers of the records that have this status, in order.
pub fn numbers(office: io.Folder, status: Status) -> List<Number> {
  office.list_names("history")
    .filter_map(file => Number.of(try (try file.strip_suffix(status.suffix)).parse_digits(10)))
    .sorted()
}

pub fn read_record(office: io.Folder, number: Number) -> Record {
  read_file(office, record_path(number, :finished), saved => records.decode(saved))
}

// Returns a record's edits, parsed so that they can be made. Any damaged text stops this.
pub fn read_edits(office: io.Folder, number: Number, status: Status) -> Edits {
  read_file(office, record_path(number, status), saved => records.decode_edits(saved))
}

fn read_file<T: Owned, E: Shown>(office: io.Folder, path: Str, decode: fn([u8]) -> T fails E) -> T {
  saved = office.read(path)
  decode(saved) catch e {
    fail DamagedRecord { file: office.name_of(path), why: "{e}" }
  }
}

// Returns the digest that the office's parcels had after this change.
pub fn digest_at(office: io.Folder, number: Number) -> Text {
  if number == 0 { records.digest(Texts()) } else { read_record(office, number).digest }
}

// The changes up to `latest`, which are all finished.
pub type History { pub office: io.Folder, pub latest: Number }

pub data NoSuchChange { number: Number, latest: Number }

pub NoSuchChange is Shown {
  fn text(self) -> Text { "there's no change {@number}. The latest is {@latest}" }
}

pub fn require_change(number: Number, latest: Number) {
  if not 1 <= number <= latest { fail NoSuchChange { number, latest } }
}

pub fn History.record(self, number: Number) -> Record {
  require_change(number, @latest)
  read_record(@office, number)
}

pub fn History.edits(self, number: Number) -> Edits {
  require_change(number, @latest)
  read_edits(@office, number, :finished)
}

// An office's parcels, unparsed.
pub type Texts = Map<Name, Text>

fn set_text(edit texts: Texts, name: Name, text: Text?) {
  if text is some(known) { texts[name] = known } else { _ = texts.swap_remove(name) }
}

pub fn History.texts_at(self, number: Number) -> Texts {
  if number > @latest { fail NoSuchChange { number, latest: @latest } }
  replay(@office, number).texts
}

// The office after some change. `misquoting` has the changes up to there that have an earlier text
// which disagrees with the records before them.
pub data Replay { texts: Texts = Map(), misquoting: List<Number> = [] }

pub fn misquotes(record: Record, earlier: Texts) -> Bool {
  record.edits.any((name, made) => earlier.get(name) != made.before)
}

// Makes the changes up to this one, on their own word.
pub fn add_up(office: io.Folder, number: Number) -> Replay {
  var sum = Replay {}
  for earlier in 1..=number {
    record = read_record(office, earlier)
    if misquotes(record, sum.texts) { sum.misquoting.push(earlier) }
    for name, made in record.edits { set_text(edit sum.texts, name, made.after) }
  }

  sum
}

// Rebuilds the office as it was after a change, from the records alone.
pub fn replay(office: io.Folder, number: Number) -> Replay {
  sum = add_up(office, number)
  if records.digest(sum.texts) != digest_at(office, number) {
    why = "the records up to change {number} don't add up to its digest"
    fail DamagedRecord { file: office.name_of("history"), why }
  }

  sum
}

// Takes back changes on their own word, starting from the latest. It only keeps the parcels that
// they touched, so a search that ends early doesn't pay for the whole office.
pub type Rewind { earlier: Map<Name, Text?> }

pub fn Rewind.new() -> Rewind { Rewind { earlier: Map() } }

pub fn Rewind.take_back(edit self, record: Record) {
  for name, made in record.edits { @earlier[name] = made.before }
}

// Returns the office as it was before those changes. `current` is how the latest one left it.
pub fn Rewind.texts(self, current: Parcels) -> Texts {
  var texts = Map.of_pairs(current.map((name, version) => (name, version.text)))
  for name, text in @earlier { set_text(edit texts, name, text) }
  texts
}

// These texts were parsed before they were committed, so one only fails in a forged history.
pub fn parse_all(texts: Texts) -> Parcels {
  var parcels: Parcels = Map()
  for name, text in texts {
    parcels[name] = parcel.parse(text) catch e {
      fail DamagedRecord { file: "the history of {name}", why: e.explanation() }
    }
  }

  parcels
}
