// The folder of change records. A record is never rewritten, so reading one needs no lock.
import io
import json { Json }
import ./change { Change, Number }
import ./parcel { Name, Parcels }

// A change is committed once its record is there as an intent, and the record is renamed as
// finished once the parcel files match it.
pub table Status | suffix: Str {
  intent         | ".intent"
  finished       | ".json"
}

pub data DamagedRecord { file: Text, why: Text }

pub DamagedRecord is Shown {
  fn text(self) -> Text { "{@file} is damaged, and has to come from a backup: {@why}" }
}

pub fn record_path(number: Number, status: Status) -> Text {
  "history/{number.zero_pad(6)}{status.suffix}"
}

// Returns the numbers of the records that have this status, in order.
pub fn numbers(office: io.Folder, status: Status) -> List<Number> {
  office.list_names("history")
    .filter_map(file => Number.of(try (try file.strip_suffix(status.suffix)).parse_digits(10)))
    .sorted()
}

pub fn record_text(record: Change) -> Text { json.pretty(json.encode(record)) + "\n" }

pub fn read_record(office: io.Folder, number: Number, status: Status = :finished) -> Change {
  read_as<Change>(office, number, status)
}

// A record whose parcels are left as text, which is much quicker to read.
pub data RawChange {
  author: Text,
  message: Text,
  time: Moment,
  edits: Map<Name, RawEdit>,
  digest: Text,
}

pub data RawEdit { before: Text?, after: Text? }

RawChange is Json { is_saved = true }

pub fn read_raw(office: io.Folder, number: Number) -> RawChange {
  read_as<RawChange>(office, number, :finished)
}

fn read_as<T: Json + Owned>(office: io.Folder, number: Number, status: Status) -> T {
  path = record_path(number, status)
  saved = office.read(path)
  json.decode_saved<T>(saved) catch e {
    fail DamagedRecord { file: office.name_of(path), why: "{e}" }
  }
}

// Returns the digest that the office's parcels had after this change.
pub fn digest_at(office: io.Folder, number: Number) -> Text {
  if number == 0 { change.digest(Map()) } else { read_record(office, number).digest }
}

// The changes up to `latest`, which are all finished.
pub type History { pub office: io.Folder, pub latest: Number }

pub data NoSuchChange { number: Number, latest: Number }

pub NoSuchChange is Shown {
  fn text(self) -> Text { "there's no change {@number}. The latest is {@latest}" }
}

pub fn History.record(self, number: Number) -> Change {
  if not 1 <= number <= @latest { fail NoSuchChange { number, latest: @latest } }
  read_record(@office, number)
}

pub fn History.parcels_at(self, number: Number) -> Parcels {
  if number > @latest { fail NoSuchChange { number, latest: @latest } }
  replay(@office, number)
}

// Rebuilds the office as it was after a change, from the records alone.
pub fn replay(office: io.Folder, number: Number) -> Parcels {
  var parcels: Parcels = Map()
  for earlier in 1..=number {
    change.apply(edit parcels, read_record(office, earlier).edits)
  }

  if change.digest(parcels) != digest_at(office, number) {
    why = "the records up to change {number} don't add up to its digest"
    fail DamagedRecord { file: office.name_of("history"), why }
  }

  parcels
}
