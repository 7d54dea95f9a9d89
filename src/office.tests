import system { FakeDisk }
import ./samples { boundary_move, east, edits_of, far, moved, parcels_of, west }

with Fs, Disk, FileInfo, FileControl = FakeDisk.new()

pub fn commit(edits: Edits) -> Number? {
  var office = open("office")
  note = Note { author: "ann", message: "a test", time: Moment.epoch() }
  office.commit(Proposal { edits }, note)
}

pub fn create_sample() {
  create("office")
  expect commit(edits_of([("east", "", east), ("far", "", far), ("west", "", west)])) == 1
}

fn after_move() -> Parcels {
  parcels_of([("east", moved(east)), ("far", far), ("west", moved(west))])
}

test "a commit survives a power cut" {
  create_sample()
  expect commit(boundary_move()) == 2
  Disk.restart(each(0..10))
  expect open("office").parcels() == after_move()
  expect commit(boundary_move()) is none
}

test "a refused change leaves nothing behind" {
  create_sample()
  expect commit(edits_of([("west", west, moved(west))])) fails approval.Refusal.disputed_corners(_)
  office = open("office")
  expect office.latest == 1 and office.parcels() == samples.office()
}

test "creating an office again keeps its parcels, and other folders are left alone" {
  create_sample()
  create("office")
  expect open("office").parcels() == samples.office()

  Fs.files["home/parcels/a.parcel"] = copy west.bytes
  expect create("home") fails Problem.folder_in_use(_)
  expect open(each("home", "nowhere")) fails Problem.not_an_office(_)
}

test "a folder isn't taken for an office just because it has the same subfolders" {
  for name in subfolders { io.make_folders("home/{name}") }
  io.save("home/staging/draft", "mine")
  io.save("home/{each("parcels", "history")}/notes", "mine")
  expect open("home") fails Problem.not_an_office(_)
  expect io.exists("home/staging/draft") and not io.exists("home/office.lock")

  io.make_folders("bin")
  for name in ["parcels", "history"] { io.save("bin/{name}", "a program") }
  expect open("bin") fails Problem.not_an_office(_)
}

// With an empty history in its place, a repair would set every parcel aside.
test "a lost history isn't made again while there are parcels" {
  create_sample()
  io.remove_tree("office/history")
  expect open("office") fails io.Error { reason: :missing, .. }
  expect not io.exists("office/history")
}

test "a commit is recovered though its staged files and the lock file are lost" {
  create("office")
  cut = each(0..=30)
  Disk.power_loss_after = cut
  _ = commit(edits_of([("east", "", east), ("far", "", far), ("west", "", west)])) catch _ { none }
  Disk.restart(0)

  is_committed = not io.list_names("office/history").is_empty()
  if cut == 30 { expect is_committed }  // So no step was left out.
  io.remove_tree("office/staging")
  io.remove("office/office.lock")
  expect open("office").parcels() == if is_committed { samples.office() } else { Map() }
}

test "a file that was altered by hand stops readers and commits" {
  create_sample()
  io.remove("office/parcels/west.parcel")
  text = each(moved(west), "nonsense", "")
  if text != "" { io.save("office/parcels/west.parcel", text) }

  expect open("office").parcels() fails Problem.altered
  expect commit(edits_of([("far", far, "")])) fails Problem.altered
}

// Moves a boundary, retires a parcel and adds one.
fn mixed_change() -> Edits {
  edits_of([
    ("east", east, moved(east)),
    ("far", far, ""),
    ("new", "", far),
    ("west", west, moved(west)),
  ])
}

fn after_mixed_change() -> Parcels {
  parcels_of([("east", moved(east)), ("new", far), ("west", moved(west))])
}

test "power cuts during a commit and its recovery leave all of the change or none" {
  create_sample()
  cut = each(0..=30)
  Disk.power_loss_after = cut
  is_saved = (commit(mixed_change()) == 2) catch _ { false }
  if cut == 30 { expect is_saved }  // So no step was left out.
  Disk.restart(each(0..4))

  second_cut = each(0..=24)
  Disk.power_loss_after = second_cut
  first_reading: Parcels? = open("office").parcels() catch _ { none }
  if second_cut == 24 { expect first_reading is not none }
  Disk.restart(cut + second_cut)

  office = open("office")
  parcels = office.parcels()
  expect parcels
    == if is_saved or office.latest == 2 { after_mixed_change() } else { samples.office() }
  if first_reading is some(seen) { expect seen == parcels }
  expect io.list_names("office/staging").is_empty()
}

test "a full disk refuses the change, or lets recovery finish with no more room" {
  create_sample()
  Fs.free_bytes = 100 * each(0..15)
  Fs.failing_changes = [each(0..30)]
  is_saved = (commit(mixed_change()) == 2) catch _ { false }
  Fs.failing_changes = []
  office = open("office")
  expect office.parcels()
    == if is_saved or office.latest == 2 { after_mixed_change() } else { samples.office() }
}

test "a damaged intent is reported, and not guessed at" {
  create_sample()
  Fs.files["office/history/000002.intent"] = copy "\{\"author\":".bytes
  expect open("office") fails history.DamagedRecord { file: "office/history/000002.intent", .. }
}

// The claims follow a record as far as its text, and this is what recovery makes of that.
test "recovery reads an intent as it was written" (comment: Text, author: Text, message: Text) {
  create_sample()
  oddity = each("", "\0\r\t\\\"\u{7f}\u{2028}\u{feff}\u{10ffff}")
  text = "{far}# {oddity}{comment.replace("\n", "\n# ")}"
  edits = edits_of([("east", east, ""), ("far", far, text), ("West", "", west)])
  record = Record {
    author,
    message,
    time: Clock.now(),
    edits: records.text_edits(edits),
    digest: "0",
  }

  folder = io.Folder.open_to_edit("office")
  number = each(2, 1_000_000)
  write_intent(folder, record)
  name_intent(folder, number)
  expect history.numbers(folder, :intent) == [number]
  expect history.read_edits(folder, number, :intent) == edits
  finish(folder, number)
  expect history.read_record(folder, number) == record
}

// Offices outlast the program, so the record's name, its layout and the digest can't drift.
test "an intent that an earlier release wrote is recovered" {
  create("office")
  Fs.files["office/history/000001.intent"] = concat([
    `{"author": "ann", "message": "import", "time": "2027-01-06T07:00:00.000Z", "edits": `,
    `{"far": {"after": "owner Cy\ncorner x 50 0\ncorner y 60 0\ncorner z 50 10\n"}}, `,
    `"digest": "8c00fed3a2b8622bc801481862f8adefe718dc9a2f86e1351e3c21c157349458"}`,
  ])
  expect open("office").parcels() == parcels_of([("far", far)])
  expect io.list_names("office/history") == ["000001.json"]
}

// A release refuses a record with a field that it doesn't know, and colleagues share an office.
test "a record has only the fields that earlier releases read" {
  create_sample()
  lines = io.read_text("office/history/000001.json").lines().map(line => "{line}")
  fields = lines.filter_map(line => line.strip_prefix(`  "`).map(rest => "{rest.cut('"').0}"))
  expect fields == ["author", "message", "time", "edits", "digest"]
}

test "a file that was renamed by hand stops readers" {
  create_sample()
  io.rename("office/parcels/far.parcel", "office/parcels/farm.parcel")
  expect open("office").parcels() fails Problem.altered
}
