import system { FakeDisk }
import ./samples { east, edits_of, far, moved, parcels_of, sold, west }

with Fs, Disk, FileInfo, FileControl = FakeDisk.new()

fn check_out(office: Parcels, names: [Name]) -> Outcome {
  io.make_folders("desk")
  var desk = open("desk")
  desk.check_out(office, names)
}

fn write(file: Str, text: [u8]) { io.save("desk/{file}", text) }

fn copy_of(name: Str) -> Text? {
  open("desk").read_copy(name).map(bytes => bytes.utf8_lossy())
}

fn after_move() -> Parcels { parcels_of([("east", moved(east)), ("west", moved(west))]) }

test "edited, new and retired copies are edits, and other files aren't" {
  expect check_out(samples.office(), ["west", "east", "far"]).written == ["east", "far", "west"]
  write("west.parcel", sold(west))
  write("far.parcel", "retired\n")
  write("new.parcel", far)
  write(each("west.parcel~", ".#west.parcel", "notes.txt"), "anything")
  if each(true, false) { io.remove("desk/east.parcel") }
  expect open("desk").edits()
    == edits_of([("west", west, sold(west)), ("far", far, ""), ("new", "", far)])
}

test "every copy that can't be read is named" {
  _ = check_out(samples.office(), ["west"])
  write("lot 7.parcel", far)
  write("west.parcel", "{west}corner q 1\n")
  write("x.parcel", [0xff])
  expect open("desk").edits() fails Problem.malformed([
    "lot 7.parcel: a parcel's name is a letter or digit, and then those or . _ -",
    "west.parcel: line 6: expected `owner NAME` or `corner NAME EAST NORTH`",
    "x.parcel: it isn't UTF-8 text",
  ])
}

test "an edit that's made while a commit runs is kept for the next" {
  _ = check_out(samples.office(), ["west", "far"])
  write("west.parcel", sold(west))
  write("far.parcel", "retired")
  var desk = open("desk")
  edits = desk.edits()
  write("west.parcel", sold(sold(west)))
  _ = desk.note_committed(edits)
  expect desk.edits() == edits_of([("west", sold(west), sold(sold(west)))])
}

test "a copy that's rewritten after its retirement was read is kept" {
  _ = check_out(samples.office(), ["west", "far"])
  write("west.parcel", "retired")
  write("far.parcel", "retired")
  var desk = open("desk")
  edits = desk.edits()
  write("far.parcel", sold(far))
  _ = desk.note_committed(edits)
  expect desk.edits() == edits_of([("far", "", sold(far))])
}

test "an edit that a killed command was holding comes back, unless it has been saved again" {
  _ = check_out(samples.office(), ["west"])
  write("west.parcel", sold(west))
  io.rename("desk/west.parcel", "desk/.held~west")
  latest = each(sold(west), moved(west))
  if latest != sold(west) { write("west.parcel", latest) }
  expect open("desk").edits() == edits_of([("west", west, latest)])
  expect io.list_names("desk") == [".checkout.json", "west.parcel"]
}

test "a checkout brings unedited copies up to date" {
  _ = check_out(samples.office(), ["west", "far"])
  expect check_out(after_move(), ["east"])
    == Outcome { discarded: ["far", "west"], written: ["east", "west"] }
  expect copy_of("west") == moved(west) and copy_of("far") is none
  expect open("desk").edits().is_empty()
}

test "a checkout leaves edits alone, and they stay stale" {
  _ = check_out(samples.office(), ["west"])
  write("west.parcel", sold(west))
  write("east.parcel", far)
  expect check_out(after_move(), ["east", "west"]) == Outcome { stale: ["east", "west"] }
  expect open("desk").edits() == edits_of([("west", west, sold(west)), ("east", "", far)])
}

test "a power cut in a checkout leaves no false edit, and no half move" {
  _ = check_out(samples.office(), ["west", "east"])
  cut = each(0..=40)
  Disk.power_loss_after = cut
  _ = check_out(after_move(), []) catch e {
    expect cut < 40
    Outcome {}
  }

  Disk.restart(each(0..10))

  expect open("desk").edits().is_empty()
  if copy_of("west") is some(left) and copy_of("east") is some(right) {
    expect (left == west) == (right == east)
  }

  _ = check_out(after_move(), [])
  expect copy_of("west") == moved(west) and copy_of("east") == moved(east)
}

test "a power cut or a failing disk in a checkout loses no edit, and leaves it stale" {
  _ = check_out(samples.office(), ["west", "east", "far"])
  write("west.parcel", sold(west))
  write("far.parcel", "retired")
  var office = after_move()
  if each(true, false) { office["far"] = parcel.parse(sold(far)) }
  step = each(0..=40)
  if each(true, false) { Disk.power_loss_after = step } else { Fs.failing_changes = [step] }
  _ = check_out(office, []) catch _ {
    expect step < 40
    Outcome {}
  }

  Fs.failing_changes = []
  Disk.restart(each(0..4))

  expect check_out(office, []).stale == if office.has("far") { ["far", "west"] } else { ["west"] }
  expect open("desk").edits() == edits_of([("west", west, sold(west)), ("far", far, "")])
  expect copy_of("east") == moved(east)
}

// Saves a copy in place, and leaves it to the system to write that to the disk some time later.
fn overwrite(file: Str, text: [u8]) {
  opened = io.open_to_write("desk/{file}")
  opened.resize(0)
  opened.write_at(0, text)
}

test "a power cut after a commit doesn't leave the old text to be committed again" {
  _ = check_out(samples.office(), ["west"])
  overwrite("west.parcel", sold(west))
  {
    var desk = open("desk")
    _ = desk.note_committed(desk.edits())
  }

  Disk.restart(each(0..10))
  expect open("desk").edits() == Map()
}

test "nor does one between a commit's taking effect and its end" {
  _ = check_out(samples.office(), ["west"])
  overwrite("west.parcel", sold(west))
  {
    desk = open("desk")
    desk.note_attempt(Attempt {
      number: 2,
      author: "ann",
      message: "sale",
      time: Clock.now(),
      edits: desk.edits(),
    })
  }

  Disk.restart(each(0..10))
  var restarted = open("desk")
  attempt = restarted.attempt() else panic("it was flushed")
  _ = restarted.note_committed(attempt.edits)
  expect restarted.edits() == Map() and restarted.attempt() is none
}

type Editor = writes_in_place | renames

fn Editor.save(self, file: Str, text: [u8]) {
  match self {
    :writes_in_place => overwrite(file, text)
    :renames => io.save("desk/{file}", text, durable: false)
  }
}

// The office has come to have the surveyor's edit, by this desk's commit or by a colleague's.
test "wherever the power is cut, a base doesn't change unless its copy has" {
  _ = check_out(samples.office(), ["west", "far"])
  edits = edits_of([each(("west", west, sold(west)), ("far", far, ""), ("new", "", far))])
  (name, made) = (edits.keys()[0], edits.values()[0])
  text: Text = made.after?.text else retired_marker
  each(Editor.all).save(file_name(name), text)
  var office = samples.office()
  change.apply(edit office, edits)

  cut = each(0..=30)
  Disk.power_loss_after = cut
  {
    var desk = open("desk")
    if each(true, false) {
      _ = desk.note_committed(edits)
    } else {
      _ = desk.check_out(office, [name])
    }
  } catch _ {
    expect cut < 30
  }

  Disk.restart(each(0..6))

  left = copy_of(name) else retired_marker
  restarted = open("desk")
  base = restarted.checkout.bases.get(name)
  if base != made.before { expect base == made.after and left == text }
}
