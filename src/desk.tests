import system { FakeDisk }
import ./samples { east, edits_of, far, moved, parcels_of, sold, west }

with Fs, Disk, FileInfo, FileControl = FakeDisk.new()

fn check_out(office: Parcels, names: [Name]) -> Outcome {
  io.make_folders("desk")
  var desk = open("desk")
  desk.check_out(office, desk.bases(), names)
}

fn write(file: Str, text: [u8]) { io.save("desk/{file}", text) }

fn copy_of(name: Str) -> Text? {
  open("desk").read_copy(name).map(bytes => bytes.utf8_lossy())
}

fn after_move() -> Parcels { parcels_of([("east", moved(east)), ("west", moved(west))]) }

test "edited, new and retired copies are edits, and other files aren't" {
  expect check_out(samples.office(), ["west", "east", "far"]).written == ["east", "far", "west"]
  write("west.parcel", sold(west))
  write("far.parcel", "retired\n")
  write("new.parcel", far)
  write(each("west.parcel~", ".#west.parcel", "notes.txt"), "anything")
  if each(true, false) { io.remove("desk/east.parcel") }
  expect open("desk").edits()
    == edits_of([("west", west, sold(west)), ("far", far, ""), ("new", "", far)])
}

test "every copy that can't be read is named" {
  _ = check_out(samples.office(), ["west"])
  write("lot 7.parcel", far)
  write("west.parcel", "{west}corner q 1\n")
  write("x.parcel", [0xff])
  expect open("desk").edits() fails Problem.malformed([
    "lot 7.parcel: a parcel's name is a letter or digit, and then those or . _ -",
    "west.parcel: line 6: expected `owner NAME` or `corner NAME EAST NORTH`",
    "x.parcel: it isn't UTF-8 text",
  ])
}

test "an edit that's made while a commit runs is kept for the next" {
  _ = check_out(samples.office(), ["west", "far"])
  write("west.parcel", sold(west))
  write("far.parcel", "retired")
  var desk = open("desk")
  edits = desk.edits()
  write("west.parcel", sold(sold(west)))
  _ = desk.note_committed(edits)
  expect desk.edits() == edits_of([("west", sold(west), sold(sold(west)))])
}

test "a copy that's rewritten after its retirement was read is kept" {
  _ = check_out(samples.office(), ["west", "far"])
  write("west.parcel", "retired")
  write("far.parcel", "retired")
  var desk = open("desk")
  edits = desk.edits()
  write("far.parcel", sold(far))
  _ = desk.note_committed(edits)
  expect desk.edits() == edits_of([("far", "", sold(far))])
}

test "an edit that a killed command was holding comes back, unless it has been saved again" {
  _ = check_out(samples.office(), ["west"])
  write("west.parcel", sold(west))
  io.rename("desk/west.parcel", "desk/.held~west")
  latest = each(sold(west), moved(west))
  if latest != sold(west) { write("west.parcel", latest) }
  expect open("desk").edits() == edits_of([("west", west, latest)])
  expect io.list_names("desk") == [".checkout.json", "west.parcel"]
}

test "a checkout brings unedited copies up to date" {
  _ = check_out(samples.office(), ["west", "far"])
  expect check_out(after_move(), ["east"])
    == Outcome { discarded: ["far", "west"], written: ["east", "west"] }
  expect copy_of("west") == moved(west) and copy_of("far") is none
  expect open("desk").edits().is_empty()
}

test "a checkout leaves edits alone, and they stay stale" {
  _ = check_out(samples.office(), ["west"])
  write("west.parcel", sold(west))
  write("east.parcel", far)
  expect check_out(after_move(), ["east", "west"]) == Outcome { stale: ["east", "west"] }
  expect open("desk").edits() == edits_of([("west", west, sold(west)), ("east", "", far)])
}

test "a power cut in a checkout leaves no false edit, and no half move" {
  _ = check_out(samples.office(), ["west", "east"])
  cut = each(0..=40)
  Disk.power_loss_after = cut
  _ = check_out(after_move(), []) catch e {
    expect cut < 40
    Outcome {}
  }

  Disk.restart(each(0..10))

  expect open("desk").edits().is_empty()
  if copy_of("west") is some(left) and copy_of("east") is some(right) {
    expect (left == west) == (right == east)
  }

  _ = check_out(after_move(), [])
  expect copy_of("west") == moved(west) and copy_of("east") == moved(east)
}

test "a power cut or a failing disk in a checkout loses no edit, and leaves it stale" {
  _ = check_out(samples.office(), ["west", "east", "far"])
  write("west.parcel", sold(west))
  write("far.parcel", "retired")
  var office = after_move()
  if each(true, false) { office["far"] = parcel.parse(sold(far)) }
  step = each(0..=40)
  if each(true, false) { Disk.power_loss_after = step } else { Fs.failing_changes = [step] }
  _ = check_out(office, []) catch _ {
    expect step < 40
    Outcome {}
  }

  Fs.failing_changes = []
  Disk.restart(each(0..4))

  expect check_out(office, []).stale == ["far", "west"]
  expect open("desk").edits() == edits_of([("west", west, sold(west)), ("far", far, "")])
  expect copy_of("east") == moved(east)
}

// Saves a copy in place, and leaves it to the system to write that to the disk some time later.
fn overwrite(file: Str, text: [u8]) {
  opened = io.open_to_write("desk/{file}")
  opened.resize(0)
  opened.write_at(0, text)
}

test "a power cut after a commit doesn't leave the old text to be committed again" {
  _ = check_out(samples.office(), ["west"])
  overwrite("west.parcel", sold(west))
  {
    var desk = open("desk")
    _ = desk.note_committed(desk.edits())
  }

  Disk.restart(each(0..10))
  expect open("desk").edits() == Map()
}

test "nor does one between a commit's taking effect and its end" {
  _ = check_out(samples.office(), ["west"])
  overwrite("west.parcel", sold(west))
  {
    desk = open("desk")
    desk.note_attempt(Attempt {
      number: 2,
      author: "ann",
      message: "sale",
      time: Clock.now(),
      edits: desk.edits(),
    })
  }

  Disk.restart(each(0..10))
  var restarted = open("desk")
  attempt = restarted.attempt() else panic("it was flushed")
  _ = restarted.note_committed(attempt.edits)
  expect restarted.edits() == Map() and restarted.attempt() is none
}

type Editor = writes_in_place | renames

fn Editor.save(self, file: Str, text: [u8]) {
  match self {
    :writes_in_place => overwrite(file, text)
    :renames => io.save("desk/{file}", text, durable: false)
  }
}

// The office has come to have the surveyor's edit, by this desk's commit or by a colleague's.
test "wherever the power is cut, a base doesn't change unless its copy has" {
  _ = check_out(samples.office(), ["west", "far"])
  edits = edits_of([each(("west", west, sold(west)), ("far", far, ""), ("new", "", far))])
  (name, made) = (edits.keys()[0], edits.values()[0])
  text: Text = made.after?.text else retired_marker
  each(Editor.all).save(file_name(name), text)
  var office = samples.office()
  change.apply(edit office, edits)

  cut = each(0..=30)
  Disk.power_loss_after = cut
  {
    var desk = open("desk")
    if each(true, false) {
      _ = desk.note_committed(edits)
    } else {
      _ = desk.check_out(office, desk.bases(), [name])
    }
  } catch _ {
    expect cut < 30
  }

  Disk.restart(each(0..6))

  left = copy_of(name) else retired_marker
  restarted = open("desk")
  base = restarted.checkout.bases.get(name)
  if base != made.before { expect base == made.after and left == text }
}

// The surveyor sells both parcels while a colleague moves their boundary.
fn make_stale_copies() {
  _ = check_out(samples.office(), ["west", "east"])
  write("west.parcel", sold(west))
  write("east.parcel", sold(east))
}

fn merge_with(office: Parcels) -> List<Name> {
  var desk = open("desk")
  desk.merge(merge.plan(office, desk.edits(), none).replacements)
}

fn stale_sales() -> Edits {
  edits_of([("east", east, sold(east)), ("west", west, sold(west))])
}

fn merged_sales() -> Edits {
  edits_of([("east", moved(east), sold(moved(east))), ("west", moved(west), sold(moved(west)))])
}

test "a merged copy is an edit of the office's version" {
  make_stale_copies()
  expect merge_with(after_move()) == ["east", "west"]
  expect io.list_names("desk") == [".checkout.json", "east.parcel", "west.parcel"]
  expect open("desk").edits() == merged_sales()
}

test "a merge leaves a copy that was saved or deleted after it was read" {
  make_stale_copies()
  latest: Text? = each(none, some(sold(sold(west))))
  {
    var desk = open("desk")
    plan = merge.plan(after_move(), desk.edits(), none)
    if latest is some(text) { write("west.parcel", text) } else { io.remove("desk/west.parcel") }
    expect desk.merge(plan.replacements) == ["east"]
    expect desk.bases()["west"].text == west
  }

  expect copy_of("west") == latest
}

fn has_merge_leftovers() -> Bool {
  io.list_names("desk")
    .any(file => file.starts_with(".merge~") or file.starts_with(".held~") or file == ".merge.json")
}

test "wherever a merge and its recovery are cut off, each copy is merged or else still stale" {
  set_time_limit(300s)
  make_stale_copies()
  step = each(0..=40)
  is_power_cut = each(true, false)
  if is_power_cut { Disk.power_loss_after = step } else { Fs.failing_changes = [step] }
  _ = merge_with(after_move()) catch _ {
    expect step < 40
    []
  }

  Fs.failing_changes = []
  seed = each(0..8)
  if is_power_cut { Disk.restart(seed) }
  if has_merge_leftovers() {
    second_step = each(0..=20)
    Disk.power_loss_after = second_step
    _ = open("desk") catch _ { expect second_step < 20 }
    Disk.restart(seed)
  }

  edits = open("desk").edits()
  for name, stale in stale_sales() {
    expect edits.get(name) == stale or edits.get(name) == merged_sales()[name]
  }

  _ = merge_with(after_move())
  expect open("desk").edits() == merged_sales()
  expect not has_merge_leftovers()
}

test "what's saved after a cut-off merge counts as an edit of the copy that was there" {
  make_stale_copies()
  {
    desk = open("desk")
    note_merge(desk.folder, merge.plan(after_move(), desk.edits(), none).replacements)
    expect install_draft(desk.folder, "east", sold(east))
  }

  write("west.parcel", "# Later.\n{sold(west)}")
  var rows: List<(Name, Text, Text)> = [("west", west, "# Later.\n{sold(west)}")]
  if each(true, false) {
    io.remove("desk/east.parcel")  // The old copy, which is still held, mustn't come back.
  } else {
    // The very text that was replaced can only have started from the old version.
    (base, text) = each((moved(east), "# Later.\n{sold(moved(east))}"), ("{east}", sold(east)))
    write("east.parcel", text)
    rows.push(("east", base, text))
  }

  expect open("desk").edits() == edits_of(rows)
}
