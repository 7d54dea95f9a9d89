import system { FakeDisk }
import ./samples { boundary_move, east, edits_of, far, moved, parcels_of, west }

with Fs, Disk, FileInfo, FileControl = FakeDisk.new()

fn commit(edits: Edits) -> Number? {
  var office = open("office")
  office.commit(edits, Note { author: "ann", message: "a test", time: Moment.epoch() })
}

fn create_sample() {
  create("office")
  expect commit(edits_of([("east", "", east), ("far", "", far), ("west", "", west)])) == 1
}

fn after_move() -> Parcels {
  parcels_of([("east", moved(east)), ("far", far), ("west", moved(west))])
}

test "a commit survives a power cut" {
  create_sample()
  expect commit(boundary_move()) == 2
  Disk.restart(each(0..10))
  expect open("office").parcels() == after_move()
  expect commit(boundary_move()) is none
}

test "a refused change leaves nothing behind" {
  create_sample()
  expect commit(edits_of([("west", west, moved(west))])) fails approval.Refusal.disputed_corners(_)
  office = open("office")
  expect office.latest == 1 and office.parcels() == samples.office()
}

test "creating an office again keeps its parcels, and other folders are left alone" {
  create_sample()
  create("office")
  expect open("office").parcels() == samples.office()

  Fs.files["home/parcels/a.parcel"] = copy west.bytes
  expect create("home") fails Problem.folder_in_use(_)
  expect open(each("home", "nowhere")) fails Problem.not_an_office(_)
}

test "a file that was altered by hand stops readers and commits" {
  create_sample()
  io.remove("office/parcels/west.parcel")
  text = each(moved(west), "nonsense", "")
  if text != "" { io.save("office/parcels/west.parcel", text) }

  expect open("office").parcels() fails Problem.altered
  expect commit(edits_of([("far", far, "")])) fails Problem.altered
}
