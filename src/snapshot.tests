import system { FakeDisk }
import ./change { Edits }
import ./samples { boundary_move, east, edits_of, far, west }

with Fs, Disk, FileInfo, FileControl = FakeDisk.new()

fn commit(edits: Edits) {
  var opened = office.open("office")
  _ = opened.commit(edits, office.Note { author: "ann", message: "a test", time: Moment.epoch() })
}

fn create_sample() {
  office.create("office")
  commit(edits_of([("east", "", east), ("far", "", far), ("west", "", west)]))
}

fn snapshot_count() -> Int { io.list_names("office/snapshots").size }

test "a snapshot holds still while others commit and read" {
  Fs.supports_links = each(true, false)
  create_sample()
  with_snapshot("office", held => {
    commit(boundary_move())
    commit(edits_of([("far", far, "")]))
    expect with_snapshot("office", later => (later.number, later.parcels().size)) == (3, 2)
    expect held.number == 1 and held.parcels() == samples.office()
  })

  expect snapshot_count() == 0
}

test "a snapshot shares the office's files" {
  create_sample()
  current = io.stat("office/parcels/west.parcel") else panic("it was committed")
  expect with_snapshot("office", held => held.folder.stat("west.parcel")?.inode) == current.inode
}

test "snapshots are cleared after a reader fails or is killed" {
  create_sample()
  Fs.files["office/snapshots/1-killed/west.parcel"] = copy west.bytes
  expect with_snapshot("office", held => held.folder.read("nothing")) fails io.Error { .. }
  expect snapshot_count() == 0
}
