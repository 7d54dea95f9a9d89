import system { FakeDisk }
import ./office { commit, create_sample }
import ./samples { boundary_move, edits_of, far, west }

with Fs, Disk, FileInfo, FileControl = FakeDisk.new()

fn snapshot_count() -> Int { io.list_names("office/snapshots").size }

test "a snapshot holds still while others commit and read" {
  Fs.supports_links = each(true, false)
  create_sample()
  with_snapshot("office", none, held => {
    expect commit(boundary_move()) == 2
    expect commit(edits_of([("far", far, "")])) == 3
    expect with_snapshot("office", none, later => (later.number, later.parcels().size)) == (3, 2)
    expect held.number == 1 and held.parcels() == samples.office()
  })

  expect snapshot_count() == 0
}

test "a snapshot shares the office's files" {
  create_sample()
  current = io.stat("office/parcels/west.parcel") else panic("it was committed")
  expect with_snapshot("office", none, held => held.folder.stat("west.parcel")?.inode)
    == current.inode
}

test "snapshots are cleared after a reader fails or is killed" {
  create_sample()
  Fs.files["office/snapshots/1-killed/west.parcel"] = copy west.bytes
  expect with_snapshot("office", none, held => held.folder.read("nothing")) fails io.Error { .. }
  expect snapshot_count() == 0
}

test "a desk isn't taken for a snapshot, even under such a name and while it's in use" {
  path: Path = "desks/snapshots/0123456789abcdef"
  expect not is_being_read(path)
  io.make_folders(path)
  expect not is_being_read(path)
  folder = io.Folder.open_to_edit(path)
  shared = each(true, false)
  _lock = folder.lock(shared: shared)
  expect is_being_read(path) == shared
}

test "a snapshot can be of an earlier change" {
  create_sample()
  expect commit(boundary_move()) == 2
  expect with_snapshot("office", 1, held => held.parcels()) == samples.office()
  expect with_snapshot("office", 0, held => held.parcels().is_empty())
  expect with_snapshot("office", 3, held => held.number) fails history.NoSuchChange { .. }
  expect snapshot_count() == 0
}

test "a record that was tampered with isn't believed" {
  create_sample()
  path = "office/history/000001.json"
  Fs.files[path] = Fs.files[path].replace("Ada", "Eve")
  expect with_snapshot("office", 1, held => held.parcels()) fails history.DamagedRecord { .. }
}
