// A snapshot is a folder of hard links to the current parcel files. A commit replaces files and
// never writes in them, so the links keep their contents, and the office is only locked while
// they're made.
//
// Each reader holds a lock on its snapshot's folder. One that nobody has locked is cleared.
import codec
import file_details
import io
import ./change { Number }
import ./history
import ./office { Office }
import ./parcel { Parcels }

const name_bytes = 8

// `number` is the last change that it shows, and `location` is the folder's absolute path.
pub type Snapshot {
  pub readonly number: Number,
  pub readonly folder: io.Folder,
  pub readonly location: Text,
  pub readonly pin: io.Lock,
  digest: Text,
}

pub fn Snapshot.parcels(self) -> Parcels { office.read_parcels(@folder, @digest) }

// Calls `reader` with a snapshot of the office as it is now, or as it was after the change `at`.
pub fn with_snapshot<T: Owned, E>(
  office_path: Path,
  at: Number?,
  reader: fn(Snapshot) -> T fails E,
) -> T {
  opened = office.open(office_path)
  top = io.Folder.open_to_edit(office_path)

  // Snapshots are only made under the office's lock, so this can't meet one that isn't pinned yet.
  for name in top.list_names("snapshots") { clear_if_unused(top, "snapshots/{name}") }

  path = "snapshots/{codec.hex(Random.bytes(name_bytes))}"
  result = reader(capture(take opened, io.real_path(office_path), path, at)) catch e {
    clear_if_unused(top, path)
    fail e
  }

  clear_if_unused(top, path)
  result
}

// Whether this is a snapshot that has a reader, in any office. Another office's folder is out of
// the program's reach, so this goes by the path, and by a lock that only readers share.
pub fn is_being_read(path: Path) -> Bool {
  claim never uses files except [files.read, io.Folder.open_to_edit, io.Folder.lock]
  claim before io.Folder.lock(_, wait, _) { wait == 0s }

  if io.stat(path)?.kind != :folder { return false }
  location = io.real_path(path)
  (parent, some(name)) = location.cut_last('/') else return false
  if not parent.ends_with("/snapshots") or codec.from_hex(name)?.size != name_bytes { return false }

  folder = io.Folder.open_to_edit(path)
  not can_lock(folder, shared: false) and can_lock(folder, shared: true)
}

fn can_lock(folder: io.Folder, shared: Bool) -> Bool {
  _held = folder.lock(wait: 0s, shared: shared) catch io.Error { reason: :busy, .. } {
    return false
  }

  true
}

// Releases the office once the links are made. An earlier state has no files to link, so they're
// written from the history.
fn capture(take opened: Office, root: Str, path: Str, at: Number?) -> Snapshot {
  // It only adds files, so it can't alter one that the office or another snapshot has.
  claim never uses files except [
    files.read,
    io.Folder.make_folders,
    io.Folder.subfolder,
    io.Folder.lock,
    file_details.make_hard_link_in,
    office.write_new,
  ]

  // The snapshot is pinned and linked before the office is released, and that's before it's read.
  claim before Office.into_history(_) {
    io.Folder.lock(shared: true) returned _ and (at is not none or link_parcels returned _)
  }

  claim if succeeds { Office.into_history returned _ }

  opened.folder.make_folders(path, durable: false)
  folder = opened.folder.subfolder(path)
  pin = folder.lock(shared: true)
  if at is none { link_parcels(opened.folder, path) }

  past = opened.into_history()
  if at is some(earlier) {
    for name, text in past.texts_at(earlier) {
      office.write_new(folder, parcel.file_name(name), text)
    }
  }

  number = at else past.latest
  digest = history.digest_at(past.office, number)
  Snapshot { number, folder, location: "{root}/{path}", pin, digest }
}

fn link_parcels(top: io.Folder, path: Str) {
  for file in top.list_names("parcels") {
    if parcel.name_of_file(file) is not none { link(top, "parcels/{file}", "{path}/{file}") }
  }
}

// With fs.protected_hardlinks, Linux won't link a colleague's read-only file, so that's copied.
fn link(top: io.Folder, from: Str, at: Str) {
  file_details.make_hard_link_in(top, from, at) catch io.Error {
    reason: :denied | :unsupported,
    ..,
  } {
    office.write_new(top, at, top.read(from))
  }
}

// A snapshot that's left only takes up room, so a failure here doesn't stop the command.
fn clear_if_unused(top: io.Folder, path: Str) {
  proved require path.starts_with("snapshots/")
  claim before io.Folder.remove_tree(_, removed, _) { removed == path }

  // A snapshot is never removed without the lock that its readers would be holding.
  claim before io.Folder.remove_tree(_, removed, _) {
    io.Folder.subfolder(path: removed) returned _ and io.Folder.lock(shared: false) returned _
  }

  {
    _only_user = top.subfolder(path).lock(wait: 0s)
    top.remove_tree(path, durable: false)
  } catch e {
    if e.reason is not :busy | :missing {
      io.print_error("parcels: couldn't clear a snapshot: {e}")
    }
  }
}
