// Has commands take a folder's lock in the order that they came. A plain wait only tries the lock
// now and then, so it can lose to newcomers for ever.
//
// The queue is an empty file, which is made the first time that a command has to wait. A waiter
// locks the byte whose offset is the time that it came, and goes when no earlier byte is locked.
// Those locks end with their process, so a crash leaves nothing to clear.
//
// A waiter that's suspended mustn't hold up the rest. So there's a row of bytes for each second, a
// waiter keeps moving to the current row, and only the last two rows count.
//
// The queue only decides the order. It's the folder's lock that keeps others out.
import io
import system { Disk }
import tasks

pub const file_name = ".queue.lock"
const row_count = 1024
const row_size = 1 << 52
const quiet_time = 10s

pub fn lock(folder: io.Folder) -> io.Lock {
  claim if succeeds { io.Folder.lock(shared: false) returned _ }
  claim never uses files except [files.read, io.Folder.lock, io.Folder.open_to_write, Disk.lock]
  claim before io.Folder.open_to_write(_, path, _, _, _) { path == file_name }

  if not folder.exists(file_name) and try_lock(folder) is some(held) { return held }

  // A full disk, or a colleague's umask, only costs a command its place.
  file = folder.open_to_write(file_name, durable: false) catch _ { return folder.lock() }
  var place = Place { file, arrival: 1 + Clock.now().micros().floor_mod(row_size - 1) }
  var is_next = false, has_told = false
  began = Clock.monotonic()
  loop {
    second = Clock.now().seconds()
    place.move_to(second)
    is_next = is_next or (place.is_first(second - 1) and place.is_first(second))
    if is_next and try_lock(folder) is some(held) { return held }

    waited = Clock.monotonic() - began
    if waited >= quiet_time and not has_told {
      io.print_error("parcels: waiting for the lock on {folder.name}")
      has_told = true
    }

    // It looks less often as time goes by, which doesn't cost it its place.
    if tasks.sleep(min(1ms + waited / 256, 64ms)) is not :woke { fail folder.error("", :canceled) }
  }
}

fn try_lock(folder: io.Folder) -> io.Lock? {
  folder.lock(wait: 0s) catch io.Error { reason: :busy, .. } { none }
}

// `held` is the offset of the byte that this waiter has locked.
type Place { file: io.File, arrival: Int, held: Int? = none }

fn row_start(second: Int) -> Int { second.floor_mod(row_count) * row_size }

// Another waiter may be looking at the new byte. Then this keeps its old one until the next call.
fn Place.move_to(edit self, second: Int) {
  wanted = row_start(second) + @arrival
  if @held == wanted or Disk.lock(@file.handle, wanted, 1, :exclusive) is not :done { return }
  if @held is some(stale) { _ = Disk.lock(@file.handle, stale, 1, :unlock) }
  @held = wanted
}

// On a disk that can't lock bytes, every waiter is first.
fn Place.is_first(self, second: Int) -> Bool {
  if Disk.lock(@file.handle, row_start(second), @arrival, :shared) is :failed(:busy) {
    return false
  }

  _ = Disk.lock(@file.handle, row_start(second), @arrival, :unlock)
  true
}
