// A desk is a surveyor's own folder of copies. A hidden file there has the version that each copy
// started from, which is its base. A copy is never on the disk with another version's base, unless
// a merge has noted that, and then opening the desk puts it right.
//
// An editor ignores the desk's lock, so a copy may be saved between any two file operations here.
//
// This file opens a desk and keeps its bases. Each job that's done on one has a part in desk/.
part desk/checkout, desk/commits, desk/edits, desk/holding, desk/merging

import file_changes
import io
import json { Json }
import ./change { Edit, Edits, Number }
import ./history { History }
import ./merge { Replacements }
import ./parcel { Name, Parcel, Parcels, file_name }
import ./queue
import ./records

// A copy with just this word in it asks for its parcel to be retired. Deleting a copy only discards
// it.
pub const retired_marker = "retired"
const checkout_file = ".checkout.json"

data Checkout { bases: Parcels = Map() }

Checkout is Json { is_saved = true }

// While this exists, other commands that use the desk wait.
pub type Desk { folder: io.Folder, lock: io.Lock, checkout: Checkout }

pub type Problem = malformed(List<Text>) | damaged(file: Text, why: Text) | saved_meanwhile

pub Problem is Shown {
  fn text(self) -> Text {
    match self {
      :malformed(mistakes) => "some copies can't be read:\n  {mistakes.join("\n  ")}"
      :damaged(file, why) => "the desk's {file} is damaged, so check out to a new folder: {why}"
      :saved_meanwhile => "a copy was saved during the checkout, so check out again"
    }
  }
}

// Any folder is a desk. In one that had no checkout, every parcel is new.
pub fn open(path: Path) -> Desk {
  claim never uses files except [
    files.read,
    io.Folder.open_to_edit,
    queue.lock,
    put_back,
    Desk.end_merge,
  ]

  // Of a cut-off merge, it only finishes the replacements that are found to have been made.
  claim before Desk.end_merge(_, made) {
    made.is_empty() or (last find_installed returned found and identical(found, made))
  }

  folder = io.Folder.open_to_edit(path)
  lock = queue.lock(folder)
  files = folder.list_names()
  installed: Replacements = if files.has(merge_file) { find_installed(folder) } else { Map() }

  // A command that was cut off may have been holding a copy.
  for file in files {
    if file.strip_prefix(held_prefix) is some(name) and not installed.has(name) {
      put_back(folder, name)
    }
  }

  checkout = read_checkout(folder)
  var desk = Desk { folder, lock, checkout }
  if files.any(file => file == merge_file or file.starts_with(draft_prefix)) {
    _ = desk.end_merge(installed)
  }

  desk
}

fn read_checkout(folder: io.Folder) -> Checkout {
  saved = folder.read(checkout_file) catch io.Error { reason: :missing, .. } { return Checkout {} }
  json.decode_saved<Checkout>(saved) catch e { fail Problem.damaged(checkout_file, "{e}") }
}

pub fn Desk.bases(self) -> read Parcels { @checkout.bases }

// Returns the names of the parcels that have a copy here.
pub fn Desk.copied(self) -> List<Name> {
  @folder.list_names().filter_map(file => parcel.name_of_file(file))
}

spec fn was_read_as(file: Str, contents: [u8]) -> Bool {
  last io.Folder.read(_, path) returned found and path == file and found == contents
}

fn Desk.read_copy(self, name: Str) -> List<u8>? {
  claim before io.Folder.read(_, path, _) { path == file_name(name) }
  claim if succeeds {
    if result is some(contents) {
      was_read_as(file_name(name), contents)
    } else {
      any io.Folder.read failed e { e.reason is :missing }
    }
  }

  @folder.read(file_name(name)) catch io.Error { reason: :missing, .. } { none }
}

// Gives these copies new bases. Editors seldom flush what they save, and a copy that lost its last
// save to a power cut would look like an edit that undoes its new base. So the copies go first.
fn Desk.rebase(edit self, updates: Edits) {
  claim change.leads_to(old @checkout.bases, updates, @checkout.bases)
  claim never uses files except [io.Folder.sync_all, io.Folder.sync, io.Folder.save]
  claim before io.Folder.save(_, path, _, _, _) {
    path == checkout_file
      and io.Folder.sync(path: "") returned _
      and last io.Folder.sync_all(_, flushed) returned _
      and every name, update in updates {
        (old @checkout.bases).get(name) == update.after or flushed.has(file_name(name))
      }
  }

  var files = List<Text>()
  for name, update in updates {
    invariant every done, made in updates {
      _rest.has(done) or @checkout.bases.get(done) == made.after or files.has(file_name(done))
    }

    if @checkout.bases.get(name) != update.after { files.push(file_name(name)) }
  }

  change.apply(edit @checkout.bases, updates)
  @folder.sync_all(files)
  @folder.sync()
  @folder.save(checkout_file, json.encode(@checkout))
}

fn is_retirement(contents: [u8]) -> Bool { contents.trim() == retired_marker.bytes }

fn is_copy_of(contents: [u8], version: read Parcel?) -> Bool {
  version is some(known) and contents == known.text.bytes
}
