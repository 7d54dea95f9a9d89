// Takes a copy out of an editor's reach, so that it can be removed or replaced without losing a
// save.
part of desk

// A copy has this before its parcel's name while it's being held. It's no longer than
// ".parcel", so that the longest names still fit.
const held_prefix = ".held~"

fn held_name(name: Str) -> Text { "{held_prefix}{name}" }

spec fn was_name_taken() -> Bool {
  any io.Folder.rename_new failed e { e.reason is :exists }
}

type Hold = held | missing | different

// Moves a copy to its hidden name, and keeps it there if it has just these contents. It's compared
// once it's out of an editor's reach, so that a later save can't be lost in its place.
fn hold(folder: io.Folder, name: Str, expected: [u8]) -> Hold {
  held = held_name(name)
  folder.rename_new(file_name(name), held, durable: false) catch io.Error { reason: :missing, .. } {
    return :missing
  }

  if folder.read(held) == expected { return :held }
  put_back(folder, name)
  :different
}

// Removes a copy if it has just these contents, and returns whether it's gone.
fn discard(folder: io.Folder, name: Str, expected: [u8]) -> Bool {
  claim never uses files except [files.read, io.Folder.rename_new, io.Folder.remove, put_back]
  claim before io.Folder.rename_new(_, from, to, _, _) {
    (from == file_name(name) and to == held_name(name))
      or (from == held_name(name) and to == file_name(name))
  }

  // What it holds is only removed if it has those contents, or the surveyor has replaced it.
  claim before io.Folder.remove(_, removed, _) {
    removed == held_name(name) and (was_read_as(removed, expected) or was_name_taken())
  }

  // It doesn't say that a copy with other contents is gone.
  claim if succeeds and result {
    was_read_as(held_name(name), expected)
      or any io.Folder.rename_new failed e { e.reason is :missing }
  }

  found = hold(folder, name, expected)
  if found == :held { folder.remove(held_name(name), durable: false) }
  found != :different
}

// If the surveyor has saved the copy again since, that save replaces the one that was held.
fn put_back(folder: io.Folder, name: Str) {
  claim never uses files except [io.Folder.rename_new, io.Folder.remove]
  claim before io.Folder.rename_new(_, from, to, _, into) {
    from == held_name(name) and to == file_name(name) and into is none
  }

  claim before io.Folder.remove(_, removed, _) { removed == held_name(name) and was_name_taken() }

  folder.rename_new(held_name(name), file_name(name)) catch io.Error { reason: :exists, .. } {
    folder.remove(held_name(name))
  }
}
