// Notes a commit before and after it's made, so that one that's cut off is never made twice.
part of desk

const attempt_file = ".commit.json"

// A commit that the desk hasn't seen the end of, and the number that its change was to have. The
// edits are all of the desk's, even those that the office already had.
pub data Attempt { number: Number, author: Text, message: Text, time: Moment, edits: Edits }

Attempt is Json { is_saved = true }

// If the attempt came to nothing, a colleague's change may have its number, and even its edits. But
// the time is read under the office's lock, so it won't have that too.
pub fn Attempt.took_effect(self, past: History) -> Bool {
  if not 1 <= @number <= past.latest { return false }
  record = past.record(@number)
  record.time == @time
    and record.author == @author
    and record.message == @message
    and record.edits.all(
      (name, made) => @edits.get(name).map(ours => records.text_edit(ours)) == made
    )
}

// The attempt's edits may become bases after a power cut, so its copies are flushed first, as they
// are in `rebase`.
pub fn Desk.note_attempt(self, attempt: Attempt) {
  claim never uses files except [io.Folder.sync_all, io.Folder.sync, io.Folder.save]
  claim before io.Folder.save(_, path, _, _, durable) {
    path == attempt_file
      and durable
      and io.Folder.sync(path: "") returned _
      and last io.Folder.sync_all(_, flushed) returned _
      and every name, _ in attempt.edits { flushed.has(file_name(name)) }
  }

  claim if succeeds { io.Folder.save returned _ }

  @folder.sync_all(attempt.edits.map((name, _) => file_name(name)))
  @folder.sync()
  @folder.save(attempt_file, json.encode(attempt))
}

pub fn Desk.attempt(self) -> Attempt? {
  saved = @folder.read(attempt_file) catch io.Error { reason: :missing, .. } { return none }
  json.decode_saved<Attempt>(saved) catch e { fail Problem.damaged(attempt_file, "{e}") }
}

// Makes the committed versions the bases for further edits, and ends the attempt. If it's cut off,
// it can be called again. Returns the names of the `retired` markers that it took away.
pub fn Desk.note_committed(edit self, edits: Edits) -> List<Name> {
  // The only copies that it removes are markers, of the retirements that were committed.
  claim never uses files except [files.read, Desk.rebase, discard, io.Folder.sync, forget_attempt]
  claim before discard(_, name, expected) {
    expected.trim() == "retired".bytes
      and any retired, made in edits { retired == name and made.after is none }
  }

  claim change.leads_to(old @checkout.bases, edits, @checkout.bases)

  // The attempt is kept until there's nothing left to do.
  claim before forget_attempt(_) { Desk.rebase returned _ }
  claim before discard(_, _, _) { not forget_attempt called }

  @rebase(edits)
  markers = @remove_markers(edits)
  forget_attempt(@folder)
  markers
}

fn forget_attempt(folder: io.Folder) { folder.remove(attempt_file) }
