// The command line. Each command lets go of the office's lock before it prints, so a pager or a
// full pipe never holds up the office. But a checkout, a merge or a commit prints while it holds
// its desk, so other commands on that desk wait for its reader.
import cli
import error
import io
import settings
import system
import unix { Process }
import ./approval
import ./audit
import ./change { Number }
import ./desk
import ./drill
import ./history
import ./listing
import ./merge
import ./office { Proposal }
import ./parcel { Name, Parcels }
import ./parts { Side }
import ./plot
import ./provenance
import ./reader
import ./records
import ./report
import ./snapshot
import ./steps { Pause, Steps }
import ./update

// A command can only change files by way of these, so a new one can't get around their claims.
// The drill has an office and a desk of its own, and `run` starts a program that may do anything.
claim never uses files except [
  files.read,
  io.make_folders,
  office.create,
  office.open,
  office.Office.commit,
  audit.repair,
  desk.open,
  desk.Desk.check_out,
  desk.Desk.merge,
  desk.Desk.note_attempt,
  desk.Desk.note_committed,
  desk.Desk.note_done,
  desk.Desk.remove_markers,
  snapshot.capture,
  snapshot.clear_if_unused,
  snapshot.is_being_read,
  io.Folder.open_to_edit,
  drill.run,
  reader.run,
]

// Commits edits to several parcel files as one change.
data Options {
  office: cli.File?,   // the office's folder, or else $PARCELS_OFFICE, or else ./office
  pause_after: Size?,  // for the drill: stop this process after N steps
  command: Command,
}

type Command =
  | init  // make an empty office
  | checkout(desk: cli.File, parcels: List<Name>, Checkout)  // copy parcels to a folder, to edit
  | merge(desk: cli.File, Merge)  // update a folder, and combine its stale copies with the office's
  | status(desk: cli.File)  // show a folder's edits, and whether they'd be refused
  | commit(desk: cli.File, Commit)  // save a folder's edits as one change
  | undo(change: Number, Commit)  // save a change that takes back an earlier one
  | log(parcel: Name?)  // list the changes, or those to one parcel
  | show(change: Number)  // print what a change did
  | report(View)  // list each parcel's owner and area
  | plot(View)  // print a map of the parcels, as SVG
  | run(program: cli.Setting, arguments: cli.Rest, View)  // run a program on $PARCELS_SNAPSHOT
  | verify(Verify)  // compare the parcel files with the history
  | drill(folder: cli.File)  // kill commits at each step, in a scratch office in this folder

data Checkout {
  neighbors: Bool,  // also copy the parcels that share a corner with these
  all: Bool,        // copy every parcel
}

data Merge {
  prefer: Side?,  // whose owner or position to keep, where both sides changed it
}

data Commit {
  message: Text,  // why the change is made
  author: Text?,  // who made it, or else $USER
}

data View {
  at: Number?,  // read the office as it was after this change
}

data Verify {
  repair: Bool,  // set altered files aside, and put back the committed versions
}

Options is cli.Cli {
  office as "--office DIR", pause_after as "--pause-after N", command as "COMMAND"
}

Verify is cli.Cli
View is cli.Cli { at as "--at CHANGE" }
Checkout is cli.Cli { neighbors as "-n --neighbors" }
Merge is cli.Cli { prefer as "--prefer SIDE" }
Commit is cli.Cli { message as "-m --message TEXT", author as "--author NAME" }

// The ways that a command line can ask for something that it shouldn't.
type Mistake = desk_in_office | office_in_snapshot

Mistake is Shown {
  fn text(self) -> Text {
    match self {
      :desk_in_office => "a desk has to be outside the office's folder"
      :office_in_snapshot => "a snapshot can't become an office"
    }
  }
}

// Files that were altered by hand look just like those of a change whose record is lost.
data NeedsRepair { names: Text, latest: Number }

NeedsRepair is Shown {
  fn text(self) -> Text {
    """
      these parcel files don't match the history: {@names}
        The last recorded change is change {@latest}. A later record may be missing, and a repair would take its change back.
        If so, restore that record from a backup first. Otherwise run verify --repair
      """
  }
}

// Undoing change `number` would overwrite later work on these parcels.
data ChangedSince { number: Number, names: List<Name> }

ChangedSince is Shown {
  fn text(self) -> Text {
    "changed in the office since change {@number}: {@names.sorted().join(", ")}"
  }
}

// Locking a snapshot would wait for its reader, which may be the `run` that started this command.
fn require_separate(office_path: Path, desk_path: Path) {
  if io.is_within(desk_path, office_path) or snapshot.is_being_read(desk_path) {
    fail Mistake.desk_in_office
  }
}

fn init(office_path: Path) {
  if snapshot.is_being_read(office_path) { fail Mistake.office_in_snapshot }
  office.create(office_path)
}

fn check_out(office_path: Path, desk_path: Path, named: [Name], options: Checkout) {
  claim never uses files except [
    files.read,
    require_separate,
    io.make_folders,
    desk.open,
    update.check_out,
  ]

  require_separate(office_path, desk_path)
  io.make_folders(desk_path)
  var copies = desk.open(desk_path)
  scope: update.Scope = if options.all {
    :all
  } else if options.neighbors {
    :neighbors
  } else {
    :named
  }

  summary = update.check_out(office_path, edit copies, named, scope)

  print_changed_copies(summary)
  count = summary.outcome.written.size.with_noun("parcel", "parcels")
  Console.print("checked out {count} at change {summary.number}")
  for name in summary.outcome.stale {
    Console.print("{name} is stale, but has your edits. Run merge")
  }
}

fn merge_desk(office_path: Path, desk_path: Path, options: Merge) {
  claim never uses files except [files.read, require_separate, desk.open, update.merge_stale]
  claim before update.merge_stale(_, _, prefer) { prefer == options.prefer }

  require_separate(office_path, desk_path)
  var copies = desk.open(desk_path)
  summary = update.merge_stale(office_path, edit copies, options.prefer)

  print_changed_copies(summary)
  if summary.outcome.stale.any(name => not summary.merged.has(name)) {
    fail update.SavedDuringMerge {}
  }

  Console.print("up to date at change {summary.number}")
}

// An editor may still have these copies' old texts open.
fn print_changed_copies(summary: update.Summary) {
  written = Set.of(summary.outcome.written)
  lines = summary.outcome.discarded.map(
    name => (name, if written.has(name) { "replaced {name}" } else { "removed {name}" })
  ) + summary.merged.map((name, dropped) => (name, listing.merged(name, dropped)))
  for (_, line) in lines.sorted() { Console.print(line) }
}

fn print_status(office_path: Path, desk_path: Path) {
  require_separate(office_path, desk_path)
  (edits, bases, copied) = {
    var copies = desk.open(desk_path)
    _ = update.catch_up(office_path, edit copies)
    (copies.edits(), copy copies.bases(), copies.copied())
  }

  proposal = Proposal { edits, bases, copied }
  review = office.open(office_path).review(proposal)
  print(listing.differences(records.text_edits(edits)))
  approved = review.verdict(proposal)
  Console.print(if approved.edits.is_empty() { "nothing to commit" } else { "ready to commit" })
}

fn commit(office_path: Path, desk_path: Path, options: Commit) {
  // No edit is looked for until an earlier commit's have been accounted for.
  claim before commit_desk(_, _, _) { update.catch_up returned _ }

  require_separate(office_path, desk_path)
  var copies = desk.open(desk_path)
  _ = update.catch_up(office_path, edit copies)
  commit_desk(office_path, edit copies, options)
}

fn commit_desk(office_path: Path, edit copies: desk.Desk, options: Commit) {
  // The office gets the desk's edits, and nothing is reported until it has them.
  claim before office.Office.commit(_, proposal, _, _) {
    last desk.Desk.edits returned edits
      and identical(edits, proposal.edits)
      and proposal.excused.is_empty()
  }

  claim before office.Office.commit(_, proposal, _, _) {
    last desk.Desk.bases returned bases
      and identical(bases, proposal.bases)
      and last desk.Desk.copied returned names
      and names == proposal.copied
  }

  claim before print_saved(number, _) {
    last office.Office.commit returned saved and saved == number
  }

  // The desk only takes as committed the very edits that were.
  claim before desk.Desk.note_committed(_, edits) {
    last office.Office.commit(_, proposal) returned _ and identical(edits, proposal.edits)
  }

  edits = copies.edits()
  proposal = Proposal { edits, bases: copies.bases(), copied: copies.copied() }
  saved = {
    var opened = office.open(office_path)
    note = new_note(options)
    opened.commit(proposal, note, number => {
      office.Note { author, message, time } = note
      copies.note_attempt(desk.Attempt { number, author, message, time, edits })
    })
  }

  print_saved(saved, otherwise: "nothing to commit: the office has all of the desk's edits")

  Steps.reach("updating the desk")
  _ = copies.note_committed(edits) catch e {
    fail error.other("the edits are saved, but commit again before you edit more: {e}")
  }
}

// Call this with the office locked, since a cut-off commit is recognized by its time.
fn new_note(options: Commit) -> office.Note {
  author = options.author else Env.get("USER").map(user => "{user}") else "user {Process.user()}"
  office.Note { author, message: options.message, time: Clock.now() }
}

fn print_saved(saved: Number?, otherwise: Str) {
  number = saved else return Console.print(otherwise)
  Console.print("saved change {number}")
  if lost_output() is not none { complain("change {number} is saved") }
}

fn undo(office_path: Path, number: Number, options: Commit) {
  // All that it writes is one new change, which is the reverse of the one that was asked for.
  claim never uses files except [files.read, office.open, office.Office.commit]
  claim office.Office.commit.calls.size <= 1
  claim before history.History.edits(_, wanted) { wanted == number }
  claim before office.Office.commit(_, proposal, _, _) {
    proposal.bases.is_empty()
      and last history.History.edits returned recorded
      and last change.reversed(given) returned edits
      and identical(given, recorded)
      and identical(edits, proposal.edits)
  }

  // That change's earlier texts are checked first, and the office that it found excuses the lines.
  claim before office.Office.commit(_, proposal, _, _) {
    last audit.texts_before(_, checked) returned texts
      and checked == number
      and last history.parse_all(given) returned earlier
      and identical(given, texts)
      and last approval.excused_lines(found) returned lines
      and identical(found, earlier)
      and identical(lines, proposal.excused)
  }

  // It only reports what the office did.
  claim before print_saved(reported, _) {
    last office.Office.commit returned saved and saved == reported
  }

  opened = office.open(office_path)
  earlier = audit.texts_before(opened, number)
  edits = change.reversed(opened.into_history().edits(number))
  excused = approval.excused_lines(history.parse_all(earlier), edits)
  saved = {
    var reopened = office.open(office_path)
    reopened.commit(Proposal { edits, excused }, new_note(options))
  } catch e {
    match e {
      approval.Refusal(:stale(names)) => fail ChangedSince { number, names }
      office.Problem(:interrupted(attempted, cause)) =>
        fail error.other("change {attempted} may or may not be saved, so check the log: {cause}")
      else => fail e
    }
  }

  print_saved(saved, otherwise: "nothing to undo")
}

fn print_log(office_path: Path, only: Name?) {
  past = office.open(office_path).into_history()
  for newer in 0..past.latest {
    number = past.latest - newer
    var record = past.record(number)
    if only is some(wanted) { record.edits.retain((name, _) => name == wanted) }
    if not record.edits.is_empty() {
      print(listing.heading(number, record) + listing.summary(record.edits))
    }
  }
}

fn print_change(office_path: Path, number: Number) {
  record = office.open(office_path).into_history().record(number)
  print(listing.heading(number, record) + listing.differences(record.edits))
}

fn print_view(office_path: Path, view: View, render: fn(Number, Parcels) -> Text) {
  (number, parcels) =
    snapshot.with_snapshot(office_path, view.at, held => (held.number, held.parcels()))
  print(render(number, parcels))
}

fn verify(office_path: Path, options: Verify) {
  opened = office.open(office_path)
  audit.Findings { corrections, misquoting } = audit.examine(opened)
  aside: Text? = if options.repair { audit.repair(opened, corrections) } else { none }

  latest = opened.into_history().latest

  if not corrections.is_empty() {
    names = corrections.keys().join(", ")
    folder = aside else {
      if not misquoting.is_empty() { complain("{audit.Misquoted { numbers: misquoting }}") }
      fail NeedsRepair { names, latest }
    }

    Console.print("repaired {names}. The altered files are in {folder}")
  }

  if not misquoting.is_empty() { fail audit.Misquoted { numbers: misquoting } }
  Console.print("the parcel files match the history, up to change {latest}")
}

// If this is lost, `main` reports that.
fn print(text: Str) { Stdout.write(text) }

fn run(options: Options) -> u8 {
  office_path = options.office?.path() else settings.path("PARCELS_OFFICE") else "office"
  match options.command {
    :init => init(office_path)
    :checkout(folder, names, checkout) => check_out(office_path, folder.path(), names, checkout)
    :merge(folder, details) => merge_desk(office_path, folder.path(), details)
    :status(folder) => print_status(office_path, folder.path())
    :commit(folder, details) => commit(office_path, folder.path(), details)
    :undo(number, details) => undo(office_path, number, details)
    :log(only) => print_log(office_path, only)
    :show(number) => print_change(office_path, number)
    :report(view) => print_view(office_path, view, report.area_table)
    :plot(view) => print_view(office_path, view, plot.map)
    :verify(details) => verify(office_path, details)
    :drill(folder) => drill.run(folder.path())
    :run(program, arguments, view) => return snapshot.with_snapshot(office_path, view.at, held => {
      reader.run(held, program.setting(), arguments.texts())
    })
  }

  0
}

fn complain(message: Str) { io.print_error("parcels: {message}") }

fn give_up(exit_code: u8, message: Str) -> u8 {
  complain(message)
  exit_code
}

// Writes out what has been printed, and returns the reason if any of it was ever lost.
fn lost_output() -> system.FsError? {
  :failed(reason) = Stdout.flush() else return none

  // That only means that a slow reader has yet to take some of it, which isn't a loss.
  if reason is :busy { none } else { reason }
}

fn main() -> u8 {
  exit_code = run_command_line()
  reason = lost_output() else return exit_code
  give_up(3, "the output couldn't be written: {reason}")
}

fn run_command_line() -> u8 {
  // The help is left to `cli.report`, since `cli.read` would end the program without `main`.
  options = cli.read<Options>("parcels", prints_help: false) catch e { return cli.report(e) }
  with Steps = Pause { steps_to_pass: options.pause_after } { run(options) } catch failure {
    match failure {
      approval.Refusal(refusal) => give_up(1, "refused: {refusal.explanation()}")
      desk.Problem(:malformed(_)) | merge.Unsettled(_) | provenance.Foreign(_) | ChangedSince(_) =>
        give_up(1, "refused: {failure}")
      Mistake(_) | update.UnknownParcels(_) | history.NoSuchChange(_) => give_up(2, "{failure}")
      else => give_up(3, "{failure}")
    }
  }
}
