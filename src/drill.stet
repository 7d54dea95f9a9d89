// The crash drill. It kills a real committing process at each step, then kills the recovery from
// that at each of its own steps, and checks what a reader finds afterward.
import exec { Exec, any_argument }
import file_changes
import io
import ./audit
import ./change { Edit, Edits }
import ./desk
import ./history
import ./office
import ./parcel { Parcels }
import ./snapshot

// The change moves the corner where three parcels meet, retires a fourth and adds a fifth. An empty
// text means that there's no such parcel.
table Lot | before: Str | after: Str {
  north   | "owner Ada\ncorner a 0 0\ncorner m 5 3\ncorner c 5 9\n" | "owner Ada\ncorner a 0 0\ncorner m 6 4\ncorner c 5 9\n"
  east    | "owner Bo\ncorner b 9 0\ncorner c 5 9\ncorner m 5 3\n" | "owner Bo\ncorner b 9 0\ncorner c 5 9\ncorner m 6 4\n"
  south   | "owner Cy\ncorner a 0 0\ncorner b 9 0\ncorner m 5 3\n" | "owner Cy\ncorner a 0 0\ncorner b 9 0\ncorner m 6 4\n"
  old_lot | "owner Di\ncorner x 20 0\ncorner y 29 0\ncorner z 25 9\n" | ""
  new_lot | ""          | "owner Ed\ncorner x 20 0\ncorner y 29 0\ncorner z 25 9\n"
}

fn sample(text_of: fn(Lot) -> Text) -> Parcels {
  var parcels: Parcels = Map()
  for lot in Lot.all {
    text = text_of(lot)
    if not text.is_empty() {
      parcels[lot.name] = parcel.parse(text) catch _ { panic("the sample is well formed") }
    }
  }

  parcels
}

pub data Failed { commit_steps: Size, recovery_steps: Size, why: Text }

pub Failed is Shown {
  fn text(self) -> Text {
    steps = "{@commit_steps} steps of a commit and {@recovery_steps} of its recovery"
    "the drill failed in its scratch office, after {steps}: {@why}"
  }
}

// What a trial found to be wrong.
data Finding { what: Text }

Finding is Shown {
  fn text(self) -> Text { @what }
}

// Runs in a temporary folder inside `place`, so that it tries that disk.
pub fn run(place: Path) {
  var trials = 0, commit_steps: Size = 0
  print_row("commit killed before", "readers see", "recoveries killed")
  file_changes.with_temp_folder_in(
    place,
    (name, _) => loop {
      (outcome, recovery_steps) = try_each_recovery("{place}/{name}", commit_steps)
      trials += recovery_steps + 1
      seen = if outcome.is_committed { "all of it" } else { "none of it" }
      print_row(outcome.commit_killed_at else "(not killed)", seen, "{recovery_steps}")
      if outcome.commit_killed_at is none { break }
      commit_steps += 1
    },
  )

  Console.print("passed {trials} trials")
}

fn print_row(step: Str, seen: Str, recoveries: Str) {
  Console.print("{step.pad_end(38)}{seen.pad_end(14)}{recoveries}")
}

// Returns the outcome when recovery was left to finish, and how many steps that had.
fn try_each_recovery(scratch: Path, commit_steps: Size) -> (Outcome, Size) {
  var recovery_steps: Size = 0
  loop {
    outcome = trial(scratch, commit_steps, recovery_steps) catch cause {
      fail Failed { commit_steps, recovery_steps, why: "{cause}" }
    }

    if not outcome.was_recovery_killed { return (outcome, recovery_steps) }
    recovery_steps += 1
  }
}

data Outcome { commit_killed_at: Text?, was_recovery_killed: Bool, is_committed: Bool }

fn trial(scratch: Path, commit_steps: Size, recovery_steps: Size) -> Outcome {
  (office_path, desk_path): (Path, Path) = ("{scratch}/office", "{scratch}/desk")
  (before, after) = (sample(lot => lot.before), sample(lot => lot.after))
  set_up(office_path, desk_path, before)

  snapshot.with_snapshot(office_path, none, held => {
    commit = run_and_kill(scratch, commit_steps, :commit)
    is_committed = has_record(office_path, 2)
    confirm(is_committed or not commit.output.starts_with("saved"), "a saved change was lost")

    was_recovery_killed = run_and_kill(scratch, recovery_steps, :report).killed_at is not none
    confirm(
      read_office(office_path) == if is_committed { after } else { before },
      "a reader saw the wrong parcels",
    )

    _ = run_and_kill(scratch, none, :commit)
    confirm(read_office(office_path) == after, "committing again didn't make the change")
    opened = office.open(office_path)
    confirm(opened.latest == 2, "the change wasn't made exactly once")
    confirm(audit.examine(opened) == audit.Findings {}, "the files don't match the history")
    confirm(held.parcels() == before, "a snapshot didn't hold still")
    Outcome { commit_killed_at: commit.killed_at, was_recovery_killed, is_committed }
  })
}

fn confirm(holds: Bool, otherwise: Str) {
  if not holds { fail Finding { what: otherwise } }
}

// Looks without recovering.
fn has_record(office_path: Path, number: change.Number) -> Bool {
  folder = io.Folder.open_to_read(office_path)
  folder.exists(history.record_path(number, :intent))
    or folder.exists(history.record_path(number, :finished))
}

fn read_office(office_path: Path) -> Parcels {
  snapshot.with_snapshot(office_path, none, held => held.parcels())
}

// Makes an office that has the sample, and a desk with the change ready to commit.
fn set_up(office_path: Path, desk_path: Path, before: Parcels) {
  io.remove_tree(office_path, durable: false)
  io.remove_tree(desk_path, durable: false)
  office.create(office_path)
  var opened = office.open(office_path), additions: Edits = Map()
  for name, version in before { additions[name] = Edit { before: none, after: version } }
  note = office.Note { author: "drill", message: "the sample", time: Clock.now() }
  _ = opened.commit(office.Proposal { edits: additions }, note)

  io.make_folders(desk_path, durable: false)
  var copies = desk.open(desk_path)
  _ = copies.check_out(before, Map(), before.keys())
  for lot in Lot.all {
    text = if lot.after.is_empty() { desk.retired_marker } else { lot.after }
    io.save("{desk_path}/{parcel.file_name(lot.name)}", text, durable: false)
  }
}

// A report is the recovery, since every command begins with that.
type Job = commit | report

// `killed_at` is the step that the child had reached, or none if it finished first.
data Ending { output: Text, killed_at: Text? }

// Starts another copy of this program, and sends it SIGKILL once it has passed that many steps.
fn run_and_kill(scratch: Path, steps: Size?, job: Job) -> Ending {
  office_path: Path = "{scratch}/office"
  desk_path: Path = "{scratch}/desk"
  output: Path = "{scratch}/output"
  pause = steps.map(count => "{count}")
  command: Command = match job {
    :commit => "/proc/self/exe --office={any_argument(office_path)} --pause-after={any_argument(pause)} commit -m drill -- {any_argument(desk_path)}"
    :report => "/proc/self/exe --office={any_argument(office_path)} --pause-after={any_argument(pause)} report"
  }

  :started(child) = exec.start(command, exec.Start {
    output: :file(output, :truncate),
    error: :inherit,
  }) else fail Finding { what: "the child couldn't be started" }

  match Exec.wait(child) {
    :exited(0) => return Ending { output: io.read_text(output), killed_at: none }
    :stopped(_) => {}
    else => fail Finding { what: "the child's {job.name} failed" }
  }

  _ = Exec.signal(child, :kill, false)
  confirm(exec.wait_for_end(child) == :killed(9), "the child wasn't killed")
  printed = io.read_text(output)
  step = printed.lines().last() else fail Finding { what: "the child was stopped by someone else" }
  Ending { output: printed, killed_at: step }
}
