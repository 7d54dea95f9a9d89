// What the tests in this folder share. They all run the real main on a simulated machine.
import io
import sim
import server/scenarios { CommandResult, read_file, run_command, write_file }
import ../main { on_machine }
import ../samples { east, far, moved, sold, west }

pub type Surveyor = ann | bob

// It lies along west's line from d to e, which nobody else has.
pub const north = "owner Di\ncorner d 0 10\ncorner e 10 10\ncorner g 5 20\n"

pub const island = "owner Di\ncorner p 0 50\ncorner q 9 50\ncorner r 0 59\n"

// The square of one meter that begins this far east.
pub fn square_text(square: Int) -> Text {
  corners = [(square, 0), (square + 1, 0), (square + 1, 1), (square, 1)]
  "owner Di\n{corners.map(((x, y)) => "corner c{x}-{y} {x} {y}\n").join("")}"
}

// Returns what a command prints, which has to succeed.
pub fn output(arguments: Str) -> Text {
  result = run_command(arguments)
  expect result.stderr == "" and result.exit_code == 0
  result.stdout
}

// Leaves out the time of each change.
pub fn undated(arguments: Str) -> Text {
  output(arguments).lines().map(line => line.cut_text(" at 20").0).join("\n")
}

pub fn failure(exit_code: Int, message: Str) -> CommandResult {
  CommandResult { exit_code, stderr: "parcels: {message}\n" }
}

pub fn ground_refusal(faults: [Text]) -> Text {
  "parcels: refused: the change would miscount the ground:\n  {faults.join("\n  ")}\n"
}

pub fn foreign_refusal(names: Str) -> CommandResult {
  failure(1, """
    refused: these copies start from a text that this office has never had: {names}
      Move them aside, check out again, and put them back
    """)
}

pub fn repair_advice(names: Str, latest: Int) -> CommandResult {
  failure(3, """
    these parcel files don't match the history: {names}
      The last recorded change is change {latest}. A later record may be missing, and a repair would take its change back.
      If so, restore that record from a backup first. Otherwise run verify --repair
    """)
}

// Starts with the sample parcels in an office, and checked out to the desks of Ann and Bob.
pub fn with_office(scene: fn()) {
  on_machine(settings: ["USER=sam"], () => {
    for (name, text) in [("west", west), ("east", east), ("far", far)] {
      write_file("ann/{name}.parcel", text)
    }

    expect output("init") == ""
    expect output("commit ann -m import") == "saved change 1\n"
    expect output("checkout bob --all") == "checked out 3 parcels at change 1\n"
    scene()
  })
}

pub fn move_boundary(desk: Str, east_of_e: Int = 12) {
  write_file("{desk}/west.parcel", moved(west, east_of_e))
  write_file("{desk}/east.parcel", moved(east, east_of_e))
}

// Moves a boundary, retires a parcel and adds one.
pub fn make_mixed_edits(desk: Str) {
  move_boundary(desk)
  write_file("{desk}/far.parcel", "retired")
  write_file("{desk}/new.parcel", sold(far))
}

// Returns the name and the text of every file on a desk, even the hidden ones.
pub fn files_on(desk: Str) -> List<(Text, Text?)> {
  io.list_names("./{desk}").map(file => (file, read_file("{desk}/{file}")))
}

pub fn texts_in(folder: Str) -> List<Text> {
  ["west", "east", "far", "new"].filter_map(name => read_file("{folder}/{name}.parcel"))
}

// Makes one office just like another, as a practice copy or a restored backup is.
pub fn copy_office(from: Str, to: Str) {
  io.remove_tree("./{to}")
  write_file("{to}/office.lock", "")
  for part in ["history", "parcels"] {
    for file in io.list_names("./{from}/{part}") {
      write_file("{to}/{part}/{file}", io.read("./{from}/{part}/{file}"))
    }
  }
}

// Runs a checkout, which has to begin by naming just the copies that it changed or took away.
// Returns the lines after its count.
pub fn checkout_warnings(desk: Str, arguments: Str) -> List<Text> {
  names = ["east", "far", "new", "west"]

  // A copy that a killed command was holding is still the desk's.
  before =
    names.map(name => read_file("{desk}/{name}.parcel") else read_file("{desk}/.held~{name}"))
  said = output("checkout {desk} {arguments}")
  var expected = ""
  for index, name in names {
    after = read_file("{desk}/{name}.parcel")
    if before[index] is not none and after != before[index] {
      expected.add("{if after is none { "removed" } else { "replaced" }} {name}\n")
    }
  }

  expect said.starts_with("{expected}checked out ")
  said[expected.size..].lines()[1..].map(line => "{line}")
}

// Runs a command, and holds it just before one of its file operations while `meanwhile` is given
// its process, for up to `pause`. It tries each operation in turn, and returns none when the
// command ended first.
pub fn interrupt<T: Owned>(
  arguments: Str,
  last_operation: Int,
  pause: Duration,
  meanwhile: concurrent fn(Int) -> T,
) -> (CommandResult, T)? {
  operation = each(1..=last_operation)
  (result, other) =
    sim.pause_at_file_operation(operation, pause, () => run_command(arguments), meanwhile)
  if operation == last_operation { expect other is none }  // So no operation was left out.
  (result, try other)
}

// Calls `save` at each of a command's file operations in turn, as an editor might. Returns none
// when the command ended first.
pub fn run_while_saving(
  arguments: Str,
  last_operation: Int,
  save: concurrent fn(),
) -> CommandResult? {
  (result, _) = try interrupt(arguments, last_operation, 1m, _ => save())
  result
}
