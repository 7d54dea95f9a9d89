// Runs a user's own report or plotting command against a snapshot.
import exec { Exec }
import sockets
import ./office
import ./snapshot { Snapshot }

pub data Disturbed {}

pub Disturbed is Shown {
  fn text(self) -> Text {
    "the snapshot was altered while the command ran, so don't trust its output. Run verify"
  }
}

// Returns the command's exit code, as a shell would give it. The command runs in the user's own
// folder, so that the files that it writes outlast the snapshot.
pub fn run(held: Snapshot, program: Setting, arguments: [Text]) -> u8 {
  // The command only starts on files that have been checked against their change's digest.
  claim before exec.run(_, _, _, _, _, _) { Snapshot.parcels returned _ }

  _ = held.parcels()

  // The command inherits the pin as descriptor 3, so the snapshot stays for any process that it
  // leaves running.
  pin = match Exec.from_file(held.pin.file, 0) {
    :ok(descriptor) => descriptor
    :failed(reason) => fail held.folder.error("", reason)
  }

  options = exec.Start {
    input: :inherit,
    output: :inherit,
    error: :inherit,
    group: :inherit,
    extra_fds: [pin.id()],
    passes_inherited_fds: true,
    env: [
      exec.Variable { name: "PARCELS_SNAPSHOT", value: held.location },
      exec.Variable { name: "PARCELS_CHANGE", value: "{held.number}" },
    ],
  }

  // Ctrl-C is the command's to handle, and the snapshot is cleared once it has.
  ended = sockets.ignore_signals(
    [:int, :quit],
    () => exec.run(exec.any_program(program, arguments), options),
  )

  // The files are read-only, but that doesn't stop root.
  _ = held.parcels() catch office.Problem(:altered) { fail Disturbed {} }
  u8.of(ended.code()) else panic("a run that didn't fail has an exit code or a signal")
}
