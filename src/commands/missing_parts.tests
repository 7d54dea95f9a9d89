// Offices that are half made, or have lost a folder or their lock file.
import io
import server/scenarios { power_loss, run_command, write_file }
import ../main { on_machine }
import ../samples { far, west }
import ./helpers { output, with_office }

test "whatever fails in init, running it again makes an office" with scenarios {
  on_machine(() => {
    _ = simulate(() => run_command("init"))
    expect output("init") == ""
    power_loss()
    expect output("report").contains("total at change 0")
  })
}

test "an office opens without staging/, snapshots/ or office.lock" with scenarios {
  with_office(() => {
    report = output("report")
    lost = each("staging", "snapshots", "office.lock")
    io.remove("office/{lost}")
    expect output("report") == report and io.exists("office/{lost}")
  })
}

type Age = new | in_use | emptied

test "whichever of its empty folders and lock file an office loses, every command goes on"
    with scenarios {
  set_time_limit(120s)
  age = each(Age.all)
  on_machine(() => {
    _ = output("init")
    parts = io.list_names("office")
    write_file("ann/far.parcel", far)
    if age != :new { _ = output("commit ann -m import") }
    if age == :emptied {
      write_file("ann/far.parcel", "retired")
      _ = output("commit ann -m gone")
    }

    for part in parts {
      is_empty = part == "office.lock" or io.list_names("office/{part}").is_empty()
      if is_empty and each(true, false) { io.remove("office/{part}") }
    }

    // With no lock file and no record, it takes both of these folders to show that it's an office.
    left = io.list_names("office")
    if age == :new
        and not left.has("office.lock")
        and not (left.has("history") and left.has("parcels")) {
      expect run_command("report").stderr.contains("isn't an office")
      _ = output("init")
    }

    write_file("ann/west.parcel", west)
    _ = output(each("init", "report", "log", "verify", "status ann", "checkout bob --all"))
    expect output("commit ann -m more") == "saved change {Int(age) + 1}\n"
    expect io.list_names("office") == parts
    _ = output("verify")
  })
}

test "a commit stays saved in folders that a cut-off command made again" with scenarios {
  on_machine(() => {
    _ = output("init")
    for name in ["parcels", "history", "staging", "snapshots"] { io.remove("office/{name}") }
    write_file("ann/far.parcel", far)
    _ = simulate(() => run_command("log"))
    expect output("commit ann -m import") == "saved change 1\n"
    power_loss()
    expect output("report").ends_with(" 50.00\n")
  })
}
