// These tests run the real main on a simulated machine. Those of each command are in commands/.
import server/scenarios { run_command, write_file }
import ./samples { far }
import ./commands/helpers { failure, make_mixed_edits, output, undated, with_office }

// Runs a scene on a machine with an empty disk.
pub fn on_machine(settings: [Text] = [], scene: fn()) {
  scenarios.run(main, autostart: false, settings: settings, scene)
}

test "mistakes, and their exit codes" with scenarios {
  with_office(() => {
    expect run_command("checkout cy west nope") == failure(2, "the office has no parcel named nope")
    expect run_command("checkout office/parcels west")
      == failure(2, "a desk has to be outside the office's folder")
    expect run_command("commit ann").exit_code == 2
    expect run_command("commit cy2 -m x") == failure(3, "\"cy2\": no such file or folder")
    expect run_command("--office bob commit ann -m x")
      == failure(3, "bob isn't an office. Name one with --office, or make one with init")
    write_file("ann/far.parcel", "owner Cy")
    expect run_command("commit ann -m x") == failure(
      1,
      "refused: some copies can't be read:\n  far.parcel: a parcel needs at least three corners",
    )
  })
}

test "the history can be listed, shown and reported on" with scenarios {
  with_office(() => {
    first_report = output("report")
    make_mixed_edits("ann")
    _ = output("commit ann -m fence --author Ann")
    expect undated("log") == """
      change 2 by Ann
        fence
        edits east
        retires far
        adds new
        edits west
      change 1 by sam
        import
        adds east
        adds far
        adds west
      """
    expect undated("log new") == "change 2 by Ann\n  fence\n  adds new"
    expect output("show 2").contains(
      "edits west\n@@ -2,4 +2,4 @@\n corner a 0 0\n corner b 10 0\n-corner e 10 10\n+corner e 12 10\n"
    )
    expect output("report --at 1") == first_report and output("report") != first_report
    expect run_command(each("show 3", "report --at 3"))
      == failure(2, "there's no change 3. The latest is 2")
  })
}

test "a colleague's text can't control the terminal" with scenarios {
  with_office(() => {
    write_file("ann/far.parcel", far.replace("Cy", "\u{1b}[2J"))
    _ = output("commit ann -m \u{1b}[2J --author \u{1b}[2J")
    expect not output(each("log", "show 2", "report")).contains("\u{1b}")
  })
}
