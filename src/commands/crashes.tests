// Commits that are cut off, and what comes after them.
import sim
import server/scenarios { check_all_or_nothing, read_file, run_command, write_file }
import ../samples { far, sold }
import ./helpers { checkout_warnings, interrupt, make_mixed_edits, move_boundary, output }
import ./helpers { with_office }

test "whatever fails in a commit or its recovery, readers see all of it or none" with scenarios {
  set_time_limit(300s)
  with_office(() => {
    make_mixed_edits("ann")

    // The record has the time of whichever run made the commit.
    check_all_or_nothing("commit ann -m fence", reads: ["report"], ignored_files: [
      "office/history/000002.json",
    ])
  })
}

fn undo_mixed_edits(desk: Str) {
  _ = output("checkout {desk} --all")
  move_boundary(desk, 10)
  write_file("{desk}/far.parcel", far)
  write_file("{desk}/new.parcel", "retired")
}

test "however a commit is cut off, running it again makes its change just once" with scenarios {
  set_time_limit(300s)
  first_command = each("commit ann -m fence", "status ann", "checkout ann", "merge ann")
  with_office(() => {
    original = output("report").replace("change 1", "change 4")

    // Bob gets in first with part of Ann's work, so her record leaves that part out.
    move_boundary("bob")
    _ = output("commit bob -m fence")
    make_mixed_edits("ann")
    _ = simulate(() => run_command("commit ann -m fence"))
    if output("report").contains("total at change 2") {
      expect output("commit ann -m fence") == "saved change 3\n"
    }

    undo_mixed_edits("bob")
    expect output("commit bob -m undo") == "saved change 4\n"
    said = output(first_command)
    if first_command == "merge ann" {
      expect said.ends_with("up to date at change 4\n") and not said.contains("merged")
    } else {
      expect first_command == "checkout ann" or said.starts_with("nothing to commit")
      expect not said.contains("stale")
    }

    expect output("commit ann -m fence").starts_with("nothing to commit")
    expect output("report") == original

    _ = output("checkout ann --all")
    make_mixed_edits("ann")
    expect output("commit ann -m again") == "saved change 5\n"
  })
}

// Kills a commit at each file operation in turn. Returns none if the commit ended first, and
// otherwise whether it had taken effect.
fn kill_commit(desk: Str) -> Bool? {
  report = output("report")
  _ = try interrupt("commit {desk} -m work", 300, 1m, process => sim.kill(process))
  output("report") != report
}

test "a cut-off commit isn't mistaken for a colleague's, and later edits aren't lost"
    with scenarios {
  set_time_limit(120s)
  with_office(() => {
    write_file("ann/far.parcel", sold(far))
    took_effect = kill_commit("ann") else return
    if took_effect {
      write_file("ann/far.parcel", sold(sold(far)))
      expect output("commit ann -m work") == "saved change 3\n"
      return
    }

    // Bob's change has the number, the text, the author and the message that Ann's would have had.
    for text in [sold(far), far] {
      write_file("bob/far.parcel", text)
      _ = output("commit bob -m work")
    }

    expect output("commit ann -m work") == "saved change 4\n"
  })
}

test "a checkout also names the markers that a cut-off commit left it to take away" with scenarios {
  set_time_limit(120s)
  is_added_again = each(true, false)
  with_office(() => {
    write_file("ann/far.parcel", "retired")
    if kill_commit("ann") != true { return }
    if is_added_again {
      write_file("cy/far.parcel", sold(far))
      _ = output("commit cy -m back")
    }

    expect checkout_warnings("ann", "--all").is_empty()
    expect read_file("ann/far.parcel") == if is_added_again { sold(far) } else { none }
  })
}
