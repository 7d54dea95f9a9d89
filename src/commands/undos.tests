// Undoing a change. Those that touch a shared line are in undo_lines.tests.
import server/scenarios { check_all_or_nothing, check_concurrent, read_file, run_command }
import server/scenarios { write_file }
import ../main { on_machine }
import ../samples { east, far, moved, sold, west }
import ./helpers { failure, island, make_mixed_edits, move_boundary, north, output, texts_in }
import ./helpers { undated, with_office }
import ./spares { Pick, Spare, Wording, Wordings, commit_wordings, model_undo, spare_text }

test "an undo needs a change's number and a message" with scenarios {
  with_office(() => {
    for arguments in ["0 -m x", "-1 -m x", "one -m x", "99999999999999999999 -m x", "-m x", "1"] {
      result = run_command("undo {arguments}")
      expect result.exit_code == 2 and result.stdout == ""
    }

    expect run_command("--office bob undo 1 -m x").exit_code == 3
    expect output("report").contains("total at change 1")
  })
}

test "an undo is listed like any other change, and can be undone" with scenarios {
  with_office(() => {
    make_mixed_edits("ann")
    _ = output("commit ann -m fence")
    expect output("undo 2 -m wrong --author Ann") == "saved change 3\n"
    expect undated("log").starts_with(
      "change 3 by Ann\n  wrong\n  edits east\n  adds far\n  retires new\n  edits west\nchange 2 "
    )
    expect output("show 3").contains("-corner e 12 10\n+corner e 10 10\n")

    expect output("undo 3 -m fence") == "saved change 4\n"
    expect undated("show 4") == undated("show 2").replace("change 2", "change 4")
  })
}

test "desks get an undo at their next checkout or merge" with scenarios {
  with_office(() => {
    make_mixed_edits("ann")
    _ = output("commit ann -m fence")
    _ = output("checkout bob --all")
    write_file("bob/east.parcel", sold(moved(east)))
    _ = output("undo 2 -m wrong")

    _ = output("checkout ann --all")
    expect texts_in("ann") == [west, east, far]
    expect run_command("commit bob -m sale").exit_code == 1
    expect output("merge bob")
      == "merged east\nremoved new\nreplaced west\nup to date at change 3\n"
    expect texts_in("bob") == [west, sold(east)]
  })
}

test "an undo doesn't overwrite later work, until that's undone too" with scenarios {
  with_office(() => {
    make_mixed_edits("ann")
    _ = output("commit ann -m fence")
    write_file("ann/west.parcel", "# Checked.\n{moved(west)}")
    write_file("ann/new.parcel", sold(sold(far)))
    write_file("ann/far.parcel", island)
    _ = output("commit ann -m later")
    expect run_command("undo 2 -m wrong")
      == failure(1, "refused: changed in the office since change 2: far, new, west")

    expect output("undo 3 -m wrong") == "saved change 4\n"
    expect output("undo 2 -m wrong") == "saved change 5\n"
    expect texts_in("office/parcels") == [west, east, far]
  })
}

test "an undo can't take a corner or ground from a later parcel" with scenarios {
  (text, refusal) = each(
    (moved(north), "neighbors disagree about a shared corner"),
    ("owner Di\ncorner p 51 1\ncorner q 52 1\ncorner r 51 2\n", "far and later overlap"),
  )
  with_office(() => {
    move_boundary("ann")
    write_file("ann/far.parcel", "retired")
    _ = output("commit ann -m fence")
    write_file("ann/later.parcel", text)
    _ = output("commit ann -m later")

    result = run_command("undo 2 -m wrong")
    expect result.exit_code == 1 and result.stderr.contains(refusal)
    expect result.stderr.contains("later") and output("report").contains("total at change 3")
  })
}

test "whatever fails in an undo or its recovery, readers see all of it or none" with scenarios {
  set_time_limit(300s)
  with_office(() => {
    make_mixed_edits("ann")
    _ = output("commit ann -m fence")

    // The record has the time of whichever run made the undo.
    check_all_or_nothing("undo 2 -m wrong", reads: ["report", "report --at 2"], ignored_files: [
      "office/history/000003.json",
    ])
  })
}

test "an undo that the disk fails says so if it may have been saved" with scenarios {
  set_time_limit(120s)
  with_office(() => {
    failing = each(0..=30)
    scenarios.main_host().edit_disk(disk => { disk.failing_changes = [failing] })
    result = run_command("undo 1 -m wrong")
    scenarios.main_host().edit_disk(disk => { disk.failing_changes = [] })

    if failing == 30 { expect result.exit_code == 0 }  // So no step was left out.
    if result.exit_code != 0 and output("report").contains("total at change 2") {
      expect result.exit_code == 3
      expect result.stderr.contains("change 2 may or may not be saved, so check the log")
    }
  })
}

test "an undo and another command at once act as if one ran after the other" with scenarios {
  set_time_limit(300s)
  other = each("undo 2 -m wrong", "commit ann -m further", "commit bob -m sale", "report")
  (first, second) = each(("undo 2 -m wrong", other), (other, "undo 2 -m wrong"))
  with_office(() => {
    move_boundary("ann")
    _ = output("commit ann -m fence")
    move_boundary("ann", 13)
    write_file("bob/far.parcel", sold(far))
    check_concurrent(first, second, reads: ["report"])
  })
}

type UndoStep = write(Spare, Wording) | write_all(Wordings) | undo(Pick)
type UndoSteps = List<UndoStep> where it.size <= 12

fn history_of(number: Int) -> Text { output("show {number}") + output("report --at {number}") }

test "undos go as a plain model says, and leave the history as it was" (steps: UndoSteps)
    with scenarios {
  set_time_limit(120s)
  on_machine(() => {
    _ = output("init")
    var states: List<Wordings> = [[Wording.absent; 3]], answers = List<Text>()
    for step in [UndoStep.write_all([:respelled, :plain, :absent])] + steps {
      current = states[states.size - 1]
      var after = copy current
      match step {
        :write(spare, wording) => after[Int(spare)] = wording
        :write_all(wordings) => after = wordings
        :undo(pick) => {
          number = 1 + pick % (states.size - 1)
          (expected, undone) = model_undo(states, number)
          expect run_command("undo {number} -m wrong") == expected
          after = undone
        }
      }

      if step is not :undo(_) { commit_wordings(current, after) }
      for index, spare in Spare.all {
        expect read_file("office/parcels/{spare.name}.parcel") == spare_text(spare, after[index])
      }

      if after != current {
        answers.push(history_of(states.size))
        states.push(after)
      }
    }

    for index, answer in answers { expect history_of(index + 1) == answer }
    expect output("verify").ends_with("up to change {answers.size}\n")
  })
}
