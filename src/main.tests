// These tests run the real main on a simulated machine. Those of each command are in commands/.
import io
import json
import random
import server/scenarios { CommandResult, check_all_or_nothing, check_concurrent, read_file }
import server/scenarios { run_command, write_file }
import ./samples { east, far, moved, sold, west }
import ./commands/helpers { copy_office, failure, foreign_refusal, island, make_mixed_edits }
import ./commands/helpers { move_boundary, north, output, square_text, texts_in, undated }
import ./commands/helpers { with_office }
import ./commands/spares { Pick, Spare, Wording, Wordings, commit_states, commit_wordings }
import ./commands/spares { model_undo, spare_text }

// Runs a scene on a machine with an empty disk.
pub fn on_machine(settings: [Text] = [], scene: fn()) {
  scenarios.run(main, autostart: false, settings: settings, scene)
}

test "mistakes, and their exit codes" with scenarios {
  with_office(() => {
    expect run_command("checkout cy west nope") == failure(2, "the office has no parcel named nope")
    expect run_command("checkout office/parcels west")
      == failure(2, "a desk has to be outside the office's folder")
    expect run_command("commit ann").exit_code == 2
    expect run_command("commit cy2 -m x") == failure(3, "\"cy2\": no such file or folder")
    expect run_command("--office bob commit ann -m x")
      == failure(3, "bob isn't an office. Name one with --office, or make one with init")
    write_file("ann/far.parcel", "owner Cy")
    expect run_command("commit ann -m x") == failure(
      1,
      "refused: some copies can't be read:\n  far.parcel: a parcel needs at least three corners",
    )
  })
}

test "the history can be listed, shown and reported on" with scenarios {
  with_office(() => {
    first_report = output("report")
    make_mixed_edits("ann")
    _ = output("commit ann -m fence --author Ann")
    expect undated("log") == """
      change 2 by Ann
        fence
        edits east
        retires far
        adds new
        edits west
      change 1 by sam
        import
        adds east
        adds far
        adds west
      """
    expect undated("log new") == "change 2 by Ann\n  fence\n  adds new"
    expect output("show 2").contains(
      "edits west\n@@ -2,4 +2,4 @@\n corner a 0 0\n corner b 10 0\n-corner e 10 10\n+corner e 12 10\n"
    )
    expect output("report --at 1") == first_report and output("report") != first_report
    expect run_command(each("show 3", "report --at 3"))
      == failure(2, "there's no change 3. The latest is 2")
  })
}

test "a colleague's text can't control the terminal" with scenarios {
  with_office(() => {
    write_file("ann/far.parcel", far.replace("Cy", "\u{1b}[2J"))
    _ = output("commit ann -m \u{1b}[2J --author \u{1b}[2J")
    expect not output(each("log", "show 2", "report")).contains("\u{1b}")
  })
}

fn alter_office() {
  write_file("office/parcels/west.parcel", moved(west))
  write_file("office/parcels/extra.parcel", "nonsense")
  io.remove("office/parcels/far.parcel")
}

test "files that were altered by hand are named, and kept when they're repaired" with scenarios {
  with_office(() => {
    expect output("verify") == "the parcel files match the history, up to change 1\n"
    alter_office()
    expect run_command(each("report", "checkout cy east", "run true"))
      == failure(3, "the office's parcel files were altered outside the engine. Run verify")
    expect run_command("verify") == repair_advice("extra, far, west", 1)

    aside = output("verify --repair").lines()[0].words().last() else panic("it names the folder")
    expect read_file("{aside}/west.parcel") == moved(west)
    expect output("report") == output("report --at 1")
  })
}

test "an interrupted repair shows readers nothing wrong, and can be run again" with scenarios {
  with_office(() => {
    committed = output("report")
    alter_office()
    _ = simulate(() => run_command("verify --repair"))
    meanwhile = run_command("report")
    expect meanwhile.stdout == if meanwhile.exit_code == 0 { committed } else { "" }
    _ = output("verify --repair")
    expect output("report") == committed
  })
}

test "an undo needs a change's number and a message" with scenarios {
  with_office(() => {
    for arguments in ["0 -m x", "-1 -m x", "one -m x", "99999999999999999999 -m x", "-m x", "1"] {
      result = run_command("undo {arguments}")
      expect result.exit_code == 2 and result.stdout == ""
    }

    expect run_command("--office bob undo 1 -m x").exit_code == 3
    expect output("report").contains("total at change 1")
  })
}

test "an undo is listed like any other change, and can be undone" with scenarios {
  with_office(() => {
    make_mixed_edits("ann")
    _ = output("commit ann -m fence")
    expect output("undo 2 -m wrong --author Ann") == "saved change 3\n"
    expect undated("log").starts_with(
      "change 3 by Ann\n  wrong\n  edits east\n  adds far\n  retires new\n  edits west\nchange 2 "
    )
    expect output("show 3").contains("-corner e 12 10\n+corner e 10 10\n")

    expect output("undo 3 -m fence") == "saved change 4\n"
    expect undated("show 4") == undated("show 2").replace("change 2", "change 4")
  })
}

test "desks get an undo at their next checkout or merge" with scenarios {
  with_office(() => {
    make_mixed_edits("ann")
    _ = output("commit ann -m fence")
    _ = output("checkout bob --all")
    write_file("bob/east.parcel", sold(moved(east)))
    _ = output("undo 2 -m wrong")

    _ = output("checkout ann --all")
    expect texts_in("ann") == [west, east, far]
    expect run_command("commit bob -m sale").exit_code == 1
    expect output("merge bob")
      == "merged east\nremoved new\nreplaced west\nup to date at change 3\n"
    expect texts_in("bob") == [west, sold(east)]
  })
}

test "an undo doesn't overwrite later work, until that's undone too" with scenarios {
  with_office(() => {
    make_mixed_edits("ann")
    _ = output("commit ann -m fence")
    write_file("ann/west.parcel", "# Checked.\n{moved(west)}")
    write_file("ann/new.parcel", sold(sold(far)))
    write_file("ann/far.parcel", island)
    _ = output("commit ann -m later")
    expect run_command("undo 2 -m wrong")
      == failure(1, "refused: changed in the office since change 2: far, new, west")

    expect output("undo 3 -m wrong") == "saved change 4\n"
    expect output("undo 2 -m wrong") == "saved change 5\n"
    expect texts_in("office/parcels") == [west, east, far]
  })
}

test "an undo can't take a corner or ground from a later parcel" with scenarios {
  (text, refusal) = each(
    (moved(north), "neighbors disagree about a shared corner"),
    ("owner Di\ncorner p 51 1\ncorner q 52 1\ncorner r 51 2\n", "far and later overlap"),
  )
  with_office(() => {
    move_boundary("ann")
    write_file("ann/far.parcel", "retired")
    _ = output("commit ann -m fence")
    write_file("ann/later.parcel", text)
    _ = output("commit ann -m later")

    result = run_command("undo 2 -m wrong")
    expect result.exit_code == 1 and result.stderr.contains(refusal)
    expect result.stderr.contains("later") and output("report").contains("total at change 3")
  })
}

test "an undo can't take a side from a line that had none before its change" with scenarios {
  with_office(() => {
    write_file("ann/north.parcel", north)
    write_file("ann/far.parcel", sold(far))
    _ = output("commit ann -m both")
    write_file("ann/later.parcel", "owner Ed\ncorner d 0 10\ncorner g 5 20\ncorner h 0 20\n")
    _ = output("commit ann -m later")
    expect run_command("undo 2 -m wrong") == failure(1, """
      refused: neighbors disagree about a shared line:
        later has the line from d to g, but north no longer does
      """)

    // Once north is retired by itself, the undo leaves it out.
    write_file("ann/north.parcel", "retired")
    _ = output("commit ann -m gone")
    expect output("undo 2 -m wrong") == "saved change 5\n"
    expect undated("log").starts_with("change 5 by sam\n  wrong\n  edits far\nchange 4 ")

    expect output("undo 4 -m back") == "saved change 6\n"
    expect output("undo 6 -m gone") == "saved change 7\n"
  })
}

test "whatever fails in an undo or its recovery, readers see all of it or none" with scenarios {
  set_time_limit(300s)
  with_office(() => {
    make_mixed_edits("ann")
    _ = output("commit ann -m fence")

    // The record has the time of whichever run made the undo.
    check_all_or_nothing("undo 2 -m wrong", reads: ["report", "report --at 2"], ignored_files: [
      "office/history/000003.json",
    ])
  })
}

test "an undo that the disk fails says so if it may have been saved" with scenarios {
  set_time_limit(120s)
  with_office(() => {
    failing = each(0..=30)
    scenarios.main_host().edit_disk(disk => { disk.failing_changes = [failing] })
    result = run_command("undo 1 -m wrong")
    scenarios.main_host().edit_disk(disk => { disk.failing_changes = [] })

    if failing == 30 { expect result.exit_code == 0 }  // So no step was left out.
    if result.exit_code != 0 and output("report").contains("total at change 2") {
      expect result.exit_code == 3
      expect result.stderr.contains("change 2 may or may not be saved, so check the log")
    }
  })
}

test "an undo and another command at once act as if one ran after the other" with scenarios {
  set_time_limit(300s)
  other = each("undo 2 -m wrong", "commit ann -m further", "commit bob -m sale", "report")
  (first, second) = each(("undo 2 -m wrong", other), (other, "undo 2 -m wrong"))
  with_office(() => {
    move_boundary("ann")
    _ = output("commit ann -m fence")
    move_boundary("ann", 13)
    write_file("bob/far.parcel", sold(far))
    check_concurrent(first, second, reads: ["report"])
  })
}

type UndoStep = write(Spare, Wording) | write_all(Wordings) | undo(Pick)
type UndoSteps = List<UndoStep> where it.size <= 12

fn history_of(number: Int) -> Text { output("show {number}") + output("report --at {number}") }

test "undos go as a plain model says, and leave the history as it was" (steps: UndoSteps)
    with scenarios {
  set_time_limit(120s)
  on_machine(() => {
    _ = output("init")
    var states: List<Wordings> = [[Wording.absent; 3]], answers = List<Text>()
    for step in [UndoStep.write_all([:respelled, :plain, :absent])] + steps {
      current = states[states.size - 1]
      var after = copy current
      match step {
        :write(spare, wording) => after[Int(spare)] = wording
        :write_all(wordings) => after = wordings
        :undo(pick) => {
          number = 1 + pick % (states.size - 1)
          (expected, undone) = model_undo(states, number)
          expect run_command("undo {number} -m wrong") == expected
          after = undone
        }
      }

      if step is not :undo(_) { commit_wordings(current, after) }
      for index, spare in Spare.all {
        expect read_file("office/parcels/{spare.name}.parcel") == spare_text(spare, after[index])
      }

      if after != current {
        answers.push(history_of(states.size))
        states.push(after)
      }
    }

    for index, answer in answers { expect history_of(index + 1) == answer }
    expect output("verify").ends_with("up to change {answers.size}\n")
  })
}

// Replaces the first match in a change's record, which has each earlier text before the new one.
fn damage_record(number: Int, from: Str, to: Str) {
  path = "office/history/{number.zero_pad(6)}.json"
  text = read_file(path) else panic("the change was made")
  (start, some(rest)) = text.cut_text(from) else panic("the record has that text")
  write_file(path, "{start}{to}{rest}")
}

test "a damaged earlier text neither vouches for a copy nor disowns one" with scenarios {
  with_office(() => {
    copy_office("office", "trial")
    _ = output("checkout cy far")
    write_file("cy/far.parcel", far.replace("Cy", "Flo"))
    _ = output("--office trial commit cy -m sale")
    write_file("ann/far.parcel", sold(far))
    _ = output("commit ann -m sale")

    damage_record(2, "owner Cy", "owner Flo")
    expect run_command("checkout cy") == foreign_refusal("far")
    expect output("checkout bob") == "replaced far\nchecked out 1 parcel at change 2\n"
  })
}

test "a lost record only stops a desk whose copy no other record accounts for" with scenarios {
  with_office(() => {
    for text in [sold(far), sold(sold(far))] {
      write_file("ann/far.parcel", text)
      _ = output("commit ann -m sale")
    }

    io.remove("office/history/000001.json")
    expect output("status bob") == "nothing to commit\n"
    io.remove("office/history/000002.json")
    result = run_command("checkout bob")
    expect result.exit_code == 3 and result.stderr.contains("can't tell whether the copies of far ")
    expect read_file("bob/far.parcel") == far
  })
}

fn false_record(number: Int) -> Text {
  "the earlier text in change {number} disagrees with the history before it, so restore the damaged record from a backup"
}

test "a damaged earlier text is reported, and isn't saved by an undo" with scenarios {
  with_office(() => {
    write_file("ann/far.parcel", sold(far))
    _ = output("commit ann -m sale")
    damage_record(2, "y 60", each("y 69", "y 6?"))
    expect run_command(each("undo 2 -m wrong", "verify")) == failure(3, false_record(2))
    expect output("report").contains("total at change 2")
    expect read_file("office/parcels/far.parcel") == sold(far)
  })
}

type Damage = reworded(Wording) | garbled

// Alters one of a record's earlier texts, and returns whether that made any difference.
fn damage_earlier_text(number: Int, pick: Pick, damage: Damage) -> Bool {
  var record = history.read_record(io.Folder.open_to_read("office"), number)
  name = record.edits.keys()[pick % record.edits.size]
  spare = Spare.from_name(name) else panic("the office only has spares")
  text: Text? = if damage is :reworded(wording) { spare_text(spare, wording) } else { "own" }
  was = replace(edit record.edits[name].before, text)
  write_file("office/{history.record_path(number, :finished)}", json.encode(record))
  was != text
}

test "whichever earlier text is damaged, it stops just verify and the undo of its change" (
  later: [Wordings; 3],
  picks: [Pick; 3],
  damage: Damage,
) with scenarios {
  set_time_limit(120s)
  on_machine(() => {
    states = commit_states([[:respelled, :plain, :absent], later[0], later[1], later[2]])
    (damaged, undone) = (1 + picks[0] % (states.size - 1), 1 + picks[1] % (states.size - 1))
    views = ["report", "report --at {undone}", "status ann"]
    answers = views.map(view => output(view))
    if not damage_earlier_text(damaged, picks[2], damage) { return }

    expect views.map(view => output(view)) == answers
    for view in ["log", "show {damaged}", "checkout bob --all"] { _ = output(view) }
    expect run_command("verify") == failure(3, false_record(damaged))

    write_file("office/parcels/p.parcel", "nonsense")
    expect run_command("verify").stderr.contains(false_record(damaged))
    repair = run_command("verify --repair")
    expect repair.stdout.starts_with("repaired p. ") and repair.exit_code == 3

    (expected, after) = if undone == damaged {
      (failure(3, false_record(damaged)), states[states.size - 1])
    } else {
      model_undo(states, undone)
    }

    expect run_command("undo {undone} -m wrong") == expected
    for index, spare in Spare.all {
      expect read_file("office/parcels/{spare.name}.parcel") == spare_text(spare, after[index])
    }

    write_file("ann/far.parcel", far)
    expect output("commit ann -m more").starts_with("saved")
  })
}

test "an undo isn't fooled by an older record that's damaged alike, or lost" with scenarios {
  with_office(() => {
    for text in [sold(far), "retired"] {
      write_file("ann/far.parcel", text)
      _ = output("commit ann -m work")
    }

    if each(true, false) { io.remove("office/history/000001.json") }
    if each(true, false) {
      for number in [2, 2, 3] { damage_record(number, "y 60", "y 69") }
      expect run_command("undo 3 -m back") == failure(3, false_record(3))
    } else {
      expect output("undo 3 -m back") == "saved change 4\n"
      expect read_file("office/parcels/far.parcel") == sold(far)
    }
  })
}

test "verify warns of a missing record before it advises a repair" with scenarios {
  with_office(() => {
    write_file("ann/far.parcel", sold(far))
    _ = output("commit ann -m sale")
    io.rename("office/history/000002.json", "backup.json")
    expect run_command("verify") == repair_advice("far", 1)

    io.rename("backup.json", "office/history/000002.json")
    expect output("verify") == "the parcel files match the history, up to change 2\n"
  })
}

fn repair_advice(names: Str, latest: Int) -> CommandResult {
  failure(3, """
    these parcel files don't match the history: {names}
      The last recorded change is change {latest}. A later record may be missing, and a repair would take its change back.
      If so, restore that record from a backup first. Otherwise run verify --repair
    """)
}

// A repair would put the office back as it was after the last record that's left.
test "however many of the latest records are lost, verify says where a repair would lead" (
  later: [Wordings; 3],
  pick: Pick,
) with scenarios {
  set_time_limit(120s)
  on_machine(() => {
    states = commit_states([[:respelled, :plain, :absent], later[0], later[1], later[2]])
    (latest, left) = (states.size - 1, pick % states.size)
    for number in left + 1..=latest { io.remove("office/history/{number.zero_pad(6)}.json") }

    at_stake = Spare.all.filter(spare => states[left][Int(spare)] != states[latest][Int(spare)])
    if at_stake.is_empty() {
      expect output("verify").ends_with("up to change {left}\n")
    } else {
      expect run_command("verify")
        == repair_advice(at_stake.map(spare => spare.name).join(", "), left)
    }
  })
}

test "the latest change can be undone, though it gave a line its second side" with scenarios {
  with_office(() => {
    if each(true, false) {
      write_file("ann/north.parcel", north)
      write_file("ann/far.parcel", sold(far))
    } else {
      write_file("ann/far.parcel", "owner Cy\ncorner c 20 0\ncorner y 60 0\ncorner f 20 10\n")
    }

    _ = output("commit ann -m along")
    expect output("undo 2 -m wrong") == "saved change 3\n"
    expect output("report") == output("report --at 1").replace("change 1", "change 3")
  })
}

// A plain model of shared lines. Each spare is absent, or is one of four squares in a row, and so
// has the upright lines `square` and `square + 1`.
type Square = Int where 0 <= it <= 3
type Row = [Square?; 3]
type RowStep = place(Row) | undo(Pick)

// The steps are drawn from a seed, since generated ones seldom fill the row.
fn draw_row_steps(seed: u64) -> List<RowStep> {
  var rng = random.new(seed), steps: List<RowStep> = [:place([1, none, 3])]
  for _ in 0..16 {
    row: Row = [Square.of(rng.below(6)), Square.of(rng.below(6)), Square.of(rng.below(6))]
    steps.push(if rng.below(3) == 0 { :undo(rng.below(3)) } else { :place(row) })
  }

  steps
}

fn sides_in(row: Row, line: Int) -> Int {
  row.count(square => square is some(at) and at <= line <= at + 1)
}

// `earlier` is the row just before the change that's being undone, or none for a commit.
fn is_allowed(current: Row, after: Row, earlier: Row?) -> Bool {
  squares = after.filter_map(square => square)
  only_retires = [0, 1, 2].all(index => after[index] is none or after[index] == current[index])
  loses_a_side = [1, 2, 3].any(line => {
    was_alone = earlier is some(row) and sides_in(row, line) == 1
    sides_in(current, line) == 2 and sides_in(after, line) == 1 and not was_alone
  })

  Set.of(squares).size == squares.size and (only_retires or not loses_a_side)
}

fn commit_row(desk: Str, current: Row, after: Row) -> Int {
  _ = output("checkout {desk} --all")
  for index, spare in Spare.all {
    if after[index] != current[index] {
      text = after[index].map(square => square_text(square)) else "retired"
      write_file("{desk}/{spare.name}.parcel", text)
    }
  }

  run_command("commit {desk} -m work").exit_code
}

test "only an undo may take a side from a line, and only if it had one before the change" (
  seed: u64,
) with scenarios {
  set_time_limit(120s)
  on_machine(() => {
    _ = output("init")
    var states: List<Row> = [[none; 3]]
    for count, step in draw_row_steps(seed) {
      current = states[states.size - 1]
      var after = copy current, goes_through = true
      match step {
        :place(row) => after = row
        :undo(back) => {
          number = max(states.size - 1 - back, 1)
          (earlier, made) = (states[number - 1], states[number])
          for index in 0..3 {
            if earlier[index] == made[index] or current[index] == earlier[index] { continue }
            if current[index] != made[index] { goes_through = false }
            after[index] = earlier[index]
          }

          goes_through = goes_through and is_allowed(current, after, earlier)
          if number == states.size - 1 { expect goes_through }  // The latest can always be undone.
          expect run_command("undo {number} -m wrong").exit_code == if goes_through { 0 } else { 1 }
        }
      }

      if step is not :undo(_) {
        goes_through = is_allowed(current, after, none)
        expect commit_row("desk{count}", current, after) == if goes_through { 0 } else { 1 }
      }

      if goes_through and after != current { states.push(after) }
      for index, spare in Spare.all {
        expect read_file("office/parcels/{spare.name}.parcel")
          == states[states.size - 1][index].map(square => square_text(square))
      }
    }
  })
}
