// Parcel files that were altered by hand, and records that are damaged or lost.
import io
import json
import server/scenarios { read_file, run_command, write_file }
import ../history
import ../main { on_machine }
import ../samples { east, far, moved, sold, west }
import ./helpers { copy_office, failure, foreign_refusal, output, repair_advice }
import ./helpers { texts_in, with_office }
import ./spares { Pick, Spare, Wording, Wordings, commit_states, model_undo, spare_text }

fn alter_office() {
  write_file("office/parcels/west.parcel", moved(west))
  write_file("office/parcels/extra.parcel", "nonsense")
  io.remove("office/parcels/far.parcel")
}

test "files that were altered by hand are named, and kept when they're repaired" with scenarios {
  with_office(() => {
    expect output("verify") == "the parcel files match the history, up to change 1\n"
    alter_office()
    expect run_command(each("report", "checkout cy east", "run true"))
      == failure(3, "the office's parcel files were altered outside the engine. Run verify")
    expect run_command("verify") == repair_advice("extra, far, west", 1)

    aside = output("verify --repair").lines()[0].words().last() else panic("it names the folder")
    expect read_file("{aside}/west.parcel") == moved(west)
    expect output("report") == output("report --at 1")
  })
}

test "a repair of two altered files keeps both texts, each under its own name" with scenarios {
  with_office(() => {
    write_file("office/parcels/east.parcel", sold(east))
    write_file("office/parcels/west.parcel", moved(west))
    aside = output("verify --repair").lines()[0].words().last() else panic("it names the folder")
    expect read_file("{aside}/east.parcel") == sold(east)
    expect read_file("{aside}/west.parcel") == moved(west)
    expect texts_in("office/parcels") == [west, east, far]
  })
}

test "an interrupted repair shows readers nothing wrong, and can be run again" with scenarios {
  with_office(() => {
    committed = output("report")
    alter_office()
    _ = simulate(() => run_command("verify --repair"))
    meanwhile = run_command("report")
    expect meanwhile.stdout == if meanwhile.exit_code == 0 { committed } else { "" }
    _ = output("verify --repair")
    expect output("report") == committed
  })
}

test "verify warns of a missing record before it advises a repair" with scenarios {
  with_office(() => {
    write_file("ann/far.parcel", sold(far))
    _ = output("commit ann -m sale")
    io.rename("office/history/000002.json", "backup.json")
    expect run_command("verify") == repair_advice("far", 1)

    io.rename("backup.json", "office/history/000002.json")
    expect output("verify") == "the parcel files match the history, up to change 2\n"
  })
}

// A repair would put the office back as it was after the last record that's left.
test "however many of the latest records are lost, verify says where a repair would lead" (
  later: [Wordings; 3],
  pick: Pick,
) with scenarios {
  set_time_limit(120s)
  on_machine(() => {
    states = commit_states([[:respelled, :plain, :absent], later[0], later[1], later[2]])
    (latest, left) = (states.size - 1, pick % states.size)
    for number in left + 1..=latest { io.remove("office/history/{number.zero_pad(6)}.json") }

    at_stake = Spare.all.filter(spare => states[left][Int(spare)] != states[latest][Int(spare)])
    if at_stake.is_empty() {
      expect output("verify").ends_with("up to change {left}\n")
    } else {
      expect run_command("verify")
        == repair_advice(at_stake.map(spare => spare.name).join(", "), left)
    }
  })
}

// Replaces the first match in a change's record, which has each earlier text before the new one.
fn damage_record(number: Int, from: Str, to: Str) {
  path = "office/history/{number.zero_pad(6)}.json"
  text = read_file(path) else panic("the change was made")
  (start, some(rest)) = text.cut_text(from) else panic("the record has that text")
  write_file(path, "{start}{to}{rest}")
}

test "a damaged earlier text neither vouches for a copy nor disowns one" with scenarios {
  with_office(() => {
    copy_office("office", "trial")
    _ = output("checkout cy far")
    write_file("cy/far.parcel", far.replace("Cy", "Flo"))
    _ = output("--office trial commit cy -m sale")
    write_file("ann/far.parcel", sold(far))
    _ = output("commit ann -m sale")

    damage_record(2, "owner Cy", "owner Flo")
    expect run_command("checkout cy") == foreign_refusal("far")
    expect output("checkout bob") == "replaced far\nchecked out 1 parcel at change 2\n"
  })
}

test "a lost record only stops a desk whose copy no other record accounts for" with scenarios {
  with_office(() => {
    for text in [sold(far), sold(sold(far))] {
      write_file("ann/far.parcel", text)
      _ = output("commit ann -m sale")
    }

    io.remove("office/history/000001.json")
    expect output("status bob") == "nothing to commit\n"
    io.remove("office/history/000002.json")
    result = run_command("checkout bob")
    expect result.exit_code == 3 and result.stderr.contains("can't tell whether the copies of far ")
    expect read_file("bob/far.parcel") == far
  })
}

fn false_record(number: Int) -> Text {
  "the earlier text in change {number} disagrees with the history before it, so restore the damaged record from a backup"
}

test "a damaged earlier text is reported, and isn't saved by an undo" with scenarios {
  with_office(() => {
    write_file("ann/far.parcel", sold(far))
    _ = output("commit ann -m sale")
    damage_record(2, "y 60", each("y 69", "y 6?"))
    expect run_command(each("undo 2 -m wrong", "verify")) == failure(3, false_record(2))
    expect output("report").contains("total at change 2")
    expect read_file("office/parcels/far.parcel") == sold(far)
  })
}

type Damage = reworded(Wording) | garbled

// Alters one of a record's earlier texts, and returns whether that made any difference.
fn damage_earlier_text(number: Int, pick: Pick, damage: Damage) -> Bool {
  var record = history.read_record(io.Folder.open_to_read("office"), number)
  name = record.edits.keys()[pick % record.edits.size]
  spare = Spare.from_name(name) else panic("the office only has spares")
  text: Text? = if damage is :reworded(wording) { spare_text(spare, wording) } else { "own" }
  was = replace(edit record.edits[name].before, text)
  write_file("office/{history.record_path(number, :finished)}", json.encode(record))
  was != text
}

test "whichever earlier text is damaged, it stops just verify and the undo of its change" (
  later: [Wordings; 3],
  picks: [Pick; 3],
  damage: Damage,
) with scenarios {
  set_time_limit(120s)
  on_machine(() => {
    states = commit_states([[:respelled, :plain, :absent], later[0], later[1], later[2]])
    (damaged, undone) = (1 + picks[0] % (states.size - 1), 1 + picks[1] % (states.size - 1))
    views = ["report", "report --at {undone}", "status ann"]
    answers = views.map(view => output(view))
    if not damage_earlier_text(damaged, picks[2], damage) { return }

    expect views.map(view => output(view)) == answers
    for view in ["log", "show {damaged}", "checkout bob --all"] { _ = output(view) }
    expect run_command("verify") == failure(3, false_record(damaged))

    write_file("office/parcels/p.parcel", "nonsense")
    expect run_command("verify").stderr.contains(false_record(damaged))
    repair = run_command("verify --repair")
    expect repair.stdout.starts_with("repaired p. ") and repair.exit_code == 3

    (expected, after) = if undone == damaged {
      (failure(3, false_record(damaged)), states[states.size - 1])
    } else {
      model_undo(states, undone)
    }

    expect run_command("undo {undone} -m wrong") == expected
    for index, spare in Spare.all {
      expect read_file("office/parcels/{spare.name}.parcel") == spare_text(spare, after[index])
    }

    write_file("ann/far.parcel", far)
    expect output("commit ann -m more").starts_with("saved")
  })
}

test "an undo isn't fooled by an older record that's damaged alike, or lost" with scenarios {
  with_office(() => {
    for text in [sold(far), "retired"] {
      write_file("ann/far.parcel", text)
      _ = output("commit ann -m work")
    }

    if each(true, false) { io.remove("office/history/000001.json") }
    if each(true, false) {
      for number in [2, 2, 3] { damage_record(number, "y 60", "y 69") }
      expect run_command("undo 3 -m back") == failure(3, false_record(3))
    } else {
      expect output("undo 3 -m back") == "saved change 4\n"
      expect read_file("office/parcels/far.parcel") == sold(far)
    }
  })
}
