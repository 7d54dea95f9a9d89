// A desk's edits that the office already has are taken as done, and never made again.
import io
import server/scenarios { power_loss, run_command, write_file }
import ../main { on_machine }
import ../samples { east, far, sold, west }
import ./helpers { failure, island, make_mixed_edits, output, texts_in, with_office }
import ./spares { Wording, Wordings, spares_in, write_wordings }

test "a checkout doesn't call a retirement stale if the office has it" with scenarios {
  with_office(() => {
    for desk in ["ann", "bob"] { write_file("{desk}/far.parcel", "retired") }
    expect output("commit ann -m gone") == "saved change 2\n"
    expect output("checkout bob") == "removed far\nchecked out 0 parcels at change 2\n"
  })
}

test "a checkout that asks for a parcel that's gone still takes its retirement as done"
    with scenarios {
  with_office(() => {
    for desk in ["ann", "bob"] { write_file("{desk}/far.parcel", "retired") }
    _ = output("commit bob -m gone")
    expect run_command("checkout ann far") == failure(2, "the office has no parcel named far")
    _ = output("undo 2 -m wrong")
    expect run_command("commit ann -m work")
      == failure(1, "refused: changed in the office since being checked out: far")
  })
}

test "a retirement and an addition that the office had at a merge stay undone" with scenarios {
  command = each("merge ann", "checkout ann", "checkout ann west")
  with_office(() => {
    for desk in ["ann", "bob"] {
      write_file("{desk}/far.parcel", "retired\n")
      write_file("{desk}/new.parcel", island)
    }

    _ = output("commit bob -m both")
    expect output(command).lines() is ["removed far", _]
    _ = output("undo 2 -m wrong")
    expect output(command).lines() is ["removed new", _]
    write_file("ann/west.parcel", sold(west))
    expect output("commit ann -m sale") == "saved change 4\n"
    expect texts_in("office/parcels") == [sold(west), east, far]
  })
}

test "a parcel that both sides added alike can be edited after a merge" with scenarios {
  with_office(() => {
    for desk in ["ann", "bob"] { write_file("{desk}/new.parcel", island) }
    _ = output("commit bob -m new")
    expect output("merge ann") == "up to date at change 2\n"
    write_file("ann/new.parcel", sold(island))
    expect output("commit ann -m sale") == "saved change 3\n"
  })
}

test "a merge that's cut off while it takes edits as done can be run again" with scenarios {
  set_time_limit(300s)
  with_office(() => {
    for desk in ["ann", "bob"] { make_mixed_edits(desk) }
    _ = output("commit bob -m fence")
    if simulate(() => run_command("merge ann")).exit_code != 0 { _ = output("merge ann") }
    power_loss()
    _ = output("undo 2 -m wrong")
    expect output("status ann") == "nothing to commit\n"
  })
}

// Ann and Bob make the same edits, and Bob commits first. Her merge may clash over another parcel.
test "once a checkout or merge finds an edit done, the desk never makes it again" (
  first: Wordings,
  second: Wordings,
  has_checked_out: Bool,
  is_merge: Bool,
  has_clash: Bool,
) with scenarios {
  set_time_limit(120s)
  on_machine(() => {
    _ = output("init")
    write_file("bob/far.parcel", far)
    write_wordings("bob", [Wording.absent; 3], first)
    _ = output("commit bob -m import")
    _ = output(if has_checked_out { "checkout ann --all" } else { "checkout ann far" })

    for desk in ["ann", "bob"] { write_wordings(desk, first, second) }
    write_file("bob/new.parcel", island)
    if has_clash { write_file("ann/new.parcel", sold(island)) }
    _ = output("commit bob -m work")
    before = spares_in("ann")
    result = run_command(if is_merge { "merge ann" } else { "checkout ann far" })
    if is_merge and has_clash {
      expect result.exit_code == 1 and spares_in("ann") == before
    } else {
      markers = before.keys().filter(spare => before[spare] == "retired")
      lines = result.stdout.lines().map(line => "{line}")
      expect result.exit_code == 0 and not spares_in("ann").values().has("retired")
      expect lines[..lines.size - 1] == markers.map(spare => "removed {spare.name}")
    }

    io.remove("ann/new.parcel")
    expect output("undo 2 -m wrong") == "saved change 3\n"
    _ = run_command("commit ann -m work")
    expect output("report").contains("total at change 3")
  })
}
