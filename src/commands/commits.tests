// Which edits `commit` and `status` let through, and which they refuse.
import io
import server/scenarios { CommandResult, read_file, run_command, write_file }
import ../samples { east, far, moved, sold, west }
import ./helpers { failure, ground_refusal, move_boundary, north, output, run_while_saving }
import ./helpers { with_office }
import ./spares { Spare }

test "a boundary move is committed, and a desk can go on from there" with scenarios {
  with_office(() => {
    move_boundary("ann")
    expect output("commit ann -m fence") == "saved change 2\n"
    expect output("commit ann -m again")
      == "nothing to commit: the office has all of the desk's edits\n"
    move_boundary("ann", 13)
    expect output("commit ann -m further") == "saved change 3\n"
    expect output("checkout cy -n west") == "checked out 2 parcels at change 3\n"
    expect read_file("cy/east.parcel") == moved(east, 13)
  })
}

test "a stale copy is refused until it's checked out again" with scenarios {
  with_office(() => {
    move_boundary("ann")
    expect output("commit ann -m fence") == "saved change 2\n"
    write_file("bob/east.parcel", sold(east))
    refusal = failure(1, "refused: changed in the office since being checked out: east")
    expect run_command("commit bob -m sale") == refusal
    expect output("checkout bob") == """
      replaced west
      checked out 1 parcel at change 2
      east is stale, but has your edits. Run merge\n
      """
    expect run_command("commit bob -m sale") == refusal

    io.remove("bob/east.parcel")
    expect output("checkout bob") == "checked out 1 parcel at change 2\n"
    write_file("bob/east.parcel", sold(moved(east)))
    expect output("commit bob -m sale") == "saved change 3\n"
  })
}

test "unrelated edits go through, even from a desk with old copies on it" with scenarios {
  with_office(() => {
    move_boundary("ann")
    write_file("bob/far.parcel", sold(far))
    expect output("commit ann -m fence") == "saved change 2\n"
    expect output("commit bob -m sale") == "saved change 3\n"
  })
}

test "status shows the edits and the verdict, and commits nothing" with scenarios {
  with_office(() => {
    expect output("status ann") == "nothing to commit\n"
    write_file("ann/west.parcel", moved(west))
    half = run_command("status ann")
    expect half.exit_code == 1 and half.stdout.contains("+corner e 12 10\n")
    expect half.stderr == run_command("commit ann -m half").stderr

    move_boundary("ann")
    expect output("status ann").ends_with("ready to commit\n")
    expect output("report").contains("total at change 1")
  })
}

test "a copy that's rewritten while its retirement is committed is kept" with scenarios {
  set_time_limit(120s)
  with_office(() => {
    write_file("ann/far.parcel", "retired")
    commit = run_while_saving("commit ann -m gone", 300, () => {
      write_file("ann/far.parcel", sold(far))
    }) else return

    expect commit == CommandResult { exit_code: 0, stdout: "saved change 2\n" }
    expect read_file("ann/far.parcel") == sold(far)
    _ = output("commit ann -m back")
    expect read_file("office/parcels/far.parcel") == sold(far)
  })
}

test "a misspelled retirement is refused, and its marker is kept" with scenarios {
  with_office(() => {
    write_file("ann/wset.parcel", "retired\n")
    write_file("ann/far.parcel", sold(far))
    expect not output(each("checkout ann", "merge ann")).contains("wset")
    result = run_command(each("status ann", "commit ann -m gone"))
    expect result.exit_code == 1
    expect result.stderr
      == "parcels: refused: the office has never had a parcel to retire named wset\n"
    expect read_file("ann/wset.parcel") == "retired\n"
    expect output("report").contains("total at change 1")
  })
}

type SpareSteps = List<(Spare, Bool)> where it.size <= 10

// Each step adds or retires a parcel, from a new desk that has no record of it.
test "a retirement goes through just if the office has ever had that name" (steps: SpareSteps)
    with scenarios {
  set_time_limit(120s)
  with_office(() => {
    var ever_had = Set<Spare>(), present = Set<Spare>()
    for number, (spare, is_added) in steps {
      (desk, row) = ("desk{number}", 100 + 10 * Int(spare))
      file = "{desk}/{spare.name}.parcel"
      if is_added {
        corners =
          ["0 {row}", "5 {row}", "0 {row + 5}"].map(at => "corner {at.replace(" ", "-")} {at}\n")
        write_file(file, "owner Di\n{corners.join("")}")
        _ = output("commit {desk} -m add")
        ever_had.add(spare)
        present.add(spare)
        continue
      }

      if present.has(spare) { _ = output("checkout {desk} {spare.name}") }
      write_file(file, "retired")
      expect run_command("status {desk}").exit_code == if ever_had.has(spare) { 0 } else { 1 }
      result = run_command("commit {desk} -m gone")
      expect result.exit_code == if ever_had.has(spare) { 0 } else { 1 }
      expect result.stdout.starts_with("saved") == present.has(spare)
      expect (read_file(file) is none) == ever_had.has(spare)
      _ = present.swap_remove(spare)
    }
  })
}

test "a neighbor that was added since the checkout has to agree too" with scenarios {
  with_office(() => {
    write_file("bob/north.parcel", north)
    expect output("commit bob -m new") == "saved change 2\n"
    move_boundary("ann")
    expect run_command("commit ann -m fence") == failure(1, """
      refused: neighbors disagree about a shared corner:
        east has e at 12.000 10.000
        north has e at 10.000 10.000
        west has e at 12.000 10.000
      """)
  })
}

const bent_west = west.replace("corner d", "corner bend 5 13\ncorner d")

test "a parcel can't be drawn along a line that a colleague has since bent" with scenarios {
  with_office(() => {
    write_file("ann/west.parcel", bent_west)
    expect output("commit ann -m bend") == "saved change 2\n"
    write_file("bob/north.parcel", north)
    expect run_command(each("status bob", "commit bob -m new")).stderr
      == "parcels: refused: the edits follow a line that's gone from the office. Check out again: west\n"

    _ = output("checkout bob")
    write_file("bob/north.parcel", north.replace("corner e", "corner bend 5 13\ncorner e"))
    expect output("commit bob -m new") == "saved change 3\n"
  })
}

// What Ann may do to west. A split also adds the half that it gives up.
table Rework | west_text: Text {
  sale       | sold(west)
  far_corner | west.replace("a 0 0", "a -1 0")
  split      | west.replace("corner d 0 10\n", "")
  move       | west.replace("d 0 10", "d 0 12")
  rename     | west.replace("d 0 10", "d2 0 12")
  bend       | bent_west
  cut        | west.replace("corner d 0 10\n", "")
}

test "in either order, two changes go through just when their neighbors still agree"
    with scenarios {
  (rework, neighbor) = (each(Rework.all), each("north", "far"))
  (first, second) = each(("ann", "bob"), ("bob", "ann"))
  with_office(() => {
    write_file("ann/west.parcel", rework.west_text)
    if rework == :split {
      write_file("ann/half.parcel", west.replace("corner b 10 0\n", ""))
    }

    write_file("bob/{neighbor}.parcel", north)
    expect output("commit {first} -m first") == "saved change 2\n"
    expect run_command("commit {second} -m second").exit_code
      == if rework is :sale | :far_corner | :split { 0 } else { 1 }
  })
}

test "a stray backup is refused, though the parcel that it copies isn't on the desk"
    with scenarios {
  with_office(() => {
    write_file("cy/west-old.parcel", west)
    result = run_command(each("status cy", "commit cy -m backup"))
    expect result.exit_code == 1 and result.stderr == ground_refusal(["west and west-old overlap"])
    expect output("report").ends_with(" 250.00\n")
  })
}

test "a bow tie is refused" with scenarios {
  with_office(() => {
    write_file(
      "di/bow.parcel",
      "owner Di\ncorner p 100 0\ncorner q 140 30\ncorner r 140 0\ncorner s 100 30\n",
    )
    result = run_command(each("status di", "commit di -m swapped"))
    expect result.exit_code == 1
    expect result.stderr == ground_refusal(["bow crosses or touches itself"])
  })
}
