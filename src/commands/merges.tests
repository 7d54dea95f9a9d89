// Merging stale copies, even when that's cut off or disturbed.
import server/scenarios { check_concurrent, power_loss, read_file, run_command, write_file }
import ../samples { east, far, moved, sold, west }
import ./helpers { files_on, island, move_boundary, output, run_while_saving, texts_in }
import ./helpers { with_office }

test "a merge says what it removed and dropped, and a second changes nothing" with scenarios {
  with_office(() => {
    write_file("ann/west.parcel", moved(west).replace("Ada", "Di").replace("d 0 10", "d 0 11"))
    write_file("ann/east.parcel", moved(east))
    write_file("ann/far.parcel", "retired")
    _ = output("commit ann -m fence")
    write_file("bob/west.parcel", sold(moved(west, 14)).replace("d 0 10", "d 0 12"))
    edited = read_file("bob/west.parcel")
    expect output("merge bob --prefer desk") == """
      replaced east
      removed far
      merged west
        dropped owner Di
        dropped corner d 0.000 11.000
        dropped corner e 12.000 10.000
      up to date at change 2\n
      """
    expect read_file("bob/west.parcel") == edited

    before = files_on("bob")
    expect output(each("merge bob", "merge bob --prefer office")) == "up to date at change 2\n"
    expect files_on("bob") == before
    expect run_command("commit bob -m half").stderr.contains("disagree about a shared corner")
  })
}

test "a merge turns down what status does, before it looks for clashes" with scenarios {
  with_office(() => {
    move_boundary("ann")
    _ = output("commit ann -m fence")
    move_boundary("bob", 14)
    write_file("bob/far.parcel", "owner Cy")
    write_file("cy/.checkout.json", "nonsense")
    write_file("di/.merge.json", "nonsense")
    before = files_on("bob")
    for (desk, exit_code) in [("bob", 1), ("office/parcels", 2), ("cy", 3), ("di", 3), ("ed", 3)] {
      result = run_command("merge {desk}")
      expect result.exit_code == exit_code and result == run_command("status {desk}")
    }

    expect run_command("merge ann --prefer {each("both", "Desk", "d", "")}").exit_code == 2
    expect files_on("bob") == before
  })
}

// Ann sells every parcel, while Bob moves the boundary and adds a parcel.
fn make_bob_stale() {
  for (name, text) in [("west", west), ("east", east), ("far", far)] {
    write_file("ann/{name}.parcel", sold(text))
  }

  _ = output("commit ann -m sales")
  move_boundary("bob")
  write_file("bob/new.parcel", island)
}

test "however a merge is cut off, and whatever comes next, both sides' work is saved whole"
    with scenarios {
  set_time_limit(300s)
  first_command = each("merge bob", "commit bob -m fence", "checkout bob")
  with_office(() => {
    make_bob_stale()
    sales = texts_in("office/parcels")
    both: List<Text> = [sold(moved(west)), sold(moved(east)), sold(far), island]
    is_finished = simulate(() => run_command("merge bob")).exit_code == 0
    if is_finished {
      power_loss()
      expect texts_in("bob") == both
    }

    result = run_command(first_command)
    expect result.exit_code == 0
      or (not is_finished and result.stderr.starts_with("parcels: refused: changed in the office"))
    expect texts_in("office/parcels")
      == if result.stdout.starts_with("saved") { both } else { sales }

    expect output("merge bob").contains("up to date")
    expect texts_in("bob") == both
    _ = output("commit bob -m fence")
    expect texts_in("office/parcels") == both
  })
}

// Merging the merged text again from its old base would bring the sale back.
test "a cut-off merge doesn't take a colleague's change for the desk's own" with scenarios {
  set_time_limit(300s)
  with_office(() => {
    make_bob_stale()
    _ = simulate(() => run_command("merge bob"))
    write_file("ann/west.parcel", west)
    _ = output("commit ann -m undo")
    _ = output("merge bob")
    expect texts_in("bob") == [moved(west), sold(moved(east)), sold(far), island]
  })
}

test "a copy that's saved during a merge is kept" with scenarios {
  set_time_limit(300s)
  (name, opened) = each(("west", moved(west)), ("far", "{far}"))
  with_office(() => {
    make_bob_stale()
    file = "bob/{name}.parcel"

    // Bob adds to the copy that he finds on his desk, or else the one that he had open.
    result = run_while_saving("merge bob", 300, () => {
      write_file(file, "# Checked.\n{read_file(file) else opened}")
    }) else return

    expected = "# Checked.\n{sold(opened)}"
    if read_file(file) == expected {
      expect result.exit_code == 0
    } else {
      expect read_file(file) == "# Checked.\n{opened}"
      expect result.exit_code == 3 and not result.stdout.contains(name)
      expect result.stderr == "parcels: a copy was saved during the merge, so merge again\n"
      _ = output("merge bob")
    }

    expect output("commit bob -m fence") == "saved change 3\n"
    expect read_file("office/parcels/{name}.parcel") == expected
  })
}

test "a merge and another command at once act as if one ran after the other" with scenarios {
  set_time_limit(300s)
  other = each("merge bob", "checkout bob", "commit bob -m fence", "commit ann -m undo")
  with_office(() => {
    make_bob_stale()
    write_file("ann/west.parcel", west)
    check_concurrent("merge bob", other, reads: ["report"])
  })
}
