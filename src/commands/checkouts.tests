// What a checkout replaces, and what it leaves alone.
import server/scenarios { CommandResult, read_file, run_command, write_file }
import ../samples { east, moved, sold, west }
import ./helpers { failure, make_mixed_edits, move_boundary, output, run_while_saving, with_office }

test "a checkout says which copies it replaced or removed" with scenarios {
  with_office(() => {
    make_mixed_edits("ann")
    _ = output("commit ann -m fence")
    expect output("checkout bob west new") == """
      replaced east
      removed far
      replaced west
      checked out 3 parcels at change 2\n
      """
  })
}

test "a checkout passes over strays and half-written copies that it wasn't asked for"
    with scenarios {
  with_office(() => {
    write_file("ann/old.parcel/notes", "mine")
    write_file("ann/draft.parcel", "owner")
    expect output("checkout ann") == "checked out 0 parcels at change 1\n"
  })
}

test "a copy that's saved during a checkout is kept, and can't undo a colleague's work"
    with scenarios {
  set_time_limit(120s)
  with_office(() => {
    move_boundary("ann")
    _ = output("commit ann -m fence")

    // Bob sells the parcel that he finds on his desk, or else the one that he had open.
    checkout = run_while_saving("checkout bob", 200, () => {
      write_file("bob/west.parcel", sold(read_file("bob/west.parcel") else west))
    }) else return

    edited = read_file("bob/west.parcel")
    expect edited == sold(west) or edited == sold(moved(west))
    if checkout.exit_code != 0 {
      expect checkout == failure(3, "a copy was saved during the checkout, so check out again")
    }

    _ = output("checkout bob")
    expect read_file("bob/west.parcel") == edited and read_file("bob/east.parcel") == moved(east)
    expect run_command("commit bob -m sale")
      == if edited == sold(west) {
        failure(1, "refused: changed in the office since being checked out: west")
      } else {
        CommandResult { exit_code: 0, stdout: "saved change 3\n" }
      }
  })
}
