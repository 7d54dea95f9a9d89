// The owner's worked examples, with their exact answers.
import server/scenarios { read_file, run_command, write_file }
import ../main { on_machine }
import ./helpers { failure, files_on, foreign_refusal, output, repair_advice }

const west_lot = "owner Ada\ncorner a 0 0\ncorner b 40 0\ncorner e 40 30\ncorner d 0 30\n"
const east_lot = "owner Bo\ncorner b 40 0\ncorner c 80 0\ncorner f 80 30\ncorner e 40 30\n"
const far_lot = "owner Ed\ncorner p 100 0\ncorner q 140 0\ncorner r 100 30\n"

// Starts with these parcels committed from Ann's desk, as the first change of a new office.
fn with_survey(lots: [(Text, Text)], scene: fn()) {
  on_machine(() => {
    expect output("init") == ""
    for (name, text) in lots { write_file("ann/{name}.parcel", text) }
    expect output("commit ann -m 'First survey'") == "saved change 1\n"
    scene()
  })
}

test "a parcel may lie along two others, with none of their corners" with scenarios {
  with_survey([("west", west_lot), ("east", east_lot)], () => {
    expect output("checkout bob --all") == "checked out 2 parcels at change 1\n"

    write_file("bob/east.parcel", east_lot.replace("Bo", "Cy"))
    write_file(
      "bob/north.parcel",
      "owner Di\ncorner g 10 30\ncorner j 10 50\ncorner k 40 50\ncorner i 70 50\ncorner h 70 30\n",
    )
    expect output("commit bob -m north") == "saved change 2\n"
    expect output("checkout ann west north") == "replaced east\nchecked out 2 parcels at change 2\n"
    expect output("report").ends_with(" 3600.00\n")
  })
}

test "a moved fence is merged with a colleague's sales and bend" with scenarios {
  deeded = "# Deed 12/88\n{west_lot}"
  with_survey([("west", deeded), ("east", east_lot), ("far", far_lot)], () => {
    expect output("checkout bob --all") == "checked out 3 parcels at change 1\n"

    write_file(
      "bob/west.parcel",
      deeded.replace("owner Ada", "# Sold in May\nowner Cy").replace("40 30", "40.000 30.000"),
    )
    write_file("bob/east.parcel", east_lot.replace("corner f", "corner k 86 15\ncorner f"))
    write_file("bob/far.parcel", far_lot.replace("Ed", "Flo"))
    expect output("commit bob -m sales") == "saved change 2\n"

    write_file(
      "ann/west.parcel",
      deeded
        .replace("owner Ada", "# Fence resurveyed\nowner Di")
        .replace("e 40 30", "m 44 15\ncorner e 42 30"),
    )
    write_file("ann/east.parcel", east_lot.replace("e 40 30", "e 42 30\ncorner m 44 15"))
    before = files_on("ann")
    expect run_command("merge ann") == failure(1, """
      refused: the desk's edits clash with the office's:
        west: owner: the desk has Di, and the office has Cy
      """)
    expect files_on("ann") == before

    expect output("merge ann --prefer office") == """
      merged east
      replaced far
      merged west
        dropped owner Di
      up to date at change 2\n
      """
    expect read_file("ann/west.parcel") == """
      # Deed 12/88
      # Sold in May
      # Fence resurveyed
      owner Cy
      corner a 0 0
      corner b 40 0
      corner m 44 15
      corner e 42 30
      corner d 0 30\n
      """
    expect output("commit ann -m fence") == "saved change 3\n"
    expect output("report") == """
      parcel             owner  corners  area (m2)
      east               Bo           6    1215.00
      far                Flo          3     600.00
      west               Cy           5    1275.00
      total at change 3                    3090.00\n
      """
  })
}

test "a wrong survey is undone, and a later sale stays" with scenarios {
  deeded = "# Deed 12/88\n{west_lot.replace("e 40", "e 40.0")}"
  hill = "owner Flo\ncorner s 200 0\ncorner t 220 0\ncorner u 200 10\n"
  with_survey([("west", deeded), ("east", east_lot), ("far", far_lot), ("hill", hill)], () => {
    write_file("ann/west.parcel", west_lot.replace("e 40", "e 44"))
    write_file("ann/east.parcel", east_lot.replace("e 40", "e 44"))
    write_file("ann/far.parcel", "retired\n")
    write_file("ann/shed.parcel", "owner Di\ncorner x 300 0\ncorner y 310 0\ncorner z 300 10\n")
    expect output("commit ann -m 'From the wrong field book'") == "saved change 2\n"
    write_file("ann/hill.parcel", hill.replace("Flo", "Gus"))
    expect output("commit ann -m 'Sell hill'") == "saved change 3\n"

    expect output("undo 2 -m 'Take back the wrong survey'") == "saved change 4\n"
    expect output("report") == """
      parcel             owner  corners  area (m2)
      east               Bo           4    1200.00
      far                Ed           3     600.00
      hill               Gus          3     100.00
      west               Ada          4    1200.00
      total at change 4                    3100.00\n
      """
    expect read_file("office/parcels/west.parcel") == deeded
    expect output("undo 2 -m 'Take it back again'") == "nothing to undo\n"
    expect run_command("undo 5 -m 'No such change'")
      == failure(2, "there's no change 5. The latest is 4")
  })
}

test "an undo of what two desks did alike reaches both, and another office takes neither"
    with scenarios {
  with_survey([("west", west_lot), ("far", far_lot)], () => {
    expect output("checkout bob --all") == "checked out 2 parcels at change 1\n"

    for desk in ["ann", "bob"] {
      write_file("{desk}/far.parcel", "retired\n")
      write_file("{desk}/north.parcel", "owner Di\ncorner d 0 30\ncorner e 40 30\ncorner n 20 50\n")
    }

    expect output("commit bob -m 'Retire far, and add north along west'") == "saved change 2\n"
    expect output("merge ann") == "removed far\nup to date at change 2\n"
    expect output("undo 2 -m 'Neither was agreed'") == "saved change 3\n"
    expect output("merge ann") == "removed north\nup to date at change 3\n"

    write_file("other/office.lock", "")
    expect run_command("--office other commit ann -m 'First survey'") == foreign_refusal("west")
  })
}

test "a name may begin with a digit, and backups and notes aren't parcels" with scenarios {
  on_machine(() => {
    expect output("init") == ""
    write_file("ann/west.parcel", west_lot)
    write_file("ann/east.parcel", east_lot)
    write_file("ann/9-mill.parcel", far_lot)
    write_file("ann/west.parcel~", west_lot)
    write_file("ann/notes.txt", "Ask about the gate\n")
    expect output("commit ann -m 'First survey'") == "saved change 1\n"
    expect output("checkout bob --neighbors west") == "checked out 2 parcels at change 1\n"

    write_file("bob/west.parcel", west_lot.replace("e 40", "e 44"))
    write_file("bob/east.parcel", east_lot.replace("e 40", "e 44"))
    expect output("status bob") == """
      edits east
      @@ -3,3 +3,3 @@
       corner c 80 0
       corner f 80 30
      -corner e 40 30
      +corner e 44 30
      edits west
      @@ -2,4 +2,4 @@
       corner a 0 0
       corner b 40 0
      -corner e 40 30
      +corner e 44 30
       corner d 0 30
      ready to commit\n
      """
    expect output("commit bob -m 'Move the fence'") == "saved change 2\n"
    expect output("report --at 1") == """
      parcel             owner  corners  area (m2)
      9-mill             Ed           3     600.00
      east               Bo           4    1200.00
      west               Ada          4    1200.00
      total at change 1                    3000.00\n
      """
    expect output("verify") == "the parcel files match the history, up to change 2\n"

    write_file("office/parcels/9-stray.parcel", far_lot)
    expect run_command("verify") == repair_advice("9-stray", 2)
  })
}
