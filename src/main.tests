// These tests run the real main on a simulated machine. Those of each command are in commands/.
import io
import json
import random
import server/scenarios { CommandResult, check_all_or_nothing, check_concurrent, power_loss }
import server/scenarios { read_file, run_command, write_file }
import ./desk as desks
import ./samples { east, far, moved, sold, west }
import ./commands/helpers { Surveyor, checkout_warnings, copy_office, failure, files_on }
import ./commands/helpers { foreign_refusal, island, make_mixed_edits, move_boundary, north }
import ./commands/helpers { output, run_while_saving, square_text, texts_in, undated, with_office }
import ./commands/spares { Pick, Spare, Wording, Wordings, commit_states, commit_wordings }
import ./commands/spares { model_undo, spare_text, spares_in, write_wordings }

// Runs a scene on a machine with an empty disk.
pub fn on_machine(settings: [Text] = [], scene: fn()) {
  scenarios.run(main, autostart: false, settings: settings, scene)
}

test "a checkout doesn't call a retirement stale if the office has it" with scenarios {
  with_office(() => {
    for desk in ["ann", "bob"] { write_file("{desk}/far.parcel", "retired") }
    expect output("commit ann -m gone") == "saved change 2\n"
    expect output("checkout bob") == "removed far\nchecked out 0 parcels at change 2\n"
  })
}

test "mistakes, and their exit codes" with scenarios {
  with_office(() => {
    expect run_command("checkout cy west nope") == failure(2, "the office has no parcel named nope")
    expect run_command("checkout office/parcels west")
      == failure(2, "a desk has to be outside the office's folder")
    expect run_command("commit ann").exit_code == 2
    expect run_command("commit cy2 -m x") == failure(3, "\"cy2\": no such file or folder")
    expect run_command("--office bob commit ann -m x")
      == failure(3, "bob isn't an office. Name one with --office, or make one with init")
    write_file("ann/far.parcel", "owner Cy")
    expect run_command("commit ann -m x") == failure(
      1,
      "refused: some copies can't be read:\n  far.parcel: a parcel needs at least three corners",
    )
  })
}

test "the history can be listed, shown and reported on" with scenarios {
  with_office(() => {
    first_report = output("report")
    make_mixed_edits("ann")
    _ = output("commit ann -m fence --author Ann")
    expect undated("log") == """
      change 2 by Ann
        fence
        edits east
        retires far
        adds new
        edits west
      change 1 by sam
        import
        adds east
        adds far
        adds west
      """
    expect undated("log new") == "change 2 by Ann\n  fence\n  adds new"
    expect output("show 2").contains(
      "edits west\n@@ -2,4 +2,4 @@\n corner a 0 0\n corner b 10 0\n-corner e 10 10\n+corner e 12 10\n"
    )
    expect output("report --at 1") == first_report and output("report") != first_report
    expect run_command(each("show 3", "report --at 3"))
      == failure(2, "there's no change 3. The latest is 2")
  })
}

test "a colleague's text can't control the terminal" with scenarios {
  with_office(() => {
    write_file("ann/far.parcel", far.replace("Cy", "\u{1b}[2J"))
    _ = output("commit ann -m \u{1b}[2J --author \u{1b}[2J")
    expect not output(each("log", "show 2", "report")).contains("\u{1b}")
  })
}

fn alter_office() {
  write_file("office/parcels/west.parcel", moved(west))
  write_file("office/parcels/extra.parcel", "nonsense")
  io.remove("office/parcels/far.parcel")
}

test "files that were altered by hand are named, and kept when they're repaired" with scenarios {
  with_office(() => {
    expect output("verify") == "the parcel files match the history, up to change 1\n"
    alter_office()
    expect run_command(each("report", "checkout cy east", "run true"))
      == failure(3, "the office's parcel files were altered outside the engine. Run verify")
    expect run_command("verify") == repair_advice("extra, far, west", 1)

    aside = output("verify --repair").lines()[0].words().last() else panic("it names the folder")
    expect read_file("{aside}/west.parcel") == moved(west)
    expect output("report") == output("report --at 1")
  })
}

test "an interrupted repair shows readers nothing wrong, and can be run again" with scenarios {
  with_office(() => {
    committed = output("report")
    alter_office()
    _ = simulate(() => run_command("verify --repair"))
    meanwhile = run_command("report")
    expect meanwhile.stdout == if meanwhile.exit_code == 0 { committed } else { "" }
    _ = output("verify --repair")
    expect output("report") == committed
  })
}

test "a merge says what it removed and dropped, and a second changes nothing" with scenarios {
  with_office(() => {
    write_file("ann/west.parcel", moved(west).replace("Ada", "Di").replace("d 0 10", "d 0 11"))
    write_file("ann/east.parcel", moved(east))
    write_file("ann/far.parcel", "retired")
    _ = output("commit ann -m fence")
    write_file("bob/west.parcel", sold(moved(west, 14)).replace("d 0 10", "d 0 12"))
    edited = read_file("bob/west.parcel")
    expect output("merge bob --prefer desk") == """
      replaced east
      removed far
      merged west
        dropped owner Di
        dropped corner d 0.000 11.000
        dropped corner e 12.000 10.000
      up to date at change 2\n
      """
    expect read_file("bob/west.parcel") == edited

    before = files_on("bob")
    expect output(each("merge bob", "merge bob --prefer office")) == "up to date at change 2\n"
    expect files_on("bob") == before
    expect run_command("commit bob -m half").stderr.contains("disagree about a shared corner")
  })
}

test "a merge turns down what status does, before it looks for clashes" with scenarios {
  with_office(() => {
    move_boundary("ann")
    _ = output("commit ann -m fence")
    move_boundary("bob", 14)
    write_file("bob/far.parcel", "owner Cy")
    write_file("cy/.checkout.json", "nonsense")
    write_file("di/.merge.json", "nonsense")
    before = files_on("bob")
    for (desk, exit_code) in [("bob", 1), ("office/parcels", 2), ("cy", 3), ("di", 3), ("ed", 3)] {
      result = run_command("merge {desk}")
      expect result.exit_code == exit_code and result == run_command("status {desk}")
    }

    expect run_command("merge ann --prefer {each("both", "Desk", "d", "")}").exit_code == 2
    expect files_on("bob") == before
  })
}

// Ann sells every parcel, while Bob moves the boundary and adds a parcel.
fn make_bob_stale() {
  for (name, text) in [("west", west), ("east", east), ("far", far)] {
    write_file("ann/{name}.parcel", sold(text))
  }

  _ = output("commit ann -m sales")
  move_boundary("bob")
  write_file("bob/new.parcel", island)
}

test "however a merge is cut off, and whatever comes next, both sides' work is saved whole"
    with scenarios {
  set_time_limit(300s)
  first_command = each("merge bob", "commit bob -m fence", "checkout bob")
  with_office(() => {
    make_bob_stale()
    sales = texts_in("office/parcels")
    both: List<Text> = [sold(moved(west)), sold(moved(east)), sold(far), island]
    is_finished = simulate(() => run_command("merge bob")).exit_code == 0
    if is_finished {
      power_loss()
      expect texts_in("bob") == both
    }

    result = run_command(first_command)
    expect result.exit_code == 0
      or (not is_finished and result.stderr.starts_with("parcels: refused: changed in the office"))
    expect texts_in("office/parcels")
      == if result.stdout.starts_with("saved") { both } else { sales }

    expect output("merge bob").contains("up to date")
    expect texts_in("bob") == both
    _ = output("commit bob -m fence")
    expect texts_in("office/parcels") == both
  })
}

// Merging the merged text again from its old base would bring the sale back.
test "a cut-off merge doesn't take a colleague's change for the desk's own" with scenarios {
  set_time_limit(300s)
  with_office(() => {
    make_bob_stale()
    _ = simulate(() => run_command("merge bob"))
    write_file("ann/west.parcel", west)
    _ = output("commit ann -m undo")
    _ = output("merge bob")
    expect texts_in("bob") == [moved(west), sold(moved(east)), sold(far), island]
  })
}

test "a copy that's saved during a merge is kept" with scenarios {
  set_time_limit(300s)
  (name, opened) = each(("west", moved(west)), ("far", "{far}"))
  with_office(() => {
    make_bob_stale()
    file = "bob/{name}.parcel"

    // Bob adds to the copy that he finds on his desk, or else the one that he had open.
    result = run_while_saving("merge bob", 300, () => {
      write_file(file, "# Checked.\n{read_file(file) else opened}")
    }) else return

    expected = "# Checked.\n{sold(opened)}"
    if read_file(file) == expected {
      expect result.exit_code == 0
    } else {
      expect read_file(file) == "# Checked.\n{opened}"
      expect result.exit_code == 3 and not result.stdout.contains(name)
      expect result.stderr == "parcels: a copy was saved during the merge, so merge again\n"
      _ = output("merge bob")
    }

    expect output("commit bob -m fence") == "saved change 3\n"
    expect read_file("office/parcels/{name}.parcel") == expected
  })
}

test "a merge and another command at once act as if one ran after the other" with scenarios {
  set_time_limit(300s)
  other = each("merge bob", "checkout bob", "commit bob -m fence", "commit ann -m undo")
  with_office(() => {
    make_bob_stale()
    write_file("ann/west.parcel", west)
    check_concurrent("merge bob", other, reads: ["report"])
  })
}

test "an undo needs a change's number and a message" with scenarios {
  with_office(() => {
    for arguments in ["0 -m x", "-1 -m x", "one -m x", "99999999999999999999 -m x", "-m x", "1"] {
      result = run_command("undo {arguments}")
      expect result.exit_code == 2 and result.stdout == ""
    }

    expect run_command("--office bob undo 1 -m x").exit_code == 3
    expect output("report").contains("total at change 1")
  })
}

test "an undo is listed like any other change, and can be undone" with scenarios {
  with_office(() => {
    make_mixed_edits("ann")
    _ = output("commit ann -m fence")
    expect output("undo 2 -m wrong --author Ann") == "saved change 3\n"
    expect undated("log").starts_with(
      "change 3 by Ann\n  wrong\n  edits east\n  adds far\n  retires new\n  edits west\nchange 2 "
    )
    expect output("show 3").contains("-corner e 12 10\n+corner e 10 10\n")

    expect output("undo 3 -m fence") == "saved change 4\n"
    expect undated("show 4") == undated("show 2").replace("change 2", "change 4")
  })
}

test "desks get an undo at their next checkout or merge" with scenarios {
  with_office(() => {
    make_mixed_edits("ann")
    _ = output("commit ann -m fence")
    _ = output("checkout bob --all")
    write_file("bob/east.parcel", sold(moved(east)))
    _ = output("undo 2 -m wrong")

    _ = output("checkout ann --all")
    expect texts_in("ann") == [west, east, far]
    expect run_command("commit bob -m sale").exit_code == 1
    expect output("merge bob")
      == "merged east\nremoved new\nreplaced west\nup to date at change 3\n"
    expect texts_in("bob") == [west, sold(east)]
  })
}

test "an undo doesn't overwrite later work, until that's undone too" with scenarios {
  with_office(() => {
    make_mixed_edits("ann")
    _ = output("commit ann -m fence")
    write_file("ann/west.parcel", "# Checked.\n{moved(west)}")
    write_file("ann/new.parcel", sold(sold(far)))
    write_file("ann/far.parcel", island)
    _ = output("commit ann -m later")
    expect run_command("undo 2 -m wrong")
      == failure(1, "refused: changed in the office since change 2: far, new, west")

    expect output("undo 3 -m wrong") == "saved change 4\n"
    expect output("undo 2 -m wrong") == "saved change 5\n"
    expect texts_in("office/parcels") == [west, east, far]
  })
}

test "an undo can't take a corner or ground from a later parcel" with scenarios {
  (text, refusal) = each(
    (moved(north), "neighbors disagree about a shared corner"),
    ("owner Di\ncorner p 51 1\ncorner q 52 1\ncorner r 51 2\n", "far and later overlap"),
  )
  with_office(() => {
    move_boundary("ann")
    write_file("ann/far.parcel", "retired")
    _ = output("commit ann -m fence")
    write_file("ann/later.parcel", text)
    _ = output("commit ann -m later")

    result = run_command("undo 2 -m wrong")
    expect result.exit_code == 1 and result.stderr.contains(refusal)
    expect result.stderr.contains("later") and output("report").contains("total at change 3")
  })
}

test "an undo can't take a side from a line that had none before its change" with scenarios {
  with_office(() => {
    write_file("ann/north.parcel", north)
    write_file("ann/far.parcel", sold(far))
    _ = output("commit ann -m both")
    write_file("ann/later.parcel", "owner Ed\ncorner d 0 10\ncorner g 5 20\ncorner h 0 20\n")
    _ = output("commit ann -m later")
    expect run_command("undo 2 -m wrong") == failure(1, """
      refused: neighbors disagree about a shared line:
        later has the line from d to g, but north no longer does
      """)

    // Once north is retired by itself, the undo leaves it out.
    write_file("ann/north.parcel", "retired")
    _ = output("commit ann -m gone")
    expect output("undo 2 -m wrong") == "saved change 5\n"
    expect undated("log").starts_with("change 5 by sam\n  wrong\n  edits far\nchange 4 ")

    expect output("undo 4 -m back") == "saved change 6\n"
    expect output("undo 6 -m gone") == "saved change 7\n"
  })
}

test "whatever fails in an undo or its recovery, readers see all of it or none" with scenarios {
  set_time_limit(300s)
  with_office(() => {
    make_mixed_edits("ann")
    _ = output("commit ann -m fence")

    // The record has the time of whichever run made the undo.
    check_all_or_nothing("undo 2 -m wrong", reads: ["report", "report --at 2"], ignored_files: [
      "office/history/000003.json",
    ])
  })
}

test "an undo that the disk fails says so if it may have been saved" with scenarios {
  set_time_limit(120s)
  with_office(() => {
    failing = each(0..=30)
    scenarios.main_host().edit_disk(disk => { disk.failing_changes = [failing] })
    result = run_command("undo 1 -m wrong")
    scenarios.main_host().edit_disk(disk => { disk.failing_changes = [] })

    if failing == 30 { expect result.exit_code == 0 }  // So no step was left out.
    if result.exit_code != 0 and output("report").contains("total at change 2") {
      expect result.exit_code == 3
      expect result.stderr.contains("change 2 may or may not be saved, so check the log")
    }
  })
}

test "an undo and another command at once act as if one ran after the other" with scenarios {
  set_time_limit(300s)
  other = each("undo 2 -m wrong", "commit ann -m further", "commit bob -m sale", "report")
  (first, second) = each(("undo 2 -m wrong", other), (other, "undo 2 -m wrong"))
  with_office(() => {
    move_boundary("ann")
    _ = output("commit ann -m fence")
    move_boundary("ann", 13)
    write_file("bob/far.parcel", sold(far))
    check_concurrent(first, second, reads: ["report"])
  })
}

type UndoStep = write(Spare, Wording) | write_all(Wordings) | undo(Pick)
type UndoSteps = List<UndoStep> where it.size <= 12

fn history_of(number: Int) -> Text { output("show {number}") + output("report --at {number}") }

test "undos go as a plain model says, and leave the history as it was" (steps: UndoSteps)
    with scenarios {
  set_time_limit(120s)
  on_machine(() => {
    _ = output("init")
    var states: List<Wordings> = [[Wording.absent; 3]], answers = List<Text>()
    for step in [UndoStep.write_all([:respelled, :plain, :absent])] + steps {
      current = states[states.size - 1]
      var after = copy current
      match step {
        :write(spare, wording) => after[Int(spare)] = wording
        :write_all(wordings) => after = wordings
        :undo(pick) => {
          number = 1 + pick % (states.size - 1)
          (expected, undone) = model_undo(states, number)
          expect run_command("undo {number} -m wrong") == expected
          after = undone
        }
      }

      if step is not :undo(_) { commit_wordings(current, after) }
      for index, spare in Spare.all {
        expect read_file("office/parcels/{spare.name}.parcel") == spare_text(spare, after[index])
      }

      if after != current {
        answers.push(history_of(states.size))
        states.push(after)
      }
    }

    for index, answer in answers { expect history_of(index + 1) == answer }
    expect output("verify").ends_with("up to change {answers.size}\n")
  })
}

// A plain model of an office and two desks, in which a version is an owner and the easting of
// corner e. Only far is ever retired, so a change is refused if it's stale or moves half of e.
type Lot = west | east | far
type Act = sell(Lot) | move(Lot) | move_both | retire_far | delete(Lot) | checkout | merge | commit
type Acts = List<(Surveyor, Act)> where it.size <= 24
type ModelCopy = marker | version(Version)
data Version { is_sold: Bool = false, east_of_e: Int = 10 }
type Versions = Map<Lot, Version>
data ModelDesk { bases: Versions, copies: Map<Lot, ModelCopy> }

fn text_of(lot: Lot, version: Version) -> Text {
  text = moved(
    match lot {
      :west => west
      :east => east
      :far => far
    },
    version.east_of_e,
  )
  if version.is_sold { sold(text) } else { text }
}

fn ModelCopy.wish(self) -> Version? {
  if self is :version(version) { version } else { none }
}

fn ModelDesk.is_edited(self, lot: Lot) -> Bool {
  @copies.get(lot) is some(found) and (found == :marker or found.wish() != @bases.get(lot))
}

fn ModelDesk.copy_text(self, lot: Lot) -> Text? {
  if (try @copies.get(lot)) is :version(version) { text_of(lot, version) } else { "retired" }
}

fn set(edit versions: Versions, lot: Lot, version: Version?) {
  if version is some(known) { versions[lot] = known } else { _ = versions.swap_remove(lot) }
}

// An edit flips something, so that two surveyors often make the same one, and one often undoes it.
fn ModelDesk.flip(edit self, lot: Lot, is_sale: Bool) {
  var version = @copies.get(lot)?.wish() else Version {}
  if not @copies.has(lot) and lot != :far { return }
  if is_sale {
    version.is_sold = not version.is_sold
  } else if lot != :far {
    version.east_of_e = 22 - version.east_of_e
  }

  @copies[lot] = :version(version)
}

// An edit that the office has is taken as done, even by a merge that clashes.
fn ModelDesk.note_done(edit self, current: Versions) {
  for lot in Lot.all {
    if @is_edited(lot) and @copies[lot].wish() == current.get(lot) {
      set(edit @bases, lot, current.get(lot))
    }
  }
}

fn ModelDesk.check_out(edit self, current: Versions) {
  @note_done(current)
  @copies.retain((lot, found) => found != :marker or current.has(lot))
  for lot in Lot.all {
    if not current.has(lot) and not @bases.has(lot) { continue }
    if @is_edited(lot) { continue }
    set(edit @bases, lot, current.get(lot))
    _ = @copies.swap_remove(lot)
    if current.get(lot) is some(version) { @copies[lot] = :version(version) }
  }
}

// The names of the copies that a commit would refuse as stale.
fn ModelDesk.stale(self, current: Versions) -> List<Text> {
  Lot.all
    .filter(lot => @is_edited(lot))
    .filter(lot => current.get(lot) != @bases.get(lot) and current.get(lot) != @copies[lot].wish())
    .map(lot => "{lot.name}")
    .sorted()
}

// Returns what the command prints before its last line, or none for a clash. A part has only two
// values, so the sides can't change it differently.
fn ModelDesk.merge(edit self, current: Versions) -> Text? {
  @note_done(current)
  var after = copy self, lines = List<(Text, Text)>()
  stale = @stale(current)
  after.check_out(current)
  for lot in Lot.all {
    if stale.has(lot.name) {
      (base, desk) = (try @bases.get(lot), try @copies[lot].wish())
      var merged = try current.get(lot)
      after.bases[lot] = merged
      if desk.is_sold != base.is_sold { merged.is_sold = desk.is_sold }
      if desk.east_of_e != base.east_of_e { merged.east_of_e = desk.east_of_e }
      after.copies[lot] = :version(merged)
      lines.push((lot.name, "merged"))
    } else if not @bases.has(lot) and @copies.get(lot) != :marker {
      // The model's checkout asks for every parcel, and a merge asks for none.
      set(edit after.bases, lot, none)
      if not @copies.has(lot) { _ = after.copies.swap_remove(lot) }
    } else if @copies.has(lot) and after.copies.get(lot) != @copies.get(lot) {
      lines.push((lot.name, if after.copies.has(lot) { "replaced" } else { "removed" }))
    }
  }

  self = after
  lines.sorted().map(((name, verb)) => "{verb} {name}\n").join("")
}

// Returns how what the command prints should begin.
fn ModelDesk.commit(edit self, edit current: Versions) -> Text {
  edited = Lot.all.filter(lot => @is_edited(lot))
  stale = @stale(current)
  if not stale.is_empty() {
    return "parcels: refused: changed in the office since being checked out: {stale.join(", ")}\n"
  }

  var after = copy current
  for lot in edited { set(edit after, lot, @copies[lot].wish()) }
  if after[:west].east_of_e != after[:east].east_of_e { return "parcels: refused: neighbors" }

  for lot in edited { set(edit @bases, lot, after.get(lot)) }
  @copies.retain((_, found) => found != :marker)
  if replace(edit current, copy after) == after { "nothing to commit" } else { "saved change" }
}

fn compare_with_model(acts: [(Surveyor, Act)]) {
  with_office(() => {
    var current: Versions = Map.of(Lot.all, lot => (lot, Version {}))
    var desks = List.filled(2, ModelDesk { bases: Map(), copies: Map() })
    for edit model in desks { model.check_out(current) }
    for (who, act) in acts {
      edit model = desks[Int(who)]
      match act {
        :sell(lot) => model.flip(lot, is_sale: true)
        :move(lot) => model.flip(lot, is_sale: false)
        :move_both => for lot in [Lot.west, :east] { model.flip(lot, is_sale: false) }
        :retire_far => model.copies[:far] = :marker
        :delete(lot) => { _ = model.copies.swap_remove(lot) }
        :checkout => {
          model.check_out(current)
          warnings = checkout_warnings(who.name, "--all").map(line => "{line.cut(' ').0}")
          expect warnings == model.stale(current)
        }
        :merge => if model.merge(current) is some(lines) {
          expect output("merge {who.name}").starts_with("{lines}up to date at change ")
        } else {
          result = run_command("merge {who.name}")
          expect result.exit_code == 1 and result.stdout == "" and result.stderr.contains("clash")
        }
        :commit => {
          result = run_command("commit {who.name} -m work")
          expect (result.stdout + result.stderr).starts_with(model.commit(edit current))
        }
      }

      for lot in Lot.all {
        file = "{who.name}/{lot.name}.parcel"
        if act is :checkout | :merge | :commit {
          expect read_file(file) == model.copy_text(lot)
          expect read_file("office/parcels/{lot.name}.parcel")
            == current.get(lot).map(version => text_of(lot, version))
        } else if model.copy_text(lot) is some(text) {
          write_file(file, text)
        } else {
          io.remove("./{who.name}/{lot.name}.parcel")
        }
      }
    }

    _ = output("verify")
  })
}

test "two surveyors' work goes as a plain model says" (acts: Acts) with scenarios {
  set_time_limit(120s)
  compare_with_model(
    acts + [(:ann, :commit), (:bob, :commit), (:ann, :checkout), (:bob, :checkout)]
  )
}

// Each surveyor in turn commits, and the other merges, so that there are often stale copies.
test "merges go as that model says" (acts: Acts) with scenarios {
  set_time_limit(120s)
  compare_with_model(
    [(Surveyor.ann, Act.sell(:west)), (:bob, :move_both)]
      + acts
      + [(:ann, :commit), (:bob, :merge), (:bob, :merge), (:bob, :commit), (:ann, :merge)]
  )
}

test "a sale that went to a practice copy is refused, until the advice is followed" with scenarios {
  with_office(() => {
    copy_office("office", "trial")
    write_file("ann/west.parcel", sold(west))
    write_file("ann/new.parcel", island)
    expect output("--office trial commit ann -m sale") == "saved change 2\n"

    before = files_on("ann")
    expect run_command(each("commit ann -m sale", "status ann", "checkout ann far", "merge ann"))
      == foreign_refusal("new, west")
    expect files_on("ann") == before

    for name in ["new", "west"] { io.rename("ann/{name}.parcel", "ann/{name}.aside") }
    expect output("checkout ann") == "checked out 1 parcel at change 1\n"
    for name in ["new", "west"] { io.rename("ann/{name}.aside", "ann/{name}.parcel") }
    expect output("commit ann -m sale") == "saved change 2\n"
    expect texts_in("office/parcels") == [sold(west), east, far, island]
  })
}

test "a copy from another office that's put back during a checkout is kept" with scenarios {
  set_time_limit(120s)
  with_office(() => {
    copy_office("office", "trial")
    write_file("ann/west.parcel", sold(west))
    _ = output("--office trial commit ann -m sale")
    io.remove("ann/west.parcel")
    _ = run_while_saving("checkout ann", 200, () => write_file("ann/west.parcel", sold(west)))
      else return
    expect read_file("ann/west.parcel") == sold(west)
  })
}

// Replaces the first match in a change's record, which has each earlier text before the new one.
fn damage_record(number: Int, from: Str, to: Str) {
  path = "office/history/{number.zero_pad(6)}.json"
  text = read_file(path) else panic("the change was made")
  (start, some(rest)) = text.cut_text(from) else panic("the record has that text")
  write_file(path, "{start}{to}{rest}")
}

test "a damaged earlier text neither vouches for a copy nor disowns one" with scenarios {
  with_office(() => {
    copy_office("office", "trial")
    _ = output("checkout cy far")
    write_file("cy/far.parcel", far.replace("Cy", "Flo"))
    _ = output("--office trial commit cy -m sale")
    write_file("ann/far.parcel", sold(far))
    _ = output("commit ann -m sale")

    damage_record(2, "owner Cy", "owner Flo")
    expect run_command("checkout cy") == foreign_refusal("far")
    expect output("checkout bob") == "replaced far\nchecked out 1 parcel at change 2\n"
  })
}

test "a lost record only stops a desk whose copy no other record accounts for" with scenarios {
  with_office(() => {
    for text in [sold(far), sold(sold(far))] {
      write_file("ann/far.parcel", text)
      _ = output("commit ann -m sale")
    }

    io.remove("office/history/000001.json")
    expect output("status bob") == "nothing to commit\n"
    io.remove("office/history/000002.json")
    result = run_command("checkout bob")
    expect result.exit_code == 3 and result.stderr.contains("can't tell whether the copies of far ")
    expect read_file("bob/far.parcel") == far
  })
}

type Branch = office | trial
type Visit = commit | status | checkout | merge
type Errand = write(Spare, Wording) | delete(Spare) | visit(Branch, Visit) | overwrite(Branch)
type Errands = List<(Surveyor, Errand)> where it.size <= 20

fn Visit.arguments(self, desk: Str) -> Text {
  "{@name} {desk}{if self == :commit { " -m work" } else { "" }}"
}

// `had` has every text that has been seen among this office's parcel files.
fn check_visit(desk: Str, branch: Branch, visit: Visit, edit had: Set<Text>) {
  before = spares_in(desk)
  bases = copy desks.open("./{desk}").bases()
  foreign = before.keys()
    .filter(spare => bases.get(spare.name) is some(base) and not had.has(base.text))
    .map(spare => spare.name)

  result = run_command("--office {branch.name} {visit.arguments(desk)}")
  had.extend(spares_in("{branch.name}/parcels").values())
  after = spares_in(desk)
  for spare, text in before {
    if text == "retired" or had.has(text) { continue }
    expect after.get(spare) == text or result.stdout.contains("merged {spare.name}\n")
    expect not result.stdout.contains("nothing to commit") and not result.stdout.contains("saved")
  }

  if foreign.is_empty() {
    expect result.exit_code <= 1 and not result.stderr.contains("start from a text")
  } else {
    expect result == foreign_refusal(foreign.join(", ")) and after == before
  }
}

test "no command erases a text that its office never had, or says that it has it" (errands: Errands)
    with scenarios {
  set_time_limit(120s)
  start: List<(Surveyor, Errand)> = [
    (:ann, :write(:p, :plain)),
    (:ann, :visit(:office, :commit)),
    (:bob, :write(:p, :plain)),
    (:bob, :visit(:trial, :commit)),
  ]
  on_machine(() => {
    for branch in Branch.all { _ = output("--office {branch.name} init") }
    var had = List.filled(2, Set<Text>())
    for (who, errand) in start + errands {
      match errand {
        :write(spare, wording) =>
          write_file("{who.name}/{spare.name}.parcel", spare_text(spare, wording) else "retired")
        :delete(spare) => io.remove("./{who.name}/{spare.name}.parcel")
        :visit(branch, visit) => check_visit(who.name, branch, visit, edit had[Int(branch)])
        :overwrite(branch) => {
          other = 1 - Int(branch)
          copy_office(Branch.all[other].name, branch.name)
          had[Int(branch)] = had[other]
        }
      }
    }

    for who in Surveyor.all {
      for branch in Branch.all {
        for visit in Visit.all { check_visit(who.name, branch, visit, edit had[Int(branch)]) }
      }
    }
  })
}

test "a retirement and an addition that the office had at a merge stay undone" with scenarios {
  command = each("merge ann", "checkout ann", "checkout ann west")
  with_office(() => {
    for desk in ["ann", "bob"] {
      write_file("{desk}/far.parcel", "retired\n")
      write_file("{desk}/new.parcel", island)
    }

    _ = output("commit bob -m both")
    expect output(command).lines() is ["removed far", _]
    _ = output("undo 2 -m wrong")
    expect output(command).lines() is ["removed new", _]
    write_file("ann/west.parcel", sold(west))
    expect output("commit ann -m sale") == "saved change 4\n"
    expect texts_in("office/parcels") == [sold(west), east, far]
  })
}

test "a parcel that both sides added alike can be edited after a merge" with scenarios {
  with_office(() => {
    for desk in ["ann", "bob"] { write_file("{desk}/new.parcel", island) }
    _ = output("commit bob -m new")
    expect output("merge ann") == "up to date at change 2\n"
    write_file("ann/new.parcel", sold(island))
    expect output("commit ann -m sale") == "saved change 3\n"
  })
}

test "a merge that's cut off while it takes edits as done can be run again" with scenarios {
  set_time_limit(300s)
  with_office(() => {
    for desk in ["ann", "bob"] { make_mixed_edits(desk) }
    _ = output("commit bob -m fence")
    if simulate(() => run_command("merge ann")).exit_code != 0 { _ = output("merge ann") }
    power_loss()
    _ = output("undo 2 -m wrong")
    expect output("status ann") == "nothing to commit\n"
  })
}

// Ann and Bob make the same edits, and Bob commits first. Her merge may clash over another parcel.
test "once a checkout or merge finds an edit done, the desk never makes it again" (
  first: Wordings,
  second: Wordings,
  has_checked_out: Bool,
  is_merge: Bool,
  has_clash: Bool,
) with scenarios {
  set_time_limit(120s)
  on_machine(() => {
    _ = output("init")
    write_file("bob/far.parcel", far)
    write_wordings("bob", [Wording.absent; 3], first)
    _ = output("commit bob -m import")
    _ = output(if has_checked_out { "checkout ann --all" } else { "checkout ann far" })

    for desk in ["ann", "bob"] { write_wordings(desk, first, second) }
    write_file("bob/new.parcel", island)
    if has_clash { write_file("ann/new.parcel", sold(island)) }
    _ = output("commit bob -m work")
    before = spares_in("ann")
    result = run_command(if is_merge { "merge ann" } else { "checkout ann far" })
    if is_merge and has_clash {
      expect result.exit_code == 1 and spares_in("ann") == before
    } else {
      markers = before.keys().filter(spare => before[spare] == "retired")
      lines = result.stdout.lines().map(line => "{line}")
      expect result.exit_code == 0 and not spares_in("ann").values().has("retired")
      expect lines[..lines.size - 1] == markers.map(spare => "removed {spare.name}")
    }

    io.remove("ann/new.parcel")
    expect output("undo 2 -m wrong") == "saved change 3\n"
    _ = run_command("commit ann -m work")
    expect output("report").contains("total at change 3")
  })
}

fn false_record(number: Int) -> Text {
  "the earlier text in change {number} disagrees with the history before it, so restore the damaged record from a backup"
}

test "a damaged earlier text is reported, and isn't saved by an undo" with scenarios {
  with_office(() => {
    write_file("ann/far.parcel", sold(far))
    _ = output("commit ann -m sale")
    damage_record(2, "y 60", each("y 69", "y 6?"))
    expect run_command(each("undo 2 -m wrong", "verify")) == failure(3, false_record(2))
    expect output("report").contains("total at change 2")
    expect read_file("office/parcels/far.parcel") == sold(far)
  })
}

type Damage = reworded(Wording) | garbled

// Alters one of a record's earlier texts, and returns whether that made any difference.
fn damage_earlier_text(number: Int, pick: Pick, damage: Damage) -> Bool {
  var record = history.read_record(io.Folder.open_to_read("office"), number)
  name = record.edits.keys()[pick % record.edits.size]
  spare = Spare.from_name(name) else panic("the office only has spares")
  text: Text? = if damage is :reworded(wording) { spare_text(spare, wording) } else { "own" }
  was = replace(edit record.edits[name].before, text)
  write_file("office/{history.record_path(number, :finished)}", json.encode(record))
  was != text
}

test "whichever earlier text is damaged, it stops just verify and the undo of its change" (
  later: [Wordings; 3],
  picks: [Pick; 3],
  damage: Damage,
) with scenarios {
  set_time_limit(120s)
  on_machine(() => {
    states = commit_states([[:respelled, :plain, :absent], later[0], later[1], later[2]])
    (damaged, undone) = (1 + picks[0] % (states.size - 1), 1 + picks[1] % (states.size - 1))
    views = ["report", "report --at {undone}", "status ann"]
    answers = views.map(view => output(view))
    if not damage_earlier_text(damaged, picks[2], damage) { return }

    expect views.map(view => output(view)) == answers
    for view in ["log", "show {damaged}", "checkout bob --all"] { _ = output(view) }
    expect run_command("verify") == failure(3, false_record(damaged))

    write_file("office/parcels/p.parcel", "nonsense")
    expect run_command("verify").stderr.contains(false_record(damaged))
    repair = run_command("verify --repair")
    expect repair.stdout.starts_with("repaired p. ") and repair.exit_code == 3

    (expected, after) = if undone == damaged {
      (failure(3, false_record(damaged)), states[states.size - 1])
    } else {
      model_undo(states, undone)
    }

    expect run_command("undo {undone} -m wrong") == expected
    for index, spare in Spare.all {
      expect read_file("office/parcels/{spare.name}.parcel") == spare_text(spare, after[index])
    }

    write_file("ann/far.parcel", far)
    expect output("commit ann -m more").starts_with("saved")
  })
}

test "an undo isn't fooled by an older record that's damaged alike, or lost" with scenarios {
  with_office(() => {
    for text in [sold(far), "retired"] {
      write_file("ann/far.parcel", text)
      _ = output("commit ann -m work")
    }

    if each(true, false) { io.remove("office/history/000001.json") }
    if each(true, false) {
      for number in [2, 2, 3] { damage_record(number, "y 60", "y 69") }
      expect run_command("undo 3 -m back") == failure(3, false_record(3))
    } else {
      expect output("undo 3 -m back") == "saved change 4\n"
      expect read_file("office/parcels/far.parcel") == sold(far)
    }
  })
}

test "verify warns of a missing record before it advises a repair" with scenarios {
  with_office(() => {
    write_file("ann/far.parcel", sold(far))
    _ = output("commit ann -m sale")
    io.rename("office/history/000002.json", "backup.json")
    expect run_command("verify") == repair_advice("far", 1)

    io.rename("backup.json", "office/history/000002.json")
    expect output("verify") == "the parcel files match the history, up to change 2\n"
  })
}

fn repair_advice(names: Str, latest: Int) -> CommandResult {
  failure(3, """
    these parcel files don't match the history: {names}
      The last recorded change is change {latest}. A later record may be missing, and a repair would take its change back.
      If so, restore that record from a backup first. Otherwise run verify --repair
    """)
}

// A repair would put the office back as it was after the last record that's left.
test "however many of the latest records are lost, verify says where a repair would lead" (
  later: [Wordings; 3],
  pick: Pick,
) with scenarios {
  set_time_limit(120s)
  on_machine(() => {
    states = commit_states([[:respelled, :plain, :absent], later[0], later[1], later[2]])
    (latest, left) = (states.size - 1, pick % states.size)
    for number in left + 1..=latest { io.remove("office/history/{number.zero_pad(6)}.json") }

    at_stake = Spare.all.filter(spare => states[left][Int(spare)] != states[latest][Int(spare)])
    if at_stake.is_empty() {
      expect output("verify").ends_with("up to change {left}\n")
    } else {
      expect run_command("verify")
        == repair_advice(at_stake.map(spare => spare.name).join(", "), left)
    }
  })
}

test "the latest change can be undone, though it gave a line its second side" with scenarios {
  with_office(() => {
    if each(true, false) {
      write_file("ann/north.parcel", north)
      write_file("ann/far.parcel", sold(far))
    } else {
      write_file("ann/far.parcel", "owner Cy\ncorner c 20 0\ncorner y 60 0\ncorner f 20 10\n")
    }

    _ = output("commit ann -m along")
    expect output("undo 2 -m wrong") == "saved change 3\n"
    expect output("report") == output("report --at 1").replace("change 1", "change 3")
  })
}

// A plain model of shared lines. Each spare is absent, or is one of four squares in a row, and so
// has the upright lines `square` and `square + 1`.
type Square = Int where 0 <= it <= 3
type Row = [Square?; 3]
type RowStep = place(Row) | undo(Pick)

// The steps are drawn from a seed, since generated ones seldom fill the row.
fn draw_row_steps(seed: u64) -> List<RowStep> {
  var rng = random.new(seed), steps: List<RowStep> = [:place([1, none, 3])]
  for _ in 0..16 {
    row: Row = [Square.of(rng.below(6)), Square.of(rng.below(6)), Square.of(rng.below(6))]
    steps.push(if rng.below(3) == 0 { :undo(rng.below(3)) } else { :place(row) })
  }

  steps
}

fn sides_in(row: Row, line: Int) -> Int {
  row.count(square => square is some(at) and at <= line <= at + 1)
}

// `earlier` is the row just before the change that's being undone, or none for a commit.
fn is_allowed(current: Row, after: Row, earlier: Row?) -> Bool {
  squares = after.filter_map(square => square)
  only_retires = [0, 1, 2].all(index => after[index] is none or after[index] == current[index])
  loses_a_side = [1, 2, 3].any(line => {
    was_alone = earlier is some(row) and sides_in(row, line) == 1
    sides_in(current, line) == 2 and sides_in(after, line) == 1 and not was_alone
  })

  Set.of(squares).size == squares.size and (only_retires or not loses_a_side)
}

fn commit_row(desk: Str, current: Row, after: Row) -> Int {
  _ = output("checkout {desk} --all")
  for index, spare in Spare.all {
    if after[index] != current[index] {
      text = after[index].map(square => square_text(square)) else "retired"
      write_file("{desk}/{spare.name}.parcel", text)
    }
  }

  run_command("commit {desk} -m work").exit_code
}

test "only an undo may take a side from a line, and only if it had one before the change" (
  seed: u64,
) with scenarios {
  set_time_limit(120s)
  on_machine(() => {
    _ = output("init")
    var states: List<Row> = [[none; 3]]
    for count, step in draw_row_steps(seed) {
      current = states[states.size - 1]
      var after = copy current, goes_through = true
      match step {
        :place(row) => after = row
        :undo(back) => {
          number = max(states.size - 1 - back, 1)
          (earlier, made) = (states[number - 1], states[number])
          for index in 0..3 {
            if earlier[index] == made[index] or current[index] == earlier[index] { continue }
            if current[index] != made[index] { goes_through = false }
            after[index] = earlier[index]
          }

          goes_through = goes_through and is_allowed(current, after, earlier)
          if number == states.size - 1 { expect goes_through }  // The latest can always be undone.
          expect run_command("undo {number} -m wrong").exit_code == if goes_through { 0 } else { 1 }
        }
      }

      if step is not :undo(_) {
        goes_through = is_allowed(current, after, none)
        expect commit_row("desk{count}", current, after) == if goes_through { 0 } else { 1 }
      }

      if goes_through and after != current { states.push(after) }
      for index, spare in Spare.all {
        expect read_file("office/parcels/{spare.name}.parcel")
          == states[states.size - 1][index].map(square => square_text(square))
      }
    }
  })
}

test "a checkout that asks for a parcel that's gone still takes its retirement as done"
    with scenarios {
  with_office(() => {
    for desk in ["ann", "bob"] { write_file("{desk}/far.parcel", "retired") }
    _ = output("commit bob -m gone")
    expect run_command("checkout ann far") == failure(2, "the office has no parcel named far")
    _ = output("undo 2 -m wrong")
    expect run_command("commit ann -m work")
      == failure(1, "refused: changed in the office since being checked out: far")
  })
}
