// Desks whose copies came from another office, such as a practice copy.
import io
import server/scenarios { read_file, run_command, write_file }
import ../desk as desks
import ../main { on_machine }
import ../samples { east, far, sold, west }
import ./helpers { Surveyor, copy_office, files_on, foreign_refusal, island, output }
import ./helpers { run_while_saving, texts_in, with_office }
import ./spares { Spare, Wording, spare_text, spares_in }

test "a sale that went to a practice copy is refused, until the advice is followed" with scenarios {
  with_office(() => {
    copy_office("office", "trial")
    write_file("ann/west.parcel", sold(west))
    write_file("ann/new.parcel", island)
    expect output("--office trial commit ann -m sale") == "saved change 2\n"

    before = files_on("ann")
    expect run_command(each("commit ann -m sale", "status ann", "checkout ann far", "merge ann"))
      == foreign_refusal("new, west")
    expect files_on("ann") == before

    for name in ["new", "west"] { io.rename("ann/{name}.parcel", "ann/{name}.aside") }
    expect output("checkout ann") == "checked out 1 parcel at change 1\n"
    for name in ["new", "west"] { io.rename("ann/{name}.aside", "ann/{name}.parcel") }
    expect output("commit ann -m sale") == "saved change 2\n"
    expect texts_in("office/parcels") == [sold(west), east, far, island]
  })
}

test "a copy from another office that's put back during a checkout is kept" with scenarios {
  set_time_limit(120s)
  with_office(() => {
    copy_office("office", "trial")
    write_file("ann/west.parcel", sold(west))
    _ = output("--office trial commit ann -m sale")
    io.remove("ann/west.parcel")
    _ = run_while_saving("checkout ann", 200, () => write_file("ann/west.parcel", sold(west)))
      else return
    expect read_file("ann/west.parcel") == sold(west)
  })
}

type Branch = office | trial
type Visit = commit | status | checkout | merge
type Errand = write(Spare, Wording) | delete(Spare) | visit(Branch, Visit) | overwrite(Branch)
type Errands = List<(Surveyor, Errand)> where it.size <= 20

fn Visit.arguments(self, desk: Str) -> Text {
  "{@name} {desk}{if self == :commit { " -m work" } else { "" }}"
}

// `had` has every text that has been seen among this office's parcel files.
fn check_visit(desk: Str, branch: Branch, visit: Visit, edit had: Set<Text>) {
  before = spares_in(desk)
  bases = copy desks.open("./{desk}").bases()
  foreign = before.keys()
    .filter(spare => bases.get(spare.name) is some(base) and not had.has(base.text))
    .map(spare => spare.name)

  result = run_command("--office {branch.name} {visit.arguments(desk)}")
  had.extend(spares_in("{branch.name}/parcels").values())
  after = spares_in(desk)
  for spare, text in before {
    if text == "retired" or had.has(text) { continue }
    expect after.get(spare) == text or result.stdout.contains("merged {spare.name}\n")
    expect not result.stdout.contains("nothing to commit") and not result.stdout.contains("saved")
  }

  if foreign.is_empty() {
    expect result.exit_code <= 1 and not result.stderr.contains("start from a text")
  } else {
    expect result == foreign_refusal(foreign.join(", ")) and after == before
  }
}

test "no command erases a text that its office never had, or says that it has it" (errands: Errands)
    with scenarios {
  set_time_limit(120s)
  start: List<(Surveyor, Errand)> = [
    (:ann, :write(:p, :plain)),
    (:ann, :visit(:office, :commit)),
    (:bob, :write(:p, :plain)),
    (:bob, :visit(:trial, :commit)),
  ]
  on_machine(() => {
    for branch in Branch.all { _ = output("--office {branch.name} init") }
    var had = List.filled(2, Set<Text>())
    for (who, errand) in start + errands {
      match errand {
        :write(spare, wording) =>
          write_file("{who.name}/{spare.name}.parcel", spare_text(spare, wording) else "retired")
        :delete(spare) => io.remove("./{who.name}/{spare.name}.parcel")
        :visit(branch, visit) => check_visit(who.name, branch, visit, edit had[Int(branch)])
        :overwrite(branch) => {
          other = 1 - Int(branch)
          copy_office(Branch.all[other].name, branch.name)
          had[Int(branch)] = had[other]
        }
      }
    }

    for who in Surveyor.all {
      for branch in Branch.all {
        for visit in Visit.all { check_visit(who.name, branch, visit, edit had[Int(branch)]) }
      }
    }
  })
}
