// Several commands at once, and the order in which they go.
import io
import sim
import tasks
import server/scenarios { check_concurrent, power_loss, read_file, run_command, write_file }
import ../samples { east, far, moved, sold, west }
import ./helpers { ground_refusal, interrupt, move_boundary, output, square_text, with_office }

// Ann's and Bob's commits conflict, and Cy's is unrelated to both.
table Concurrent | arguments: Str {
  ann            | "commit ann -m fence"
  bob            | "commit bob -m hedge"
  cy             | "commit cy -m sale"
  checkout       | "checkout ann --all"
  report         | "report"
}

fn make_competing_edits() {
  _ = output("checkout cy far")
  write_file("cy/far.parcel", sold(far))
  move_boundary("ann")
  move_boundary("bob", 14)
}

test "two commands at once act as if one ran after the other" with scenarios {
  set_time_limit(300s)
  (first, second) = (each(Concurrent.all), each(Concurrent.all))
  with_office(() => {
    make_competing_edits()
    check_concurrent(first.arguments, second.arguments, reads: ["report"])
  })
}

// Whatever fails, what was reported as saved is saved. There are more faults than one test is given
// runs for, so the four tests below share out every kind between them.
fn check_several_at_once(only: [sim.FaultKind] = sim.FaultKind.all, except: [sim.FaultKind] = []) {
  with_office(() => {
    make_competing_edits()
    results = simulate(
      only: only,
      except: except,
      () => tasks.map(Concurrent.all, command => run_command(command.arguments)),
    )
    power_loss()

    _ = output("checkout last --all")
    is_saved = results.map(result => result.stdout.starts_with("saved"))
    east_of_e = [10, 12, 14].first_where(at => read_file("last/west.parcel") == moved(west, at))
    expect east_of_e is some(at) and read_file("last/east.parcel") == moved(east, at)
    if is_saved[Int(Concurrent.ann)] { expect east_of_e == 12 }
    if is_saved[Int(Concurrent.bob)] { expect east_of_e == 14 }
    if is_saved[Int(Concurrent.cy)] { expect read_file("last/far.parcel") == sold(far) }

    // A whole move takes from east what it gives to west.
    report = results[Int(Concurrent.report)]
    if report.exit_code == 0 { expect report.stdout.ends_with(" 250.00\n") }
  })
}

test "with several at once, what was reported as saved survives a kill" with scenarios {
  set_time_limit(300s)
  check_several_at_once(only: [:crash])
}

test "with several at once, what was reported as saved survives a power cut" with scenarios {
  set_time_limit(300s)
  check_several_at_once(only: [:power_loss], except: [:torn_power_loss])
}

test "with several at once, what was reported as saved survives a power cut that tears writes"
    with scenarios {
  set_time_limit(300s)
  check_several_at_once(only: [:torn_power_loss])
}

test "with several at once, what was reported as saved survives any other fault" with scenarios {
  set_time_limit(300s)
  check_several_at_once(except: [:crash, :power_loss])
}

test "of two surveyors who claim the same ground at once, just one gets it" with scenarios {
  set_time_limit(120s)
  with_office(() => {
    write_file("ann/one.parcel", "owner Di\ncorner p 0 50\ncorner q 9 50\ncorner r 0 59\n")
    write_file("bob/two.parcel", "owner Ed\ncorner s 1 51\ncorner t 2 51\ncorner u 1 52\n")
    results = simulate(
      only: [],
      () => tasks.map(["ann", "bob"], desk => run_command("commit {desk} -m claim")),
    )
    expect results.map(result => result.stdout + result.stderr).sorted()
      == [ground_refusal(["one and two overlap"]), "saved change 2\n"]
  })
}

// Somebody takes the lock file of a slow commit for one that a crash left, and makes a new one.
test "replacing the lock file doesn't let two commits in at once" with scenarios {
  set_time_limit(120s)
  with_office(() => {
    make_competing_edits()
    (fence, sale) = interrupt("commit ann -m fence", 300, 5s, _ => {
      io.remove("office/office.lock")
      write_file("office/office.lock", "")
      run_command("commit cy -m sale")
    }) else return

    expect [fence.stdout, sale.stdout].sorted() == ["saved change 2\n", "saved change 3\n"]
    expect output("verify") == "the parcel files match the history, up to change 3\n"
  })
}

// Holds a folder's lock for some seconds, as a slow command would. Meanwhile it starts `count`
// jobs, half a second apart.
fn while_locked<T: Owned + Copy>(
  folder: Path,
  count: Int,
  job: concurrent fn(Int) -> T,
) -> List<T> {
  tasks
    .map(List.filled_by(count + 1, index => index), index => {
      if index == count {
        _lock = io.lock("{folder}/")
        _ = tasks.sleep(6s)
        return none
      }

      _ = tasks.sleep(500ms * (index + 1))
      some(job(index))
    })
    .filter_map(result => result)
}

test "loops of reports don't keep a commit waiting" with scenarios {
  set_time_limit(120s)
  with_office(() => {
    move_boundary("ann")
    overtaking = while_locked("office", 4, index => {
      if index == 0 {
        expect output("commit ann -m fence") == "saved change 2\n"
        return 0
      }

      [0; 8].count(_ => output("report").contains("total at change 1"))
    })

    expect overtaking.sum() == 0
  })
}

type Caller = commit | checkout | merge | report | verify

// Each command ends by saying which change it made or saw, and that shows when it was let in.
test "commands get the office, or a desk, in the order that they came" (
  callers: [Caller; 6],
  is_one_desk: Bool,
) with scenarios {
  set_time_limit(120s)
  with_office(() => {
    for index, _ in callers {
      text =
        square_text(0).replace("corner c", "corner n{index}-").replace(" 0\n", " {20 + index}\n")
      write_file("desk{index}/lot{index}.parcel", text.replace(" 1\n", " {20 + index}.5\n"))
    }

    // On one desk, there's just one edit to commit, and only that desk's commands wait.
    said = while_locked(if is_one_desk { "desk0" } else { "office" }, callers.size, index => {
      desk = if is_one_desk { "desk0" } else { "desk{index}" }
      output(match callers[index] {
        :commit => "commit {desk} -m add"
        :merge => "merge {desk}"
        :report if not is_one_desk => "report"
        :verify if not is_one_desk => "verify"
        else => "checkout {desk}"
      })
    })

    var latest = 1
    for index, caller in callers {
      if caller == :commit and is_one_desk and latest == 2 {
        expect said[index].starts_with("nothing to commit")
        continue
      }

      if caller == :commit { latest += 1 }
      expect said[index].contains("change {latest}")
    }
  })
}
