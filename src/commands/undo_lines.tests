// When an undo may leave a shared line with one side.
import random
import server/scenarios { read_file, run_command, write_file }
import ../main { on_machine }
import ../samples { far, sold }
import ./helpers { failure, north, output, square_text, undated, with_office }
import ./spares { Pick, Spare }

test "an undo can't take a side from a line that had none before its change" with scenarios {
  with_office(() => {
    write_file("ann/north.parcel", north)
    write_file("ann/far.parcel", sold(far))
    _ = output("commit ann -m both")
    write_file("ann/later.parcel", "owner Ed\ncorner d 0 10\ncorner g 5 20\ncorner h 0 20\n")
    _ = output("commit ann -m later")
    expect run_command("undo 2 -m wrong") == failure(1, """
      refused: neighbors disagree about a shared line:
        later has the line from d to g, but north no longer does
      """)

    // Once north is retired by itself, the undo leaves it out.
    write_file("ann/north.parcel", "retired")
    _ = output("commit ann -m gone")
    expect output("undo 2 -m wrong") == "saved change 5\n"
    expect undated("log").starts_with("change 5 by sam\n  wrong\n  edits far\nchange 4 ")

    expect output("undo 4 -m back") == "saved change 6\n"
    expect output("undo 6 -m gone") == "saved change 7\n"
  })
}

test "the latest change can be undone, though it gave a line its second side" with scenarios {
  with_office(() => {
    if each(true, false) {
      write_file("ann/north.parcel", north)
      write_file("ann/far.parcel", sold(far))
    } else {
      write_file("ann/far.parcel", "owner Cy\ncorner c 20 0\ncorner y 60 0\ncorner f 20 10\n")
    }

    _ = output("commit ann -m along")
    expect output("undo 2 -m wrong") == "saved change 3\n"
    expect output("report") == output("report --at 1").replace("change 1", "change 3")
  })
}

// A plain model of shared lines. Each spare is absent, or is one of four squares in a row, and so
// has the upright lines `square` and `square + 1`.
type Square = Int where 0 <= it <= 3
type Row = [Square?; 3]
type RowStep = place(Row) | undo(Pick)

// The steps are drawn from a seed, since generated ones seldom fill the row.
fn draw_row_steps(seed: u64) -> List<RowStep> {
  var rng = random.new(seed), steps: List<RowStep> = [:place([1, none, 3])]
  for _ in 0..16 {
    row: Row = [Square.of(rng.below(6)), Square.of(rng.below(6)), Square.of(rng.below(6))]
    steps.push(if rng.below(3) == 0 { :undo(rng.below(3)) } else { :place(row) })
  }

  steps
}

fn sides_in(row: Row, line: Int) -> Int {
  row.count(square => square is some(at) and at <= line <= at + 1)
}

// `earlier` is the row just before the change that's being undone, or none for a commit.
fn is_allowed(current: Row, after: Row, earlier: Row?) -> Bool {
  squares = after.filter_map(square => square)
  only_retires = [0, 1, 2].all(index => after[index] is none or after[index] == current[index])
  loses_a_side = [1, 2, 3].any(line => {
    was_alone = earlier is some(row) and sides_in(row, line) == 1
    sides_in(current, line) == 2 and sides_in(after, line) == 1 and not was_alone
  })

  Set.of(squares).size == squares.size and (only_retires or not loses_a_side)
}

fn commit_row(desk: Str, current: Row, after: Row) -> Int {
  _ = output("checkout {desk} --all")
  for index, spare in Spare.all {
    if after[index] != current[index] {
      text = after[index].map(square => square_text(square)) else "retired"
      write_file("{desk}/{spare.name}.parcel", text)
    }
  }

  run_command("commit {desk} -m work").exit_code
}

test "only an undo may take a side from a line, and only if it had one before the change" (
  seed: u64,
) with scenarios {
  set_time_limit(120s)
  on_machine(() => {
    _ = output("init")
    var states: List<Row> = [[none; 3]]
    for count, step in draw_row_steps(seed) {
      current = states[states.size - 1]
      var after = copy current, goes_through = true
      match step {
        :place(row) => after = row
        :undo(back) => {
          number = max(states.size - 1 - back, 1)
          (earlier, made) = (states[number - 1], states[number])
          for index in 0..3 {
            if earlier[index] == made[index] or current[index] == earlier[index] { continue }
            if current[index] != made[index] { goes_through = false }
            after[index] = earlier[index]
          }

          goes_through = goes_through and is_allowed(current, after, earlier)
          if number == states.size - 1 { expect goes_through }  // The latest can always be undone.
          expect run_command("undo {number} -m wrong").exit_code == if goes_through { 0 } else { 1 }
        }
      }

      if step is not :undo(_) {
        goes_through = is_allowed(current, after, none)
        expect commit_row("desk{count}", current, after) == if goes_through { 0 } else { 1 }
      }

      if goes_through and after != current { states.push(after) }
      for index, spare in Spare.all {
        expect read_file("office/parcels/{spare.name}.parcel")
          == states[states.size - 1][index].map(square => square_text(square))
      }
    }
  })
}
