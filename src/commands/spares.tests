// Parcels for generated tests to add, reword and retire.
import server/scenarios { CommandResult, read_file, write_file }
import ../samples { sold }
import ./helpers { failure, output }

// Three parcels that lie apart, and the texts that each can have.
pub type Spare = p | q | r
pub type Wording = absent | plain | respelled | sold
pub type Wordings = [Wording; 3]

// Chooses among some changes or edits, by its remainder.
pub type Pick = Int where 0 <= it <= 11

pub fn spare_text(spare: Spare, wording: Wording) -> Text? {
  (name, row) = (spare.name, 10 * Int(spare))
  text = "owner Di\ncorner {name}1 0 {row}\ncorner {name}2 5 {row}\ncorner {name}3 0 {row + 5}\n"
  match wording {
    :absent => none
    :plain => text
    :respelled => "# Déjà vu\t\r\n\r\n{text.replace(" 5 ", "  5.0\t").replace("\n", "\r\n").trim()}"
    :sold => sold(text)
  }
}

pub fn spares_in(folder: Str) -> Map<Spare, Text> {
  Map.of_pairs(
    Spare.all.filter_map(spare => (spare, try read_file("{folder}/{spare.name}.parcel")))
  )
}

pub fn write_wordings(desk: Str, current: Wordings, wanted: Wordings) {
  for index, spare in Spare.all {
    if wanted[index] != current[index] {
      write_file("{desk}/{spare.name}.parcel", spare_text(spare, wanted[index]) else "retired")
    }
  }
}

pub fn commit_wordings(current: Wordings, wanted: Wordings) {
  _ = output("checkout ann --all")
  write_wordings("ann", current, wanted)
  _ = output("commit ann -m work")
}

// Commits each of these in turn, and returns the office as it was after every change from 0 on.
pub fn commit_states(wanted: [Wordings]) -> List<Wordings> {
  _ = output("init")
  var states: List<Wordings> = [[Wording.absent; 3]]
  for state in wanted {
    current = states[states.size - 1]
    commit_wordings(current, state)
    if state != current { states.push(state) }
  }

  states
}

// A plain model of undoing, which keeps the whole office as it was after each change. Its parcels
// lie apart, so only later work can stop an undo.
//
// Returns what the command should do, and the office that it should leave.
pub fn model_undo(states: [Wordings], number: Int) -> (CommandResult, Wordings) {
  current = states[states.size - 1]
  var after = copy current, later = List<Text>()
  for index, spare in Spare.all {
    (earlier, made) = (states[number - 1][index], states[number][index])
    if earlier == made { continue }
    if current[index] != earlier and current[index] != made { later.push(spare.name) }
    after[index] = earlier
  }

  if not later.is_empty() {
    refusal = "refused: changed in the office since change {number}: {later.join(", ")}"
    return (failure(1, refusal), current)
  }

  stdout = if after == current { "nothing to undo\n" } else { "saved change {states.size}\n" }
  (CommandResult { exit_code: 0, stdout }, after)
}
