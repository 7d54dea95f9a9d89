// Shows changes to a person. Whatever others wrote is made safe for a terminal.
import diff
import printf
import time
import ./change { Number }
import ./parcel { Corner }
import ./parts { Dropped }
import ./records { Record, TextEdit, TextEdits }

pub fn printable(line: Str) -> Text { printf.replace_control_chars(line.replace("\t", " ")) }

pub fn corner_line(corner: Corner) -> Text {
  "corner {corner.name} {corner.at.east} {corner.at.north}"
}

pub fn merged(name: Str, dropped: Dropped) -> Text {
  var text = "merged {name}"
  if dropped.owner is some(owner) { text.add("\n  dropped owner {printable(owner)}") }
  for corner in dropped.corners { text.add("\n  dropped {corner_line(corner)}") }
  text
}

fn verb(made: TextEdit) -> Str {
  if made.after is none { "retires" } else if made.before is none { "adds" } else { "edits" }
}

pub fn heading(number: Number, record: Record) -> Text {
  when = time.format(Moment.from_seconds(record.time.seconds())).replace(".000Z", "Z")
  lines = record.message.lines().map(line => "  {printable(line)}\n")
  "change {number} by {printable(record.author)} at {when}\n{lines.join("")}"
}

pub fn summary(edits: TextEdits) -> Text {
  edits.keys().sorted().map(name => "  {verb(edits[name])} {name}\n").join("")
}

pub fn differences(edits: TextEdits) -> Text {
  var out = ""
  for name in edits.keys().sorted() {
    made = edits[name]
    out.add("{verb(made)} {name}\n")
    hunks = diff.unified(made.before else "", made.after else "", 2).utf8_lossy()
    for line in hunks.lines() { out.add("{printable(line)}\n") }
  }

  out
}
