// The record of a change, which is both its intent and its entry in the history.
//
// A record holds each parcel as its text. That's quick to read, and a damaged text doesn't stop it.
// Only code that's going to write those parcels needs them parsed, and it uses `decode_edits`.
import codec
import json { Json }
import sha256
import ./change { Edit, Edits }
import ./parcel { Name }

// It has the whole text of each edit, so recovery needs nothing else. `digest` is of the whole
// office once the change is made.
pub data Record { author: Text, message: Text, time: Moment, edits: TextEdits, digest: Text }

Record is Json { is_saved = true }

// An edit as it's written down, with none where there's no such parcel.
pub data TextEdit { before: Text?, after: Text? }

pub type TextEdits = Map<Name, TextEdit>

pub fn encode(record: Record) -> Text { json.pretty(json.encode(record)) + "\n" }

pub fn decode(saved: [u8]) -> Record { json.decode_saved<Record>(saved) }

// Only `decode_edits` uses this. Parsing as it decodes lets it name the line of a damaged text.
data Parsed { author: Text, message: Text, time: Moment, edits: Edits, digest: Text }

Parsed is Json { is_saved = true }

pub fn decode_edits(saved: [u8]) -> Edits { json.decode_saved<Parsed>(saved).edits }

pub fn text_edit(made: Edit) -> TextEdit {
  TextEdit { before: made.before?.text, after: made.after?.text }
}

pub fn text_edits(edits: Edits) -> TextEdits {
  claim every name: Name { result.has(name) == edits.has(name) }
  claim every name, made in edits {
    result.get(name) is some(written)
      and written.before == made.before?.text
      and written.after == made.after?.text
  }

  Map.of_pairs(edits.map((name, made) => (name, text_edit(made))))
}

// Returns the digest of a whole office, which is the same for its parcels as for their texts.
pub fn digest<Version: Shown>(office: Map<Name, Version>) -> Text {
  var hash = sha256.Sha256.new()
  for name in office.keys().sorted() {
    text = "{office[name]}"
    hash.add("{name} {text.size}\n")
    hash.add(text)
  }

  codec.hex(hash.digest())
}
