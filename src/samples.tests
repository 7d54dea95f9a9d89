// Parcels that several modules' tests share. West and east have the line from b to e in common,
// and far touches neither.
//
//     d---e---f
//     | W | E |
//     a---b---c
import ./change { Edit, Edits }
import ./parcel { Name, Parcel, Parcels }

pub const west = "owner Ada\ncorner a 0 0\ncorner b 10 0\ncorner e 10 10\ncorner d 0 10\n"
pub const east = "owner Bo\ncorner b 10 0\ncorner c 20 0\ncorner f 20 10\ncorner e 10 10\n"
pub const far = "owner Cy\ncorner x 50 0\ncorner y 60 0\ncorner z 50 10\n"

// Moves corner e, which west and east share.
pub fn moved(text: Str, east_of_e: Int = 12) -> Text { text.replace("e 10 10", "e {east_of_e} 10") }

pub fn sold(text: Str) -> Text { text.replace("owner ", "owner Heirs of ") }

pub fn parcels_of(texts: [(Name, Text)]) -> Parcels {
  Map.of(texts, ((name, text)) => (name, parcel.parse(text)))
}

pub fn office() -> Parcels { parcels_of([("east", east), ("far", far), ("west", west)]) }

// Each row has a name, and the text before and after, which is empty if there's no such parcel.
pub fn edits_of(rows: [(Name, Text, Text)]) -> Edits {
  Map.of(
    rows,
    ((name, before, after)) => (name, Edit { before: version(before), after: version(after) }),
  )
}

fn version(text: Str) -> Parcel? {
  if text.is_empty() { none } else { parcel.parse(text) }
}

pub fn boundary_move() -> Edits {
  edits_of([("east", east, moved(east)), ("west", west, moved(west))])
}
