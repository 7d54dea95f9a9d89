// Writes a combined parcel with the two sides' own lines, so that it keeps their spelling and their
// comments.
import ./parcel { Name, Parcel }
import ./parts { Combined }

const byte_order_mark = "\u{feff}"

// A line that gives a value, or the end of the file.
type Place = owner | corner(Name) | end

// A comment or a blank line.
data Remark { above: Place, line: Text }

// These are in the file's order, and each has its ending.
type Lines = Map<Place, Text>

data Layout { mark: Text, lines: Lines = Map(), remarks: List<Remark> = [] }

fn layout_of(version: Parcel) -> Layout {
  mark = if version.text.starts_with(byte_order_mark) { byte_order_mark } else { "" }
  var layout = Layout { mark }, waiting = List<Text>()
  pieces = version.text[mark.size..].split('\n').list()
  for index, piece in pieces {
    line: Text = if index + 1 < pieces.size { "{piece}\n" } else { piece }
    place: Place = match piece.words().list() {
      ["owner", ..] => :owner
      ["corner", word, ..] => :corner(Name.of(word) else panic("the parcel was parsed"))
      else => {
        if not line.is_empty() { waiting.push(line) }
        continue
      }
    }

    layout.remarks.append(waiting.map(remark => Remark { above: place, line: remark }))
    waiting.clear()
    layout.lines[place] = line
  }

  layout.remarks.append(waiting.map(remark => Remark { above: :end, line: remark }))
  layout
}

// Matters of layout never clash. If both sides changed one, it follows the office.
fn follow<T: Equal + Copy>(base: T, desk: T, office: T) -> T {
  if office == base { desk } else { office }
}

pub fn write(combined: Combined, base: Parcel, desk: Parcel, office: Parcel) -> Parcel {
  claim result.owner == combined.owner and result.corners == combined.corners

  (was, ours, theirs) = (layout_of(base), layout_of(desk), layout_of(office))

  // Each place comes with whether the desk, and the office, has the value that it's to give.
  (on_desk, in_office) = (Set.of(desk.corners), Set.of(office.corners))
  var places = combined.corners.map(
    corner => (Place.corner(corner.name), on_desk.has(corner), in_office.has(corner))
  )
  indexes = Map.of_pairs(List.filled_by(places.size, index => (places[index].0, index)))
  places.insert(
    follow(was.owner_index(indexes), ours.owner_index(indexes), theirs.owner_index(indexes)),
    (:owner, desk.owner == combined.owner, office.owner == combined.owner),
  )

  var lines: Lines = Map()
  for (place, is_ours, is_theirs) in places {
    is_desk_line = is_ours and (not is_theirs or was.lines.get(place) == theirs.lines[place])
    lines[place] = if is_desk_line { ours.lines[place] } else { theirs.lines[place] }
  }

  remarks = merge_remarks(was, ours, theirs, lines)
  text = follow(was.mark, ours.mark, theirs.mark) + join_lines(lines, remarks)
  merged = Parcel.read(text) else panic("parts that don't clash make a parcel")
  if merged.owner != combined.owner or merged.corners != combined.corners {
    panic("each line was taken from a side that has its value")
  }

  is_as_office = merged.owner == office.owner
    and merged.corners == office.corners
    and layout_of(merged).comments() == theirs.comments()
  if is_as_office { office } else { merged }
}

// Returns how many of the result's corners this layout would put above the owner's line.
fn Layout.owner_index(self, indexes: Map<Place, Int>) -> Int {
  places = @lines.keys()
  at = places.find(:owner) else panic("a parcel has an owner")
  if at == 0 { return 0 }
  places[at..].filter_map(place => indexes.get(place)).first() else indexes.size
}

fn Layout.comments(self) -> Map<Place, List<Text>> {
  var found = Map<Place, List<Text>>()
  for remark in @remarks {
    if not remark.line.is_blank() {
      found.get_or_insert(remark.above, []).push(remark.line.trim())
    }
  }

  found
}

// Returns, for each of this layout's places, the first from there on that `others` has too.
fn Layout.next_shared(self, others: Lines) -> Map<Place, Place> {
  var next = Place.end, found = Map.of_pairs([(Place.end, Place.end)])
  for place in reverse @lines.keys() {
    if others.has(place) { next = place }
    found[place] = next
  }

  found
}

// Returns, for each of a side's remarks, the index of the base's that it is, or none if it's new. A
// remark is still the same one if a line was added or dropped just below it.
fn find_origins(base: Layout, side: Layout) -> List<Int?> {
  var origins: List<Int?> = side.remarks.map(_ => none)
  pair_up(base, side, edit origins, place => place, place => place)
  (in_base, in_side) = (base.next_shared(side.lines), side.next_shared(base.lines))
  pair_up(base, side, edit origins, place => in_base[place], place => in_side[place])
  origins
}

// Of the remarks that aren't yet paired, pairs those with the same words and the same place.
fn pair_up(
  base: Layout,
  side: Layout,
  edit origins: List<Int?>,
  base_place: fn(Place) -> Place,
  side_place: fn(Place) -> Place,
) {
  paired = Set.of(origins.filter_map(origin => origin))
  var free = Map<(Place, Text), List<Int>>()
  for index, remark in reverse base.remarks {
    if paired.has(index) { continue }
    free.get_or_insert((base_place(remark.above), remark.line.trim()), []).push(index)
  }

  for index, remark in side.remarks {
    if origins[index] is not none { continue }
    origins[index] = free.get_or_insert((side_place(remark.above), remark.line.trim()), []).pop()
  }
}

// One side's remarks, with their origins, and the place in the result for each of its own places.
data Traced { remarks: List<Remark>, origins: List<Int?>, homes: Map<Place, Place> }

fn Traced.new(base: Layout, side: Layout, lines: Lines) -> Traced {
  Traced {
    remarks: side.remarks,
    origins: find_origins(base, side),
    homes: side.next_shared(lines),
  }
}

fn Traced.by_origin(self) -> Map<Int, Remark> {
  var found = Map<Int, Remark>()
  for index, remark in @remarks {
    if @origins[index] is some(origin) { found[origin] = remark }
  }

  found
}

// What one side has above a line of the result: all of its remarks, the new ones among them, and
// the origins of the others.
data Block { lines: List<Text> = [], added: List<Text> = [], origins: List<Int> = [] }

// `kept` has the base's remarks that neither side removed, as the result is to have them.
fn Traced.blocks(self, kept: Map<Int, Remark>) -> Map<Place, Block> {
  var blocks = Map<Place, Block>()
  for index, remark in @remarks {
    if @origins[index] is some(origin) {
      merged = kept.get(origin) else continue
      edit block = blocks.get_or_insert(merged.above, Block {})
      block.lines.push(merged.line)
      block.origins.push(origin)
    } else {
      edit block = blocks.get_or_insert(@homes[remark.above], Block {})
      block.lines.push(remark.line)
      block.added.push(remark.line)
    }
  }

  blocks
}

type Remarks = Map<Place, List<Text>>

// Returns what goes above each of `lines`, and at the end.
fn merge_remarks(base: Layout, desk: Layout, office: Layout, lines: Lines) -> Remarks {
  (ours, theirs) = (Traced(base, desk, lines), Traced(base, office, lines))
  kept_by_office = theirs.by_origin()
  var kept = Map<Int, Remark>()
  for origin, on_desk in ours.by_origin() {
    in_office = kept_by_office.get(origin) else continue
    was = base.remarks[origin]
    above = if in_office.above == was.above {
      ours.homes[on_desk.above]
    } else {
      theirs.homes[in_office.above]
    }

    kept[origin] = Remark { above, line: follow(was.line, on_desk.line, in_office.line) }
  }

  var merged: Remarks = Map()
  desk_blocks = ours.blocks(kept)
  for place, block in desk_blocks { merged[place] = block.lines }
  for place, block in theirs.blocks(kept) {
    // The desk's order stands unless the office added to these remarks, or reordered them.
    if block.added.is_empty() and block.origins.is_sorted() { continue }
    merged[place] = block.lines + without(desk_blocks.get(place)?.added else [], block.added)
  }

  merged
}

// Each of `others` cancels just one line that has its words.
fn without(lines: [Text], others: [Text]) -> List<Text> {
  var counts = Map<Text, Int>(), left = List<Text>()
  for line in others { counts.increment(line.trim()) }
  for line in lines {
    edit count = counts.get_or_insert(line.trim(), 0)
    if count > 0 { count -= 1 } else { left.push(line) }
  }

  left
}

fn join_lines(lines: Lines, remarks: Remarks) -> Text {
  var all = List<Text>()
  for place, line in lines {
    all.extend(remarks.get(place) else [])
    all.push(line)
  }

  all.extend(remarks.get(:end) else [])

  // A side's last line may have no ending, and needs one if it's no longer last.
  ending = if all.any(line => line.ends_with("\r\n")) { "\r\n" } else { "\n" }
  for edit line in all[..all.size - 1] {
    if not line.ends_with("\n") { line.add(ending) }
  }

  all.join("")
}
