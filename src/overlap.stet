// Finds the strips that share area, without comparing every pair.
//
// The map is halved from west to east, again and again. In each band, the strips that go all the
// way across are stacked from south to north, so a binary search finds those that another strip
// meets. The time doesn't depend on how long, thin or winding the parcels are.
import ./outline { Edge, Strip }
import ./parcel { Coordinate }

// A strip of the parcel that has this number. Two pieces that aren't new are never reported.
pub data Piece { parcel: Size, strip: Strip, is_new: Bool }

// The numbers of two parcels, with the lower first.
pub type Pair = (Size, Size)

spec fn is_pair_of(pieces: [Piece], pair: Pair) -> Bool {
  any piece in pieces { piece.parcel == pair.0 } and any piece in pieces { piece.parcel == pair.1 }
}

// Returns the parcels that have pieces which share some area.
pub fn pairs(pieces: [Piece]) -> Set<Pair> {
  claim every pair in result { is_pair_of(pieces, pair) }

  var cuts = pieces.flat_map(piece => [piece.strip.west, piece.strip.east]).sorted()
  cuts.dedup()
  var found = Set<Pair>()
  search(pieces, List.filled_by(pieces.size, i => i), cuts, edit found)
  found
}

data Band { west: Coordinate, east: Coordinate }

// `present` has the pieces that reach in between the first and last of the `cuts`, less those that
// went all the way across a wider band. Two pieces are compared where the first of them does that.
fn search(pieces: [Piece], present: [Int], cuts: [Coordinate], edit found: Set<Pair>) {
  proved require every i in present { 0 <= i < pieces.size }
  claim every pair in found { (old found).has(pair) or is_pair_of(pieces, pair) }
  decreases cuts.size

  if cuts.size < 2 or not present.any(i => pieces[i].is_new) { return }

  band = Band { west: cuts[0], east: cuts[cuts.size - 1] }
  across = present.filter(i => band.is_spanned_by(pieces[i].strip))
  for is_new in [true, false] {
    for stack in band.stacks(across.filter(i => pieces[i].is_new == is_new).map(i => pieces[i])) {
      for i in present {
        if is_new or pieces[i].is_new { band.note_overlaps(pieces[i], stack, edit found) }
      }
    }
  }

  if cuts.size == 2 { return }
  rest = present.filter(i => not band.is_spanned_by(pieces[i].strip))
  half = cuts.size / 2
  search(pieces, rest.filter(i => pieces[i].strip.west < cuts[half]), cuts[..half + 1], edit found)
  search(pieces, rest.filter(i => pieces[i].strip.east > cuts[half]), cuts[half..], edit found)
}

fn Band.is_spanned_by(self, strip: Strip) -> Bool { strip.west <= @west and @east <= strip.east }

// Edges are straight, so it's enough to look at both ends of the band.
fn Band.rises_above(self, edge: Edge, other: Edge) -> Bool {
  edge.is_north_of(other, @west) or edge.is_north_of(other, @east)
}

// Two strips that span the band share area in it just when neither is south of the other.
fn Band.is_south_of(self, strip: Strip, other: Strip) -> Bool {
  not @rises_above(strip.north, other.south)
}

// Deals out pieces that span the band, so that each is south of the next in its stack. Unless some
// of them overlap, there's just one stack.
fn Band.stacks(self, take pieces: List<Piece>) -> List<List<Piece>> {
  claim every stack in result {
    every piece in stack { (old pieces).has(piece) }
  }

  pieces.sort_with((one, other) => @starts_lower(one.strip.south, other.strip.south))
  var stacks = List<List<Piece>>()
  for piece in pieces {
    if stacks.find_where(stack => @is_south_of(stack[stack.size - 1].strip, piece.strip))
        is some(at) {
      stacks[at].push(piece)
    } else {
      stacks.push([piece])
    }
  }

  stacks
}

// Orders edges by their northings at the band's west end, and then at its east end.
fn Band.starts_lower(self, edge: Edge, other: Edge) -> Bool {
  not edge.is_north_of(other, @west) and @rises_above(other, edge)
}

fn Band.note_overlaps(self, piece: Piece, stack: [Piece], edit found: Set<Pair>) {
  claim every pair in found {
    (old found).has(pair) or any other in stack {
      pair == (piece.parcel, other.parcel) or pair == (other.parcel, piece.parcel)
    }
  }

  common = Band { west: max(@west, piece.strip.west), east: min(@east, piece.strip.east) }
  first = stack.partition_point(other => common.is_south_of(other.strip, piece.strip))
  for other in stack[first..] {
    if common.is_south_of(piece.strip, other.strip) { break }
    if other.parcel != piece.parcel {
      found.add((min(piece.parcel, other.parcel), max(piece.parcel, other.parcel)))
    }
  }
}
