import random

// Reads a sketch that has a word for each line: a comment, `_` for a blank line, an owner with a
// capital, or a corner's letter.
fn text_of(sketch: Str) -> Text {
  lines = sketch.words().map(word => match word[0] {
    '#' => "{word}\n"
    '_' => "\n"
    'A'..='Z' => "owner {word}\n"
    else => "corner {word} {Int(word[0])} 0\n"
  })

  lines.join("")
}

fn merged(base: Str, desk: Str, office: Str) -> Text {
  (was, ours, theirs) = (parcel.parse(base), parcel.parse(desk), parcel.parse(office))
  write(parts.combine(was, ours, theirs, none), was, ours, theirs).text
}

fn sketch_of(text: Str) -> Text {
  text.lines().map(line => "{line.words().get(1) else line.words().first() else "_"}").join(" ")
}

fn merged_sketch(base: Str, desk: Str, office: Str) -> Text {
  sketch_of(merged(text_of(base), text_of(desk), text_of(office)))
}

test "comments that either side removed go, and those that either added stay" {
  expect merged_sketch("#1 #2 #3 A a b c", "#2 #3 A a b c", "#1 #2 B a b c") == "#2 B a b c"
  expect merged_sketch("#1 A a b c", "#d A a b c #x", "#o A a #y b c #z")
    == "#o #d A a #y b c #z #x"
  expect merged_sketch("#1 A a b c", "#d #1 A a b c", "#1 B a b c") == "#d #1 B a b c"
  expect merged_sketch("#1 A a b c", "#d #1 A a b c", "#1 #o A a b c") == "#1 #o #d A a b c"
  expect merged_sketch("#1 #2 A a b c", "#1 #2 B a b c", "#2 #1 A a b c") == "#2 #1 B a b c"
}

test "comments with the same words are told apart by their places" {
  expect merged_sketch("A a b c", "A #d #x a b c", "A #x #o a b c") == "A #x #o #d a b c"
  expect merged_sketch("A a b c", "A #x a b c", "A a #x b c") == "A #x a #x b c"
  expect merged_sketch("A a b c", "#x #d #x A a b c", "#x A a b c") == "#x #d #x A a b c"
  expect merged_sketch("A #x a #x b #x c", "A a #x b #x c", "A #x a #x b c") == "A a #x b c"
  expect merged_sketch("A a #x b #x c d", "A a #x c d", "A a b #x c d") == "A a #x c d"
}

test "a comment stays above its line, or else the next that remains" {
  expect merged_sketch("A a b c", "A a m b c", "A a #o b c") == "A a m #o b c"
  expect merged_sketch("A a #1 b c", "A #1 b c a", "A #o a #1 b c") == "A #1 b c #o a"
  expect merged_sketch("A a b c d", "A a c d", "A a #o b c d") == "A a #o c d"
  expect merged_sketch("A a b c d", "A a b c #d d", "A a b c") == "A a b c #d"
  expect merged_sketch("A a #1 b c d", "A a #1 c d", "B a #1 b c d") == "B a #1 c d"
}

test "a comment is still the same one when the line below it changes" {
  expect merged_sketch("A a #1 b c d", "A a #1 c d", "A a b c d") == "A a c d"
  expect merged_sketch("A a #1 b c", "A a b c", "A a #1 m b c") == "A a m b c"
}

test "blank lines and the owner's line stay where a side put them" {
  expect merged_sketch("A _ a b c", "A _ a m _ b c", "B _ a b c _") == "B _ a m _ b c _"
  expect merged_sketch("A a b c", "a m b c A", "#o B a b c") == "a m b c #o B"
  expect merged_sketch("a A b c d", "a B b c d", "a A c d") == "a B c d"
}

test "lines keep their spelling and their endings" {
  base = "owner Ada\r\ncorner a 0 0\r\ncorner b 9 0\r\ncorner c 9 9"
  desk = "\u{feff}owner Ada\r\n corner a 0.0 0\r\ncorner b 8.50  0\r\ncorner c 9 9\r\ncorner d 0 9"
  office = "owner  Cy \r\ncorner a 0 0\r\ncorner b 9.000 0.000\r\ncorner\tc 9 8"
  expect merged(base, desk, office)
    == "\u{feff}owner  Cy \r\n corner a 0.0 0\r\ncorner b 8.50  0\r\ncorner\tc 9 8\r\ncorner d 0 9"
}

test "a result with just the office's owner, corners and comments gets its exact text" {
  office = text_of("#x #o B a m b c")
  desk = text_of("#x B _ a b c").replace(" 0\n", " 0.0\r\n")
  expect merged(text_of("A a b c"), desk, office) == office
}

const commented = "#1 #2 A _ a #3 b c #4 #5 d e f #6"

// Adds and removes comments and corners. Each new word is the side's own.
fn edited(edit rng: random.Rng, new_words: Str) -> List<Text> {
  var words = commented.words().map(word => "{word}")
  for word in new_words.words() {
    if rng.below(2) == 0 { words.insert(rng.below(words.size + 1), word) }
    at = rng.below(words.size)
    if rng.below(2) == 0 and words[at] != "A" { _ = words.remove(at) }
  }

  words
}

fn line_below(words: [Text], comment: Text) -> Text {
  at = words.find(comment) else return "nowhere"
  words[at..].first_where(word => word[0] is not '#' | '_') else "the end"
}

test "random edits keep just the right comments, each once and above its line" (seed: u64) {
  var rng = random.new(seed)
  base = commented.words().map(word => "{word}")
  for _ in 0..20 {
    (desk, office) = (edited(edit rng, "m #d1 #d2"), edited(edit rng, "n #o1 #o2"))
    (ours, theirs) = (desk.join(" "), office.join(" "))

    // If one side only sells, the result is the other's text with that sale.
    sale = commented.replace("A", "B")
    expect merged_sketch(commented, ours, sale).replace("_ ", "")
      == ours.replace("A", "B").replace("_ ", "")
    expect merged_sketch(commented, sale, theirs) == theirs.replace("A", "B")

    sketch = merged_sketch(commented, ours, theirs) catch parts.Clashes(_) { continue }
    words = sketch.words().map(word => "{word}")
    for comment in (base + desk + office).filter(word => word.starts_with("#")) {
      stays = not base.has(comment) or (desk.has(comment) and office.has(comment))
      expect words.count(word => word == comment) == if stays { 1 } else { 0 }
      is_office_place = line_below(office, comment) != line_below(base, comment)
      line = line_below(if is_office_place { office } else { desk }, comment)
      if stays and (words.has(line) or line == "the end") {
        expect line_below(words, comment) == line
      }
    }
  }
}
