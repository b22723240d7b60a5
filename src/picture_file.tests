import random

// Writes each picture as its rows, with a slash between them.
fn rows_of(input: [u8]) -> List<Text> {
  parse(input).map(picture => {
    var text = ""
    for row in 0..picture.height {
      if row > 0 { text.push('/') }
      for column in 0..picture.width {
        text.push(if picture.is_lit(column, row) { '#' } else { '.' })
      }
    }

    text
  })
}

test "a sketch's short lines are filled out, and empty lines separate pictures" {
  expect rows_of("#.#\n.#\n") == ["#.#/.#."]
  expect rows_of("\n#\r\n.\r\n\r\n \n..#") == ["#/.", "..#"]
}

test "a sketch may fill the curtain, but no more" {
  expect parse("#\n".repeat(128))[0].height == 128
  expect parse("#".repeat(65_535))[0].width == 65_535
  expect parse("#\n".repeat(129)) fails BadPicture { number: 1, problem: :too_tall }
  expect parse("#\n\n" + "#".repeat(65_536)) fails BadPicture { number: 2, problem: :too_wide }
}

test "a sketch that's empty or has a stray character is refused" {
  expect parse(each("", "\n\n")) fails BadPicture { number: 1, problem: :no_pixels }
  expect parse("#\n\n#\n# #") fails BadPicture { number: 2, problem: :bad_character(4) }
}

test "a plain PBM may have comments, and needs no spaces between pixels" {
  expect rows_of("P1\n# by hand\n3 2\n1 0 1\n0 1 0\n") == ["#.#/.#."]
  expect rows_of("P1 2#wide\r1 01\nP1 1 1 1") == [".#", "#"]
}

test "a raw PBM's rows are padded to bytes, and its pixels may look like blanks or comments" {
  expect rows_of(concat(["P4\n9 2\n", [0x80, 0xff, 0x01, 0x7f]])) == ["#.......#/.......#."]
  expect rows_of("P4 8 2\n\n#P4 8 1# note\n ") == ["....#.#./..#...##", "..#....."]
}

test "a bad PBM is refused with the reason" {
  (input, problem) = each(
    ("P2 1 1 1", Problem.bad_header),
    ("P11 1 1", :bad_header),
    ("P1 -1 1 1", :bad_header),
    ("P4 8 1xx", :bad_header),
    ("P1 0 1", :no_pixels),
    ("P1 65536 1", :too_wide),
    ("P1 99999999999999999999 1", :too_wide),
    ("P4 1 129 ", :too_tall),
    ("P1 2 1 1 2", :bad_pixel),
    ("P1 2 1 1", :truncated),
    ("P4 8 2 x", :truncated),
  )

  expect parse(input) fails BadPicture { number: 1, problem: found } and found == problem
}

test "more pixels than the header promised are refused" {
  expect parse("P1 1 1 1 0") fails BadPicture { number: 2, problem: :bad_header }
}

test "a raw PBM's extra pixels are refused, even if they look like a comment" {
  expect parse(each("P4 8 1 a#bcd", "P4 8 1 a #")) fails BadPicture {
    number: 2,
    problem: :bad_header,
  }

  expect rows_of("P4 8 1 a\nP4 1 1 a\r\n") == [".##....#", "."]
  expect rows_of("P1 1 1 1 # the end") == ["#"]
}

test "a raw PBM isn't shifted by a header that ends with CR LF" {
  last_pixels = each("a", "#", " ", "\n")
  expect parse("P4\r\n8 1\r\n{last_pixels}") fails BadPicture { number: 1, problem: :spare_bytes }

  // With no byte to spare, the line feed is the first of the pixels.
  expect rows_of("P4 8 1\r\nP4 8 1\r\n") == ["....#.#.", "....#.#."]
}

// The last row of this diagonal is the same byte as a space.
test "a raw PBM isn't shifted by any other header that runs past its one blank" {
  header = each("P4\n8 3 \n", "P4\n8 3\n\n", "P4 8 3  ", "P4 8 3# by hand\n\n")
  expect parse(concat([header, [0x80, 0x40, 0x20]])) fails BadPicture {
    number: 1,
    problem: :spare_bytes,
  }
}

// Returns up to `most` of the pieces, joined.
fn some_of(edit rng: random.Rng, pieces: [Str], most: Int) -> Text {
  var text = ""
  for _ in 0..rng.between(0, most) { text.add(pieces[rng.below(pieces.size)]) }
  text
}

test "a raw PBM is read as it was meant, or refused, whatever surrounds its pixels" (seed: u64) {
  var rng = random.new(seed)
  spacing = [" ", "\t", "\r", "\n", "#\n", "# c\n"]
  ending = some_of(edit rng, spacing, 2) + spacing[rng.below(spacing.size)]
  pixels = some_of(edit rng, [" ", "\t", "\r", "\n", "#", "P", "a"], 5) + each("\n", " ", "a")
  padding = some_of(edit rng, [" ", "\r", "\n"], 2)
  copies = each(1, 2)
  pictures = parse("P4 8 {pixels.size}{ending}{pixels}{padding}".repeat(copies)) catch _ {
    // A file with no byte to spare is never in doubt.
    expect not (spacing.has(ending) and padding.is_empty())
    return
  }

  expect pictures == List.filled(copies, Bitmap.of_bits(8, pixels.size, pixels))
}

// Whole PBMs, the plain ones with comments that could be a sketch's rows before their last pixel.
const pbms: List<Text> = ["P1 1 1 1", "P1#\n2 1\n##\n0 #.\n1", "P1 1 1 0 # by hand\n", "P4 8 1 a"]

test "a sketch after any PBMs is refused, whatever comes before and after it" (seed: u64) {
  var rng = random.new(seed)
  count = rng.between(1, 3)
  var before = ""
  for _ in 0..count {
    pbm = pbms[rng.below(pbms.size)]
    comments: [Str] = if pbm.starts_with("P1") { ["# c\n", "#. #\r", "##!\r\n"] } else { [" "] }
    before.add(pbm + some_of(edit rng, [" ", "\n", "\r\n"], 2) + some_of(edit rng, comments, 2))
  }

  var sketch = ""
  for row in 0..rng.between(1, 3) {
    if row > 0 { sketch.push('\n') }
    sketch.add(if rng.chance(0.8) { "#" } else { "." })
    sketch.add(some_of(edit rng, ["#", "."], 3) + some_of(edit rng, [" ", "\t", "\r", "\u{c}"], 2))
  }

  after = each("", "\n", "\n# c\n", "\nP1 1 1 1")
  expect parse(before).size == count and parse(sketch).size == 1
  expect parse(before + sketch + after) fails BadPicture { number, problem: :bad_header }
    and number == count + 1
}

test "damaged input is read or refused, and never panics" (position: u8, new_byte: u8?) {
  var input = copy each("P1\n#c\n3 2\n101\n010\nP4 9 2\nabcd\n", "#.#\n.#\n\n##\n").bytes
  index = Int(position) % input.size
  if new_byte is some(byte) { input[index] = byte } else { input.truncate(index) }
  pictures = parse(input) catch _ { return }
  expect not pictures.is_empty()
}
