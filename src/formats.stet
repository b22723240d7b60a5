// What a file means. The reader in picture_file.stet is proved to agree with this, and shares no
// code with it.
import ./bitmap { Bitmap }

// The lines of each sketch, without their trailing blanks.
pub spec fn sketches_in(input: [u8]) -> [[[u8]]] {
  lines = input.parts('\n').map(line => line.trim_end())
  lines.split_where(line => line.is_empty()).filter(sketch => not sketch.is_empty())
}

pub spec fn is_printable(sketch: [[u8]]) -> Bool {
  sketch.size <= 128 and every line in sketch {
    line.size <= 65_535 and every byte in line { byte == '#' or byte == '.' }
  }
}

// Whether the picture is as large as the sketch, and is lit just where the sketch has a #.
pub spec fn shows_sketch(picture: Bitmap, sketch: [[u8]]) -> Bool {
  picture.height == sketch.size
    and (every line in sketch { line.size <= picture.width })
    and (any line in sketch { line.size == picture.width })
    and every row in 0..picture.height {
      every column in 0..picture.width {
        picture.is_lit(column, row) == (sketch[row].get(column) == '#')
      }
    }
}

pub spec fn shows_sketches(pictures: [Bitmap], sketches: [[[u8]]]) -> Bool {
  pictures.size == sketches.size
    and every i, picture in pictures { shows_sketch(picture, sketches[i]) }
}

const digits = ascii_set("0123456789")
const blanks = ascii_set_where(byte => byte.is_space())

// Where the comment that starts here ends, which is here if there's none.
pub spec fn comment_end(input: [u8], at: Int) -> Int {
  claim at <= result and (result == at or result <= input.size)

  if input.get(at) != '#' { return at }
  at + (input[at..].find_where(byte => byte == '\r' or byte == '\n') else input.size - at)
}

// The next position that isn't a blank or in a comment.
pub spec fn token_start(input: [u8], at: Int) -> Int {
  decreases max(input.size - at, 0)
  claim at <= result and (result == at or result <= input.size)

  end = comment_end(input, at)
  if input.get(end) is some(byte) and byte.is_space() { token_start(input, end + 1) } else { end }
}

pub spec data Number { value: Int, end: Int }

// A number in a header has a blank or a comment before it.
pub spec fn number_after(input: [u8], at: Int) -> Number? {
  start = token_start(input, at)
  if not (0 <= at < start) { return none }
  end = input.skip(start, digits)
  Number { value: try parsed_int(input[start..end]), end }
}

pub spec data Header { is_raw: Bool, width: Int, height: Int, end: Int }

// Returns none unless there's a header here, whose picture fits the curtain.
pub spec fn header_at(input: [u8], at: Int) -> Header? {
  form = try input.get(at + 1)
  if input.get(at) != 'P' or (form != '1' and form != '4') { return none }
  width = try number_after(input, at + 2)
  height = try number_after(input, width.end)
  if not (1 <= width.value <= 65_535 and 1 <= height.value <= 128) { return none }
  Header { is_raw: form == '4', width: width.value, height: height.value, end: height.end }
}

// Where a plain PBM's digits end, after this many of them.
pub spec fn digits_end(input: [u8], start: Int, count: Int) -> Int {
  if count <= 0 { start } else { token_start(input, digits_end(input, start, count - 1)) + 1 }
}

// A plain PBM's pixel, counting along its rows. It's none if there's no 0 or 1 for it.
pub spec fn plain_pixel(input: [u8], start: Int, index: Int) -> Bool? {
  digit = try input.get(token_start(input, digits_end(input, start, index)))
  if digit == '0' or digit == '1' { digit == '1' } else { none }
}

// A raw PBM's rows follow one blank, and are padded to whole bytes. If they begin as more of the
// header would, only the next PBM may follow them.
pub spec fn raw_bits(input: [u8], header: Header) -> [u8]? {
  separator = comment_end(input, header.end)
  end = raw_end(input, header)
  if not (0 <= separator < end <= input.size and input[separator].is_space()) { return none }
  is_unclear =
    token_start(input, separator + 1) > separator + 1 and end < input.size and input[end] != 'P'
  if is_unclear { none } else { input[separator + 1..end] }
}

spec fn raw_end(input: [u8], header: Header) -> Int {
  comment_end(input, header.end) + 1 + (header.width + 7) / 8 * header.height
}

pub spec fn has_pixels(input: [u8], header: Header) -> Bool {
  if header.is_raw { return raw_bits(input, header) is not none }
  every index in 0..header.width * header.height {
    plain_pixel(input, header.end, index) is not none
  }
}

spec fn is_black(input: [u8], header: Header, column: Int, row: Int) -> Bool {
  if not header.is_raw {
    return plain_pixel(input, header.end, row * header.width + column) == true
  }

  raw_bits(input, header) is some(bits)
    and bitmap.has_bit(bits, (header.width + 7) / 8, column, row)
}

// Whether the picture is as large as the header says, and is lit just where the PBM is black.
pub spec fn shows_pixels(picture: Bitmap, input: [u8], header: Header) -> Bool {
  picture.width == header.width
    and picture.height == header.height
    and every row in 0..picture.height {
      every column in 0..picture.width {
        picture.is_lit(column, row) == is_black(input, header, column, row)
      }
    }
}

// Whether a comment starts here that has nothing but # and ., apart from trailing blanks.
pub spec fn is_sketch_comment(input: [u8], at: Int) -> Bool {
  input.get(at) == '#'
    and every byte in input[at..comment_end(input, at)].trim_end() { byte == '#' or byte == '.' }
}

// Where the blanks and comments after a plain PBM end. One that could be a sketch isn't among them.
pub spec fn trailer_end(input: [u8], at: Int) -> Int {
  decreases max(input.size - at, 0)
  claim at <= result and (result == at or result <= input.size)

  if is_sketch_comment(input, at) { return at }
  end = comment_end(input, at)
  if input.get(end) is some(byte) and byte.is_space() { trailer_end(input, end + 1) } else { end }
}

// Whether these bytes are a whole line, which would be a row in a sketch.
spec fn is_sketch_row(input: [u8], start: Int, end: Int) -> Bool {
  0 < start < end <= input.size
    and input[start - 1] == '\n'
    and (end == input.size or input[end] == '\n')
    and not input[start..end].trim_end().is_empty()
    and every byte in input[start..end].trim_end() { byte == '#' or byte == '.' }
}

// So no row of a sketch is passed over.
pub proof fn trailer_has_no_sketch(input: [u8], at: Int, start: Int, end: Int) {
  require 0 <= at <= start, is_sketch_row(input, start, end)
  decreases start - at
  claim trailer_end(input, at) <= start

  if comment_end(input, at) < start {
    trailer_has_no_sketch(input, comment_end(input, at) + 1, start, end)
  }
}

// Where the next PBM starts, or else the file ends.
pub spec fn pixels_end(input: [u8], header: Header) -> Int {
  if not header.is_raw {
    return trailer_end(input, digits_end(input, header.end, header.width * header.height))
  }

  end = raw_end(input, header)
  if 0 <= end <= input.size { input.skip(end, blanks) } else { end }
}

// Whether a raw PBM could be read in a second way, by taking more blanks or comments for its
// header, and the blanks after it for its last pixels.
pub spec fn could_be_shifted(input: [u8], header: Header) -> Bool {
  first = comment_end(input, header.end) + 1
  any later in first + 1..=token_start(input, header.end) {
    later + (header.width + 7) / 8 * header.height <= pixels_end(input, header)
  }
}

// Where a file's PBM starts, counting from 0.
pub spec fn pbm_start(input: [u8], index: Int) -> Int {
  if index <= 0 { return 0 }
  previous = pbm_start(input, index - 1)
  if header_at(input, previous) is some(header) { pixels_end(input, header) } else { previous }
}

pub spec fn is_pbm_at(input: [u8], at: Int) -> Bool {
  opaque
  header_at(input, at) is some(header) and has_pixels(input, header)
}

pub spec fn shows_pbm_at(picture: Bitmap, input: [u8], at: Int) -> Bool {
  opaque
  header_at(input, at) is some(header)
    and has_pixels(input, header)
    and shows_pixels(picture, input, header)
}

// Whether the pictures are the file's first PBMs.
pub spec fn shows_pbms(pictures: [Bitmap], input: [u8]) -> Bool {
  every i, picture in pictures { shows_pbm_at(picture, input, pbm_start(input, i)) }
}

// Whether there's more in the file after this many PBMs, and it isn't one that the curtain can
// print.
pub spec fn is_bad_after(input: [u8], count: Int) -> Bool {
  pbm_start(input, count) < input.size and not is_pbm_at(input, pbm_start(input, count))
}
