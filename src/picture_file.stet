// Reads the pictures in a file, which holds sketches or PBM images.
//
// A sketch is text, with # for a drop and . for a gap. Short lines are filled out with gaps, and an
// empty line separates two pictures. PBM is Netpbm's bitmap format, in its plain form (P1) or its
// raw one (P4). Black pixels are drops, and images may follow one another.
import ./bitmap { Bitmap, Height, Width }
import ./formats
import ./rig

pub type Problem =
  | no_pixels
  | too_wide
  | too_tall
  | bad_character(Int)
  | bad_header
  | spare_bytes
  | bad_pixel
  | truncated

// Pictures and lines are counted from 1.
pub data BadPicture { number: Int, problem: Problem }

pub BadPicture is Shown {
  fn text(self) -> Text {
    reason = match @problem {
      :no_pixels => "it has no pixels"
      :too_wide => "it's wider than the {rig.max_valves} valves that the controller can address"
      :too_tall => "it's taller than the curtain's {rig.max_rows} rows"
      :bad_character(line) => "line {line} has something other than # and ."
      :bad_header => "a PBM header needs P1 or P4, a width and a height"
      :spare_bytes => "a raw PBM needs just one blank before its pixels, and none after them"
      :bad_pixel => "a plain PBM's pixels have to be 0 or 1"
      :truncated => "the file ends before its last pixel"
    }

    "picture {@number}: {reason}"
  }
}

// Returns at least one picture, or fails at the first that the curtain can't print.
pub fn parse(input: [u8]) -> List<Bitmap> {
  spec sketches = formats.sketches_in(input)
  claim if not input.starts_with("P") {
    succeeds == (sketches.size > 0 and every sketch in sketches { formats.is_printable(sketch) })
  }

  claim if succeeds and not input.starts_with("P") { formats.shows_sketches(result, sketches) }

  // The PBMs account for the whole file, and one is only refused if it's bad.
  claim if succeeds and input.starts_with("P") {
    formats.shows_pbms(result, input) and formats.pbm_start(input, result.size) == input.size
  }

  claim if input.starts_with("P") and fails BadPicture { number, .. } {
    formats.is_bad_after(input, number - 1)
  }

  var pictures = List<Bitmap>()
  {
    if input.starts_with("P") {
      read_pbms(input, edit pictures)
    } else {
      read_sketches(input, edit pictures)
    }
  } catch problem {
    fail BadPicture { number: pictures.size + 1, problem }
  }

  pictures
}

fn checked_size(width: Int, height: Int) -> (Width, Height) {
  if width == 0 or height == 0 { fail Problem.no_pixels }
  (Width.of(width) else fail Problem.too_wide, Height.of(height) else fail Problem.too_tall)
}

fn read_sketches(input: [u8], edit pictures: List<Bitmap>) {
  require pictures.is_empty()
  spec sketches = formats.sketches_in(input)
  claim succeeds
    == (sketches.size > 0 and every sketch in sketches { formats.is_printable(sketch) })
  claim if succeeds { formats.shows_sketches(pictures, sketches) }

  lines = input.split('\n').map(line => line.trim_end())
  prove lines == input.parts('\n').map(line => line.trim_end())
  groups = lines.split_where(line => line.is_empty())
  prove sketches == groups.filter(sketch => not sketch.is_empty())
  var first_line = 1
  for at, group in groups {
    spec done = groups[..at].filter(sketch => not sketch.is_empty())

    invariant formats.shows_sketches(pictures, done)
    invariant every sketch in done { formats.is_printable(sketch) }

    if not group.is_empty() { pictures.push(read_sketch(group, first_line)) }
    first_line += group.size + 1
  }

  if pictures.is_empty() { fail Problem.no_pixels }
}

fn read_sketch(lines: [[u8]], first_line: Int) -> Bitmap {
  proved require lines.size > 0 and every line in lines { line.size > 0 }
  claim succeeds == formats.is_printable(lines)
  claim if succeeds { formats.shows_sketch(result, lines) }

  for row, line in lines {
    if not has_only_pixels(line) { fail Problem.bad_character(first_line + row) }
  }

  (width, height) = checked_size(lines.map(line => line.size).max() else 0, lines.size)
  Bitmap.drawn_by(width, height, (column, row) => lines[row].get(column) == '#')
}

fn has_only_pixels(line: [u8]) -> Bool { line.all(c => c is '#' | '.') }

const digits = ascii_set("0123456789")
const blanks = ascii_set_where(byte => byte.is_space())
const line_ends = ascii_set("\r\n")

type PbmReader { input: [u8], at: Size = 0 } where at <= input.size

fn read_pbms(input: [u8], edit pictures: List<Bitmap>) {
  require pictures.is_empty()
  claim formats.shows_pbms(pictures, input)
  claim if succeeds { formats.pbm_start(input, pictures.size) == input.size }
  claim if fails { formats.is_bad_after(input, pictures.size) }

  var reader = PbmReader { input }
  while reader.at < input.size {
    invariant reader.input == input and reader.at == formats.pbm_start(input, pictures.size)

    pictures.push(reader.read_picture())
  }
}

// Stops where the next picture should begin.
fn PbmReader.read_picture(edit self) -> Bitmap {
  claim @input == old @input
  claim succeeds == formats.is_pbm_at(@input, old @at)
  claim if succeeds { formats.shows_pbm_at(result, @input, old @at) }
  claim if succeeds {
    formats.header_at(@input, old @at) is some(header) and @at == formats.pixels_end(@input, header)
  }

  ['P', form] = @input.slice(@at, @at + 2) else fail Problem.bad_header
  if form is not ('1' | '4') { fail Problem.bad_header }
  @at += 2
  columns = @read_number()
  rows = @read_number()
  (width, height) =
    checked_size(columns else fail Problem.too_wide, rows else fail Problem.too_tall)
  if form == '1' { @read_plain(width, height) } else { @read_raw(width, height) }
}

// Returns none if the number is too large for an Int.
fn PbmReader.read_number(edit self) -> Int? {
  claim @input == old @input
  claim succeeds == (formats.number_after(@input, old @at) is not none)
  claim if succeeds {
    formats.number_after(@input, old @at) is some(number)
      and @at == number.end
      and if number.value <= Int.max_value() { result == number.value } else { result is none }
  }

  before_blanks = @at
  @skip_blanks_and_comments()
  start = @at
  @at = @input.skip(start, digits)
  if start == before_blanks or start == @at { fail Problem.bad_header }
  @input[start..@at].to_int()
}

fn PbmReader.read_plain(edit self, width: Width, height: Height) -> Bitmap {
  spec header = formats.Header { is_raw: false, width, height, end: (old @at) }
  claim @input == old @input
  claim succeeds == formats.has_pixels(@input, header)
  claim if succeeds {
    formats.shows_pixels(result, @input, header) and @at == formats.pixels_end(@input, header)
  }

  var pixels = List<Bool>()
  for index in 0..width * height {
    invariant @input == old @input and @at == formats.digits_end(@input, header.end, index)
    invariant pixels.size == index
    invariant every i in 0..index { formats.plain_pixel(@input, header.end, i) == pixels[i] }

    @skip_blanks_and_comments()
    digit = @input.get(@at) else fail Problem.truncated
    if digit is not ('0' | '1') { fail Problem.bad_pixel }
    pixels.push(digit == '1')
    @at += 1
  }

  // A sketch mustn't pass for comments. It's left to be refused as the next picture's header.
  @skip_blanks_and_comments(stops_at_sketch: true)
  Bitmap.drawn_by(width, height, (column, row) => pixels[row * width + column])
}

fn PbmReader.read_raw(edit self, width: Width, height: Height) -> Bitmap {
  spec header = formats.Header { is_raw: true, width, height, end: (old @at) }
  claim @input == old @input
  claim succeeds == formats.has_pixels(@input, header)
  claim if succeeds { not formats.could_be_shifted(@input, header) }
  claim if succeeds {
    formats.shows_pixels(result, @input, header) and @at == formats.pixels_end(@input, header)
  }

  // Just one blank ends the header, since the first pixels may look like more.
  @skip_comment()
  separator = @input.get(@at) else fail Problem.truncated
  if not separator.is_space() { fail Problem.bad_header }
  end = @at + 1 + bitmap.row_bytes(width) * height
  bits = @input.slice(@at + 1, end) else fail Problem.truncated

  // With a byte to spare, pixels that begin with a blank or a # may really be more of the header.
  has_spare_byte = @input.get(end) is some(next) and next != 'P'
  if has_spare_byte and (bits[0].is_space() or bits[0] == '#') { fail Problem.spare_bytes }

  // No comment may follow, since it could be pixels that the header didn't count.
  @at = @input.skip(end, blanks)
  Bitmap.of_bits(width, height, bits)
}

// With `stops_at_sketch`, a comment that could be a row of a sketch isn't skipped. This runs before
// each plain pixel, and is inline so that the choice costs nothing there.
inline fn PbmReader.skip_blanks_and_comments(edit self, stops_at_sketch: Bool = false) {
  claim @input == old @input
  claim if stops_at_sketch {
    @at == formats.trailer_end(@input, old @at)
  } else {
    @at == formats.token_start(@input, old @at)
  }

  loop {
    start = @at
    @skip_comment()
    if stops_at_sketch and start < @at and has_only_pixels(@input[start..@at].trim_end()) {
      @at = start
      return
    }

    if not (@input.get(@at) is some(byte) and byte.is_space()) { return }
    @at += 1
  }
}

// Stops at the end of the comment's line.
fn PbmReader.skip_comment(edit self) {
  claim @input == old @input, @at == formats.comment_end(@input, old @at)

  if @input.get(@at) != '#' { return }
  rest = @input[@at..]
  @at += rest.find_in(line_ends) else rest.size
}
