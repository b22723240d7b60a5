// Reads the pictures in a file.
//
// A sketch is text, with # for a drop and . for a gap. Short lines are filled out with gaps, and an
// empty line separates two pictures.
import ./bitmap { Bitmap, Height, Width }
import ./rig

pub type Problem = no_pixels | too_wide | too_tall | bad_character(Int)

// Pictures and lines are counted from 1.
pub data BadPicture { number: Int, problem: Problem }

pub BadPicture is Shown {
  fn text(self) -> Text {
    reason = match @problem {
      :no_pixels => "it has no pixels"
      :too_wide => "it's wider than the {rig.max_valves} valves that the controller can address"
      :too_tall => "it's taller than the curtain's {rig.max_rows} rows"
      :bad_character(line) => "line {line} has something other than # and ."
    }

    "picture {@number}: {reason}"
  }
}

// Returns at least one picture, or fails at the first that the curtain can't print.
pub fn parse(input: [u8]) -> List<Bitmap> {
  var pictures = List<Bitmap>()
  read_sketches(input, edit pictures) catch problem {
    fail BadPicture { number: pictures.size + 1, problem }
  }

  pictures
}

fn checked_size(width: Int, height: Int) -> (Width, Height) {
  if width == 0 or height == 0 { fail Problem.no_pixels }
  (Width.of(width) else fail Problem.too_wide, Height.of(height) else fail Problem.too_tall)
}

fn read_sketches(input: [u8], edit pictures: List<Bitmap>) {
  lines = input.split('\n').map(line => line.trim_end())
  var start = 0
  for end in 0..=lines.size {
    if lines.get(end) is some(line) and not line.is_empty() {
      if not line.all(c => c is '#' | '.') { fail Problem.bad_character(end + 1) }
      continue
    }

    if end > start { pictures.push(from_lines(lines[start..end])) }
    start = end + 1
  }

  if pictures.is_empty() { fail Problem.no_pixels }
}

fn from_lines(lines: [[u8]]) -> Bitmap {
  (width, height) = checked_size(lines.map(line => line.size).max() else 0, lines.size)
  Bitmap.drawn_by(width, height, (column, row) => lines[row].get(column) == '#')
}
