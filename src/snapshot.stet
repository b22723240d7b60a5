// Turns the strobe's photo into text, and measures it against the schedule.
import ./bitmap { Bitmap, Height, Width }
import ./rig
import ./schedule { Shot }
import ./simulator { Speck }

// Which of the pixels have a drop nearest to them, row by row from the top.
pub type Snapshot { width: Width, height: Height, has_drop: List<Bool> }
  claim @has_drop.size == @width * @height

// Whether it's as large as the picture, and has a drop just where one of the shots was aimed.
pub spec fn Snapshot.shows(self, picture: Bitmap, shots: [Shot]) -> Bool {
  @width == picture.width and @height == picture.height and every row in 0..@height {
    every column in 0..@width {
      @has_drop[row * @width + column]
        == any shot in shots { shot.valve == column and shot.row == row }
    }
  }
}

pub spec fn is_nearest(speck: Speck, row: Int) -> Bool {
  ((speck.depth - 200.0) / 20.0).round().to_int() == row
}

// Every drop has to be inside the frame.
pub fn Snapshot.new(photo: [Speck], width: Width, height: Height) -> Snapshot {
  proved require every speck in photo { speck.valve < width }
  claim result.width == width, result.height == height
  claim every row in 0..height {
    every column in 0..width {
      result.has_drop[row * width + column]
        == any speck in photo { speck.valve == column and is_nearest(speck, row) }
    }
  }

  var has_drop = List.filled(width * height, false)
  for at, speck in photo {
    invariant every r in 0..height {
      every c in 0..width {
        has_drop[r * width + c]
          == any seen in photo[..at] { seen.valve == c and is_nearest(seen, r) }
      }
    }

    rows_down = (speck.depth - F64(rig.top_row_depth)) / F64(rig.pixel_size)
    row = rows_down.round().to_int(0, height - 1) else panic("a drop is outside the frame")
    has_drop[row * width + speck.valve] = true
  }

  Snapshot { width, height, has_drop }
}

// A drop that's within 1 mm of its row is nearest to that row.
pub proof fn near_is_nearest(speck: Speck, row: rig.Row) {
  require (speck.depth - F64(200 + 20 * Int(row))).abs() <= 1.0
  claim is_nearest(speck, row)
}

// A row's line has an O for each drop and a space for each gap, and stops at the last drop.
spec fn line_of(pixels: [Bool]) -> [u8] {
  last = pixels.find_last_where(is_drop => is_drop) else return "\n"
  pixels[..last].flat_map(is_drop => if is_drop { "O ".bytes } else { "  ".bytes }) + "O\n"
}

// Draws a line of nozzles, and the drops below them. A character is about half as wide as it's
// tall, so each pixel takes two.
pub fn Snapshot.text(self) -> Text {
  claim result
    == "v ".repeat(@width - 1) + "v\n" + range_list(0, @height).flat_map(row => line_of(@row(row)))

  var text = "v ".repeat(@width - 1) + "v\n"
  for row in 0..@height {
    add_line(edit text, @has_drop[row * @width..(row + 1) * @width])
  }

  text
}

spec fn Snapshot.row(self, row: Int) -> [Bool] {
  if 0 <= row < @height { @has_drop[row * @width..(row + 1) * @width] } else { [] }
}

fn add_line(edit text: Text, pixels: [Bool]) {
  claim text == old text + line_of(pixels)

  if pixels.find_last_where(is_drop => is_drop) is some(last) {
    for is_drop in pixels[..last] {
      text.push(if is_drop { 'O' } else { ' ' })
      text.push(' ')
    }

    text.push('O')
  }

  text.push('\n')
}

// The bit of each dot in a braille character, by its row and then its column.
const braille_bits: [[u32; 2]; 4] = [[0x01, 0x08], [0x02, 0x10], [0x04, 0x20], [0x40, 0x80]]
const blank_braille = 0x2800

// Draws each drop as a braille dot, so that a few hundred valves fit across a terminal.
pub fn Snapshot.braille(self) -> Text {
  var text = "v".repeat(@width.ceil_div(2)) + "\n"
  for top in 0..@height by 4 {
    for left in 0..@width by 2 {
      var code: u32 = blank_braille
      for row in top..min(top + 4, @height) {
        for column in left..min(left + 2, @width) {
          if @has_drop[row * @width + column] { code |= braille_bits[row - top][column - left] }
        }
      }

      text.push_char(Char.of(code) else panic("every set of dots is a character"))
    }

    text.push('\n')
  }

  text
}

// Whether the photo has just one drop for each shot, within 1 mm of that shot's pixel. The figures
// are written out, so that a slip in the constants can't loosen the check unnoticed.
pub spec fn is_faithful(photo: [Speck], shots: [Shot]) -> Bool {
  photo.size == shots.size and every i, shot in shots {
    photo[i].valve == shot.valve and (photo[i].depth - F64(200 + 20 * Int(shot.row))).abs() <= 1.0
  }
}

// Returns the worst error, and panics if the photo isn't what the shots were meant to make.
pub fn checked_error(photo: [Speck], shots: [Shot]) -> F64 {
  claim is_faithful(photo, shots)
  claim result == worst_error(photo, shots)

  worst = worst_error(photo, shots) else panic("a drop is missing or stray")
  if not (worst <= F64(rig.tolerance)) { panic("a drop missed its pixel") }
  worst
}

// Returns how far the worst drop is from its own pixel, in millimeters. Returns none unless the
// photo has just one drop for each shot.
pub fn worst_error(photo: [Speck], shots: [Shot]) -> F64? {
  claim if result is some(worst) { (worst <= 1.0) == is_faithful(photo, shots) }

  if photo.size != shots.size { return none }
  var worst = 0.0
  for i, shot in shots {
    if photo[i].valve != shot.valve { return none }
    worst = max(worst, (photo[i].depth - F64(rig.row_depth(shot.row))).abs())
  }

  worst
}
