// Turns the strobe's photo into text, and measures it against the schedule.
import ./bitmap { Height, Width }
import ./rig
import ./schedule { Shot }
import ./simulator { Speck }

// Which of the pixels have a drop nearest to them, row by row from the top.
pub type Snapshot { width: Width, height: Height, has_drop: List<Bool> }

// Every drop has to be inside the frame.
pub fn Snapshot.new(photo: [Speck], width: Width, height: Height) -> Snapshot {
  var has_drop = List.filled(width * height, false)
  for speck in photo {
    rows_down = (speck.depth - F64(rig.top_row_depth)) / F64(rig.pixel_size)
    row = rows_down.round().to_int(0, height - 1) else panic("a drop is outside the frame")
    has_drop[row * width + speck.valve] = true
  }

  Snapshot { width, height, has_drop }
}

// Draws a line of nozzles, and the drops below them. A character is about half as wide as it's
// tall, so each pixel takes two.
pub fn Snapshot.text(self) -> Text {
  var text = "v ".repeat(@width - 1) + "v\n"
  for row in 0..@height {
    pixels = @has_drop[row * @width..(row + 1) * @width]
    if pixels.find_last_where(is_drop => is_drop) is some(last) {
      for is_drop in pixels[..last] {
        text.push(if is_drop { 'O' } else { ' ' })
        text.push(' ')
      }

      text.push('O')
    }

    text.push('\n')
  }

  text
}

// The bit of each dot in a braille character, by its row and then its column.
const braille_bits: [[u32; 2]; 4] = [[0x01, 0x08], [0x02, 0x10], [0x04, 0x20], [0x40, 0x80]]
const blank_braille = 0x2800

// Draws each drop as a braille dot, so that a few hundred valves fit across a terminal.
pub fn Snapshot.braille(self) -> Text {
  var text = "v".repeat(@width.ceil_div(2)) + "\n"
  for top in 0..@height by 4 {
    for left in 0..@width by 2 {
      var code: u32 = blank_braille
      for row in top..min(top + 4, @height) {
        for column in left..min(left + 2, @width) {
          if @has_drop[row * @width + column] { code |= braille_bits[row - top][column - left] }
        }
      }

      text.push_char(Char.of(code) else panic("every set of dots is a character"))
    }

    text.push('\n')
  }

  text
}

// Whether the photo has just one drop for each shot, within 1 mm of that shot's pixel. The figures
// are written out, so that a slip in the constants can't loosen the check unnoticed.
pub spec fn is_faithful(photo: [Speck], shots: [Shot]) -> Bool {
  photo.size == shots.size and every i, shot in shots {
    photo[i].valve == shot.valve and (photo[i].depth - F64(200 + 20 * Int(shot.row))).abs() <= 1.0
  }
}

// Returns the worst error, and panics if the photo isn't what the shots were meant to make.
pub fn checked_error(photo: [Speck], shots: [Shot]) -> F64 {
  claim is_faithful(photo, shots)
  claim result == worst_error(photo, shots)

  worst = worst_error(photo, shots) else panic("a drop is missing or stray")
  if not (worst <= F64(rig.tolerance)) { panic("a drop missed its pixel") }
  worst
}

// Returns how far the worst drop is from its own pixel, in millimeters. Returns none unless the
// photo has just one drop for each shot.
pub fn worst_error(photo: [Speck], shots: [Shot]) -> F64? {
  claim if result is some(worst) { (worst <= 1.0) == is_faithful(photo, shots) }

  if photo.size != shots.size { return none }
  var worst = 0.0
  for i, shot in shots {
    invariant (worst <= 1.0) == is_faithful(photo[..i], shots[..i])

    if photo[i].valve != shot.valve { return none }
    worst = max(worst, (photo[i].depth - F64(rig.row_depth(shot.row))).abs())
  }

  worst
}
