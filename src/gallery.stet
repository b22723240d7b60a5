// Draws pictures of any size. A wide curtain gets several copies of the shape, side by side.
import math { pi, tau }
import ./bitmap { Bitmap, Height, Width }

pub type Shape = heart | star | face | umbrella | spiral

// Successive frames turn the shape a little, so that a series isn't one picture repeated.
pub fn draw(shape: Shape, frame: Int, width: Width, height: Height) -> Bitmap {
  claim result.width == width, result.height == height
  claim any row in 0..height {
    any column in 0..width { result.is_lit(column, row) }
  }

  copies = max(width / height, 1)
  tile_width = width / copies
  margin = (width - copies * tile_width) / 2
  radius = F64(min(tile_width, height)) / 2.0
  angle = if shape is :star | :spiral { 0.1 * F64(frame) } else { 0.3 * (0.4 * F64(frame)).sin() }
  (sin, cos) = (angle.sin(), angle.cos())
  tile = Bitmap.drawn_by(tile_width, height, (column, row) => {
    x = (F64(column) - F64(tile_width - 1) / 2.0) / radius
    y = (F64(height - 1) / 2.0 - F64(row)) / radius
    covers(shape, x * cos - y * sin, x * sin + y * cos)
  })

  // A shape that falls between the pixels shrinks to a dot.
  if tile.is_blank() {
    dot = Bitmap.drawn_by(width, height, (column, row) => column == width / 2 and row == height / 2)
    prove dot.is_lit(width / 2, height / 2)
    return dot
  }

  picture = Bitmap.drawn_by(width, height, (column, row) => {
    0 <= column - margin < copies * tile_width and tile.is_lit((column - margin) % tile_width, row)
  })

  prove every row in 0..height {
    every column in 0..tile_width {
      picture.is_lit(margin + column, row) == tile.is_lit(column, row)
    }
  }

  picture
}

// Each shape is about as large as the unit circle, with y pointing up.
fn covers(shape: Shape, x: F64, y: F64) -> Bool {
  match shape {
    :heart => heart_covers(x.abs(), y)
    :star => star_covers(x, y)
    :face => face_covers(x.abs(), y)
    :umbrella => umbrella_covers(x, y)
    :spiral => distance(x, y) < 1.0 and (5.0 * pi * distance(x, y) + y.atan2(x)).sin() >= 0.0
  }
}

fn distance(x: F64, y: F64) -> F64 { (x * x + y * y).sqrt() }

// A round lobe, on a wedge that narrows to the tip.
fn heart_covers(x: F64, y: F64) -> Bool {
  distance(x - 0.45, y - 0.35) < 0.52 or (y < 0.2 and x < min(0.88 * (y + 0.95), 0.85))
}

// A point is inside a five-pointed star if it's inside at least four of the five edges' lines.
fn star_covers(x: F64, y: F64) -> Bool {
  star_normals.count(((across, up)) => x * across + y * up < 0.34) >= 4
}

const star_normals: List<(F64, F64)> =
  List.filled_by(5, i => { ((tau * F64(i) / 5.0).sin(), (tau * F64(i) / 5.0).cos()) })

fn face_covers(x: F64, y: F64) -> Bool {
  is_outline = 0.87 < distance(x, y) < 1.0
  is_eye = distance(x - 0.33, y - 0.3) < 0.14
  is_smile = 0.48 < distance(x, y) < 0.62 and y < -0.2
  is_outline or is_eye or is_smile
}

fn umbrella_covers(x: F64, y: F64) -> Bool {
  is_canopy = y > 0.1 and distance(x, 1.15 * (y - 0.1)) < 0.97
  is_shaft = x.abs() < 0.06 and -0.7 < y < 0.98
  is_hook = y <= -0.7 and 0.12 < distance(x + 0.19, y + 0.7) < 0.26
  is_canopy or is_shaft or is_hook
}
