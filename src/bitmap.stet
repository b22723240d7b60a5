// A picture that fits the curtain, with one bit for each pixel.
import ./rig

pub type Width = Int where 1 <= it <= rig.max_valves
pub type Height = Int where 1 <= it <= rig.max_rows

// The rows run from the top, each padded to whole bytes, with the leftmost pixel in the highest
// bit.
pub type Bitmap { pub readonly width: Width, pub readonly height: Height, bits: List<u8> }
  where bits.size == row_bytes(width) * height

pub fn row_bytes(width: Width) -> Size { (width + 7) / 8 }

// Whether the pixel is set, in rows of `stride` bytes that are packed as above.
pub spec fn has_bit(bits: [u8], stride: Int, column: Int, row: Int) -> Bool {
  bits.get(row * stride + column / 8) is some(byte)
    and column >= 0
    and (byte >> (7 - column % 8)) & 1 == 1
}

pub fn Bitmap.of_bits(width: Width, height: Height, bits: [u8]) -> Bitmap {
  require bits.size == row_bytes(width) * height
  claim result.width == width, result.height == height
  claim every row in 0..height {
    every column in 0..width {
      result.is_lit(column, row) == has_bit(bits, (width + 7) / 8, column, row)
    }
  }

  Bitmap { width, height, bits }
}

// Makes a picture from a function that says whether the pixel at a column and a row is lit.
pub fn Bitmap.drawn_by(width: Width, height: Height, is_lit: fn(Int, Int) -> Bool) -> Bitmap {
  claim result.width == width, result.height == height
  claim every row in 0..height {
    every column in 0..width { result.is_lit(column, row) == is_lit(column, row) }
  }

  stride = row_bytes(width)
  var bits = List.filled(stride * height, u8(0))
  for row in 0..height {
    for column in 0..width {
      invariant every r in 0..height {
        every c in 0..width {
          has_bit(bits, stride, c, r) == ((r < row or (r == row and c < column)) and is_lit(c, r))
        }
      }

      bits[row * stride + column / 8] |= u8(Int(is_lit(column, row))) << (7 - column % 8)
    }
  }

  Bitmap { width, height, bits }
}

pub fn Bitmap.is_lit(self, column: Int, row: Int) -> Bool {
  require 0 <= column < @width, 0 <= row < @height

  (@bits[row * row_bytes(@width) + column / 8] >> (7 - column % 8)) & 1 == 1
}

pub fn Bitmap.is_blank(self) -> Bool {
  every row in 0..@height {
    every column in 0..@width { not @is_lit(column, row) }
  }
}

test "a picture has the pixels that it was drawn with" (pattern: u64) {
  width = each(1, 7, 8, 9, 17)
  picture = Bitmap.drawn_by(width, 3, (column, row) => (pattern >> (row * 17 + column)) & 1 == 1)
  for row in 0..3 {
    for column in 0..width {
      expect picture.is_lit(column, row) == ((pattern >> (row * 17 + column)) & 1 == 1)
    }
  }
}
