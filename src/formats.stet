// What a file means. The reader in picture_file.stet is proved to agree with this, and shares no
// code with it.
import ./bitmap { Bitmap }

// The lines of each sketch, without their trailing blanks.
pub spec fn sketches_in(input: [u8]) -> [[[u8]]] {
  lines = input.parts('\n').map(line => line.trim_end())
  lines.split_where(line => line.is_empty()).filter(sketch => not sketch.is_empty())
}

pub spec fn is_printable(sketch: [[u8]]) -> Bool {
  sketch.size <= 128 and every line in sketch {
    line.size <= 65_535 and every byte in line { byte == '#' or byte == '.' }
  }
}

// Whether the picture is as large as the sketch, and is lit just where the sketch has a #.
pub spec fn shows_sketch(picture: Bitmap, sketch: [[u8]]) -> Bool {
  picture.height == sketch.size
    and (every line in sketch { line.size <= picture.width })
    and (any line in sketch { line.size == picture.width })
    and every row in 0..picture.height {
      every column in 0..picture.width {
        picture.is_lit(column, row) == (sketch[row].get(column) == '#')
      }
    }
}

pub spec fn shows_sketches(pictures: [Bitmap], sketches: [[[u8]]]) -> Bool {
  pictures.size == sketches.size
    and every i, picture in pictures { shows_sketch(picture, sketches[i]) }
}
