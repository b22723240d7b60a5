fn lit_count(picture: Bitmap) -> Int {
  var count = 0
  for row in 0..picture.height {
    for column in 0..picture.width { count += Int(picture.is_lit(column, row)) }
  }

  count
}

test "a shape is drawn at any size" (shape: Shape, frame: Int, width: u8, height: Height) {
  picture = draw(shape, frame, Int(width) + 1, height)
  expect picture.width == Int(width) + 1 and picture.height == height
}

test "no picture is blank, however small" {
  shape = each(Shape.all)
  for width in 1..=12 {
    for height in 1..=12 {
      for frame in 0..16 { expect lit_count(draw(shape, frame, width, height)) > 0 }
    }
  }
}

test "a picture that would be blank gets one dot in its middle, and no other picture does" {
  (shape, width, height, middle) =
    each((Shape.face, 300, 2, (150, 1)), (:face, 7, 1, (3, 0)), (:heart, 1, 2, (0, 1)))

  expect draw(shape, 0, width, height)
    == Bitmap.drawn_by(width, height, (column, row) => (column, row) == middle)
  expect not draw(:face, 0, 27, 27).is_lit(13, 13)
}

test "each shape is neither blank nor solid, and moves from frame to frame" {
  shape = each(Shape.all)
  picture = draw(shape, 0, 27, 27)
  expect 100 < lit_count(picture) < 500
  expect picture != draw(shape, 1, 27, 27)
}

test "a wide curtain gets whole copies" {
  expect lit_count(draw(:heart, 0, 83, 27)) == 3 * lit_count(draw(:heart, 0, 27, 27))
}
