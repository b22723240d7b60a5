// Writes each picture as its rows, with a slash between them.
fn rows_of(input: [u8]) -> List<Text> {
  parse(input).map(picture => {
    var text = ""
    for row in 0..picture.height {
      if row > 0 { text.push('/') }
      for column in 0..picture.width {
        text.push(if picture.is_lit(column, row) { '#' } else { '.' })
      }
    }

    text
  })
}

test "a sketch's short lines are filled out, and empty lines separate pictures" {
  expect rows_of("#.#\n.#\n") == ["#.#/.#."]
  expect rows_of("\n#\r\n.\r\n\r\n \n..#") == ["#/.", "..#"]
}

test "a sketch may fill the curtain, but no more" {
  expect parse("#\n".repeat(128))[0].height == 128
  expect parse("#".repeat(65_535))[0].width == 65_535
  expect parse("#\n".repeat(129)) fails BadPicture { number: 1, problem: :too_tall }
  expect parse("#\n\n" + "#".repeat(65_536)) fails BadPicture { number: 2, problem: :too_wide }
}

test "a sketch that's empty or has a stray character is refused" {
  expect parse(each("", "\n\n")) fails BadPicture { number: 1, problem: :no_pixels }
  expect parse("#\n\n#\n# #") fails BadPicture { number: 2, problem: :bad_character(4) }
}
