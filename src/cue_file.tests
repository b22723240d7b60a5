test "blank lines, blanks around a time and CR LF are allowed" {
  expect parse("300ms\r\n\r\n \t\n\t881ms \r\n1m 30s") == [30_000, 88_100, 9_000_000]
  expect parse("\u{feff}0\n42948.67295s\n") == [0, firmware.latest_instant]
  expect parse("\n").is_empty()
}

test "a time is never rounded, and a bad one is named by its line" {
  time = each("2", "x", "-1s", "--help", "2s 3s", "2s # a", "2.000001s", "2.0000001s", "2s\0")
  expect parse("1s\n\n{time}\nx\n") fails BadCue { line: 3, problem: :bad_time }
  expect parse(concat(["1s\n2s", [0xff]])) fails BadCue { line: 2, problem: :bad_time }
  expect parse("1s\n42948.67296s") fails BadCue { line: 2, problem: :too_late }
}

test "any instant is read back as it's printed" (instant: Instant) {
  expect parse("{rig.duration(instant)}") == [instant]
}
