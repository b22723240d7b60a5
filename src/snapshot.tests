import sim
import tasks

const photo = [Speck { valve: 2, depth: 239.5 }, Speck { valve: 0, depth: 200.25 }]

test "each drop is drawn at its nearest pixel" {
  expect Snapshot(photo, 3, 4).text() == "v v v\nO\n\n    O\n\n"
}

test "a drop is measured against its own pixel, and not the nearest" {
  top_left = Shot { lead: 0, valve: 0, row: 0 }
  expect worst_error(photo, [Shot { lead: 0, valve: 2, row: 2 }, top_left]) == 0.5
  expect worst_error(photo, [Shot { lead: 0, valve: 2, row: 1 }, top_left]) == 19.5
  expect worst_error(photo, [Shot { lead: 0, valve: 1, row: 2 }, top_left]) is none
  expect worst_error(photo, [top_left]) is none
}

test "in braille, a character holds two columns and four rows" {
  expect Snapshot(photo, 3, 5).braille() == "vv\n⠁⠄\n\u{2800}\u{2800}\n"

  (valve, depth, dot) = each((1, 200.0, "⠈"), (0, 220.0, "⠂"), (0, 260.0, "⡀"), (1, 260.0, "⢀"))
  expect Snapshot([Speck { valve: u16(valve), depth }], 2, 4).braille() == "v\n{dot}\n"
}

fn check_top_left(depth: F64) -> F64 {
  checked_error([Speck { valve: 0, depth }], [Shot { lead: 0, valve: 0, row: 0 }])
}

test "a drop may be 1 mm from its pixel, and no more" {
  expect check_top_left(each(199.0, 201.0)) == 1.0
  sim.allow_panics(1)
  depth = each(198.999, 201.001, F64.infinity(), F64.nan())
  expect tasks.isolated(() => check_top_left(depth)) fails _
}
