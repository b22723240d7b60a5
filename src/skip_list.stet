// Lists the skipped pixels by row, with neighbors as ranges, as in "  row 7: columns 0-3 9".
import ./rig { Valve }
import ./schedule { Shot, count_at }

// The columns from `first` to `last`, including both.
data Run { first: Valve, last: Valve }

// Whether the text ends with a list that names each of these pixels once, and no other.
pub spec fn ends_with_list(text: [u8], skipped: [Shot]) -> Bool {
  any rows: List<List<Run>> {
    names_just(rows, skipped) and text.ends_with(wording(rows, skipped.size))
  }
}

spec fn names_just(rows: [List<Run>], skipped: [Shot]) -> Bool {
  rows.size == rig.max_rows and every row, runs in rows {
    every column: Valve { times_named(runs, column) == count_at(skipped, column, row) }
  }
}

spec fn times_named(runs: [Run], column: Int) -> Int {
  runs.count(run => run.first <= column <= run.last)
}

spec fn wording(rows: [List<Run>], count: Int) -> [u8] {
  if count == 0 { return "No pixels skipped.\n" }
  "Skipped "
    + decimal_with_commas(count)
    + (if count == 1 { " pixel" } else { " pixels" })
    + " while valves recovered:\n"
    + range_list(0, rows.size).flat_map(row => row_wording(row, rows[row]))
}

spec fn row_wording(row: Int, runs: [Run]) -> [u8] {
  if runs.is_empty() { return [] }
  noun = if runs.size == 1 and runs[0].first == runs[0].last { ": column" } else { ": columns" }
  "  row " + signed_decimal(row) + noun + runs.flat_map(run => run_wording(run)) + "\n"
}

spec fn run_wording(run: Run) -> [u8] {
  " "
    + signed_decimal(run.first)
    + if run.first == run.last { [] } else { "-" + signed_decimal(run.last) }
}

pub fn text(skipped: [Shot]) -> Text {
  claim any rows: List<List<Run>> {
    names_just(rows, skipped) and result == wording(rows, skipped.size)
  }

  rows = runs_by_row(skipped)
  worded(rows, skipped.size)
}

fn worded(rows: [List<Run>], count: Size) -> Text {
  claim result == wording(rows, count)

  if count == 0 { return "No pixels skipped.\n" }
  var list = "Skipped {count.with_noun("pixel", "pixels")} while valves recovered:\n"
  for row, runs in rows { add_row(edit list, row, runs) }
  list
}

fn add_row(edit list: Text, row: Int, runs: [Run]) {
  claim list == old list + row_wording(row, runs)

  if runs.is_empty() { return }
  is_one = runs.size == 1 and runs[0].first == runs[0].last
  list.add("  row {row}: {if is_one { "column" } else { "columns" }}")
  for run in runs {
    list.add(" {run.first}")
    if run.last != run.first { list.add("-{run.last}") }
  }

  list.push('\n')
}

fn runs_by_row(shots: [Shot]) -> List<List<Run>> {
  claim names_just(result, shots)

  var columns_by_row = List.filled(rig.max_rows, List<Valve>())
  for at, shot in shots {
    invariant every row, columns in columns_by_row {
      every column: Valve {
        columns.count_of(column) == count_at(shots[..at], column, row)
      }
    }

    columns_by_row[shot.row].push(shot.valve)
  }

  columns_by_row.map(columns => runs_of(columns.sorted()))
}

fn runs_of(columns: [Valve]) -> List<Run> {
  claim every column: Valve { times_named(result, column) == columns.count_of(column) }

  var runs = List<Run>()
  for next in columns {
    invariant every run in runs { run.first <= run.last }

    if edit runs.last() is some(run) and Int(run.last) + 1 == next {
      run.last = next
    } else {
      runs.push(Run { first: next, last: next })
    }
  }

  runs
}
