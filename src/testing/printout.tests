// Reads the command's output back, with none of its code.
import ./samples { Pixel }

// Times are in microseconds.
pub data Trigger { time: Int, valve: Int, row: Int, lag: Int }

// One picture's part of the output, as printed with --schedule.
pub data Section {
  heading: Text,
  triggers: List<Trigger>,
  snapshot: List<Str>,  // with its line of nozzles
  summary: Str,         // the line that says how many drops were released
  skips: Str,           // all that follows that line
}

// Cuts off a show's last line, if there is one.
pub fn cut_totals(output: Str) -> (Str, Str?) { output.cut_text("\nShow of ") }

pub fn sections_in(output: Str) -> List<Section> {
  cut_totals(output).0.split_text("\nPicture ").list()[1..].map(part => read_section(part))
}

fn read_section(part: Str) -> Section {
  lines = part.lines()
  triggers = lines[1..].filter(line => is_trigger(line)).map(line => read_trigger(line))
  summary = lines.find_where(line => line.starts_with("Released ")) else panic("there's a summary")
  Section {
    heading: "Picture {lines[0]}",
    snapshot: copy lines[2 + triggers.size..summary],
    triggers,
    summary: lines[summary],
    skips: part.cut_text(" allowed.\n").1 else panic("the summary gives the error allowed"),
  }
}

fn read_trigger(line: Str) -> Trigger {
  [time, valve, row, lag] = line.words().map(word => number(word.replace(".", ""))) else {
    panic("a trigger has four numbers")
  }

  Trigger { time, valve, row, lag }
}

// A trigger's line is the only kind that starts with a number, which is its time.
fn is_trigger(line: Str) -> Bool { line.trim().get(0) is some(first) and first.is_digit() }

pub fn without_times(text: Str) -> List<Text> {
  text.lines().map(
    line => copy if is_trigger(line) {
      line.trim().cut(' ').1 else ""
    } else {
      line.cut_text(", at ").0
    }
  )
}

pub fn number(text: Str) -> Int { text.replace(",", "").to_int() else panic("it's a number") }

pub fn drops_in_text(lines: [Str]) -> List<Pixel> {
  var drops = List<Pixel>()
  for row, line in lines {
    for at, byte in line.bytes {
      expect byte == ' ' or (byte == 'O' and at % 2 == 0)
      if byte == 'O' { drops.push((at / 2, row)) }
    }
  }

  drops
}

// Unicode numbers a braille character's dots down the left, down the right, and along the bottom.
const dots: List<Pixel> = [(0, 0), (0, 1), (0, 2), (1, 0), (1, 1), (1, 2), (0, 3), (1, 3)]

pub fn drops_in_braille(lines: [Str]) -> List<Pixel> {
  var drops = List<Pixel>()
  for down, line in lines {
    for across, cell in line.char_list() {
      for bit, (column, row) in dots {
        if (Int(cell) >> bit) & 1 == 1 { drops.push((2 * across + column, 4 * down + row)) }
      }
    }
  }

  drops
}

pub fn listed_skips(lines: [Str]) -> List<Pixel> {
  var skips = List<Pixel>()
  for line in lines {
    words = line.words().list()
    row = number(words[1].trim_suffix(":"))
    for range in words[3..] {
      (first, last) = range.cut('-')
      for column in number(first)..=number(last else first) { skips.push((column, row)) }
    }
  }

  skips
}
