// Carries out `print` and `draw`, which differ only in where their pictures come from.
import cli
import io
import ./bitmap { Bitmap, Width }
import ./exhibit { Exhibit }
import ./failure { Refusal }
import ./gallery { Shape }
import ./instants
import ./options { Drawing, Options }
import ./pacing { Count, Heights, Lineup }
import ./picture_file
import ./report
import ./trigger_list

pub fn run(options: Options) {
  claim if succeeds and options.csv { trigger_list.has_printed_bare_list() }

  match options.command {
    :print(file) => print_file(options, file)
    :draw(drawing) => print_drawings(options, drawing)
  }
}

fn print_file(options: Options, file: cli.FileOrDash) {
  // The file's pictures are played in order, once for each repeat.
  claim before picture_file.parse(input) {
    last io.Reader.read_all returned contents and contents == input
  }

  claim before Exhibit.play(_, picture, _, _) {
    last picture_file.parse returned parsed
      and parsed.get(Exhibit.play.calls.size % parsed.size) == picture
  }

  claim if succeeds {
    last picture_file.parse returned parsed
      and Exhibit.play.calls.size == parsed.size * (options.repeat else 1)
  }

  // The times only have to suit the pictures that are in the file, and a show's first instant only
  // the first of them.
  claim before instants.choose(_, lineup) {
    last picture_file.parse returned parsed
      and lineup.heights == parsed.map(picture => picture.height)
      and lineup.count == parsed.size
      and lineup.repeats == (options.repeat else 1)
      and lineup.recovery == options.recovery.micros()
  }

  claim before instants.checked_instant(_, height) {
    last picture_file.parse returned parsed
      and (not options.is_show() or parsed[0].height == height)
      and any picture in parsed { picture.height >= height }
  }

  pictures = read_pictures(file)
  widest = pictures.map(picture => picture.width).max() else panic("there's a picture")
  heights = pictures.map(picture => picture.height)
  play_series(options, pictures.size, widest, heights, index => pictures[index])
}

fn read_pictures(file: cli.FileOrDash) -> List<Bitmap> {
  input = io.reader_or_stdin(file.path()).read_all() catch e { fail Refusal { message: "{e}" } }
  picture_file.parse(input) catch e { fail Refusal { message: "{e}" } }
}

fn print_drawings(options: Options, drawing: Drawing) {
  play_series(options, drawing.count, drawing.valves, [drawing.rows], frame => {
    shape = drawing.shape else Shape.all[frame % Shape.all.size]
    gallery.draw(shape, frame, drawing.valves, drawing.rows)
  })
}

// Plays a series of `count` pictures, which take turns at the heights, and are at most `widest`.
fn play_series(
  options: Options,
  count: Count,
  widest: Width,
  heights: Heights,
  picture_at: fn(Int) -> Bitmap,
) {
  claim if succeeds { Exhibit.play.calls.size == count * (options.repeat else 1) }
  claim if succeeds and options.csv { trigger_list.has_printed_bare_list() }

  // Pictures are only played by the output that was asked for, whose claims say what it prints.
  claim never uses Exhibit.play except [report.print, trigger_list.print]
  claim before trigger_list.print { options.csv }
  claim before report.print(layout: layout) {
    not options.csv and (layout.snapshot is :full_size) == not (options.quiet or options.braille)
  }

  // It's the times that were given that are judged, so no others can cause a refusal.
  spec start = (options.at else 1s).micros()
  claim before instants.checked_instant(at, _) { options.cues is none and at.micros() == start }
  claim before pacing.closest(_, first) { first * 10 == start and options.gap is none }
  claim before pacing.evenly(_, first, gap) {
    first * 10 == start and options.gap?.micros() == gap * 10
  }

  claim every instants.choose returned chosen { (chosen is :show(_)) == options.is_show() }

  recovery = options.recovery.micros()
  lineup = Lineup { heights, count, repeats: options.repeat else 1, recovery }
  chosen = instants.choose(options.times(), lineup)
  var exhibit = Exhibit(widest, recovery, options.seed)
  if options.csv {
    trigger_list.print(edit exhibit, chosen, count, picture_at)
  } else {
    report.print(edit exhibit, chosen, count, picture_at, options.layout())
  }
}
