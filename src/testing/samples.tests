// Makes random pictures, their files and their times, with none of the command's code.
import random
import server/scenarios

pub type Pixel = (Int, Int)  // a column and a row
pub data Sample { width: Int, height: Int, lit: Set<Pixel> }
pub type Format = sketch | plain_pbm | raw_pbm

// Mostly tall and dense, so that pixels are skipped.
pub fn random_sample(edit rng: random.Rng) -> Sample {
  (width, height) = (rng.between(1, 11), min(rng.between(1, 160), 128))
  density = rng.float().sqrt()
  var lit = Set<Pixel>()
  for at in 0..width * height {
    if rng.chance(density) { lit.add((at % width, at / width)) }
  }

  Sample { width, height, lit }
}

fn Sample.written(self, format: Format) -> List<u8> {
  var file = concat([
    match format {
      :sketch => "\n"
      :plain_pbm => "P1\n# a comment\n{@width} {@height}\n"
      :raw_pbm => "P4 {@width} {@height}\n"
    },
  ])

  for row in 0..@height {
    pixels = List.filled_by(@width, column => @lit.has((column, row)))
    match format {
      :sketch => file.extend(pixels.map(is_lit => if is_lit { "#" } else { "." }).join("") + "\n")
      :plain_pbm => file.extend(pixels.map(is_lit => "{Int(is_lit)}").join(" ") + "\n")
      :raw_pbm => for eight in pixels.chunks(8) {
        var byte: u8 = 0xff  // The padding is black, and has to be ignored.
        for bit, is_lit in eight { byte ^= u8(Int(not is_lit)) << (7 - bit) }
        file.push(byte)
      }
    }
  }

  file
}

// The earliest --at that a picture allows alone, in microseconds. The slowest valve that can pass
// its calibration has a lag of 4,055.
fn earliest_alone(sample: Sample) -> Int {
  fall = (1e6 * (F64(180 + 20 * sample.height) / 4905.0).sqrt()).floor().to_int()
    else panic("it's finite")
  (fall + 4_055 + 5) / 10 * 10
}

fn gap_before(sample: Sample, recovery: Int) -> Int {
  max(581_000, earliest_alone(sample) + max(recovery - 200_000, 0)).round_up(10)
}

pub type Pace = closest | even | cued

// Returns a show's instants, which are mostly as early as they can be, and the options for them.
fn random_timing(
  edit rng: random.Rng,
  pace: Pace,
  played: [Sample],
  recovery: Int,
) -> (List<Int>, Text) {
  gaps = played[1..].map(sample => gap_before(sample, recovery))
  even_gap = (gaps.max() else 0) + 10 * rng.below(2)
  var instants: List<Int> = [earliest_alone(played[0]) + 10 * rng.below(2)]
  for at, least in gaps {
    instants.push(
      instants[at] + match pace {
        :closest => least
        :even => even_gap
        :cued => least + if rng.chance(0.3) { 10 * rng.below(100_000_000) } else { 0 }
      }
    )
  }

  options = match pace {
    :closest => "--at {instants[0]}us"
    :even => "--at {instants[0]}us --every {even_gap}us"
    :cued => "--cues cues"
  }

  (instants, options)
}

// Some pictures, and how they're to be played. Times are in microseconds.
pub data Series {
  samples: List<Sample>,
  repeats: Int,
  played: List<Sample>,  // the samples, once for each repeat
  recovery: Int,
  instants: List<Int>,
  time_options: Text,   // asks for those instants
  valve_options: Text,  // gives the seed and the recovery
}

// With no pace, the series isn't a show.
pub fn random_series(
  seed: u64,
  pace: Pace?,
  fewest_pictures: Int = 1,
  chance_of_slow_valves: F64 = 0.5,
) -> Series {
  var rng = random.new(seed)
  samples = List.filled_by(rng.between(fewest_pictures, 3), _ => random_sample(edit rng))
  repeats = if pace is none { 1 } else { rng.between(1, 2) }
  played = List.filled_by(samples.size * repeats, at => samples[at % samples.size])
  recovery = rng.below(if rng.chance(chance_of_slow_valves) { 500_001 } else { 5_000 })
  (instants, time_options) = match pace {
    some(chosen) => random_timing(edit rng, chosen, played, recovery)
    none => (List.filled(played.size, 1_000_000), "")
  }

  valve_options = "--seed {seed} --recovery {recovery}us"
  Series { samples, repeats, played, recovery, instants, time_options, valve_options }
}

// Writes the pictures to the file "series", and their instants to "cues".
pub fn Series.write_files(self) {
  write_pictures("series", @samples)
  scenarios.write_file("cues", @instants.map(instant => "{instant}us\n").join(""))
}

pub fn write_pictures(name: Str, samples: [Sample], format: Format = :sketch) {
  scenarios.write_file(name, samples.flat_map(sample => sample.written(format)))
}
