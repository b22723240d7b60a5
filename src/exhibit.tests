import sim
import tasks

// Fires an exhibit's valve at tick 0 and at this one, behind its firmware's back.
fn fire_twice(recovery: Recovery, tick: rig.Tick) {
  var exhibit = Exhibit(1, recovery, 1)
  with Controller = edit exhibit.curtain {
    Controller.restart_timer()
    Controller.fire(0, 0)
    Controller.fire(0, tick)
  }
}

// Its drop leaves 950 to 4,050 microseconds after the trigger.
test "an exhibit's curtain holds each valve to the recovery time that was given" {
  fire_twice(20_000, 2_405)
  sim.allow_panics(1)
  expect tasks.isolated(() => fire_twice(20_000, 2_094)) fails _
}

// Plays a picture's bottom row on these valves, with firmware that measured those of seed 1.
// Returns how many drops it released.
fn play_on_valves(seed: u64) -> Int {
  var exhibit = Exhibit { firmware: Exhibit(8, 0, 1).firmware, curtain: Curtain(8, 0, seed) }
  bottom_row = Bitmap.drawn_by(8, 128, (_, row) => row == 127)
  exhibit.play(bottom_row, 100_000, ends_timer: true).plan.fired.size
}

test "a picture is stopped if the valves have changed since their calibration" {
  expect play_on_valves(1) == 8
  sim.allow_panics(1)
  expect tasks.isolated(() => play_on_valves(2)) fails _
}
