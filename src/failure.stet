// The ways that a run can fail, and the exit code for each.
import io
import system
import ./calibration { FaultyValve }

// A request that can't be met. It's found before any water falls.
pub data Refusal { message: Text }

// Does the work, reports any failure, and returns the exit code.
pub fn exit_code_of(work: fn() fails FaultyValve | Refusal | io.Error) -> u8 {
  work() catch cause {
    return match cause {
      FaultyValve(e) => report_error(1, "{e}")
      Refusal(e) => report_error(2, e.message)
      io.Error(e) => report_error(3, "the output is incomplete: {e}")
    }
  }

  0
}

fn report_error(exit_code: u8, message: Str) -> u8 {
  io.report(exit_code, "waterfall: {system.unquoted_line(message)}")
}
