// Why a command stops, and what it then says.
import cli
import io
import ./lines { Mistake }

pub table Trouble | exit_code: u8 {
  bad_input       | 1
  cant_start      | 2
  lost_output     | 3
}

pub data Failure { trouble: Trouble, message: Text }

// Runs a step whose mistakes are this file's.
pub inline fn blame<T>(file: cli.File, step: fn() -> T fails Mistake) -> T {
  step() catch mistake {
    place = if mistake.line is some(line) { "{file.text()}:{line}" } else { "{file.text()}" }
    fail Failure { trouble: :bad_input, message: "{place}: {mistake.message}" }
  }
}

pub fn unreadable(error: io.Error) -> Failure {
  Failure { trouble: :cant_start, message: "{error.unquoted()}" }
}

pub fn unwritten(what: Str, error: io.Error) -> Failure {
  Failure { trouble: :lost_output, message: "{what} wasn't written: {error.unquoted()}" }
}
