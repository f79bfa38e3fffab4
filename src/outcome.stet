// The ways that a run can end.
import system

pub table Outcome | exit_code: u8 {
  answered        | 0
  uneven          | 1
  no_route        | 1
  walk_cut_short  | 1
  refused         | 2
  output_lost     | 101
}

// Gives the reason for an outcome on standard error, and returns that outcome.
pub fn report(outcome: Outcome, reason: Str) -> Outcome {
  Log.line("hexglobe: {system.unquoted_line(reason)}")
  outcome
}
