// Helpers that run a test once for each file operation of a command, and stop the command there.
import sim
import server/scenarios { kill, run_command }

// Each limit is more operations than that kind of command makes.
pub table Sweep | limit: Int | stride: Int = 1 {
  status        | 40
  init          | 60
  change        | 200             // any other command that changes a shot of a few frames
  batches       | 450        | 5  // an update of a hundred frames
}

// Pauses `command` just before one of its file operations, and runs `meanwhile`. The second result
// is none in the runs where the command ends first, as it has to in the last.
pub fn pause_anywhere<A, B>(
  sweep: Sweep,
  command: concurrent fn() -> A,
  meanwhile: concurrent fn() -> B,
) -> (A, B?) {
  operation = each(1..=sweep.limit / sweep.stride) * sweep.stride
  results = sim.pause_at_file_operation(operation, 1m, command, _ => meanwhile())
  if results.1 is not none { expect operation < sweep.limit }
  results
}

// Kills a command just before one of its file operations. Returns false if it ended first.
pub fn kill_anywhere(sweep: Sweep, command: Str, shot: Str = "s") -> Bool {
  (_, killed) = pause_anywhere(sweep, () => run_command("{shot} {command}"), () => kill())
  killed is not none
}
