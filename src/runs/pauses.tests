// Helpers that pause a run at its file operations, so that something else can happen meanwhile.
import sim
import unix
import server/scenarios { CommandResult, run_command }
import ../main { with_tool }

// A moment in a run, which is just before one of its file operations.
pub data Pause { operation: Int, was_reached: Bool = false }

// Plays `scene` once for each file operation of the run that it pauses, and a last time in which
// the run ends first. Each time has a new machine.
pub fn at_each_pause(scene: fn(edit Pause)) {
  for operation in 1..1000 {
    Log.line("pausing before file operation {operation}")
    var pause = Pause { operation }
    with_tool(() => scene(edit pause))
    if not pause.was_reached {
      expect operation > 21  // Even the smallest of these runs has more than 20.
      return
    }
  }

  panic("the run never ended")
}

fn Pause.during<A, B>(
  edit self,
  work: concurrent fn() -> A,
  meanwhile: concurrent fn() -> B,
) -> (A, B?) {
  (result, seen) = sim.pause_at_file_operation(@operation, 1m, work, _ => meanwhile())
  @was_reached = seen is not none
  (result, seen)
}

// Runs the tool, and calls `meanwhile` while it's paused. Returns both results, or none if the run
// ended before the pause.
pub fn Pause.run<R>(
  edit self,
  arguments: Str,
  meanwhile: concurrent fn() -> R,
) -> (CommandResult, R)? {
  (result, seen) = @during(() => run_command(arguments), meanwhile)
  (result, try seen)
}

// Runs the tool, and sends it `signal` if it comes to the pause.
pub fn Pause.send(edit self, arguments: Str, signal: unix.SignalKind) -> CommandResult {
  process = scenarios.start_command(arguments)
  (code, _) = @during(() => process.wait_for_exit(1h), () => process.signal(signal))
  exit_code = code else panic("the run never ended")
  CommandResult { exit_code, stdout: process.stdout(), stderr: process.stderr() }
}
