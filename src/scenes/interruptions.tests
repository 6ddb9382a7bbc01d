// Ways to get in a command's way.
import io
import sim
import tasks
import server/scenarios {
  CommandResult, HostProcess, move_clock, read_file_bytes, run_command, start_command, wait,
}
import ./helpers { lock_listing, results_folder }

// More than the file operations of any command that's paused at each.
const last_operation = 160

// Runs the test once for each file operation of `first`, which is paused there while `second` runs,
// for `timeout` at the longest. In the remaining runs `first` ends unpaused, and the second result
// is none.
pub fn pause_at_each_operation<A, B>(
  timeout: Duration,
  first: concurrent fn() -> A,
  second: concurrent fn() -> B,
) -> (A, B?) {
  operation = each(1..=last_operation)
  (paused, other) = sim.pause_at_file_operation(operation, timeout, first, _ => second())
  if operation == last_operation { expect other is none }  // So no operation was left out.
  (paused, other)
}

// Returns the command's result, and whether the clock moved before it ended.
pub fn move_clock_at_each_operation(command: Str, jump: Duration) -> (CommandResult, Bool) {
  (result, moved) = pause_at_each_operation(1m, () => run_command(command), () => move_clock(jump))
  (result, moved is not none)
}

// Returns whether the command was killed before it ended.
pub fn kill_at_each_operation(command: Str) -> Bool {
  process = start_command(command)
  (_, killed) =
    pause_at_each_operation(1m, () => process.wait_for_exit(1m), () => process.signal(:kill))
  killed is not none
}

// Starts a command, and returns as soon as its journal entry is saved. That's named for the first
// listing that it changes.
pub fn run_until_commit(command: Str, entry: Str, folder: Str = "market") -> HostProcess {
  process = start_command(command)
  while read_file_bytes("{folder}/private/journal/{entry}") is none { wait(1ms) }
  process
}

pub fn kill_after_commit(command: Str, entry: Str) {
  process = run_until_commit(command, entry)
  process.signal(:kill)
  expect process.wait_for_exit(1m) == 137
}

// Holds a listing's lock for that long.
pub fn hold(name: Str, time: Duration) {
  _lock = lock_listing(name)
  wait(time)
}

// How a command ended, how long it took, and when each listing's result first appeared.
pub data TimedRun { result: CommandResult, time: Duration, written: Map<Text, Duration> }

// Runs a command while each of the listings is held for its time, from just before it starts.
pub fn run_while_held(command: Str, holds: [(Text, Duration)]) -> TimedRun {
  look_while_held(command, holds, () => true).0
}

// The same, but it also returns what `look` saw just before each listing was let go.
pub fn look_while_held<T: Owned>(
  command: Str,
  holds: [(Text, Duration)],
  look: concurrent fn() -> T,
) -> (TimedRun, List<T>) {
  (seen, run) = tasks.all(
    () => tasks.map(holds, ((name, time)) => {
      _lock = lock_listing(name)
      wait(time)
      look()
    }),
    () => {
      wait(10ms)
      run_timed(command)
    },
  )
  (run, seen)
}

pub fn run_timed(command: Str) -> TimedRun {
  started = Clock.monotonic()
  process = start_command(command)
  var written = Map<Text, Duration>()
  loop {
    ending = process.wait_for_exit(250ms)
    time = Clock.monotonic() - started
    for file in io.list_names(results_folder) catch io.Error { reason: :missing, .. } { [] } {
      _ = written.get_or_insert(file.trim_suffix(".txt"), time)
    }

    exit_code = ending else continue
    result = CommandResult { exit_code, stdout: process.stdout(), stderr: process.stderr() }
    return TimedRun { result, time, written }
  }
}
