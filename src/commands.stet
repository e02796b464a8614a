// Runs the operator's programs, which are the only way to reach the transmitter. Neither is given
// the daemon's own output, which would hold it up if it were full, and kill it if it were closed.
import cli
import exec
import net
import system
import tasks
import ./transmitter { Booking }

pub data Commands { transmit_program: cli.Setting, stop_program: cli.Setting }

// The daemon was told to exit, and the stop command kept failing.
pub data StopUnconfirmed {}

StopUnconfirmed is Shown {
  fn text(self) -> LogLine {
    "the stop command didn't succeed, so the transmitter may still be on"
  }
}

const stop_time_limit = 5s
const pause_between_stops = 1s
const stops_at_exit = 3

// The command is started as a tree, so whatever it starts ends with it, and with the daemon. It
// inherits `lock`, which lets the next daemon tell whether any of that is still running.
pub fn Commands.start_transmit(self, booking: Booking, lock: net.ConnId) -> exec.StartResult {
  turn = booking.turn
  options = exec.Start {
    output: :pipe,
    error: :same_as_output,
    group: :tree(0s),
    extra_fds: [lock],
    input_permit: exec.any_input(),
    overrides: exec.any_environment(),
    settings: [
      exec.any_env("TX_NAME", turn.name),
      exec.any_env("TX_SECONDS", "{turn.length.float_seconds()}"),
      exec.any_env("TX_WATTS", "{turn.watts}"),
      exec.any_env("TX_MESSAGE", turn.message),
      exec.any_env("TX_SLOT_MS", "{booking.slot.wall.ms()}"),
    ],
  }

  exec.start("{@transmit_program.setting()}", options)
}

// Logs what a transmit command prints, until its output is closed or the wait is interrupted.
pub fn log_output(output: net.ConnId) {
  var printed = List<u8>()
  while tasks.yield_now() and Net.read(output, edit printed, 4096) is :ok(_) {
    for line in printed.utf8_lossy().lines() { Log.line("the transmit command printed {line}") }
    printed.clear()
  }
}

// Runs the stop command until it succeeds. A cancel doesn't interrupt it, but limits the tries.
pub fn Commands.stop(self) {
  claim if succeeds { Commands.try_stop returned true }

  var tries_left = stops_at_exit
  while not tasks.uncanceled(forever, () => @try_stop()) {
    if tasks.is_canceled() { tries_left -= 1 }
    if tries_left == 0 { fail StopUnconfirmed {} }
    _ = tasks.uncanceled(forever, () => tasks.sleep(pause_between_stops))
  }
}

fn Commands.try_stop(self) -> Bool {
  claim if result {
    any exec.run returned ran { ran.status is :exited(0) }
  }

  options = exec.Start { error: :same_as_output, overrides: exec.any_environment() }
  ran = exec.run(
    "{@stop_program.setting()}",
    options,
    timeout: stop_time_limit,
    stop: exec.StopOptions { grace: 0s },
  ) catch e {
    Log.line("the stop command failed: {e}")
    return false
  }

  if ran.status is :exited(0) { return true }
  output = ran.unchecked_output.trim().utf8_lossy()
  Log.line("the stop command failed with exit code {ran.code()}: {output}")
  false
}
