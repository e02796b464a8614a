// Runs the operator's programs, which are the only way to reach the transmitter. Neither is given
// the daemon's own output, which would hold it up if it were full, and kill it if it were closed.
import cli
import exec
import io
import net
import system
import tasks
import ./locks { StopLock }
import ./transmitter { Booking }

pub data Commands { transmit_program: cli.Setting, stop_program: cli.Setting, stop_lock: StopLock }

// The daemon was told to exit, and the stop command kept failing.
pub data StopUnconfirmed {}

StopUnconfirmed is Shown {
  fn text(self) -> LogLine {
    "the stop command didn't succeed, so the transmitter may still be on"
  }
}

const stop_time_limit = 5s
const pause_between_stops = 1s
const stops_at_exit = 3
const first_extra_fd = 40  // Scripts use the low numbers for files of their own.

// A transmit command that has been started. All of its processes hold the other end of `output`.
pub data Running { child: exec.Child, output: net.Conn }

pub type StartResult = started(Running) | not_runnable | failed(system.FsError)

// The command is started as a tree, so whatever it starts ends with it, and with the daemon. But a
// process survives if it can't be killed, or if the tree's watcher dies. This run can then tell by
// the output that it holds open, and the next run by `lock`. Each is passed as a standard stream,
// which a script may redirect, and as an extra descriptor, which Python closes for its children.
pub fn Commands.start_transmit(self, booking: Booking, lock: net.ConnId) -> StartResult {
  (output, writer) = match Exec.pipe() {
    :ok(read_end, write_end) => (read_end, write_end)
    :failed(cause) => return :failed(cause)
  }

  turn = booking.turn
  options = exec.Start {
    input: :conn(lock),
    output: :conn(writer.id()),
    error: :same_as_output,
    group: :tree(0s),
    extra_fds: [lock, writer.id()],
    first_extra_fd,
    input_permit: exec.any_input(),
    overrides: exec.any_environment(),
    settings: [
      exec.any_env("TX_NAME", turn.name),
      exec.any_env("TX_SECONDS", "{turn.length.float_seconds()}"),
      exec.any_env("TX_WATTS", "{turn.watts}"),
      exec.any_env("TX_MESSAGE", turn.message),
      exec.any_env("TX_SLOT_MS", "{booking.slot.wall.ms()}"),
    ],
  }

  match exec.start("{@transmit_program.setting()}", options) {
    :started(child) => :started(Running { child, output })
    :not_runnable => :not_runnable
    :failed(cause) => :failed(cause)
  }
}

// Logs what the command prints. Returns true once its last process has let go of its output, or
// false at a cancel or a time limit.
pub fn log_output(output: net.Conn) -> Bool {
  claim if result { Net.read(output, _, _) returned :closed }

  while tasks.yield_now() {
    var printed = List<u8>()
    outcome = Net.read(output, edit printed, 4096)
    if outcome is not :ok(_) { return outcome is :closed }
    for line in printed.utf8_lossy().lines() { Log.line("the transmit command printed {line}") }
  }

  false
}

// Runs the stop command until it succeeds. A cancel doesn't interrupt it, but limits the tries.
// `prepared` is a share of the lock, taken beforehand so that the first try needn't wait for the
// disk.
pub fn Commands.stop(self, take prepared: io.File? = none) {
  claim if succeeds { Commands.try_stop returned true }

  var tries_left = stops_at_exit, lock = prepared else @lock_for_try()
  while not tasks.uncanceled(forever, () => @try_stop(lock)) {
    if tasks.is_canceled() { tries_left -= 1 }
    if tries_left == 0 { fail StopUnconfirmed {} }
    (lock, _) = tasks.uncanceled(forever, () => {
      tasks.all(() => @lock_for_try(), () => tasks.sleep(pause_between_stops))
    })
  }

  if lock is some(file) {
    file.unlock() catch e {
      Log.line("the stop command's lock couldn't be released: {e}")
    }
  }
}

// A stop matters more than its lock, so this gives up on a disk that fails or hangs.
fn Commands.lock_for_try(self) -> io.File? {
  tasks.uncanceled(pause_between_stops, () => some(@stop_lock.share())) catch e {
    Log.line("the next stop's helpers won't be noticed: {e}")
    none
  }
}

fn Commands.try_stop(self, lock: io.File?) -> Bool {
  claim if result {
    any exec.run returned ran { ran.status is :exited(0) }
  }

  var options = exec.Start {
    error: :same_as_output,
    first_extra_fd,
    input_permit: exec.any_input(),
    overrides: exec.any_environment(),
  }

  // It's passed in both ways, for the same reasons as a transmit command's.
  shared_lock = lock.map(file => Exec.from_file(file.handle, 0))
  if shared_lock is some(:ok(inherited)) {
    options.input = :conn(inherited.id())
    options.extra_fds = [inherited.id()]
  }

  ran = exec.run(
    "{@stop_program.setting()}",
    options,
    timeout: stop_time_limit,
    stop: exec.StopOptions { grace: 0s },
  ) catch e {
    if e.reason is :output_incomplete {
      Log.line("the stop command failed: a process that it left running still holds its output")
    } else {
      Log.line("the stop command failed: {e}")
    }

    return false
  }

  if ran.status is :exited(0) { return true }
  output = ran.unchecked_output.trim().utf8_lossy()
  Log.line("the stop command failed with exit code {ran.code()}: {output}")
  false
}
