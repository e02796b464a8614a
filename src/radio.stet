// The two tasks that work by the clock. One gives out slots, and the other sends the turns that get
// them. They're separate so that postponements are still explained during a long turn.
import exec
import io
import net
import tasks
import ./clocks
import ./commands { Commands, Running, log_output }
import ./explanations
import ./keeper { Desk }
import ./locks { Folder, StopLock }
import ./saved
import ./saving
import ./slots { Grid, Now, Slot, suits }
import ./transmitter { Booking, Transmitter }
import ./turns { Turn }

// A sleep doesn't notice that the clock was set or that the machine slept, so none is long.
const longest_sleep = 50ms

// How long a transmit command may overrun its turn, and how long it then has after SIGTERM.
const overrun = 250ms
const grace = 100ms

pub data Radio { programs: Commands, grid: Grid, folder: read Folder, transmit_lock: net.ConnId }

// Gives out each slot as it comes, until it's canceled.
pub fn plan_slots() {
  while tasks.sleep(min(Desk.tick(clocks.now()), longest_sleep)) is :woke {}
}

// Sends each turn that's booked, until it's canceled.
pub fn Radio.send_turns(self) {
  saving.between_turns(@folder)
  while keeper.changed.wait_for_item(() => Desk.booked()) is :ok(_) {
    @send_turn()
    saving.between_turns(@folder)
  }
}

fn Radio.send_turn(self) {
  // A turn is started at most once, and only if the last look at the clocks found it on time.
  claim Commands.start_transmit.calls.size <= 1
  claim before Commands.start_transmit(_, started, _) {
    last saved.save(_, booked) returned _
      and started == booked.transmitter.booking
      and last clocks.now returned now
      and 0s <= now.wall - started.slot.wall <= @grid.tolerance
      and 0s <= now.uptime - started.slot.start <= @grid.tolerance
  }

  // By that same look, other stations are just into a slot of the kind that it asked for, and the
  // last turn and its listening time are over.
  claim before Commands.start_transmit(_, started, _) {
    last saved.save(_, booked) returned _
      and last clocks.now returned now
      and may_begin(started.turn, now, booked.transmitter, @grid.tolerance)
  }

  // It isn't started if its client hung up while it waited for its slot.
  claim before Commands.start_transmit(_, _, _) {
    last Desk.is_withdrawn returned false
      and Radio.wait_for_slot returned _
      and after Radio.wait_for_slot returned _ { Desk.is_withdrawn called }
  }

  // Nor if its slot is reserved by then, as a request to listen may have taken it.
  claim before Commands.start_transmit(_, _, _) { last Desk.confirm returned none }

  // Nor unless the daemon still had its folder when that wait was over.
  claim before Commands.start_transmit(_, _, _) {
    last Folder.is_lost returned false
      and after Radio.wait_for_slot returned _ { Folder.is_lost called }
  }

  // Nor while an earlier stop's helper holds its lock, and no stop has been run since that look.
  claim before Commands.start_transmit(_, _, _) {
    Commands.stop never called and StopLock.is_held returned false and StopLock.share returned _
  }

  // Once it has been started, nobody else gets the transmitter until a stop has succeeded.
  claim before Desk.put_back(_, _) { Commands.start_transmit never called }
  claim before Desk.finish(_, _) {
    after Commands.start_transmit returned _ { Commands.stop returned _ }
  }

  // That stop came after the command had ended, so the command can't undo it.
  claim before Desk.finish(_, _) {
    (not Commands.start_transmit returned :started(_) or Radio.supervise returned _)
      and after Radio.supervise returned _ { Commands.stop returned _ }
  }

  // A stop is tried even if this fails, which ends the daemon.
  claim after Commands.start_transmit returned _ { Commands.stop called }

  // Its client is told how it ended, or why it was put back.
  claim if succeeds { Desk.put_back.calls.size + Desk.finish.calls.size == 1 }

  // It only counts as sent if its command exited with 0.
  claim before Desk.finish(_, failure) {
    failure is not none or Radio.wait_for_end returned :exited(0)
  }

  // Its heat and its listening slots go by a time that was read after that stop.
  claim before Desk.finish(stopped, _) {
    last clocks.now returned stopped and after Commands.stop returned _ { clocks.now returned _ }
  }

  // A crash can't hide a turn's heat from the next run.
  claim before Commands.start_transmit(_, started, _) {
    last saved.save(target, kept) returned _
      and identical(target, @folder)
      and kept.transmitter.booking == started
  }

  // Nor does this task write the file again until the turn has ended.
  claim io.Folder.save.calls.size <= 1

  prepared = {
    if @programs.stop_lock.is_held() {
      return Desk.put_back(:busy, "a helper of an earlier stop command is still running")
    }

    @programs.stop_lock.share()
  } catch e {
    return Desk.put_back(:disk, "its stop couldn't be prepared: {e}")
  }

  booked = saving.before_turn(@folder) catch e {
    return Desk.put_back(:disk, "its heat couldn't be recorded: {e}")
  }

  booking = booked.transmitter.booking else panic("only a booked turn is sent")
  @wait_for_slot(booking.slot)
  has_folder = not (@folder.is_lost() catch _ { true })
  if tasks.is_canceled() or Desk.is_withdrawn() {
    return Desk.put_back(:missed, "the turn was called off")
  }

  if not has_folder {
    return Desk.put_back(:disk, "the daemon couldn't find its folder and locks")
  }

  if Desk.confirm() is some(explanation) { return Desk.put_back(:listening, explanation) }
  if @grid.timing(booking.slot, clocks.now()) is not :on_time {
    return Desk.put_back(:missed, explanations.missed)
  }

  problem: Text? = match @programs.start_transmit(booking, @transmit_lock) {
    :started(Running { child, output }) => @supervise(booking, child, output)
    :not_runnable => "the transmit command isn't a program"
    :failed(cause) => "the transmit command didn't start: {cause}"
  }

  @programs.stop(prepared)
  Desk.finish(clocks.now(), problem)
  @programs.stop_lock.log_if_held()
}

// This leaves out a request to listen, whose slots may all come after this turn. Whether one has
// taken the turn's own slot is for Desk.confirm to say, which has its own claim above.
spec fn may_begin(turn: Turn, now: Now, transmitter: Transmitter, tolerance: Duration) -> Bool {
  length = transmitter.grid.length.micros()
  any number: Int {
    0 <= now.wall.micros() - number * length <= tolerance.micros() and suits(turn.slots, number)
  }
    and now.uptime >= transmitter.stopped_at
    and if transmitter.listening is some(reserved) and reserved.origin is :turn {
      now.uptime >= reserved.until
    }
}

fn Radio.wait_for_slot(self, slot: Slot) {
  loop {
    now = clocks.now()
    if @grid.timing(slot, now) is not :early { return }
    if tasks.sleep((slot.wall - now.wall).clamp(1ms, longest_sleep)) is not :woke { return }
  }
}

// Returns once the transmit command is gone, with what went wrong if anything did.
fn Radio.supervise(self, booking: Booking, child: exec.Child, output: net.Conn) -> Text? {
  claim was_in_time(booking.slot, @grid) or exec.stop called
  claim if succeeds {
    (any exec.wait_for_end(waited) returned ending { waited == child and ending is not :timed_out })
      or any exec.stop(killed, _, _) returned ending {
        killed == child and ending is not :timed_out
      }
  }

  // Nor is any process left that holds its output.
  claim if succeeds { log_output(output) returned true }

  claim if succeeds { result is not none or Radio.wait_for_end returned :exited(0) }
  claim if fails { Commands.stop called }

  problem = tasks.cancel_when(
    () => @end_command(booking, child),
    () => {
      _ = log_output(output)
      _ = tasks.sleep(forever)
    },
  )

  if not tasks.uncanceled(grace, () => log_output(output)) {
    @stop_early()
    if not log_output(output) { fail StillRunning {} }
  }

  problem
}

// Waits for the command to end, or cuts it off.
fn Radio.end_command(self, booking: Booking, child: exec.Child) -> Text? {
  ending = @wait_for_end(booking, child) catch Cutoff(cutoff) {
    @cut_off(child)
    return cutoff.explanation
  }

  match ending {
    :exited(0) => none
    :exited(code) => "the transmit command exited with {code}"
    :killed(signal) => "the transmit command was killed by signal {signal}"
    :gone | :timed_out => "the transmit command's exit status was lost"
  }
}

// Whether the clocks were read once the command had started, and its slot wasn't yet missed.
spec fn was_in_time(slot: Slot, grid: Grid) -> Bool {
  any clocks.now returned now {
    now.wall - slot.wall <= grid.tolerance and now.uptime - slot.start <= grid.tolerance
  }
}

table Cutoff | explanation: Str {
  slow_start | "the transmit command was too slow to start, and was cut off"
  overran    | "the transmit command overran its turn, and was cut off"
  called_off | "the turn was called off"
}

fn Radio.wait_for_end(self, booking: Booking, child: exec.Child) -> exec.StopResult {
  // A command that started late isn't left to run, or announced.
  claim before exec.wait_for_end(_) { was_in_time(booking.slot, @grid) }
  claim before Desk.announce_start() { was_in_time(booking.slot, @grid) }

  started = clocks.now()
  if @grid.timing(booking.slot, started) is :missed { fail Cutoff.slow_start }
  Desk.announce_start()

  deadline = started.uptime + booking.turn.length + overrun
  loop {
    ending = tasks.limit_waits(longest_sleep, () => exec.wait_for_end(child))
    if ending is not :timed_out { return ending }
    if tasks.is_canceled() or Desk.is_withdrawn() { fail Cutoff.called_off }
    if clocks.now().uptime >= deadline and not Exec.has_ended(child) { fail Cutoff.overran }
  }
}

fn Radio.cut_off(self, child: exec.Child) {
  if exec.stop(child, :term, grace) is not :timed_out { return }
  @stop_early()
  if exec.wait_for_end(child) is :timed_out { fail StillRunning {} }
}

// Stops the transmitter without waiting for a process that's out of reach. The booking is kept.
fn Radio.stop_early(self) {
  Log.line("the transmit command can't be killed, so nothing else is sent until it ends")
  @programs.stop()
}

// The daemon was told to exit first. The turn stays unfinished in the state file, as after a crash.
pub data StillRunning {}

StillRunning is Shown {
  fn text(self) -> LogLine {
    "the transmit command is still running, so the transmitter may still be on"
  }
}
