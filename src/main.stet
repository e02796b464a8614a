// slotkeeper: the command line, and the order in which the daemon starts.
import cli
import error
import exec { Exec }
import io
import net
import semaphore
import serving
import sockets
import tasks
import unix { SignalKind }
import ./client
import ./clocks
import ./commands { Commands }
import ./heat
import ./holds
import ./keeper { Desk, Keeper }
import ./locks { Folder, StopLock }
import ./planner
import ./protocol
import ./radio { Radio }
import ./saved
import ./saving { Saving }
import ./sessions
import ./slots
import ./transmitter { Transmitter }
import ./turns

// However the last run ended, this one reads no state, takes no request and sends nothing until the
// stop command has succeeded.
claim before saved.load(_, _, _, _) { Commands.stop returned _ }
claim before net.listen_at(_) { Commands.stop returned _ }
claim before Commands.start_transmit(_, _, _) { Commands.stop returned _ }

// Nothing is sent until the folder has been synced, or a power cut could lose the saved heat.
claim before Commands.start_transmit(_, _, _) { io.make_private_folders(_, true) returned _ }

// There's no way onto the air that avoids send_turn's claims.
claim never uses Commands.start_transmit except [Radio.send_turn]
claim never uses Exec.spawn except [Commands.start_transmit, Commands.stop]
claim never uses io.save
claim never uses io.Folder.save except [saved.save]

// Nor is there another way to end a booking, or to forget the heat and the listening time.
claim never uses Desk.put_back except [Radio.send_turn]
claim never uses Desk.finish except [Radio.send_turn]
claim never uses Transmitter.cancel except [Keeper.put_back]
claim never uses Transmitter.release except [Keeper.finish, planner.released]
claim never uses Transmitter.new except [saved.load]

// These hold the permit to save, and nothing else reserves slots for a listener.
claim never uses saved.save except [saving.save_blocking, saving.save_within, saving.reserve]
claim never uses Desk.listen except [saving.reserve]

// Shares one transmitter among programs that send in fixed time slots.
data Options {
  dir: cli.File,  // the daemon's folder, which has its socket
  action: Action,
}

Options is cli.Cli { dir as "-d --dir FOLDER", action as "COMMAND" }

type Action =
  | serve(Serve)    // run the daemon
  | send(Send)      // ask for a turn, and wait until it has been sent
  | listen(Listen)  // keep the next slots quiet, without sending
  | status          // show the heat and the waiting turns

data Serve {
  transmit: cli.Setting,                     // the program that sends one turn
  stop: cli.Setting,                         // the program that takes the transmitter off the air
  slot: slots.SlotLength = 15s,              // the length of a slot
  tolerance: slots.Tolerance = 100ms,        // how far into its slot a turn may start
  stop_allowance: slots.StopAllowance = 1s,  // the time to plan for stopping each turn
  heat_limit: heat.Joules = 3000,            // the most heat that the transmitter may hold
  cooling: heat.Watts = 25,                  // the power that it can send without warming up
  hold_limit: holds.Limit = 6,               // the most holds that the oldest turn waits for
}

Serve is cli.Cli {
  transmit as "--transmit PROGRAM"
  stop as "--stop PROGRAM"
  slot as "--slot DURATION"
  tolerance as "--tolerance DURATION"
  stop_allowance as "--stop-allowance DURATION"
  heat_limit as "--heat-limit JOULES"
  cooling as "--cooling WATTS"
  hold_limit as "--hold-limit N"
}

fn Serve.commands(self, folder: Path) -> Commands {
  Commands { transmit_program: @transmit, stop_program: @stop, stop_lock: StopLock(folder) }
}

fn Serve.grid(self) -> slots.Grid {
  slots.Grid { length: @slot, tolerance: @tolerance, stop_allowance: @stop_allowance }
}

fn Serve.model(self) -> heat.Model { heat.Model { limit: @heat_limit, cooling: @cooling } }

data Send {
  name: turns.Name,               // what to call this turn in explanations
  length: turns.Length,           // how long it's on the air
  watts: heat.Watts,              // its power
  slots: slots.Parity = :either,  // the kind of slot that it needs
  listen: turns.SlotCount = 0,    // how many slots to keep quiet afterward
  message: turns.Message = "",    // what to pass to the transmit command
  hold: Bool,                     // keep a slot for the next turn of this name
}

Send is cli.Cli {
  name as "--name NAME"
  length as "--seconds N"
  slots as "--slots"
  message as "--message TEXT"
}

fn Send.turn(self) -> turns.Turn {
  Send { name, length, watts, slots: parity, listen, message, hold } = self
  turns.Turn { name, length, watts, slots: parity, listen, message, hold }
}

data Listen {
  name: turns.Name,             // who is listening, for explanations
  count: protocol.ListenCount,  // how many slots to keep quiet
}

Listen is cli.Cli { name as "--name NAME" }

fn serve(path: Path, options: Serve) -> u8 {
  programs = options.commands(path)

  // Only the locks come before the stop, so that a second copy can't cut off the first one's turn.
  folder = locks.take_folder(path) catch e {
    if e.reason is :busy { fail error.other("another daemon is using {path.display()}") }

    programs.stop()
    if e.reason is :canceled { return 0 }
    fail e
  }

  (code, is_lost) = tasks.race(
    () => {
      keep_slots(folder, programs, options) catch e {
        // A signal during the start cancels whichever call on a file comes next.
        if e is not io.Error { reason: :canceled, .. } { return io.report(1, "slotkeeper: {e}") }
      }

      0
    },
    () => folder.wait_until_lost(),
  )

  if is_lost { 1 } else { code }
}

fn keep_slots(folder: Folder, programs: Commands, options: Serve) {
  silence_last_run(folder, programs)
  transmit_lock = folder.share_transmit_lock()
  sender = Radio { programs, grid: options.grid(), folder, transmit_lock: transmit_lock.id() }
  run_tasks(sender, load_keeper(folder, options))
}

// A transmit command that has outlived a crash could key the transmitter again after the stop. So
// wait until it lets go of its lock, and then stop once more.
fn silence_last_run(folder: Folder, programs: Commands) {
  claim if succeeds { Commands.stop returned _ }

  programs.stop()
  if folder.had_leftovers {
    folder.wait_for_leftovers() catch io.Error { reason: :canceled, .. } {
      fail radio.StillRunning {}
    }

    programs.stop()
  }

  programs.stop_lock.log_if_held()
}

fn load_keeper(folder: Folder, options: Serve) -> Keeper {
  claim if succeeds { io.make_private_folders(_, true) returned _ }

  io.make_private_folders(folder.path)  // This is the sync that locks.take_folder left out.
  restored = saved.load(folder, options.grid(), options.model(), clocks.now())
  Keeper(restored.transmitter, restored.booted, options.hold_limit)
}

// Opens the socket, and runs the daemon until it's canceled.
fn run_tasks(sender: Radio, take state: Keeper) {
  folder = sender.folder
  socket = net.listen_at(socket_in(folder.path))
  Log.line("ready")
  with Desk = take state, Saving = semaphore.Semaphore.new(1) {
    _ = tasks.all(
      () => sender.send_turns(),
      radio.plan_slots,
      () => sessions.serve(socket, folder),
      () => saving.whenever_listening_ends(folder),
    )

    saving.at_exit(folder)
  }
}

fn socket_in(folder: Path) -> Path { "{folder}/socket" }

// Left to itself, each of these would end or suspend the daemon with no stop.
const caught_signals: List<SignalKind> = SignalKind.all.filter(signal => {
  signal.can_be_received and signal is not :chld | :cont | :urg | :winch
})

// Neither Ctrl-Z nor a second Ctrl-C has any effect, since either could leave the transmitter on.
fn until_told_to_exit<E>(work: fn() -> u8 fails E) -> u8 {
  sockets.receive_signals(caught_signals, signals => {
    tasks.cancel_when(work, () => {
      while signals.next() is some(:tstp) {}
    })
  })
}

fn run_daemon(folder: Path, options: Serve) -> u8 {
  // From here on, a log that nobody reads is dropped, or it could hold up a stop or the exit.
  _serving = serving.begin()
  until_told_to_exit(() => serve(folder, options)) catch e { io.report(1, "slotkeeper: {e}") }
}

fn run(options: Options) -> u8 {
  folder = options.dir.path()
  match options.action {
    :serve(settings) => run_daemon(folder, settings)
    :send(send) => client.ask(socket_in(folder), :turn(send.turn()))
    :listen(Listen { name, count }) =>
      client.ask(socket_in(folder), :listen(protocol.Listen { name, count }))
    :status => client.ask(socket_in(folder), :status)
  }
}

fn main() -> u8 {
  options = cli.read<Options>("slotkeeper") catch e { return cli.report(e) }
  run(options) catch e { io.report(1, "slotkeeper: {e}") }
}
