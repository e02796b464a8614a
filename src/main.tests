// These tests run the real daemon and its clients on a simulated machine, with a fake radio.
import exec { Script }
import net
import sim
import streams
import server/scenarios {
  CommandResult, HostProcess, main_host, run_command, start_command, wait, write_file,
}

// The radio notes each command with the second that it came in, counted from `start`.
shared port Air = FakeRadio { begin, note, heard }

type FakeRadio { start: MonotonicTime = MonotonicTime.distant_past(), commands: List<Text> = [] }

fn FakeRadio.begin(edit self, now: MonotonicTime) { @start = now }
fn FakeRadio.heard(self) -> Text { @commands.join(", ") }

fn FakeRadio.note(edit self, command: Text, now: MonotonicTime) {
  @commands.push("{(now - @start).seconds()} {command}")
}

with scenarios, Air = FakeRadio {}

fn radio_program(_program: Str) -> u8 {
  Air.note("stop", Clock.monotonic())
  0
}

// Runs a scene that begins on the minute.
fn at_station(scene: fn()) {
  sim.set_max_delay(1ms)
  scenarios.run(main, autostart: false, other_programs: radio_program, () => {
    now = Clock.now()
    left = now.round_up(1m) - now
    Air.begin(Clock.monotonic() + left)
    wait(left)
    scene()
  })
}

const serve_command = "-d station serve --stop unkey"

fn start_daemon(options: Str = "") -> HostProcess {
  daemon = start_command("{serve_command} {options}")
  wait(1s)
  daemon
}

test "the daemon begins by stopping the transmitter, and a second copy leaves it alone" {
  at_station(() => {
    daemon = start_daemon()
    expect run_command(serve_command)
      == CommandResult { exit_code: 1, stderr: "slotkeeper: another daemon is using station\n" }
    daemon.signal(:term)
    expect daemon.wait_for_exit(1s) == 0
    expect Air.heard() == "0 stop"
  })
}

test "the transmitter is stopped even if the daemon's folder can't be used" {
  at_station(() => {
    write_file("station", "not a folder")
    expect run_command(serve_command).exit_code == 1
    expect Air.heard() == "0 stop"
  })
}

test "a stop command that fails or hangs is run again, and the daemon waits for it" {
  at_station(() => {
    Exec.register_once("unkey", Script { code: 1, steps: [:stderr("no port")] })
    Exec.register_once("unkey", Script { steps: [:sleep(1h)] })
    daemon = start_daemon()
    expect daemon.stderr() == "the stop command failed with exit code 1: \"no port\"\n"
    expect run_command("-d station status").exit_code == 1
    wait(10s)
    expect Air.heard() == "7 stop" and daemon.stderr().contains("ready")
  })
}

test "a daemon that has to exit without a successful stop says so" {
  at_station(() => {
    Exec.register("unkey", Script { code: 1 })
    daemon = start_daemon()
    daemon.signal(:term)
    expect daemon.wait_for_exit(5s) == 1
    expect daemon.stderr().contains("the transmitter may still be on")
  })
}

fn status() -> Text { copy run_command("-d station status").stdout }

// Writes to the socket as a program of the operator's would, and returns every line that it's sent.
fn exchange(request: Str) -> List<Text> {
  main_host().run_function(() => read_answers(request) catch e { panic("the socket failed: {e}") })
}

fn read_answers(request: Str) -> List<Text> {
  connection = net.connect_at("station/socket")
  connection.add(request)
  var lines = streams.LineReader.new(1 << 20), answers = List<Text>()
  while connection.next_line(edit lines) { answers.push(lines.line().utf8_lossy()) }
  answers
}

test "a new station is cold and idle" {
  at_station(() => {
    _ = start_daemon("--heat-limit 500")
    expect status() == "heat: 0 J of 500 J\n"
    expect exchange(`{"request":"status"}` + "\n")
      == [`{"event":"status","heat_joules":0,"limit_joules":500,"waiting":[]}`]
  })
}

test "a request that's malformed, too long or never finished is refused" {
  at_station(() => {
    _ = start_daemon()
    for request in [copy "hello\n", "x".repeat(40_000), copy `{"request":`] {
      expect exchange(request) is [answer] and answer.starts_with(`{"event":"refused",`)
    }
  })
}

// Asks for a turn of 9s. It returns a moment later, so that turns are queued in a known order.
fn ask(name: Str, options: Str = "", watts: Int = 5) -> HostProcess {
  asker = start_command("-d station send --name {name} --seconds 9 --watts {watts} {options}")
  wait(50ms)
  asker
}

test "a postponement is explained to the client, in the status and in the log" {
  at_station(() => {
    daemon = start_daemon()
    beacon = ask("beacon", "--slots even")
    wait(15s)
    expect beacon.stdout()
      == "queued, with 0 ahead\npostponed from 2027-03-01T09:01:15.000Z: it needs an even slot\n"
    expect status() == "heat: 0 J of 3000 J\nwaiting: beacon (it needs an even slot)\n"
    expect daemon.stderr()
      .contains("turn beacon: postponed from 2027-03-01T09:01:15.000Z: it needs")
  })
}

test "hanging up withdraws a turn" {
  at_station(() => {
    _ = start_daemon()
    beacon = ask("beacon")
    expect status().contains("waiting: beacon")
    beacon.signal(:kill)
    wait(1m)
    expect status() == "heat: 0 J of 3000 J\n" and Air.heard() == "0 stop"
  })
}

test "a turn is refused if it can never be sent, or if the daemon exits first" {
  at_station(() => {
    daemon = start_daemon()
    strong = ask("strong", watts: 1000)
    expect strong.wait_for_exit(1s) == 1
    expect strong.stdout() == "refused: 9s at 1000 W would overheat even a cold transmitter\n"

    beacon = ask("beacon")
    daemon.signal(:term)
    expect beacon.wait_for_exit(1s) == 1
    expect beacon.stdout().ends_with("refused: the daemon is exiting\n")
  })
}
