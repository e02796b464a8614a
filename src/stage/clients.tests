// A scene reaches the daemon as its users do, by a command or on the socket.
import json
import net
import streams
import server/scenarios { HostProcess, main_host, run_command, start_command, wait }
import ../heat
import ../protocol { Request }
import ../slots { Parity }
import ../turns { Turn }

pub fn turn_for(
  name: turns.Name,
  seconds: Int = 9,
  watts: heat.Watts = 5,
  slots: Parity = :either,
  listen: turns.SlotCount = 0,
  message: turns.Message = "",
  hold: Bool = false,
) -> Turn {
  Turn { name, length: 1s * seconds, watts, slots, listen, message, hold }
}

// Starts the `send` command, with no option that has its default. The pause that follows puts turns
// in the queue in a known order.
pub fn ask(turn: Turn, pause: Duration = 50ms) -> HostProcess {
  var options = "--name {turn.name} --seconds {turn.length.float_seconds()} --watts {turn.watts}"
  if turn.slots is not :either { options.add(" --slots {turn.slots.name}") }
  if turn.listen > 0 { options.add(" --listen {turn.listen}") }
  if turn.message != "" { options.add(" --message {turn.message}") }
  if turn.hold { options.add(" --hold") }
  asker = start_command("-d station send {options}")
  if pause > 0s { wait(pause) }
  asker
}

pub const listen_command = "-d station listen --name contact"

pub fn status() -> Text { copy run_command("-d station status").stdout }

// Whether the number that follows `label` is from `low` to `high`.
pub fn shows(text: Str, label: Str, low: F64, high: F64) -> Bool {
  (_, some(rest)) = text.cut_text(label) else return false
  rest.words().first()?.trim_chars(ascii_set("s,")).to_float() is some(number)
    and low <= number <= high
}

// Makes the request as a program of the operator's would, and returns every line that it's sent.
pub fn exchange(request: Request) -> List<Text> { exchange_text(json.encode(request) + "\n") }

// This is for the tests of how a request is spelled.
pub fn exchange_text(request: Str, ends_writing: Bool = false) -> List<Text> {
  main_host().run_function(() => read_answers(request, ends_writing) catch e {
    panic("the socket failed: {e}")
  })
}

fn read_answers(request: Str, ends_writing: Bool) -> List<Text> {
  connection = net.connect_at("station/socket")
  connection.add(request)
  if ends_writing { Net.shutdown(connection) }
  var lines = streams.LineReader.new(1 << 20), answers = List<Text>()
  while connection.next_line(edit lines) { answers.push(lines.line().utf8_lossy()) }
  answers
}
