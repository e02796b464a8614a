// The client's end of the socket, for the command line.
import error
import io
import json
import net
import streams
import system
import ./protocol { Event, Request }

// Sends a request and prints each event as it comes. Returns the exit code.
pub fn ask(socket: Path, request: Request) -> u8 {
  connection = net.connect_at(socket) catch e { fail error.other("can't reach the daemon: {e}") }
  connection.add(json.encode(request) + "\n")

  var lines = streams.LineReader.new(system.no_limit)
  while connection.next_line(edit lines) {
    event = json.decode<Event>(lines.line())
    io.write_stdout(event.describe() + "\n")
    if event.is_last() {
      return if event is :failed(_) | :refused(_) { 1 } else { 0 }
    }
  }

  fail error.other("the daemon went away")
}
