// The daemon's end of the socket. Each client has a task of its own, so none can hold up the radio.
import json
import net
import streams
import tasks
import ./clocks
import ./keeper { Desk }
import ./protocol { Event, Request }

// This leaves room to ask for the status when the queue is full.
const max_clients = keeper.max_turns + 50
const max_request_bytes = 32 << 10
const request_time_limit = 10s

pub fn serve(listener: net.Conn) {
  tasks.workers(
    max_tasks: max_clients,
    () => listener.next_client(),
    connection => {
      // Only a write can fail here, and then there's nobody left to tell.
      answer(connection) catch _ {}
    },
  )
}

fn answer(connection: net.Conn) {
  request = read_request(connection) catch e { return send(connection, protocol.refusal("{e}")) }
  match request else return {
    :status => send(connection, :status(Desk.status(clocks.now())))
    :turn(_) => send(connection, protocol.refusal("this daemon can't send turns yet"))
  }
}

// Returns none if the client hangs up without a word.
fn read_request(connection: net.Conn) -> Request? {
  var lines = streams.LineReader.new_fail_fast(max_request_bytes)
  if not tasks.limit_waits(request_time_limit, () => connection.next_line(edit lines)) {
    return none
  }

  protocol.read_request(lines.line())
}

fn send(connection: net.Conn, event: Event) { connection.add(json.encode(event) + "\n") }
