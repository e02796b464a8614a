// The daemon's end of the socket. Each client has a task of its own, so none can hold up the radio.
import json
import net
import streams
import system
import tasks
import ./clocks
import ./keeper { Desk, Ticket }
import ./locks { Folder }
import ./protocol { Event, Request }
import ./saving

// This leaves room to ask for the status when the queue is full.
const max_clients = keeper.max_turns + 50
const max_request_bytes = 32 << 10
const request_time_limit = 10s

pub fn serve(socket: net.Conn, folder: Folder) {
  tasks.workers(
    max_tasks: max_clients,
    () => socket.next_client(),
    connection => {
      // Only a write can fail here, and then there's nobody left to tell.
      answer(connection, folder) catch _ {}
    },
  )

  Net.close(socket)  // The last stop may be slow, and a new daemon may need the socket.
}

fn answer(connection: net.Conn, folder: Folder) {
  request = read_request(connection) catch e { return send(connection, protocol.refusal("{e}")) }
  match request else return {
    :status => send(connection, :status(Desk.status(clocks.now())))
    :listen(listen) => {
      event = saving.reserve(folder, listen)
      Log.line("listener {listen.name}: {system.unquoted_line(event.describe())}")
      as_cleanup(() => send(connection, event))  // It's owed even if the daemon is exiting.
    }
    :turn(turn) => match Desk.submit(turn, clocks.now()) {
      :admitted(ticket) => follow_turn(connection, Place { ticket })
      :refused(explanation) => send(connection, protocol.refusal(explanation))
    }
  }
}

// However a client's task ends, its turn is withdrawn.
unique type Place { ticket: Ticket } cleanup Desk.leave(ticket)

fn follow_turn(connection: net.Conn, take place: Place) {
  ticket = place.ticket
  is_over =
    tasks.cancel_when(() => relay_events(connection, ticket), () => wait_for_hangup(connection))

  if tasks.is_canceled() and not is_over {
    Desk.dismiss(ticket)
    _ = as_cleanup(() => send_events(connection, ticket))
    Net.shutdown(connection)
  }
}

fn wait_for_hangup(connection: net.Conn) {
  var ignored = List<u8>()
  while Net.read(connection, edit ignored, 4096) is :ok(_) and tasks.yield_now() { ignored.clear() }
}

// Returns true after the turn's last event, or false if it's canceled before that.
fn relay_events(connection: net.Conn, ticket: Ticket) -> Bool {
  while keeper.changed.wait_until(() => Desk.has_events(ticket)) and not tasks.is_canceled() {
    if send_events(connection, ticket) { return true }
  }

  false
}

// Returns whether the turn's last event was among them.
fn send_events(connection: net.Conn, ticket: Ticket) -> Bool {
  events = Desk.take_events(ticket)
  for event in events { send(connection, event) }
  events.any(event => event.is_last())
}

// Returns none if the client hangs up without a word.
fn read_request(connection: net.Conn) -> Request? {
  var lines = streams.LineReader.new_fail_fast(max_request_bytes)
  if not tasks.limit_waits(request_time_limit, () => connection.next_line(edit lines)) {
    return none
  }

  protocol.read_request(lines.line())
}

fn send(connection: net.Conn, event: Event) { connection.add(json.encode(event) + "\n") }
