// Handles one connection: it carries out each command in turn, and sends the reply.
import net
import shared_state
import tasks
import server/listener
import ./backlog { Backlog }
import ./book { Book }
import ./input
import ./orders
import ./protocol { Command }
import ./rating { Rating }
import ./state { Shared, State }
import ./total { GaugingNumber }
import ./units { Level, Seconds }

pub const options: listener.Options = listener.Options {
  idle_timeout: 1s,         // how often a silent caller's timer is updated
  evict_when_full: :never,  // a caller that hasn't spoken may be holding its place for a STOP
  shutdown_timeout: 4s,
  files_per_connection: 0,
  memory_per_connection: 256 << 10,  // for the report of the largest crossing, or a full book
  limits: tasks.Limits { cpu: :per_slice(10s), memory: 4 << 20 },
}

pub fn handle_connection(edit connection: listener.Connection) {
  // The order that's placed is the one that was just read, with the caller's own limits.
  claim before State.place(_, placed) {
    last protocol.parse returned command and command is :order(order) and order == placed
  }

  // Nothing but a STOP stops the machine, however a connection ends.
  claim before State.stop { last protocol.parse returned :stop }

  // The river is sent only where a RIVER command says.
  claim before State.change_river(_, level, duration) {
    last protocol.parse returned command and command == :river(level, duration)
  }

  // A gauging is accepted or rejected only as a caller says.
  claim before State.mark(_, number, is_used) {
    last protocol.parse returned command and command == :mark(number, is_used)
  }

  var backlog = Backlog()
  loop {
    line = match input.next(edit connection) {
      :line(bytes) => bytes
      :unfinished_line => return connection.send(protocol.unfinished_line_reply)
      :silence => return connection.send(protocol.idle_reply)
    }

    backlog.advance()
    command = protocol.parse(line) catch error {
      connection.send(protocol.parse_error_reply(error))

      // The caller may be speaking another protocol, so nothing more of it is obeyed.
      if error is :unknown_command { return }
      continue
    }

    run_command(edit connection, edit backlog, command)
  }
}

fn run_command(edit connection: listener.Connection, edit backlog: Backlog, command: Command) {
  match command {
    :blank => {}
    :status => connection.send(shared_state.read(Shared, protocol.status_reply))
    :truth => {
      river = shared_state.read(Shared, state => state.cableway.river)
      connection.send(protocol.truth_reply(river))
    }
    :river(level, duration) => {
      change_river(level, duration)
      connection.send(protocol.ok_reply)
    }
    :stop => {
      stop()
      connection.send(protocol.ok_reply)
    }
    :order(order) => orders.run(edit connection, edit backlog, order)
    :gaugings => connection.send(protocol.gaugings_reply(book_now().value))
    :mark(number, is_used) => {
      is_in_book = mark(number, is_used)
      connection.send(if is_in_book { protocol.ok_reply } else { protocol.no_gauging_reply })
    }
    :rating => connection.send(protocol.rating_reply(Rating(book_now().value)))
    :flow(asked) => {
      (book, now) = shared_state.read(Shared, state => (state.book, state.cableway.river.level))
      connection.send(protocol.flow_reply(Rating(book.value), asked else now))
    }
  }
}

fn book_now() -> Frozen<Book> { shared_state.read(Shared, state => state.book) }

fn change_river(level: Level, duration: Seconds) {
  shared_state.change(Shared, (state, _) => state.change_river(level, duration))
}

fn stop() {
  shared_state.change(Shared, (state, tx) => state.stop(edit tx))
}

fn mark(number: GaugingNumber, is_used: Bool) -> Bool {
  shared_state.change(Shared, (state, _) => state.mark(number, is_used))
}

// The listener calls this whenever a connection ends, unless handle_connection returned normally.
pub fn send_goodbye(socket: net.Conn, reason: listener.EndReason) {
  match reason {
    :full => _ = Net.write(socket, protocol.full_reply)
    :too_long => _ = Net.write(socket, protocol.too_long_reply)
    :draining | :idle | :stopped(_) | :closed | :aborted => {}
  }
}
