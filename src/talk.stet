// Handles one connection: it reads each line, carries it out, and sends the reply.
import net
import shared_state
import tasks
import server/listener
import ./backlog { Backlog }
import ./book { Book }
import ./input
import ./protocol { Command }
import ./rating { Rating }
import ./state { News, Order, OrderId, Shared, State, news_for }
import ./total { GaugingNumber }
import ./units { Level, Seconds }

pub const options: listener.Options = listener.Options {
  idle_timeout: 1s,         // how often a silent caller's timer is updated
  evict_when_full: :never,  // a caller that hasn't spoken may be holding its place for a STOP
  shutdown_timeout: 4s,
  files_per_connection: 0,
  memory_per_connection: 256 << 10,  // for the report of the largest crossing, or a full book
  limits: tasks.Limits { cpu: :per_slice(10s), memory: 4 << 20 },
}

pub fn handle_connection(edit connection: listener.Connection) {
  // The order that's placed is the one that was just read, with the caller's own limits.
  claim before State.place(_, placed) {
    last protocol.parse returned command and command is :order(order) and order == placed
  }

  // Nothing but a STOP stops the machine, however a connection ends.
  claim before State.stop { last protocol.parse returned :stop }

  // The river is sent only where a RIVER command says.
  claim before State.change_river(_, level, duration) {
    last protocol.parse returned command and command == :river(level, duration)
  }

  // A gauging is accepted or rejected only as a caller says.
  claim before State.mark(_, number, is_used) {
    last protocol.parse returned command and command == :mark(number, is_used)
  }

  var backlog = Backlog()
  loop {
    line = match input.next(edit connection) {
      :line(bytes) => bytes
      :unfinished_line => return connection.send(protocol.unfinished_line_reply)
      :silence => return connection.send(protocol.idle_reply)
    }

    backlog.advance()
    command = protocol.parse(line) catch error {
      connection.send(protocol.parse_error_reply(error))

      // The caller may be speaking another protocol, so nothing more of it is obeyed.
      if error is :unknown_command { return }
      continue
    }

    run_command(edit connection, edit backlog, command)
  }
}

fn run_command(edit connection: listener.Connection, edit backlog: Backlog, command: Command) {
  match command {
    :blank => {}
    :status => connection.send(shared_state.read(Shared, protocol.status_reply))
    :truth => {
      river = shared_state.read(Shared, state => state.cableway.river)
      connection.send(protocol.truth_reply(river))
    }
    :river(level, duration) => {
      change_river(level, duration)
      connection.send(protocol.ok_reply)
    }
    :stop => {
      stop()
      connection.send(protocol.ok_reply)
    }
    :order(order) if backlog.is_stopped() => connection.send(stopped_order_reply(order))
    :order(order) => run_order(edit connection, edit backlog, order)
    :gaugings => connection.send(protocol.gaugings_reply(book_now().value))
    :mark(number, is_used) => {
      is_in_book = mark(number, is_used)
      connection.send(if is_in_book { protocol.ok_reply } else { protocol.no_gauging_reply })
    }
    :mark_missing => connection.send(protocol.no_gauging_reply)
    :rating => connection.send(protocol.rating_reply(Rating(book_now().value)))
    :flow(asked) => {
      (book, now) = shared_state.read(Shared, state => (state.book, state.cableway.river.level))
      connection.send(protocol.flow_reply(Rating(book.value), asked else now))
    }
  }
}

// A bad argument gets its usual answer, even behind a stopped order.
fn stopped_order_reply(order: Order) -> Text {
  is_bad = shared_state.read(Shared, state => state.is_beyond_far_bank(order))
  if is_bad { protocol.refusal_reply(:beyond_far_bank) } else { protocol.stopped_reply }
}

fn book_now() -> Frozen<Book> { shared_state.read(Shared, state => state.book) }

fn change_river(level: Level, duration: Seconds) {
  shared_state.change(Shared, (state, _) => state.change_river(level, duration))
}

fn stop() {
  shared_state.change(Shared, (state, tx) => state.stop(edit tx))
}

fn mark(number: GaugingNumber, is_used: Bool) -> Bool {
  shared_state.change(Shared, (state, _) => state.mark(number, is_used))
}

fn take_news(order: OrderId) -> List<News> {
  claim last State.take_news returned taken and identical(taken, result)

  shared_state.change(Shared, (state, _) => state.take_news(order))
}

fn place(order: Order) -> OrderId {
  // A change may be run again, and only the last run's id is this caller's.
  claim if succeeds { last State.place returned id and id == result }

  shared_state.change(Shared, (state, _) => state.place(order))
}

// However the connection ends, this is dropped, and the machine isn't left working for nobody.
unique type Placed { order: OrderId } cleanup withdraw(order)

fn withdraw(order: OrderId) {
  claim State.withdraw called
  claim every State.withdraw(_, id) returned _ { id == order }

  shared_state.change(Shared, (state, _) => state.withdraw(order))
}

fn run_order(edit connection: listener.Connection, edit backlog: Backlog, order: Order) {
  // It reads the news of the order that it placed, and in the end withdraws that one alone.
  claim before State.take_news(_, id) { last place returned mine and mine == id }
  claim if succeeds { withdraws_its_own() }
  claim if fails { withdraws_its_own() }

  // No work starts once the server is stopping, and until then every order reaches the machine.
  claim before State.place { last listener.is_stopping returned false }
  claim State.place called or listener.is_stopping returned true

  if listener.is_stopping() { return connection.send(protocol.shutdown_reply) }
  id = place(order) catch refusal { return connection.send(protocol.refusal_reply(refusal)) }

  _placed = Placed { order: id }
  send_news(edit connection, edit backlog, id)
}

// Once its order is placed, that one is withdrawn, and no other.
spec fn withdraws_its_own() -> Bool {
  after place returned mine {
    State.withdraw called and every State.withdraw(_, id) returned _ { id == mine }
  }
}

fn send_news(edit connection: listener.Connection, edit backlog: Backlog, id: OrderId) {
  claim State.withdraw never called and place never called

  // The only news that it words for its caller is what it has just taken.
  claim before protocol.news_reply(news) {
    last State.take_news returned taken and taken.any(piece => identical(piece, news))
  }

  loop {
    // A shutdown doesn't end this wait, so it's short. A caller that has closed its sending side
    // may still be reading, so that doesn't end the order.
    connection.flush()
    _ = connection.wait_for(
      news_for(id),
      500ms,
      () => shared_state.read(Shared, state => state.has_news(id)),
    )

    for news in take_news(id) {
      // This comes first, or an order that's sent on reading the reply could be stopped too.
      if news is :stopped { backlog.stop(edit connection) }
      connection.send(protocol.news_reply(news))
      if news is not :progress(_) { return }
    }

    if listener.is_stopping() { return connection.send(protocol.shutdown_reply) }
  }
}

// The listener calls this whenever a connection ends, unless handle_connection returned normally.
pub fn send_goodbye(socket: net.Conn, reason: listener.EndReason) {
  match reason {
    :full => _ = Net.write(socket, protocol.full_reply)
    :too_long => _ = Net.write(socket, protocol.too_long_reply)
    :draining | :idle | :stopped(_) | :closed | :aborted => {}
  }
}
