// Follows a caller's order: places it, sends its news, and in the end withdraws it.
import shared_state
import server/listener
import ./backlog { Backlog }
import ./protocol
import ./state { News, Order, OrderId, Refusal, Shared, State, news_for }

pub fn run(edit connection: listener.Connection, edit backlog: Backlog, order: Order) {
  // It reads the news of the order that it placed, and in the end withdraws that one alone.
  claim before State.take_news(_, id) { last place returned mine and mine == id }
  claim if succeeds { withdraws_its_own() }
  claim if fails { withdraws_its_own() }

  // No work starts once the server is stopping, or behind a stopped order.
  claim before State.place { last listener.is_stopping returned false }
  claim if (old backlog).is_stopped() { State.place never called }

  // Every other order is the machine's to take or refuse.
  claim State.place called
    or listener.is_stopping returned true
    or (old backlog).is_stopped()
    or State.refusal(_, order, false, false) returned some(_)

  id = place(order, backlog.is_stopped()) catch reason {
    return connection.send(protocol.refusal_reply(reason))
  }

  _placed = Placed { order: id }
  send_news(edit connection, edit backlog, id)
}

// Once its order is placed, that one is withdrawn, and no other.
spec fn withdraws_its_own() -> Bool {
  after place returned mine {
    State.withdraw called and every State.withdraw(_, id) returned _ { id == mine }
  }
}

fn place(order: Order, is_behind_stop: Bool) -> OrderId fails Refusal {
  // A change may be run again, and only the last run's id is this caller's.
  claim if succeeds { last State.place returned id and id == result }

  // A change copies the state, so a long row of orders is refused by just reading it.
  is_shutting_down = listener.is_stopping()
  refusal =
    shared_state.read(Shared, state => state.refusal(order, is_behind_stop, is_shutting_down))
  if refusal is some(reason) { fail reason }

  shared_state.change(Shared, (state, _) => state.place(order))
}

// However the connection ends, this is dropped, and the machine isn't left working for nobody.
unique type Placed { order: OrderId } cleanup withdraw(order)

fn withdraw(order: OrderId) {
  claim State.withdraw called
  claim every State.withdraw(_, id) returned _ { id == order }

  shared_state.change(Shared, (state, _) => state.withdraw(order))
}

fn send_news(edit connection: listener.Connection, edit backlog: Backlog, id: OrderId) {
  claim State.withdraw never called and place never called

  // The only news that it words for its caller is what it has just taken.
  claim before protocol.news_reply(news) {
    last State.take_news returned taken and taken.any(piece => identical(piece, news))
  }

  loop {
    // A shutdown doesn't end this wait, so it's short. A caller that has closed its sending side
    // may still be reading, so that doesn't end the order.
    connection.flush()
    _ = connection.wait_for(
      news_for(id),
      500ms,
      () => shared_state.read(Shared, state => state.has_news(id)),
    )

    for news in take_news(id) {
      // This comes first, or an order that's sent on reading the reply could be stopped too.
      if news is :stopped { backlog.stop(edit connection) }
      connection.send(protocol.news_reply(news))
      if news is not :progress(_) { return }
    }

    if listener.is_stopping() { return connection.send(protocol.shutdown_reply) }
  }
}

fn take_news(order: OrderId) -> List<News> {
  claim last State.take_news returned taken and identical(taken, result)

  shared_state.change(Shared, (state, _) => state.take_news(order))
}
