// A TCP server that plays a river gauging cableway. README.md lists its commands.
must only panic explicitly

import cli
import net
import shared_state
import tasks
import server/listener
import ./clock
import ./protocol
import ./river { River }
import ./state { Shared, State }
import ./talk
import ./orders

// State's claims are about its methods, so only functions that just call one may edit it.
claim never uses shared_state.change except [
  talk.change_river,
  talk.stop,
  talk.mark,
  orders.take_news,
  orders.place,
  orders.withdraw,
  clock.run,
]

// There's no other way to place an order, to withdraw one, or to read or word its news.
claim never uses State.place except [orders.run]
claim never uses State.take_news except [orders.run]
claim never uses protocol.news_reply except [orders.run]
claim never uses State.withdraw except [orders.run]

// Only a caller stops the machine, changes the river or marks a gauging, and only the clock lets
// time pass.
claim never uses State.stop except [talk.handle_connection]
claim never uses State.change_river except [talk.handle_connection]
claim never uses State.mark except [talk.handle_connection]
claim never uses State.tick except [clock.run]

const first_level = 5_000

type WidthInMeters = Int where 10 <= it <= 1_000

// Plays a gauging cableway above a made-up river.
data Options is cli.Cli {
  listen: net.Address,        // where callers connect
  seed: Int = 1,              // picks the shape of the riverbed
  width: WidthInMeters = 60,  // the river's width, in meters
  pace: clock.Pace = 60,      // how many simulated seconds pass in a real one
}

// The exit code is 2 for a bad option, and 1 for any other failure.
fn main() {
  Options { listen: address, seed, width, pace } = cli.read<Options>("cableway")
  with Shared = state.new(River(seed, width * 1_000, first_level)) {
    has_listened = listener.serve(
      address.host,
      address.port,
      talk.options,
      port => Console.line("listening on {address.line_with_port(port)}"),
      connection => talk.handle_connection(edit connection),
      talk.send_goodbye,
      background: () => clock.run(pace),
    )
    if not has_listened { tasks.quit(1) }
  }
}
