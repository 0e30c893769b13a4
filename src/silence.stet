// Times how long a caller has been silent with the machine idle. Time in which the machine works
// doesn't count, since the connection may be held ready for a STOP.
import shared_state
import server/listener
import ./state { OrderId, Shared }

const max_silence = 60s

// This changes with each part of a line, and with each order, however brief.
data Activity { unread: Int, last_order: OrderId, is_busy: Bool }

pub type SilenceTimer { seen: Activity, since: MonotonicTime }

pub fn SilenceTimer.new(connection: listener.Connection) -> SilenceTimer {
  SilenceTimer { seen: activity(connection), since: Clock.monotonic() }
}

// Starts the time again if the caller has sent anything, or the machine has worked, since the last
// update.
pub fn SilenceTimer.update(edit self, connection: listener.Connection) {
  now = activity(connection)
  if now.is_busy or now != @seen { @since = Clock.monotonic() }
  @seen = now
}

pub fn SilenceTimer.has_run_out(self) -> Bool { Clock.monotonic() - @since >= max_silence }

fn activity(connection: listener.Connection) -> Activity {
  (last_order, is_busy) = shared_state.read(Shared, state => (state.last_order, state.is_busy()))
  Activity { unread: connection.buffered_size(), last_order, is_busy }
}
