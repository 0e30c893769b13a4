// Tells which of a caller's lines were waiting when a STOP ended its order.
import server/listener

// Where the waiting lines end can't be told once there are more bytes of them than this.
const max_size = 64 << 10

// Lines are numbered from 1, in the order that they arrive.
pub type Backlog { current_line: Size = 0, last_stopped_line: Int = 0 }

pub fn Backlog.new() -> Backlog { Backlog {} }

pub fn Backlog.advance(edit self) { @current_line += 1 }

pub fn Backlog.is_stopped(self) -> Bool { @current_line <= @last_stopped_line }

// Stops every whole line that has arrived. If there's too much to see the end of, it stops all that
// this connection will ever bring, so that the machine can't restart.
pub fn Backlog.stop(edit self, edit connection: listener.Connection) {
  // Some may still be in the system's buffer.
  while connection.buffered_size() <= max_size and Net.peek(connection.socket) is :has_input {
    connection.fill_buffer() catch :closed { break }
  }

  @last_stopped_line = if connection.buffered_size() > max_size {
    Int.max_value()
  } else {
    @current_line + connection.buffered().count(byte => byte == '\n')
  }
}
