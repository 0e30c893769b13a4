// Reads a caller's lines.
import server/listener
import ./protocol
import ./silence { SilenceTimer }

const max_line_size = 256

pub type Input = line(List<u8>) | unfinished_line | silence

// Waits for the next line. It fails if the connection ends with nothing left to answer.
pub fn next(edit connection: listener.Connection) -> Input {
  var timer = SilenceTimer(connection)
  connection.mark_idle()
  loop {
    {
      return :line(connection.read_line(max_line_size))
    } catch reason {
      if reason is :closed {
        remainder = read_remainder(edit connection)
        if not protocol.is_blank(remainder) { return :unfinished_line }
      }

      if reason is not :idle { fail reason }
    }

    timer.update(connection)
    if timer.has_run_out() { return :silence }
  }
}

// Consumes what a closed connection sent after its last whole line, and drops any final CR. It
// fails with :closed if nothing is left, or if the listener cut the caller off for speaking HTTP or
// TLS.
fn read_remainder(edit connection: listener.Connection) -> List<u8> {
  remainder = connection.read_some(max_line_size + 1)
  remainder.strip_suffix("\r") else remainder
}
