// Handles one connection: it reads each line, carries it out, and sends the reply.
import net
import shared_state
import tasks
import server/listener
import ./protocol { Command }
import ./state { Shared }

const max_line_size = 256

pub const options: listener.Options = listener.Options {
  shutdown_timeout: 4s,
  files_per_connection: 0,
  limits: tasks.Limits { cpu: :per_slice(10s), memory: 4 << 20 },
}

pub fn handle_connection(edit connection: listener.Connection) {
  loop {
    connection.mark_idle()
    line = connection.read_line(max_line_size)
    command = protocol.parse(line) catch error {
      connection.send(protocol.parse_error_reply(error))

      // The caller may be speaking another protocol, so nothing more of it is obeyed.
      if error is :unknown_command { return }
      continue
    }

    run_command(edit connection, command)
  }
}

fn run_command(edit connection: listener.Connection, command: Command) {
  match command {
    :status => {
      connection.send(
        shared_state.read(Shared, state => protocol.status_reply(state.time, state.cableway))
      )
    }
    :river(level, duration) => {
      shared_state.change(Shared, (state, _) => state.change_river(level, duration))
      connection.send("OK\n")
    }
    :truth => connection.send(
      shared_state.read(Shared, state => protocol.truth_reply(state.cableway.river))
    )
  }
}

// The listener calls this whenever a connection ends, unless handle_connection returned normally.
pub fn send_goodbye(socket: net.Conn, reason: listener.EndReason) {
  match reason {
    :full => _ = Net.write(socket, "ERR full\n")
    :too_long => _ = Net.write(socket, "ERR too-long\n")
    :draining | :idle | :stopped(_) | :closed | :aborted => {}
  }
}
