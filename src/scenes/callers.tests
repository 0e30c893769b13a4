// Helpers that play the server's callers. By custom, "a" gives the orders, and "b" watches, stops
// or floods them.
import net
import server/scenarios { write_bytes, write_bytes_until }

// Sends text on the named connection, which stays open, and returns what arrives within a second.
pub fn send(connection: Str, text: Str) -> Text {
  write_bytes(connection, text, 1s).bytes().utf8_lossy()
}

// Like `send`, but reads on until a reply's last line, which starts with OK or ERR.
pub fn ask(connection: Str, text: Str) -> Text {
  reply = write_bytes_until(connection, text, 10m, so_far => {
    received = so_far.bytes().utf8_lossy()
    last = received.lines().last() else ""
    received.ends_with("\n") and (last.starts_with("OK") or last.starts_with("ERR"))
  })

  reply.bytes().utf8_lossy()
}

// Like `send`, but reads on until there are this many lines.
pub fn ask_for_lines(connection: Str, text: Str, lines: Int) -> Text {
  reply = write_bytes_until(connection, text, 10m, so_far => {
    so_far.bytes().utf8_lossy().count("\n") >= lines
  })

  reply.bytes().utf8_lossy()
}

// Sends text on a new connection, closes its sending side, and returns all that comes back.
pub fn send_and_finish(text: Str) -> Text {
  scenarios.main_host().run_function(() => {
    socket = net.connect("127.0.0.1", scenarios.port)
    socket.add(text)
    Net.shutdown(socket)

    var received = List<u8>()
    while socket.next() is some(bytes) { received.extend(bytes) }
    received.utf8_lossy()
  })
}

// Orders a crossing, and has another caller send the river to each level just after the first
// SOUNDING line. Returns the crossing's whole reply.
pub fn cross_through(order: Str, levels: [Str]) -> Text {
  start = ask_for_lines("a", "{order}\n", 1)
  commands = levels.map(level => "RIVER {level} 0\n").join("")
  expect send("b", commands) == "OK\n".repeat(levels.size)
  start + ask("a", "")
}

// A sends the order, and B stops it just after this many SOUNDING lines. Returns those lines.
pub fn stop_after(order: Str, soundings: Int) -> Text {
  start = ask_for_lines("a", "{order}\n", soundings)
  expect ask("b", "STOP\n") == "OK\n"
  expect ask("a", "") == "ERR stopped\n"
  start
}

pub fn gauge_at(level: Str, soundings: Int = 2) {
  expect send("a", "RIVER {level} 0\n") == "OK\n"
  expect ask("a", "CROSS first={soundings} share=100\n").ends_with(" verdict=good\n")
}
