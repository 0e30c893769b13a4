// Tries the built server on real sockets: the largest crossing in the highest flood, with a crowd
// of other callers, and then more callers than fit. The program's path is in PROGRAM, and a free
// port in PORT.
import net
import settings
import tasks
import ./harness { call, read_lines, thousandths, with_server }

fn cross_in_a_crowd(port: net.Port) {
  true_flow = thousandths(read_lines(call(port, "RIVER 10 0\nTRUTH\n"))[1], "flow")
  crossing = call(port, "CROSS first=500 extra=500 share=1\n")
  while not read_lines(call(port, "STATUS\n"))[0].contains("machine=busy") {}

  var crowd = List<net.Conn>()
  for _ in 0..200 { crowd.push(call(port, "SOUND 1\n")) }
  for caller in crowd {
    if read_lines(caller) != ["ERR busy"] { panic("an order got in during the crossing") }
  }

  lines = read_lines(crossing)
  strips = lines.filter(line => line.starts_with("STRIP "))
  var covered = 0, flow = 0
  for strip in strips {
    if thousandths(strip, "from") != covered { panic("a gap or an overlap at {strip}") }
    covered = thousandths(strip, "to")
    flow += thousandths(strip, "flow")
  }

  total = lines.last() else panic("no reply")
  if strips.size < 500 or covered != 1_000_000 { panic("the strips don't span the river") }
  if thousandths(total, "flow") != flow { panic("the total isn't the sum of the strips") }
  if (flow - true_flow).abs() * 100 > true_flow { panic("the flow is more than 1% out") }
  if not total.ends_with(" verdict=good") { panic("a steady river was doubted") }
}

// Returns the callers that got in.
fn fill_up(port: net.Port, max_files: Int) -> List<net.Conn> {
  var seated = List<net.Conn>()
  loop {
    caller = net.connect("127.0.0.1", port)
    caller.add("STOP\n")
    reply = (caller.next() else panic("a caller got no reply")).utf8_lossy()
    if reply == "ERR full\n" { return seated }
    if reply != "OK\n" or seated.size == max_files { panic("expected ERR full, not {reply}") }
    seated.push(caller)
  }
}

fn sound_when_full(port: net.Port, max_files: Int) {
  seated = fill_up(port, max_files)
  seated[0].add("SOUND 1\n")
  _ = Net.shutdown(seated[0])
  if not read_lines(seated[0])[0].starts_with("OK position=1.000 ") {
    panic("a full server didn't serve a caller that it had")
  }
}

fn stop_when_full(port: net.Port, max_files: Int) {
  held = net.connect("127.0.0.1", port)
  crossing = call(port, "CROSS first=500\n".repeat(10))

  // By default, a full listener gives away the place of a caller that has said nothing for 5 s.
  _ = tasks.sleep(6s)
  _seated = fill_up(port, max_files)

  held.add("STOP\n")
  _ = Net.shutdown(held)
  if read_lines(held) != ["OK"] {
    panic("the connection that was held for a STOP lost its place")
  }

  if read_lines(crossing).last() != "ERR stopped" { panic("a full server's machine didn't stop") }
}

fn main() {
  port = settings.port("PORT") else panic("PORT isn't set")
  with_server(port, 1_024, () => cross_in_a_crowd(port))
  with_server(port, 128, () => sound_when_full(port, 128))
  with_server(port, 128, () => stop_when_full(port, 128))
}
