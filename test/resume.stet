// Stops the built server's largest crossing whenever a sounding arrives, and has a new caller
// resume it each time.
import net
import settings
import ./harness { call, read_lines, thousandths, with_server }

fn stop_at_first_news(port: net.Port, order: Str) -> Text {
  caller = call(port, order)
  var received = caller.next() else panic("a caller got no reply")
  if read_lines(call(port, "STOP\n")) != ["OK"] { panic("a STOP wasn't taken") }

  while caller.next() is some(bytes) { received.extend(bytes) }
  received.utf8_lossy()
}

fn positions(replies: Str, kind: Str) -> List<Int> {
  replies.lines().filter(line => line.starts_with(kind)).map(line => thousandths(line, "position"))
}

fn cross_with_stops(port: net.Port) {
  var replies = stop_at_first_news(port, "CROSS first=500 extra=500 share=1\n")
  while replies.ends_with("ERR stopped\n") { replies.add(stop_at_first_news(port, "RESUME\n")) }
  if not replies.contains("ERR stopped\n") { panic("the crossing was never stopped") }

  planned = List.filled_by(500, i => 1_000 + 2_000 * i)
  if positions(replies, "SOUNDING ") != planned { panic("a sounding was lost or repeated") }
  if positions(replies, "STRIP ") != planned { panic("the strips aren't of the whole crossing") }

  total = replies.cut_text("\nOK ").1 else panic("there's no total")
  if read_lines(call(port, "GAUGINGS\n"))
      != ["GAUGING used=yes {total.trim()}", "OK gaugings=1 used=1"] {
    panic("the book doesn't hold that total just once")
  }
}

fn main() {
  port = settings.port("PORT") else panic("PORT isn't set")
  with_server(port, 1_024, () => cross_with_stops(port))
}
