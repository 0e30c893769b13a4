// Fills the built server's book, and has a crowd of callers read it and its rating at once.
import net
import settings
import ./harness { Thousandths, call, read_lines, thousandths, with_server }

fn read_a_full_book(port: net.Port) {
  var listing = List<Text>()
  for level in 4_000..5_000 {
    order = "RIVER {Thousandths.units(level).text()} 0\nCROSS first=1 share=100\n"
    reply = read_lines(call(port, order))
    listing.push("GAUGING used=yes {reply[reply.size - 1].trim_prefix("OK ")}")
  }

  // A depth may read 1 mm less, so two neighboring levels can have the same flow. Those join.
  var flows = listing.map(line => thousandths(line, "flow"))
  flows.dedup()
  listing.push("OK gaugings=1000 used=1000")

  var crowd = List<net.Conn>()
  for _ in 0..100 { crowd.push(call(port, "GAUGINGS\nRATING\nFLOW\n")) }
  for caller in crowd {
    lines = read_lines(caller)
    if lines[..1_001] != listing { panic("the book doesn't say what the totals said") }

    points = lines.filter(line => line.starts_with("POINT "))
    if points.map(point => thousandths(point, "flow")) != flows {
      panic("the rating has other flows")
    }

    if thousandths(lines[lines.size - 1], "flow") != flows.last() {
      panic("the flow isn't the one that was gauged at this level")
    }
  }
}

fn main() {
  port = settings.port("PORT") else panic("PORT isn't set")
  with_server(port, 1_024, () => read_a_full_book(port))
}
