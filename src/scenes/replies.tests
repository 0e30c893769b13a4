// Helpers that read the server's replies, as field software would.
import ../gauging { Limits }

// Returns what follows the first `name=` in a reply.
pub fn field(reply: Str, name: Str) -> Text {
  reply.words().filter_map(word => word.strip_prefix("{name}=")).first()
    else panic("no {name} in {reply}")
}

type Thousandths = Decimal(3)

// Reads a measurement exactly, so `depth=2.901` is 2_901.
pub fn thousandths(reply: Str, name: Str) -> Int {
  (Thousandths.read(field(reply, name)) else panic("{name} isn't a number in {reply}")).units
}

// Reads a count or a time.
pub fn whole(reply: Str, name: Str) -> Int {
  field(reply, name).to_int() else panic("{name} isn't a whole number in {reply}")
}

pub fn last_line(reply: Str) -> Text { reply.lines().last() else panic("there's no reply") }

// Returns one field from each of a reply's lines of this kind.
pub fn column(reply: Str, kind: Str, name: Str) -> List<Int> {
  reply.lines().filter(line => line.starts_with("{kind} ")).map(line => thousandths(line, name))
}

pub fn sounded_at(reply: Str) -> List<Int> { column(reply, "SOUNDING", "position") }

pub fn measurements(reply: Str, kind: Str) -> List<(Int, Int, Int)> {
  reply.lines().filter(line => line.starts_with(kind)).map(line => {
    (thousandths(line, "position"), thousandths(line, "depth"), thousandths(line, "speed"))
  })
}

// The part of a total that tells it from another crossing of the same water.
fn number_and_times(reply: Str) -> Text {
  "number={whole(reply, "number")} start={whole(reply, "start")} end={whole(reply, "end")}"
}

pub fn without_number_and_times(reply: Str) -> Text { reply.replace(number_and_times(reply), "") }

// The line that GAUGINGS should have for the crossing that got this reply.
pub fn listed(reply: Str, used: Str) -> Text {
  "GAUGING used={used} {last_line(reply).trim_prefix("OK ")}"
}

// Works a crossing of the 60 m river out again from the words that its caller was sent, as field
// software would.
pub fn expect_consistent_report(reply: Str, limits: Limits) {
  expect measurements(reply, "STRIP ") == measurements(reply, "SOUNDING ").sorted()

  strips = reply.lines().filter(line => line.starts_with("STRIP "))
  total = last_line(reply)
  flow = thousandths(total, "flow")
  expect whole(total, "strips") == strips.size
  expect flow == strips.sum(strip => thousandths(strip, "flow"))

  var covered = 0
  for strip in strips {
    expect thousandths(strip, "from") == covered
    expect covered < thousandths(strip, "position") <= thousandths(strip, "to")
    covered = thousandths(strip, "to")

    area = (thousandths(strip, "to") - thousandths(strip, "from")) * thousandths(strip, "depth")
    exact_flow = area * thousandths(strip, "speed")
    expect (thousandths(strip, "flow") * 1_000_000 - exact_flow).abs() <= 500_000
    expect thousandths(strip, "share") == (thousandths(strip, "flow") * 100_000).ceil_div(flow)
  }

  expect covered == 60_000

  soundings = reply.lines()
    .filter(line => line.starts_with("SOUNDING "))
    .sorted_by(line => thousandths(line, "position"))
  var weighted = 0
  for i, strip in strips {
    weighted += thousandths(strip, "flow") * thousandths(soundings[i], "level")
  }

  expect thousandths(total, "mean-level") == (2 * weighted + flow) / (2 * flow)

  var doubts = List<Text>()
  if thousandths(total, "rise") > limits.rise { doubts.push("rise") }
  if thousandths(total, "fall") > limits.fall { doubts.push("fall") }
  if strips.any(strip => thousandths(strip, "share") > limits.share) { doubts.push("share") }
  verdict = if doubts.is_empty() { "good" } else { "doubtful doubts={doubts.join(",")}" }
  expect total.cut_text(" verdict=").1 == verdict
}
