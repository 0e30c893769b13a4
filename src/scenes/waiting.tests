// Helpers that put any commands behind an order, for the tests of a STOP and of a shutdown.

// A command that may be waiting behind an order. If it's an order too, its reply depends on what
// ended the first.
pub table Waiting | line: Str    | reply_start: Str? {
  sound           | "SOUND 60"   | none
  cross           | "CROSS"      | none
  resume          | "RESUME"     | none
  status          | "STATUS"     | "OK time="
  truth           | "TRUTH"      | "OK level="
  river           | "RIVER 9 60" | "OK"
  stop            | "STOP"       | "OK"
  gaugings        | "GAUGINGS"   | "OK gaugings=0"
  accept          | "ACCEPT 1"   | "ERR no-gauging"
  rating          | "RATING"     | "OK points=0"
  flow            | "FLOW"       | "ERR unrated"
  mistake         | "SOUND"      | "ERR bad-argument"
}

pub type FewWaiting = List<Waiting> where it.size <= 30

pub fn lines_of(commands: [Waiting]) -> Text {
  commands.map(command => "{command.line}\n").join("")
}

// Each command has one reply, in its turn. Orders get `order_reply`, and the rest their usual one.
pub fn expect_replies(replies: Str, commands: [Waiting], order_reply: Str) {
  expect replies.lines().size == commands.size
  for i, reply in replies.lines() {
    expect reply.starts_with(commands[i].reply_start else order_reply)
  }
}
