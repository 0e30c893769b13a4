import ./gauging { Limits }
import ./talk

test "numbers are read exactly, up to the ends of their ranges" {
  expect parse("RIVER 4 0") == :river(4_000, 0)
  expect parse("  river  10.000 604800 ") == :river(10_000, 604_800)
}

test "a crossing's options come in any order" {
  expect parse("CROSS") == :order(:cross(Plan {}))
  expect parse("CROSS rise=0.2 first=7 extra=0 share=2.5")
    == :order(:cross(Plan { first: 7, extra: 0, limits: Limits { share: 2_500, rise: 200 } }))
}

test "any plan is read just as its caller wrote it" (plan: Plan) {
  limits = "share={F64(plan.limits.share) / 1000.0} rise={F64(plan.limits.rise) / 1000.0}"
    + " fall={F64(plan.limits.fall) / 1000.0}"
  expect parse("CROSS first={plan.first} extra={plan.extra} {limits}") == :order(:cross(plan))
}

test "options that are left out have the defaults in README.md" {
  limits = Limits { share: 10_000, rise: 150, fall: 150 }
  expect parse("CROSS") == :order(:cross(Plan { first: 20, extra: 30, limits }))
  expect parse("CROSS rise=6") == :order(:cross(Plan { limits: Limits { ..limits, rise: 6_000 } }))
  expect parse("CROSS fall=6") == :order(:cross(Plan { limits: Limits { ..limits, fall: 6_000 } }))
}

test "a command with bad arguments is refused" {
  line = each(
    "STATUS now",
    "STOP it",
    "SOUND",
    "SOUND -0.001",
    "SOUND 1.0001",
    "CROSS first",
    "CROSS first=0",
    "CROSS first=501",
    "CROSS first=5 first=6",
    "CROSS share=0.999",
    "CROSS extra=501",
    "CROSS rise=-1",
    "CROSS fast=1",
    "RIVER 5",
    "RIVER 3.999 0",
    "RIVER 10.001 0",
    "RIVER 5 -1",
    "RIVER 5 604801",
    "RIVER NaN 1",
    "ACCEPT -1",
    "ACCEPT +",
    "ACCEPT 1 2",
    "ACCEPT -99999999999999999999",
    "ACCEPT 99999999999999999999.5",
  )
  expect parse(line) fails :bad_argument(_)
}

test "other lines aren't commands" {
  expect parse(each("", " ")) == :blank
  expect parse(each("\r", "HELO there")) fails :unknown_command
  expect parse([0xff]) fails :unknown_command
}

test "no line makes the parser panic" (verb: Verb, rest: List<u8>) {
  _ = parse(concat(["{verb.name} ", rest])) catch _ { return }
}

test "a full book of the longest totals fits in the memory that's set aside for a caller" {
  var book = Book()
  for number in 1..=1_000 {
    book.add(Total {
      flow: 200_000_000_000,
      strips: 1_000,
      number,
      start: Int.max_value() - 1,
      end: Int.max_value(),
      mean_level: 10_000,
      first_level: 10_000,
      last_level: 10_000,
      rise: 6_000,
      fall: 6_000,
      doubts: [:rise, :fall, :share],
    })
  }

  expect gaugings_reply(book).size < talk.options.memory_per_connection
}
