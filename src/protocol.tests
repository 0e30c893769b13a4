test "numbers are read exactly, up to the ends of their ranges" {
  expect parse("RIVER 4 0") == :river(4_000, 0)
  expect parse("  river  10.000 604800 ") == :river(10_000, 604_800)
}

test "a command with bad arguments is refused" {
  line = each(
    "STATUS now",
    "STOP it",
    "SOUND",
    "SOUND -0.001",
    "SOUND 1.0001",
    "RIVER 5",
    "RIVER 3.999 0",
    "RIVER 10.001 0",
    "RIVER 5 -1",
    "RIVER 5 604801",
    "RIVER NaN 1",
  )
  expect parse(line) fails :bad_argument(_)
}

test "other lines aren't commands" {
  expect parse(each("", " ", "HELO there")) fails :unknown_command
  expect parse([0xff]) fails :unknown_command
}

test "no line makes the parser panic" (verb: Verb, rest: List<u8>) {
  _ = parse(concat(["{verb.name} ", rest])) catch _ { return }
}
