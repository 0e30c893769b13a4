// How lines are read, including those that are blank, unfinished or not commands.
import server/scenarios { wait, write_bytes }
import ../main { with_server }
import ./callers { ask, send, send_and_finish, stop_after }
import ./replies { thousandths }

test "commands that are sent together are answered in order" with scenarios {
  with_server(() => {
    _ = send("a", "SOUND 10\nSOUND 20\nSTATUS\n")
    wait(10s)
    expect send("a", "").lines().map(line => thousandths(line, "position"))
      == [10_000, 20_000, 20_000]
  })
}

test "a bad argument keeps the connection, and anything but a command closes it" with scenarios {
  with_server(() => {
    expect send("a", "TRUTH now\n") == "ERR bad-argument usage: TRUTH\n"

    reply = write_bytes("a", "SWIM\nTRUTH\n", 1s)
    expect reply.bytes() == "ERR unknown-command\n"
    expect reply.is_closed()

    expect send("b", "{"x".repeat(300)}\n") == "ERR too-long\n"
  })
}

test "a STOP behind blank lines is obeyed" with scenarios {
  with_server(() => {
    expect send("a", "CROSS\n") == ""
    reply = write_bytes("b", "\n\r\n \t\nSTOP\n", 1s)
    expect reply.bytes() == "OK\n" and not reply.is_closed()
    expect send("a", "") == "ERR stopped\n"
  })
}

test "a STOP that's unfinished, or is behind an unknown command, isn't obeyed" with scenarios {
  with_server(() => {
    _ = stop_after("CROSS", 1)
    expect send("a", "RESUME\n") == ""
    expect send_and_finish("GAUGINGS\nSTOP") == "OK gaugings=0 used=0\nERR unfinished-line\n"
    expect send_and_finish("GAUGINGS\n ") == "OK gaugings=0 used=0\n"
    expect send_and_finish("SWIM\nSTOP\n") == "ERR unknown-command\n"
    expect ask("a", "").ends_with(" verdict=good\n")
  })
}

table LineKind | words: Str  | reply: Str {
  empty        | ""          | ""
  blank        | "\t  \t"    | ""
  stop         | " STOP\t"   | "OK\n"
  flood        | "RIVER 6 0" | "OK\n"
  mistake      | "STOP it"   | "ERR bad-argument usage: STOP\n"
}

type FewLines = List<(LineKind, Bool)> where it.size <= 8
type CutInLine = Int where 0 <= it <= 10

test "every line but a blank one gets one reply, and only a whole one is obeyed" (
  lines: FewLines,
  last: LineKind,
  cut: CutInLine,
) with scenarios {
  order = each("", "SOUND 0\n")
  with_server(() => {
    var sent = "{order}", expected = send_and_finish(order)
    for (line, has_cr) in lines {
      sent.add(line.words + if has_cr { "\r\n" } else { "\n" })
      expected.add(line.reply)
    }

    unfinished = "{last.words}\r".first_bytes(cut)
    if not unfinished.is_blank() { expected.add("ERR unfinished-line\n") }
    expect send_and_finish(sent + unfinished) == expected

    is_flooded = lines.any(((line, _)) => line is :flood)
    expect thousandths(send("a", "TRUTH\n"), "level") == if is_flooded { 6_000 } else { 5_000 }
  })
}

test "other white space, long lines and HTTP aren't taken for blank or unfinished lines"
    with scenarios {
  with_server(() => {
    for line in ["\u{c}", "\r ", "\u{a0}"] {
      expect send_and_finish("{line}\nSTOP\n") == "ERR unknown-command\n"
    }

    expect send_and_finish(" ".repeat(256) + "\nSTOP\n") == "OK\n"
    expect send_and_finish(" ".repeat(257) + "\nSTOP\n") == "ERR too-long\n"
    expect send_and_finish("x".repeat(300)) == "ERR too-long\n"
    expect send_and_finish("POST / HTTP/1.1\r\n\r\nSTOP\nSTOP") == ""
  })
}
