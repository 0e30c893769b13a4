// These tests run the real main on a simulated network and clock.
import server/scenarios { checkpoint, send_sigterm, wait, write_bytes }
import ./scenes/callers { ask, send, send_and_finish, stop_after }
import ./scenes/replies { last_line, thousandths, whole }
import ./scenes/waiting { FewWaiting, Waiting, expect_replies, lines_of }

pub fn with_server(options: Str = "", scene: fn()) {
  scenarios.run(
    main,
    settings: "--listen 127.0.0.1:{scenarios.port} {options}".words().list(),
    scene,
  )
}

test "a caller that waits minutes for a sounding isn't dropped as idle" with scenarios {
  with_server("--pace 1", () => {
    expect ask("a", "SOUND 60\n").starts_with("OK position=60.000 ")
    expect whole(send("a", "STATUS\n"), "time") > 120
  })
}

test "commands that are sent together are answered in order" with scenarios {
  with_server(() => {
    _ = send("a", "SOUND 10\nSOUND 20\nSTATUS\n")
    wait(10s)
    expect send("a", "").lines().map(line => thousandths(line, "position"))
      == [10_000, 20_000, 20_000]
  })
}

test "a shutdown ends the order that's under way" with scenarios {
  with_server(() => {
    expect send("a", "SOUND 60\n") == ""
    since = checkpoint()
    send_sigterm()
    expect send("a", "") == "ERR shutdown\n"
    expect since.exit_codes() == [0]
  })
}

test "a shutdown answers the orders that are waiting behind it" with scenarios {
  with_server(() => {
    expect send("a", "SOUND 60\n".repeat(20)) == ""
    send_sigterm()
    expect send("a", "") == "ERR shutdown\n".repeat(20)
  })
}

test "a shutdown is prompt, and answers every command that has arrived" (waiting: FewWaiting)
    with scenarios {
  with_server(() => {
    commands = [Waiting.sound] + waiting
    expect send("a", lines_of(commands)) == ""
    since = checkpoint()
    send_sigterm()
    expect since.exit_codes() == [0]
    expect checkpoint().at - since.at < 1000

    expect_replies(send("a", ""), commands, order_reply: "ERR shutdown")
  })
}

test "a bad argument keeps the connection, and anything but a command closes it" with scenarios {
  with_server(() => {
    expect send("a", "TRUTH now\n") == "ERR bad-argument usage: TRUTH\n"

    reply = write_bytes("a", "SWIM\nTRUTH\n", 1s)
    expect reply.bytes() == "ERR unknown-command\n"
    expect reply.is_closed()

    expect send("b", "{"x".repeat(300)}\n") == "ERR too-long\n"
  })
}

test "a shutdown doesn't wait for an idle caller" with scenarios {
  with_server(() => {
    expect send("a", "TRUTH\n").starts_with("OK")
    since = checkpoint()
    send_sigterm()
    expect since.exit_codes() == [0]
    expect checkpoint().at - since.at < 1000
  })
}

// The connection hears nothing until a minute after `since`, and within five seconds more it's told
// that it's idle and is closed. A scene's reads linger, so its times can be out by up to 250 ms.
fn expect_idle_after_a_minute(connection: Str, since: scenarios.Checkpoint) {
  quiet = write_bytes(connection, "", Duration.from_ms(since.at + 59_750 - checkpoint().at))
  expect quiet.bytes().is_empty() and not quiet.is_closed()

  goodbye = write_bytes(connection, "", 5s)
  expect goodbye.bytes() == "ERR idle\n" and goodbye.is_closed()
}

test "a connection that's held ready for a STOP stays open while the machine works" with scenarios {
  with_server("--pace 1", () => {
    expect send("b", "STATUS\n").starts_with("OK ")
    expect send("c", "") == ""
    expect send("a", "CROSS\n") == ""
    wait(5m)

    stopped = checkpoint()
    expect send("c", "STOP\n") == "OK\n"
    expect last_line(ask("a", "")) == "ERR stopped"
    expect_idle_after_a_minute("b", stopped)
  })
}

// What the caller that's watched sends, and then what the operator and the crew do. Each of these
// starts its minute again.
table Disturbance | watched: Str | operator: Str | crew: Str | duration: Duration {
  command         | "TRUTH\n"    | ""            | ""        | 0s
  part_of_line    | " "          | ""            | ""        | 0s
  brief_order     | ""           | "SOUND 60\n"  | "STOP\n"  | 10ms
  long_order      | ""           | "SOUND 60\n"  | "STOP\n"  | 70s
  whole_order     | ""           | "SOUND 0\n"   | ""        | 5m
}

type UnderAMinute = Int where 0 <= it <= 59
type FewDisturbances = List<(UnderAMinute, Disturbance)> where it.size <= 3

test "a connection is closed after just an unbroken minute of silence and an idle machine" (
  disturbances: FewDisturbances,
) with scenarios {
  with_server("--pace 1", () => {
    var since = checkpoint()
    _ = write_bytes("watched", "", 1ms)
    for i, (pause, disturbance) in disturbances {
      wait(Duration.from_seconds(pause))
      expect not write_bytes("watched", disturbance.watched, 100ms).is_closed()
      since = checkpoint()
      if disturbance.operator.is_empty() { continue }

      _ = write_bytes("operator-{i}", disturbance.operator, disturbance.duration)
      since = checkpoint()
      _ = write_bytes("crew-{i}", disturbance.crew, 1ms)
    }

    // Other callers don't keep it open unless the machine works.
    wait(30s)
    expect send("other", "STOP\nRESUME\nRIVER 6 100\n") == "OK\nERR nothing-stopped\nOK\n"
    expect_idle_after_a_minute("watched", since)
  })
}

test "a STOP behind blank lines is obeyed" with scenarios {
  with_server(() => {
    expect send("a", "CROSS\n") == ""
    reply = write_bytes("b", "\n\r\n \t\nSTOP\n", 1s)
    expect reply.bytes() == "OK\n" and not reply.is_closed()
    expect send("a", "") == "ERR stopped\n"
  })
}

test "a STOP that's unfinished, or is behind an unknown command, isn't obeyed" with scenarios {
  with_server(() => {
    _ = stop_after("CROSS", 1)
    expect send("a", "RESUME\n") == ""
    expect send_and_finish("GAUGINGS\nSTOP") == "OK gaugings=0 used=0\nERR unfinished-line\n"
    expect send_and_finish("GAUGINGS\n ") == "OK gaugings=0 used=0\n"
    expect send_and_finish("SWIM\nSTOP\n") == "ERR unknown-command\n"
    expect ask("a", "").ends_with(" verdict=good\n")
  })
}

table LineKind | words: Str  | reply: Str {
  empty        | ""          | ""
  blank        | "\t  \t"    | ""
  stop         | " STOP\t"   | "OK\n"
  flood        | "RIVER 6 0" | "OK\n"
  mistake      | "STOP it"   | "ERR bad-argument usage: STOP\n"
}

type FewLines = List<(LineKind, Bool)> where it.size <= 8
type CutInLine = Int where 0 <= it <= 10

test "every line but a blank one gets one reply, and only a whole one is obeyed" (
  lines: FewLines,
  last: LineKind,
  cut: CutInLine,
) with scenarios {
  order = each("", "SOUND 0\n")
  with_server(() => {
    var sent = "{order}", expected = send_and_finish(order)
    for (line, has_cr) in lines {
      sent.add(line.words + if has_cr { "\r\n" } else { "\n" })
      expected.add(line.reply)
    }

    unfinished = "{last.words}\r".first_bytes(cut)
    if not unfinished.is_blank() { expected.add("ERR unfinished-line\n") }
    expect send_and_finish(sent + unfinished) == expected

    is_flooded = lines.any(((line, _)) => line is :flood)
    expect thousandths(send("a", "TRUTH\n"), "level") == if is_flooded { 6_000 } else { 5_000 }
  })
}

test "other white space, long lines and HTTP aren't taken for blank or unfinished lines"
    with scenarios {
  with_server(() => {
    for line in ["\u{c}", "\r ", "\u{a0}"] {
      expect send_and_finish("{line}\nSTOP\n") == "ERR unknown-command\n"
    }

    expect send_and_finish(" ".repeat(256) + "\nSTOP\n") == "OK\n"
    expect send_and_finish(" ".repeat(257) + "\nSTOP\n") == "ERR too-long\n"
    expect send_and_finish("x".repeat(300)) == "ERR too-long\n"
    expect send_and_finish("POST / HTTP/1.1\r\n\r\nSTOP\nSTOP") == ""
  })
}
