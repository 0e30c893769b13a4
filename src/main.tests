// These tests run the real main on a simulated network and clock.
import tasks
import server/scenarios { checkpoint, close, send_sigterm, wait, write_bytes }
import ./gauging { Limits }
import ./scenes/callers { ask, ask_for_lines, send, send_and_finish, stop_after }
import ./scenes/replies {
  column, expect_consistent_report, last_line, listed, measurements, sounded_at, thousandths, whole,
}
import ./scenes/waiting { FewWaiting, Waiting, expect_replies, lines_of }

pub fn with_server(options: Str = "", scene: fn()) {
  scenarios.run(
    main,
    settings: "--listen 127.0.0.1:{scenarios.port} {options}".words().list(),
    scene,
  )
}

test "a caller that waits minutes for a sounding isn't dropped as idle" with scenarios {
  with_server("--pace 1", () => {
    expect ask("a", "SOUND 60\n").starts_with("OK position=60.000 ")
    expect whole(send("a", "STATUS\n"), "time") > 120
  })
}

test "commands that are sent together are answered in order" with scenarios {
  with_server(() => {
    _ = send("a", "SOUND 10\nSOUND 20\nSTATUS\n")
    wait(10s)
    expect send("a", "").lines().map(line => thousandths(line, "position"))
      == [10_000, 20_000, 20_000]
  })
}

test "another caller can watch an order and stop it" with scenarios {
  with_server(() => {
    expect send("a", "SOUND 20\n") == ""
    during = send("b", "STATUS\n")
    expect during.contains("machine=busy") and during.contains("meter=wet")

    expect send("b", "STOP\n") == "OK\n"
    expect send("a", "") == "ERR stopped\n"
    wait(1s)
    after = send("b", "STATUS\n")
    expect after.contains("machine=idle") and after.contains("meter=dry")
    expect send("b", "STOP\n") == "OK\n"
  })
}

test "a stopped caller that hangs up takes nothing from the next order" with scenarios {
  with_server(() => {
    _ = send("a", "CROSS\n")
    var reply = send("b", "STOP\nCROSS first=2 share=100\n")
    close("a")
    reply.add(ask("b", ""))
    expect reply.starts_with("OK\n") and measurements(reply, "SOUNDING ").size == 2
    expect_consistent_report(reply, Limits { share: 100_000 })
  })
}

test "STOP leaves the trolley where it is, with the meter still down" with scenarios {
  with_server(() => {
    expect send("a", "SOUND 20\n") == ""
    stopped = send("b", "STOP\nSTATUS\n")
    expect stopped.contains("machine=idle") and stopped.contains("meter=wet")
    expect thousandths(stopped, "position") == 20_000

    wait(1s)
    expect thousandths(send("b", "STATUS\n"), "position") == 20_000
  })
}

test "a caller that hangs up during a crossing frees the machine" with scenarios {
  with_server(() => {
    _ = send("a", "CROSS first=500\n")
    close("a")
    wait(10s)
    status = send("b", "STATUS\n")
    expect status.contains("machine=idle") and status.contains("meter=dry")
  })
}

test "RESUME is refused unless the machine is idle and a crossing was stopped" with scenarios {
  with_server(() => {
    expect ask("a", "RESUME\n") == "ERR nothing-stopped\n"
    expect ask("a", "RESUME 1\n") == "ERR bad-argument usage: RESUME\n"

    expect send("a", "SOUND 45\n") == ""
    expect ask("b", "STOP\n") == "OK\n"
    expect send("a", "RESUME\n") == "ERR stopped\nERR nothing-stopped\n"

    expect send("a", "CROSS first=2 share=100\n") == ""
    expect ask("b", "RESUME\n") == "ERR busy\n"
    expect ask("a", "").ends_with(" verdict=good\n")
    expect ask("b", "RESUME\n") == "ERR nothing-stopped\n"
  })
}

test "RESUME takes the soundings that are left, and only then is the crossing in the book"
    with scenarios {
  with_server(() => {
    expect sounded_at(stop_after("CROSS first=4 share=100", 2)) == [7_500, 22_500]
    status = send("b", "STATUS\n")
    expect status.contains(" machine=idle ")
    expect ask("b", "GAUGINGS\n") == "OK gaugings=0 used=0\n"

    reply = ask("a", "RESUME\n")
    expect sounded_at(reply) == [37_500, 52_500]
    expect column(reply, "STRIP", "flow") == [31_499, 27_908, 148_791, 23_025]
    expect last_line(reply).starts_with("OK flow=231.223 strips=4 number=1 ")
    expect reply.ends_with(" verdict=good\n")
    expect whole(reply, "start") < whole(status, "time") < whole(reply, "end")

    expect ask("b", "GAUGINGS\n").lines() == [listed(reply, used: "yes"), "OK gaugings=1 used=1"]
    expect ask("a", "RESUME\n") == "ERR nothing-stopped\n"
  })
}

test "a crossing that's stopped twice adds no more soundings than its CROSS allowed"
    with scenarios {
  with_server(() => {
    expect sounded_at(stop_after("CROSS first=2 extra=2 share=30", 1)) == [15_000]
    expect sounded_at(stop_after("RESUME", 2)) == [45_000, 30_000]

    reply = ask("a", "RESUME\n")
    expect sounded_at(reply) == [22_500]
    expect column(reply, "STRIP", "flow") == [58_608, 13_954, 72_006, 92_180]
    expect last_line(reply).starts_with("OK flow=236.748 strips=4 number=1 ")
    expect reply.ends_with(" verdict=doubtful doubts=share\n")
  })
}

test "a stopped crossing outlasts its caller, an idle STOP, a refusal and a sounding"
    with scenarios {
  with_server(() => {
    _ = stop_after("CROSS first=2 share=100", 1)
    close("a")
    expect ask("b", "STOP\n") == "OK\n"
    expect ask("b", "CROSS first=0\n").starts_with("ERR bad-argument ")
    expect ask("b", "SOUND 27.5\n").contains(" depth=2.901 speed=1.436 ")

    reply = ask("b", "RESUME\n")
    expect sounded_at(reply) == [45_000]
    expect column(reply, "STRIP", "position") == [15_000, 45_000]
    expect last_line(reply).starts_with("OK flow=216.680 strips=2 number=1 ")
  })
}

test "a stopped crossing outlasts orders that the machine refuses, and a stopped sounding"
    with scenarios {
  with_server(() => {
    _ = stop_after("CROSS first=2 share=100", 1)
    expect send("a", "SOUND 61\nSOUND 45\n") == "ERR bad-argument usage: SOUND 0..WIDTH\n"
    expect send("b", "CROSS\nRESUME\nSTOP\n") == "ERR busy\nERR busy\nOK\n"
    expect ask("a", "") == "ERR stopped\n"

    reply = ask("b", "resume\n")
    expect sounded_at(reply) == [45_000]
    expect last_line(reply).starts_with("OK flow=216.680 strips=2 number=1 ")
  })
}

fn stop_in_first_sounding() {
  expect send("a", "CROSS first=2 share=100\n") == ""
  expect ask("b", "STATUS\n").ends_with(" meter=wet\n")
  expect ask("b", "STOP\n") == "OK\n"
  expect ask("a", "") == "ERR stopped\n"
}

test "a crossing can be resumed before it has any sounding" with scenarios {
  with_server(() => {
    stop_in_first_sounding()
    reply = ask("a", "RESUME\n")
    expect reply.lines()[0]
      == "SOUNDING position=15.000 depth=2.442 speed=1.280 level=5.000 line=9.443 angle=1.071"
    expect last_line(reply).starts_with("OK flow=216.680 strips=2 number=1 ")
  })
}

test "a sounding that was cut short keeps none of its readings" with scenarios {
  with_server(() => {
    stop_in_first_sounding()
    expect ask("b", "RIVER 6 0\n") == "OK\n"
    resumed = measurements(ask("a", "RESUME\n"), "SOUNDING ")
    expect resumed[..1] == measurements(ask("a", "SOUND 15\n"), "OK ")
  })
}

test "a crossing that's stopped after its last sounding has only its report left" with scenarios {
  with_server("--pace 1", () => {
    soundings = stop_after("CROSS first=1 share=100", 1)
    expect ask("b", "GAUGINGS\n") == "OK gaugings=0 used=0\n"

    report = ask("b", "RESUME\n")
    expect report.starts_with("STRIP ")
    expect_consistent_report(soundings + report, Limits { share: 100_000 })
  })
}

test "of callers that resume at once, one gets the rest of the crossing and the others hear busy"
    with scenarios {
  with_server(() => {
    start = stop_after("CROSS first=3 share=100", 1)
    replies = simulate(only: [], () => tasks.map_index(3, i => ask("caller-{i}", "RESUME\n")))
    [rest] = replies.filter(reply => reply != "ERR busy\n") else panic("just one should resume")
    expect_consistent_report(start + rest, Limits { share: 100_000 })
    expect ask("a", "GAUGINGS\n").lines() == [listed(rest, used: "yes"), "OK gaugings=1 used=1"]
  })
}

test "only the latest stopped crossing is kept" with scenarios {
  with_server(() => {
    _ = stop_after("CROSS first=4 share=100", 1)
    _ = stop_after("CROSS first=2 share=100", 1)
    reply = ask("a", "RESUME\n")
    expect sounded_at(reply) == [45_000]
    expect last_line(reply).starts_with("OK flow=216.680 strips=2 number=1 ")
    expect ask("a", "RESUME\n") == "ERR nothing-stopped\n"
  })
}

test "a new CROSS discards the stopped one" with scenarios {
  with_server(() => {
    _ = stop_after("CROSS first=4 share=100", 1)
    expect whole(ask("a", "CROSS first=2 share=100\n"), "number") == 1
    expect ask("a", "RESUME\n") == "ERR nothing-stopped\n"
  })
}

fn wait_until_idle() {
  scenarios.wait_for(10s, () => send("b", "STATUS\n").contains(" machine=idle "))
}

test "a resumed crossing outlasts its caller's hang-up, and one during a sounding" with scenarios {
  with_server(() => {
    ordered = whole(send("b", "STATUS\n"), "time")
    _ = stop_after("CROSS first=6 share=100", 2)
    expect send("a", "RESUME\n") == ""
    close("a")
    wait_until_idle()
    expect send("b", "GAUGINGS\n") == "OK gaugings=0 used=0\n"

    expect send("c", "SOUND 27.5\n") == ""
    close("c")
    wait_until_idle()

    // The hang-up was noticed a sounding or two late.
    reply = ask("b", "RESUME\n")
    expect sounded_at(reply) == [35_000, 45_000, 55_000] or sounded_at(reply) == [45_000, 55_000]
    expect column(reply, "STRIP", "flow") == [15_763, 31_258, 27_223, 99_634, 40_969, 14_839]
    expect last_line(reply).starts_with("OK flow=229.686 strips=6 number=1 ")
    expect ordered <= whole(reply, "start") <= ordered + 15
    expect reply.ends_with(" verdict=good\n")
    expect ask("b", "RESUME\n") == "ERR nothing-stopped\n"
  })
}

test "a new crossing whose caller hangs up is kept, and watches the river" with scenarios {
  with_server(() => {
    _ = ask_for_lines("a", "CROSS first=6 share=100\n", 1)
    close("a")
    wait_until_idle()
    expect send("b", "RIVER 6 0\nRIVER 5 0\nGAUGINGS\n") == "OK\nOK\nOK gaugings=0 used=0\n"

    total = last_line(ask("b", "RESUME\n"))
    expect total.starts_with("OK flow=229.686 strips=6 number=1 ")
    expect total.ends_with(" rise=1.000 fall=1.000 verdict=doubtful doubts=rise,fall")
  })
}

test "a surge that passes while a crossing is stopped makes it doubtful" with scenarios {
  seconds = each(0, 30)
  with_server(() => {
    _ = stop_after("CROSS first=2 share=100", 1)
    for level in ["5.151", "5"] {
      expect send("b", "RIVER {level} {seconds}\n") == "OK\n"
      wait(1s)
    }

    expect ask("a", "RESUME\n").ends_with(
      " first-level=5.000 last-level=5.000 rise=0.151 fall=0.151 verdict=doubtful doubts=rise,fall\n"
    )
  })
}

// The machine is idle, and for a while the trolley stays where this STATUS reply showed it.
fn expect_standstill(status: Str) {
  wait(2s)
  later = send("b", "STATUS\n")
  expect later.contains(" machine=idle ")
  expect thousandths(later, "position") == thousandths(status, "position")
}

test "a STOP also ends the orders that are waiting behind the one under way" with scenarios {
  rest = "CROSS first=2 share=100\nGAUGINGS\nSOUND 27.5\nRESUME 1\nRESUME\n"
  (together, later) = each((rest, ""), ("", rest))
  with_server(() => {
    expect sounded_at(ask_for_lines("a", "CROSS first=4 share=100\n{together}", 1)) == [7_500]
    expect sounded_at(ask_for_lines("a", later, 1)) == [22_500]
    expect_standstill(send("b", "STOP\nSTATUS\n"))
    expect send("a", "").lines() == [
      "ERR stopped",
      "ERR stopped",
      "OK gaugings=0 used=0",
      "ERR stopped",
      "ERR bad-argument usage: RESUME",
      "ERR stopped",
    ]

    reply = ask("a", "RESUME\n")
    expect sounded_at(reply) == [37_500, 52_500]
    expect last_line(reply).starts_with("OK flow=231.223 strips=4 number=1 ")
  })
}

test "one STOP ends a thousand waiting crossings, even if their caller has hung up" with scenarios {
  hangs_up = each(false, true)
  with_server(() => {
    orders = "CROSS first=4 share=100\n" + "CROSS first=2 share=100\n".repeat(1_000)
    _ = ask_for_lines("a", orders, 2)
    if hangs_up { close("a") }
    expect_standstill(send("b", "STOP\nSTATUS\n"))
    if not hangs_up { expect send("a", "") == "ERR stopped\n".repeat(1_001) }
    expect last_line(ask("b", "RESUME\n")).starts_with("OK flow=231.223 strips=4 number=1 ")
  })
}

test "a shutdown ends the order that's under way" with scenarios {
  with_server(() => {
    expect send("a", "SOUND 60\n") == ""
    since = checkpoint()
    send_sigterm()
    expect send("a", "") == "ERR shutdown\n"
    expect since.exit_codes() == [0]
  })
}

test "a shutdown answers the orders that are waiting behind it" with scenarios {
  with_server(() => {
    expect send("a", "SOUND 60\n".repeat(20)) == ""
    send_sigterm()
    expect send("a", "") == "ERR shutdown\n".repeat(20)
  })
}

test "a shutdown is prompt, and answers every command that has arrived" (waiting: FewWaiting)
    with scenarios {
  with_server(() => {
    commands = [Waiting.sound] + waiting
    expect send("a", lines_of(commands)) == ""
    since = checkpoint()
    send_sigterm()
    expect since.exit_codes() == [0]
    expect checkpoint().at - since.at < 1000

    expect_replies(send("a", ""), commands, order_reply: "ERR shutdown")
  })
}

type CutInResume = Int where 0 <= it <= 6

test "a STOP refuses just the orders whose whole lines have arrived" (
  together: FewWaiting,
  later: FewWaiting,
  cut: CutInResume,
) with scenarios {
  under_way = each("SOUND 60", "CROSS first=2 share=100", "RESUME")
  with_server(() => {
    _ = stop_after("CROSS first=2 share=100", 1)
    _ = write_bytes("a", "{under_way}\n{lines_of(together)}", 200ms)
    _ = write_bytes("a", lines_of(later) + "RESUME"[..cut], 200ms)
    expect_standstill(send("b", "STOP\nSTATUS\n"))

    commands = [Waiting.sound] + together + later
    expect_replies(send("a", ""), commands, order_reply: "ERR stopped")

    left: List<Int> = if under_way.starts_with("CROSS") { [15_000, 45_000] } else { [45_000] }
    expect sounded_at(ask("a", "RESUME\n"[cut..])) == left
  })
}

test "a STOP holds however many orders are waiting" with scenarios {
  size = each(32 << 10, (64 << 10) - 8, 64 << 10, 100 << 10)
  with_server(() => {
    orders = "SOUND 1\n".repeat(size / 8)
    _ = ask_for_lines("a", "CROSS first=2 share=100\n{orders}", 1)
    expect_standstill(send("b", "STOP\nSTATUS\n"))
    expect send("a", "").count("ERR stopped\n") == 1 + size / 8
    expect sounded_at(ask("b", "RESUME\n")) == [45_000]

    // Past the limit in README.md, that connection's later orders are refused too.
    expect ask("a", "SOUND 1\n").starts_with(if size > 64 << 10 { "ERR stopped" } else { "OK " })
  })
}

test "a place beyond the far bank is a bad argument, even behind a stopped order" with scenarios {
  with_server(() => {
    expect send("a", "SOUND 60\nSOUND 60.001\nSOUND 60\n") == ""
    expect send("b", "STOP\n") == "OK\n"
    expect send("a", "") == "ERR stopped\nERR bad-argument usage: SOUND 0..WIDTH\nERR stopped\n"
  })
}

test "a bad argument keeps the connection, and anything but a command closes it" with scenarios {
  with_server(() => {
    expect send("a", "TRUTH now\n") == "ERR bad-argument usage: TRUTH\n"

    reply = write_bytes("a", "SWIM\nTRUTH\n", 1s)
    expect reply.bytes() == "ERR unknown-command\n"
    expect reply.is_closed()

    expect send("b", "{"x".repeat(300)}\n") == "ERR too-long\n"
  })
}

test "a shutdown doesn't wait for an idle caller" with scenarios {
  with_server(() => {
    expect send("a", "TRUTH\n").starts_with("OK")
    since = checkpoint()
    send_sigterm()
    expect since.exit_codes() == [0]
    expect checkpoint().at - since.at < 1000
  })
}

// The connection hears nothing until a minute after `since`, and within five seconds more it's told
// that it's idle and is closed. A scene's reads linger, so its times can be out by up to 250 ms.
fn expect_idle_after_a_minute(connection: Str, since: scenarios.Checkpoint) {
  quiet = write_bytes(connection, "", Duration.from_ms(since.at + 59_750 - checkpoint().at))
  expect quiet.bytes().is_empty() and not quiet.is_closed()

  goodbye = write_bytes(connection, "", 5s)
  expect goodbye.bytes() == "ERR idle\n" and goodbye.is_closed()
}

test "a connection that's held ready for a STOP stays open while the machine works" with scenarios {
  with_server("--pace 1", () => {
    expect send("b", "STATUS\n").starts_with("OK ")
    expect send("c", "") == ""
    expect send("a", "CROSS\n") == ""
    wait(5m)

    stopped = checkpoint()
    expect send("c", "STOP\n") == "OK\n"
    expect last_line(ask("a", "")) == "ERR stopped"
    expect_idle_after_a_minute("b", stopped)
  })
}

// What the caller that's watched sends, and then what the operator and the crew do. Each of these
// starts its minute again.
table Disturbance | watched: Str | operator: Str | crew: Str | duration: Duration {
  command         | "TRUTH\n"    | ""            | ""        | 0s
  part_of_line    | " "          | ""            | ""        | 0s
  brief_order     | ""           | "SOUND 60\n"  | "STOP\n"  | 10ms
  long_order      | ""           | "SOUND 60\n"  | "STOP\n"  | 70s
  whole_order     | ""           | "SOUND 0\n"   | ""        | 5m
}

type UnderAMinute = Int where 0 <= it <= 59
type FewDisturbances = List<(UnderAMinute, Disturbance)> where it.size <= 3

test "a connection is closed after just an unbroken minute of silence and an idle machine" (
  disturbances: FewDisturbances,
) with scenarios {
  with_server("--pace 1", () => {
    var since = checkpoint()
    _ = write_bytes("watched", "", 1ms)
    for i, (pause, disturbance) in disturbances {
      wait(Duration.from_seconds(pause))
      expect not write_bytes("watched", disturbance.watched, 100ms).is_closed()
      since = checkpoint()
      if disturbance.operator.is_empty() { continue }

      _ = write_bytes("operator-{i}", disturbance.operator, disturbance.duration)
      since = checkpoint()
      _ = write_bytes("crew-{i}", disturbance.crew, 1ms)
    }

    // Other callers don't keep it open unless the machine works.
    wait(30s)
    expect send("other", "STOP\nRESUME\nRIVER 6 100\n") == "OK\nERR nothing-stopped\nOK\n"
    expect_idle_after_a_minute("watched", since)
  })
}

test "a STOP behind blank lines is obeyed" with scenarios {
  with_server(() => {
    expect send("a", "CROSS\n") == ""
    reply = write_bytes("b", "\n\r\n \t\nSTOP\n", 1s)
    expect reply.bytes() == "OK\n" and not reply.is_closed()
    expect send("a", "") == "ERR stopped\n"
  })
}

test "a STOP that's unfinished, or is behind an unknown command, isn't obeyed" with scenarios {
  with_server(() => {
    _ = stop_after("CROSS", 1)
    expect send("a", "RESUME\n") == ""
    expect send_and_finish("GAUGINGS\nSTOP") == "OK gaugings=0 used=0\nERR unfinished-line\n"
    expect send_and_finish("GAUGINGS\n ") == "OK gaugings=0 used=0\n"
    expect send_and_finish("SWIM\nSTOP\n") == "ERR unknown-command\n"
    expect ask("a", "").ends_with(" verdict=good\n")
  })
}

table LineKind | words: Str  | reply: Str {
  empty        | ""          | ""
  blank        | "\t  \t"    | ""
  stop         | " STOP\t"   | "OK\n"
  flood        | "RIVER 6 0" | "OK\n"
  mistake      | "STOP it"   | "ERR bad-argument usage: STOP\n"
}

type FewLines = List<(LineKind, Bool)> where it.size <= 8
type CutInLine = Int where 0 <= it <= 10

test "every line but a blank one gets one reply, and only a whole one is obeyed" (
  lines: FewLines,
  last: LineKind,
  cut: CutInLine,
) with scenarios {
  order = each("", "SOUND 0\n")
  with_server(() => {
    var sent = "{order}", expected = send_and_finish(order)
    for (line, has_cr) in lines {
      sent.add(line.words + if has_cr { "\r\n" } else { "\n" })
      expected.add(line.reply)
    }

    unfinished = "{last.words}\r".first_bytes(cut)
    if not unfinished.is_blank() { expected.add("ERR unfinished-line\n") }
    expect send_and_finish(sent + unfinished) == expected

    is_flooded = lines.any(((line, _)) => line is :flood)
    expect thousandths(send("a", "TRUTH\n"), "level") == if is_flooded { 6_000 } else { 5_000 }
  })
}

test "other white space, long lines and HTTP aren't taken for blank or unfinished lines"
    with scenarios {
  with_server(() => {
    for line in ["\u{c}", "\r ", "\u{a0}"] {
      expect send_and_finish("{line}\nSTOP\n") == "ERR unknown-command\n"
    }

    expect send_and_finish(" ".repeat(256) + "\nSTOP\n") == "OK\n"
    expect send_and_finish(" ".repeat(257) + "\nSTOP\n") == "ERR too-long\n"
    expect send_and_finish("x".repeat(300)) == "ERR too-long\n"
    expect send_and_finish("POST / HTTP/1.1\r\n\r\nSTOP\nSTOP") == ""
  })
}
