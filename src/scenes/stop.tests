// What a STOP does to the order that's under way, and to those that are waiting behind it.
import server/scenarios { close, wait, write_bytes }
import ../main { with_server }
import ./callers { ask, ask_for_lines, send, stop_after }
import ./replies { last_line, sounded_at, thousandths }
import ./waiting { FewWaiting, Waiting, expect_replies, lines_of }

// The machine is idle, and for a while the trolley stays where this STATUS reply showed it.
fn expect_standstill(status: Str) {
  wait(2s)
  later = send("b", "STATUS\n")
  expect later.contains(" machine=idle ")
  expect thousandths(later, "position") == thousandths(status, "position")
}

test "another caller can watch an order and stop it" with scenarios {
  with_server(() => {
    expect send("a", "SOUND 20\n") == ""
    during = send("b", "STATUS\n")
    expect during.contains("machine=busy") and during.contains("meter=wet")

    expect send("b", "STOP\n") == "OK\n"
    expect send("a", "") == "ERR stopped\n"
    wait(1s)
    after = send("b", "STATUS\n")
    expect after.contains("machine=idle") and after.contains("meter=dry")
    expect send("b", "STOP\n") == "OK\n"
  })
}

test "STOP leaves the trolley where it is, with the meter still down" with scenarios {
  with_server(() => {
    expect send("a", "SOUND 20\n") == ""
    stopped = send("b", "STOP\nSTATUS\n")
    expect stopped.contains("machine=idle") and stopped.contains("meter=wet")
    expect thousandths(stopped, "position") == 20_000

    wait(1s)
    expect thousandths(send("b", "STATUS\n"), "position") == 20_000
  })
}

test "a STOP also ends the orders that are waiting behind the one under way" with scenarios {
  rest = "CROSS first=2 share=100\nGAUGINGS\nSOUND 27.5\nRESUME 1\nRESUME\n"
  (together, later) = each((rest, ""), ("", rest))
  with_server(() => {
    expect sounded_at(ask_for_lines("a", "CROSS first=4 share=100\n{together}", 1)) == [7_500]
    expect sounded_at(ask_for_lines("a", later, 1)) == [22_500]
    expect_standstill(send("b", "STOP\nSTATUS\n"))
    expect send("a", "").lines() == [
      "ERR stopped",
      "ERR stopped",
      "OK gaugings=0 used=0",
      "ERR stopped",
      "ERR bad-argument usage: RESUME",
      "ERR stopped",
    ]

    reply = ask("a", "RESUME\n")
    expect sounded_at(reply) == [37_500, 52_500]
    expect last_line(reply).starts_with("OK flow=231.223 strips=4 number=1 ")
  })
}

test "a caller's own STOP waits its turn, and another's spares the commands that aren't orders"
    with scenarios {
  with_server(() => {
    own = ask_for_lines("a", "CROSS first=2 share=100\nSTOP\nRESUME\n", 7).lines()
    expect own[4].starts_with("OK flow=216.680 strips=2 number=1 ")
    expect own[5..] == ["OK", "ERR nothing-stopped"]

    _ = ask_for_lines("a", "CROSS first=2 share=100\nREJECT 1\nSOUND 1\nRIVER 6 0\n", 1)
    expect send("b", "STOP\n") == "OK\n"
    expect send("a", "") == "ERR stopped\nOK\nERR stopped\nOK\n"

    total = last_line(ask("b", "RESUME\n"))
    expect total.starts_with("OK flow=296.060 strips=2 number=2 ")
    expect thousandths(total, "mean-level") == 5_683 and total.ends_with(" doubts=rise")
    expect last_line(ask("b", "GAUGINGS\n")) == "OK gaugings=2 used=0"
  })
}

test "one STOP ends a thousand waiting crossings, even if their caller has hung up" with scenarios {
  hangs_up = each(false, true)
  with_server(() => {
    orders = "CROSS first=4 share=100\n" + "CROSS first=2 share=100\n".repeat(1_000)
    _ = ask_for_lines("a", orders, 2)
    if hangs_up { close("a") }
    expect_standstill(send("b", "STOP\nSTATUS\n"))
    if not hangs_up { expect send("a", "") == "ERR stopped\n".repeat(1_001) }
    expect last_line(ask("b", "RESUME\n")).starts_with("OK flow=231.223 strips=4 number=1 ")
  })
}

type CutInResume = Int where 0 <= it <= 6

test "a STOP refuses just the orders whose whole lines have arrived" (
  together: FewWaiting,
  later: FewWaiting,
  cut: CutInResume,
) with scenarios {
  under_way = each("SOUND 60", "CROSS first=2 share=100", "RESUME")
  with_server(() => {
    _ = stop_after("CROSS first=2 share=100", 1)
    _ = write_bytes("a", "{under_way}\n{lines_of(together)}", 200ms)
    _ = write_bytes("a", lines_of(later) + "RESUME"[..cut], 200ms)
    expect_standstill(send("b", "STOP\nSTATUS\n"))

    commands = [Waiting.sound] + together + later
    expect_replies(send("a", ""), commands, order_reply: "ERR stopped")

    left: List<Int> = if under_way.starts_with("CROSS") { [15_000, 45_000] } else { [45_000] }
    expect sounded_at(ask("a", "RESUME\n"[cut..])) == left
  })
}

test "a STOP holds however many orders are waiting" with scenarios {
  size = each(32 << 10, (64 << 10) - 8, 64 << 10, 100 << 10)
  with_server(() => {
    orders = "SOUND 1\n".repeat(size / 8)
    _ = ask_for_lines("a", "CROSS first=2 share=100\n{orders}", 1)
    expect_standstill(send("b", "STOP\nSTATUS\n"))
    expect send("a", "").count("ERR stopped\n") == 1 + size / 8
    expect sounded_at(ask("b", "RESUME\n")) == [45_000]

    // Past the limit in README.md, that connection's later orders are refused too.
    expect ask("a", "SOUND 1\n").starts_with(if size > 64 << 10 { "ERR stopped" } else { "OK " })
  })
}

test "a place beyond the far bank is a bad argument, even behind a stopped order" with scenarios {
  with_server(() => {
    expect send("a", "SOUND 60\nSOUND 60.001\nSOUND 60\n") == ""
    expect send("b", "STOP\n") == "OK\n"
    expect send("a", "") == "ERR stopped\nERR bad-argument usage: SOUND 0..WIDTH\nERR stopped\n"
  })
}
