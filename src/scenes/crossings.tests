// A crossing's report: its soundings, its strips and its total.
import tasks
import server/scenarios { wait }
import ../gauging { Limits }
import ../main { with_server }
import ../units { Level }
import ./callers { ask, cross_through, send }
import ./replies {
  expect_consistent_report, field, last_line, measurements, thousandths, whole,
  without_number_and_times,
}

test "CROSS reports each sounding, then the strips, then the total" with scenarios {
  with_server(() => {
    reply = ask("a", "CROSS first=2 share=100\n")
    expect reply.lines() == [
      "SOUNDING position=15.000 depth=2.442 speed=1.280 level=5.000 line=9.443 angle=1.071",
      "SOUNDING position=45.000 depth=2.873 speed=1.426 level=5.000 line=9.876 angle=1.564",
      "STRIP from=0.000 to=30.000 position=15.000 depth=2.442 speed=1.280 flow=93.773 share=43.278",
      "STRIP from=30.000 to=60.000 position=45.000 depth=2.873 speed=1.426 flow=122.907 share=56.723",
      "OK flow=216.680 strips=2 number=1 start={whole(reply, "start")} end={whole(reply, "end")}"
        + " mean-level=5.000 first-level=5.000 last-level=5.000 rise=0.000 fall=0.000 verdict=good",
    ]
  })
}

test "only finished crossings are numbered and kept, and they're timed by the clock of STATUS"
    with scenarios {
  with_server(() => {
    expect ask("a", "SOUND 27.5\n").starts_with("OK ")
    _ = send("a", "CROSS\n")
    expect send("b", "STOP\n") == "OK\n"
    expect ask("a", "").ends_with("ERR stopped\n")

    before = whole(send("b", "STATUS\n"), "time")
    total = last_line(ask("a", "CROSS first=2 share=100\n"))
    after = whole(send("b", "STATUS\n"), "time")
    (start, end) = (whole(total, "start"), whole(total, "end"))
    expect before <= start < end <= after

    fields = "flow=216.680 strips=2 number=1 start={start} end={end} mean-level=5.000"
      + " first-level=5.000 last-level=5.000 rise=0.000 fall=0.000 verdict=good"
    expect total == "OK {fields}"
    expect ask("b", "GAUGINGS\n") == "GAUGING used=yes {fields}\nOK gaugings=1 used=1\n"
    expect send("b", "FLOW\n") == "OK level=5.000 flow=216.680 verdict=good\n"
    expect send("b", "FLOW 5.001\n") == "ERR unrated\n"
  })
}

test "a total's start and end are the times of its first and last levels" with scenarios {
  with_server(() => {
    // The river rises 1 mm a second.
    since = whole(send("b", "RIVER 10 5000\nSTATUS\n"), "time")
    wait(1s)
    reply = ask("a", "CROSS first=2 share=100\n")
    expect thousandths(reply, "first-level") == 5_000 + whole(reply, "start") - since
    expect thousandths(reply, "last-level") == 5_000 + whole(reply, "end") - since
  })
}

test "the mean level weights each sounding's level by its strip's flow" with scenarios {
  with_server(() => {
    total = last_line(cross_through("CROSS first=2 share=100", ["6"]))
    expect thousandths(total, "flow") == 296_060 and thousandths(total, "mean-level") == 5_683
  })
}

test "in a fast flood, a flow is as far below the truth as README.md says" with scenarios {
  (from, flood, percent_low) = each((5, "RIVER 9 3600", 6), (4, "RIVER 10 2000", 22))
  with_server(() => {
    expect send("a", "RIVER {from} 0\n{flood}\nCROSS\n") == "OK\nOK\n"
    total = last_line(ask("a", ""))
    truth = thousandths(send("a", "RIVER {field(total, "mean-level")} 0\nTRUTH\n"), "flow")
    expect (truth - thousandths(total, "flow")).mul_div(100, truth, :half_up) == percent_low
  })
}

type FewSoundings = Int where 3 <= it <= 6
type Jumps = List<Level> where it.size <= 4

test "a crossing's report agrees with its soundings, its limits and the river's jumps" (
  first: FewSoundings,
  extra: FewSoundings,
  limits: Limits,
  jumps: Jumps,
) with scenarios {
  with_server(() => {
    options = "share={F64(limits.share) / 1000.0} rise={F64(limits.rise) / 1000.0}"
      + " fall={F64(limits.fall) / 1000.0}"
    var reply = send("a", "CROSS first={first} extra={extra} {options}\n")
    for level in jumps {
      expect send("b", "RIVER {F64(level) / 1000.0} 0\n") == "OK\n"
    }

    reply.add(ask("a", ""))
    expect_consistent_report(reply, limits)

    strips = measurements(reply, "STRIP ").size
    expect first <= strips <= first + extra
    if reply.ends_with("share\n") { expect strips == first + extra }

    var levels: List<Int> = [5_000], rise = 0, fall = 0
    for level in jumps {
      for earlier in levels {
        rise = max(rise, level - earlier)
        fall = max(fall, earlier - level)
      }

      levels.push(level)
    }

    expect thousandths(reply, "rise") == rise
    expect thousandths(reply, "fall") == fall
    expect thousandths(reply, "first-level") == 5_000
    expect thousandths(reply, "last-level") == levels.last()
  })
}

test "callers that compete for the machine each get the crossing that they'd get alone"
    with scenarios {
  with_server(() => {
    orders = List.filled_by(3, i => "CROSS first={i + 1} share=100\n")
    alone = orders.map(order => ask("alone", order))
    together = simulate(only: [], () => tasks.map_index(3, i => {
      loop {
        reply = ask("caller-{i}", orders[i])
        if reply != "ERR busy\n" { return reply }
      }
    }))

    expect together.map(without_number_and_times) == alone.map(without_number_and_times)

    in_turn = (alone + together).sorted_by(reply => whole(reply, "start"))
    expect in_turn.map(reply => whole(reply, "number")) == [1, 2, 3, 4, 5, 6]
    expect every i in 1..6 { whole(in_turn[i - 1], "end") < whole(in_turn[i], "start") }
  })
}
