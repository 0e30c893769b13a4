// How a stopped crossing is kept, and how RESUME carries on with it.
import tasks
import server/scenarios { close, wait }
import ../gauging { Limits }
import ../main { with_server }
import ./callers { ask, send, stop_after }
import ./replies {
  column, expect_consistent_report, last_line, listed, measurements, sounded_at, whole,
}

fn stop_in_first_sounding() {
  expect send("a", "CROSS first=2 share=100\n") == ""
  expect ask("b", "STATUS\n").ends_with(" meter=wet\n")
  expect ask("b", "STOP\n") == "OK\n"
  expect ask("a", "") == "ERR stopped\n"
}

test "RESUME is refused unless the machine is idle and a crossing was stopped" with scenarios {
  with_server(() => {
    expect ask("a", "RESUME\n") == "ERR nothing-stopped\n"
    expect ask("a", "RESUME 1\n") == "ERR bad-argument usage: RESUME\n"

    expect send("a", "SOUND 45\n") == ""
    expect ask("b", "STOP\n") == "OK\n"
    expect send("a", "RESUME\n") == "ERR stopped\nERR nothing-stopped\n"

    expect send("a", "CROSS first=2 share=100\n") == ""
    expect ask("b", "RESUME\n") == "ERR busy\n"
    expect ask("a", "").ends_with(" verdict=good\n")
    expect ask("b", "RESUME\n") == "ERR nothing-stopped\n"
  })
}

test "RESUME takes the soundings that are left, and only then is the crossing in the book"
    with scenarios {
  with_server(() => {
    expect sounded_at(stop_after("CROSS first=4 share=100", 2)) == [7_500, 22_500]
    status = send("b", "STATUS\n")
    expect status.contains(" machine=idle ")
    expect ask("b", "GAUGINGS\n") == "OK gaugings=0 used=0\n"

    reply = ask("a", "RESUME\n")
    expect sounded_at(reply) == [37_500, 52_500]
    expect column(reply, "STRIP", "flow") == [31_499, 27_908, 148_791, 23_025]
    expect last_line(reply).starts_with("OK flow=231.223 strips=4 number=1 ")
    expect reply.ends_with(" verdict=good\n")
    expect whole(reply, "start") < whole(status, "time") < whole(reply, "end")

    expect ask("b", "GAUGINGS\n").lines() == [listed(reply, used: "yes"), "OK gaugings=1 used=1"]
    expect ask("a", "RESUME\n") == "ERR nothing-stopped\n"
  })
}

test "a crossing that's stopped twice adds no more soundings than its CROSS allowed"
    with scenarios {
  with_server(() => {
    expect sounded_at(stop_after("CROSS first=2 extra=2 share=30", 1)) == [15_000]
    expect sounded_at(stop_after("RESUME", 2)) == [45_000, 30_000]

    reply = ask("a", "RESUME\n")
    expect sounded_at(reply) == [22_500]
    expect column(reply, "STRIP", "flow") == [58_608, 13_954, 72_006, 92_180]
    expect last_line(reply).starts_with("OK flow=236.748 strips=4 number=1 ")
    expect reply.ends_with(" verdict=doubtful doubts=share\n")
  })
}

test "a stopped crossing outlasts its caller, an idle STOP, a refusal and a sounding"
    with scenarios {
  with_server(() => {
    _ = stop_after("CROSS first=2 share=100", 1)
    close("a")
    expect ask("b", "STOP\n") == "OK\n"
    expect ask("b", "CROSS first=0\n").starts_with("ERR bad-argument ")
    expect ask("b", "SOUND 27.5\n").contains(" depth=2.901 speed=1.436 ")

    reply = ask("b", "RESUME\n")
    expect sounded_at(reply) == [45_000]
    expect column(reply, "STRIP", "position") == [15_000, 45_000]
    expect last_line(reply).starts_with("OK flow=216.680 strips=2 number=1 ")
  })
}

test "a stopped crossing outlasts orders that the machine refuses, and a stopped sounding"
    with scenarios {
  with_server(() => {
    _ = stop_after("CROSS first=2 share=100", 1)
    expect send("a", "SOUND 61\nSOUND 45\n") == "ERR bad-argument usage: SOUND 0..WIDTH\n"
    expect send("b", "CROSS\nRESUME\nSTOP\n") == "ERR busy\nERR busy\nOK\n"
    expect ask("a", "") == "ERR stopped\n"

    reply = ask("b", "resume\n")
    expect sounded_at(reply) == [45_000]
    expect last_line(reply).starts_with("OK flow=216.680 strips=2 number=1 ")
  })
}

test "a crossing can be resumed before it has any sounding" with scenarios {
  with_server(() => {
    stop_in_first_sounding()
    reply = ask("a", "RESUME\n")
    expect reply.lines()[0]
      == "SOUNDING position=15.000 depth=2.442 speed=1.280 level=5.000 line=9.443 angle=1.071"
    expect last_line(reply).starts_with("OK flow=216.680 strips=2 number=1 ")
  })
}

test "a sounding that was cut short keeps none of its readings" with scenarios {
  with_server(() => {
    stop_in_first_sounding()
    expect ask("b", "RIVER 6 0\n") == "OK\n"
    resumed = measurements(ask("a", "RESUME\n"), "SOUNDING ")
    expect resumed[..1] == measurements(ask("a", "SOUND 15\n"), "OK ")
  })
}

test "a crossing that's stopped after its last sounding has only its report left" with scenarios {
  with_server("--pace 1", () => {
    soundings = stop_after("CROSS first=1 share=100", 1)
    expect ask("b", "GAUGINGS\n") == "OK gaugings=0 used=0\n"

    report = ask("b", "RESUME\n")
    expect report.starts_with("STRIP ")
    expect_consistent_report(soundings + report, Limits { share: 100_000 })
  })
}

test "of callers that resume at once, one gets the rest of the crossing and the others hear busy"
    with scenarios {
  with_server(() => {
    start = stop_after("CROSS first=3 share=100", 1)
    replies = simulate(only: [], () => tasks.map_index(3, i => ask("caller-{i}", "RESUME\n")))
    [rest] = replies.filter(reply => reply != "ERR busy\n") else panic("just one should resume")
    expect_consistent_report(start + rest, Limits { share: 100_000 })
    expect ask("a", "GAUGINGS\n").lines() == [listed(rest, used: "yes"), "OK gaugings=1 used=1"]
  })
}

test "only the latest stopped crossing is kept" with scenarios {
  with_server(() => {
    _ = stop_after("CROSS first=4 share=100", 1)
    _ = stop_after("CROSS first=2 share=100", 1)
    reply = ask("a", "RESUME\n")
    expect sounded_at(reply) == [45_000]
    expect last_line(reply).starts_with("OK flow=216.680 strips=2 number=1 ")
    expect ask("a", "RESUME\n") == "ERR nothing-stopped\n"
  })
}

test "a new CROSS discards the stopped one" with scenarios {
  with_server(() => {
    _ = stop_after("CROSS first=4 share=100", 1)
    expect whole(ask("a", "CROSS first=2 share=100\n"), "number") == 1
    expect ask("a", "RESUME\n") == "ERR nothing-stopped\n"
  })
}

test "a surge that passes while a crossing is stopped makes it doubtful" with scenarios {
  seconds = each(0, 30)
  with_server(() => {
    _ = stop_after("CROSS first=2 share=100", 1)
    for level in ["5.151", "5"] {
      expect send("b", "RIVER {level} {seconds}\n") == "OK\n"
      wait(1s)
    }

    expect ask("a", "RESUME\n").ends_with(
      " first-level=5.000 last-level=5.000 rise=0.151 fall=0.151 verdict=doubtful doubts=rise,fall\n"
    )
  })
}
