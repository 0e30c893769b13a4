// These tests run the real main on a simulated network and clock.
import tasks
import server/scenarios { checkpoint, close, send_sigterm, wait, write_bytes }
import ./gauging { Limits }
import ./scenes/callers {
  ask, ask_for_lines, cross_through, gauge_at, send, send_and_finish, stop_after,
}
import ./scenes/replies {
  column, expect_consistent_report, last_line, listed, measurements, sounded_at, thousandths, whole,
  without_number_and_times,
}
import ./scenes/waiting { FewWaiting, Waiting, expect_replies, lines_of }

pub fn with_server(options: Str = "", scene: fn()) {
  scenarios.run(
    main,
    settings: "--listen 127.0.0.1:{scenarios.port} {options}".words().list(),
    scene,
  )
}

test "a caller that waits minutes for a sounding isn't dropped as idle" with scenarios {
  with_server("--pace 1", () => {
    expect ask("a", "SOUND 60\n").starts_with("OK position=60.000 ")
    expect whole(send("a", "STATUS\n"), "time") > 120
  })
}

test "commands that are sent together are answered in order" with scenarios {
  with_server(() => {
    _ = send("a", "SOUND 10\nSOUND 20\nSTATUS\n")
    wait(10s)
    expect send("a", "").lines().map(line => thousandths(line, "position"))
      == [10_000, 20_000, 20_000]
  })
}

test "another caller can watch an order and stop it" with scenarios {
  with_server(() => {
    expect send("a", "SOUND 20\n") == ""
    during = send("b", "STATUS\n")
    expect during.contains("machine=busy") and during.contains("meter=wet")

    expect send("b", "STOP\n") == "OK\n"
    expect send("a", "") == "ERR stopped\n"
    wait(1s)
    after = send("b", "STATUS\n")
    expect after.contains("machine=idle") and after.contains("meter=dry")
    expect send("b", "STOP\n") == "OK\n"
  })
}

test "a strip that's too large is doubtful, unless the machine may add soundings" with scenarios {
  with_server(() => {
    coarse = ask("a", "CROSS extra=0\n")
    expect whole(coarse, "strips") == 20
    expect coarse.ends_with(" verdict=doubtful doubts=share\n")

    fine = ask("a", "CROSS\n")
    expect whole(fine, "strips") > 20 and fine.ends_with(" verdict=good\n")
    expect fine.lines()
      .all(line => not line.starts_with("STRIP") or thousandths(line, "share") <= 10_000)
  })
}

test "a crossing in a flood is doubtful, unless the caller allows that rise" with scenarios {
  with_server(() => {
    _ = send("b", "RIVER 5.5 300\n")
    expect ask("a", "CROSS share=100\n").ends_with(" verdict=doubtful doubts=rise\n")
    _ = send("b", "RIVER 6 300\n")
    expect ask("a", "CROSS share=100 rise=0.5\n").ends_with(" verdict=good\n")
  })
}

test "another caller's surge is noticed, however brief" with scenarios {
  with_server(() => {
    _ = send("a", "CROSS share=100\n")
    expect send("b", "RIVER 5.151 0\nRIVER 5 0\n") == "OK\nOK\n"
    expect ask("a", "").ends_with(
      " first-level=5.000 last-level=5.000 rise=0.151 fall=0.151 verdict=doubtful doubts=rise,fall\n"
    )
  })
}

test "a crossing in a falling river is doubtful, unless the caller allows that fall"
    with scenarios {
  with_server(() => {
    _ = send("b", "RIVER 9 0\nRIVER 4 9000\n")
    expect ask("a", "CROSS\n").ends_with(" verdict=doubtful doubts=fall\n")
    expect ask("a", "CROSS fall=6\n").ends_with(" verdict=good\n")
  })
}

test "a fall that just reaches the limit is good" with scenarios {
  with_server(() => {
    expect cross_through("CROSS first=2 share=100", ["4.85"])
      .ends_with(" first-level=5.000 last-level=4.850 rise=0.000 fall=0.150 verdict=good\n")
  })
}

test "a millimeter more is doubtful, and only the limit on a fall can allow it" with scenarios {
  (option, verdict) =
    each(("", "doubtful doubts=fall"), ("rise=6", "doubtful doubts=fall"), ("fall=0.151", "good"))
  with_server(() => {
    expect cross_through("CROSS first=2 share=100 {option}", ["4.849"])
      .ends_with(" rise=0.000 fall=0.151 verdict={verdict}\n")
  })
}

test "a fall counts from the top of a surge, however brief" with scenarios {
  with_server(() => {
    expect cross_through("CROSS first=2 share=100", ["5.1", "4.9", "5"]).ends_with(
      " first-level=5.000 last-level=5.000 rise=0.100 fall=0.200 verdict=doubtful doubts=fall\n"
    )
  })
}

test "doubts come in the order rise, fall, share" with scenarios {
  with_server(() => {
    expect cross_through("CROSS first=2 extra=0", ["4.7", "5"])
      .ends_with(" rise=0.300 fall=0.300 verdict=doubtful doubts=rise,fall,share\n")
  })
}

test "a fall changes nothing in a report but its total" with scenarios {
  with_server(() => {
    steady = without_number_and_times(ask("a", "CROSS\n")).lines()
    surged = without_number_and_times(cross_through("CROSS rise=6", ["6", "5"])).lines()
    expect surged[..surged.size - 1] == steady[..steady.size - 1]
    expect surged[surged.size - 1] == steady[steady.size - 1].replace(
      "rise=0.000 fall=0.000 verdict=good",
      "rise=1.000 fall=1.000 verdict=doubtful doubts=fall",
    )
  })
}

test "the limit on a fall is from 0 to 6 m, and is given once" with scenarios {
  with_server(() => {
    usage = "CROSS [first=1..500] [extra=0..500] [share=1..100] [rise=0..6] [fall=0..6]"
    for options in ["fall=6.001", "fall=-1", "fall=1 fall=1"] {
      expect send("a", "CROSS {options}\n") == "ERR bad-argument usage: {usage}\n"
    }

    expect ask("a", "CROSS first=2 share=100 fall=0\n")
      .ends_with(" rise=0.000 fall=0.000 verdict=good\n")
  })
}

test "a fresh server has no gaugings" with scenarios {
  with_server(() => {
    expect send("a", "GAUGINGS\n") == "OK gaugings=0 used=0\n"
    expect send("a", "RATING\n") == "OK points=0\n"
    expect send("a", "FLOW\n") == "ERR unrated\n"
    expect send("a", "ACCEPT 1\n") == "ERR no-gauging\n"
    expect send("a", "REJECT 99999999999999999999\n") == "ERR no-gauging\n"
  })
}

test "the book's commands give their usage for a bad argument" with scenarios {
  with_server(() => {
    expect send("a", "GAUGINGS 1\n") == "ERR bad-argument usage: GAUGINGS\n"
    expect send("a", "RATING 1\n") == "ERR bad-argument usage: RATING\n"
    expect send("a", "ACCEPT all\n") == "ERR bad-argument usage: ACCEPT NUMBER\n"
    for line in ["REJECT 0\n", "REJECT 1.5\n", "REJECT\n"] {
      expect send("a", line) == "ERR bad-argument usage: REJECT NUMBER\n"
    }

    for line in ["FLOW 3.999\n", "FLOW 10.001\n", "FLOW 5.0001\n", "FLOW 5 6\n"] {
      expect send("a", line) == "ERR bad-argument usage: FLOW [4..10]\n"
    }
  })
}

test "GAUGINGS repeats every caller's totals, oldest first, even after they've left"
    with scenarios {
  with_server(() => {
    doubtful = cross_through("CROSS first=2 extra=0", ["4.7", "5.1"])
    close("a")
    good = ask("b", "CROSS first=1 share=100\n")
    expect ask("c", "GAUGINGS\n").lines()
      == [listed(doubtful, used: "no"), listed(good, used: "yes"), "OK gaugings=2 used=1"]
  })
}

test "ACCEPT and REJECT change only whether a gauging is used, and may be repeated" with scenarios {
  with_server(() => {
    doubtful = ask("a", "CROSS first=1 extra=0\n")
    good = ask("a", "CROSS first=1 share=100\n")
    expect send("b", "ACCEPT 1\naccept 1\n") == "OK\nOK\n"
    expect ask("a", "GAUGINGS\n").lines()
      == [listed(doubtful, used: "yes"), listed(good, used: "yes"), "OK gaugings=2 used=2"]

    expect send("b", "REJECT 2\nreject 2\n") == "OK\nOK\n"
    expect ask("a", "GAUGINGS\n").lines()
      == [listed(doubtful, used: "yes"), listed(good, used: "no"), "OK gaugings=2 used=1"]
  })
}

test "a full book makes room by dropping its oldest unused gauging, or else its oldest"
    with scenarios {
  set_time_limit(120s)
  with_server("--pace 3600", () => {
    (good, doubtful) = ("CROSS first=1 share=100\n", "CROSS first=1 extra=0\n")
    for _ in 0..1_000 { _ = ask("a", good) }
    expect send("a", "REJECT 7\nREJECT 3\n") == "OK\nOK\n"

    var held = List.filled_by(1_000, i => i + 1)
    turns = [(good, 3, 999), (good, 7, 1_000), (doubtful, 1, 999), (good, 1_003, 1_000)]
    for i, (order, gone, used) in turns {
      expect whole(ask("a", order), "number") == 1_001 + i
      expect ask("a", "ACCEPT {gone}\n") == "ERR no-gauging\n"

      held = held.filter(number => number != gone) + [1_001 + i]
      listing = ask("a", "GAUGINGS\n").lines()
      expect listing[..1_000].map(line => whole(line, "number")) == held
      expect listing[1_000..] == ["OK gaugings=1000 used={used}"]
    }
  })
}

test "the rating is in order of level, and FLOW reads it even while the machine is busy"
    with scenarios {
  with_server(() => {
    for level in ["8", "5", "6"] { gauge_at(level) }
    machine = each("idle", "busy")
    if machine == "busy" { _ = send("a", "CROSS first=500\n") }

    expect ask("b", "RATING\n").lines() == [
      "POINT level=5.000 flow=216.680 gaugings=1 doubtful=0",
      "POINT level=6.000 flow=368.432 gaugings=1 doubtful=0",
      "POINT level=8.000 flow=761.105 gaugings=1 doubtful=0",
      "OK points=3",
    ]

    expect send("b", "FLOW\n") == "OK level=6.000 flow=368.432 verdict=good\n"
    expect send("b", "FLOW 5.5\n") == "OK level=5.500 flow=292.556 verdict=good\n"
    expect send("b", "FLOW 7\n") == "OK level=7.000 flow=564.769 verdict=doubtful doubts=gap\n"
    expect send("b", "FLOW 8\n") == "OK level=8.000 flow=761.105 verdict=good\n"
    expect send("b", "FLOW 4.999\nFLOW 8.001\n") == "ERR unrated\nERR unrated\n"
    expect send("b", "STATUS\n").contains(" machine={machine} ")
  })
}

test "gaugings at one level make one point" with scenarios {
  with_server(() => {
    for level in ["4", "5"] { gauge_at(level) }
    gauge_at("5", soundings: 1)
    expect ask("b", "RATING\n").lines() == [
      "POINT level=4.000 flow=99.269 gaugings=1 doubtful=0",
      "POINT level=5.000 flow=300.357 gaugings=2 doubtful=0",
      "OK points=2",
    ]
    expect send("b", "FLOW 4.5\n")
      == "OK level=4.500 flow=199.813 verdict=doubtful doubts=scatter\n"
  })
}

test "too high a flow joins those above it, but only while it's used" with scenarios {
  with_server(() => {
    gauge_at("4")
    gauge_at("5", soundings: 1)
    for level in ["5.2", "5.5", "6"] { gauge_at(level) }
    joined = ask("b", "RATING\n")
    expect joined.lines() == [
      "POINT level=4.000 flow=99.269 gaugings=1 doubtful=0",
      "POINT level=5.233 flow=305.694 gaugings=3 doubtful=0",
      "POINT level=6.000 flow=368.432 gaugings=1 doubtful=0",
      "OK points=3",
    ]
    expect send("b", "FLOW 5.5\n")
      == "OK level=5.500 flow=327.534 verdict=doubtful doubts=scatter\n"

    expect send("b", "REJECT 2\n") == "OK\n"
    expect ask("b", "RATING\n").lines() == [
      "POINT level=4.000 flow=99.269 gaugings=1 doubtful=0",
      "POINT level=5.200 flow=244.469 gaugings=1 doubtful=0",
      "POINT level=5.500 flow=288.579 gaugings=1 doubtful=0",
      "POINT level=6.000 flow=368.432 gaugings=1 doubtful=0",
      "OK points=4",
    ]
    expect send("b", "FLOW 5.5\n") == "OK level=5.500 flow=288.579 verdict=good\n"

    expect send("b", "ACCEPT 2\n") == "OK\n"
    expect ask("b", "RATING\n") == joined
  })
}

test "a point's level and flow are rounded with halves going up" with scenarios {
  with_server(() => {
    gauge_at("5", soundings: 1)
    gauge_at("5.001")
    expect ask("b", "RATING\n").lines()
      == ["POINT level=5.001 flow=300.441 gaugings=2 doubtful=0", "OK points=1"]
    expect send("b", "FLOW 5\n") == "ERR unrated\n"
  })
}

test "a flow that rests on an accepted doubtful gauging is doubtful" with scenarios {
  with_server(() => {
    gauge_at("5")
    flood = cross_through("CROSS first=2 share=100", ["6"])
    expect whole(flood, "number") == 2 and flood.ends_with(" verdict=doubtful doubts=rise\n")
    expect send("b", "FLOW 5.3\n") == "ERR unrated\n"

    expect send("b", "ACCEPT 2\nACCEPT 2\n") == "OK\nOK\n"
    expect send("b", "FLOW 5.3\n")
      == "OK level=5.300 flow=251.547 verdict=doubtful doubts=gauging\n"
    expect send("b", "FLOW 5\n") == "OK level=5.000 flow=216.680 verdict=good\n"
    expect ask("b", "GAUGINGS\n").lines()[1] == listed(flood, used: "yes")
    expect ask("b", "RATING\n").lines()[1] == "POINT level=5.683 flow=296.060 gaugings=1 doubtful=1"

    gauge_at("4")
    expect send("b", "REJECT 1\n") == "OK\n"
    expect send("b", "FLOW 5\n")
      == "OK level=5.000 flow=216.198 verdict=doubtful doubts=gauging,gap\n"
  })
}

test "one rough gauging makes the flows that it bends doubtful, until it's rejected"
    with scenarios {
  with_server(() => {
    for level in ["5", "5.5", "6", "6.5", "7"] {
      expect send("a", "RIVER {level} 0\n") == "OK\n"
      expect ask("a", "CROSS\n").ends_with(" verdict=good\n")
    }

    gauge_at("5.4", soundings: 1)
    expect ask("b", "RATING\n").lines()[1] == "POINT level=5.633 flow=375.391 gaugings=3 doubtful=0"
    expect send("b", "FLOW 5.5\n").ends_with(" flow=344.357 verdict=doubtful doubts=scatter\n")
    expect send("b", "FLOW 6\n").ends_with(" flow=411.390 verdict=doubtful doubts=scatter\n")
    for level in ["5", "6.5", "6.75"] {
      expect send("b", "FLOW {level}\n").ends_with(" verdict=good\n")
    }

    expect send("b", "REJECT 6\nFLOW 5.5\n") == "OK\nOK level=5.500 flow=296.980 verdict=good\n"
  })
}

test "scatter starts past 5%, and a flow's doubts come in the order gauging, gap, scatter"
    with scenarios {
  with_server(() => {
    for soundings in [2, 4, 4, 4] { gauge_at("5", soundings) }
    expect send("b", "FLOW 5\n").ends_with(" flow=227.587 verdict=good\n")
    gauge_at("5", soundings: 4)
    expect send("b", "FLOW 5\n").ends_with(" flow=228.314 verdict=doubtful doubts=scatter\n")

    expect send("a", "RIVER 8 0\n") == "OK\n"
    expect last_line(ask("a", "CROSS first=2 extra=0\n")).starts_with("OK flow=761.105 ")
    expect send("b", "ACCEPT 6\nFLOW 7\n")
      .ends_with(" flow=583.508 verdict=doubtful doubts=gauging,gap,scatter\n")
    expect send("b", "FLOW 8\n").ends_with(" flow=761.105 verdict=doubtful doubts=gauging\n")
  })
}

test "callers that use the book at once lose no change, and don't disturb a crossing"
    with scenarios {
  with_server(() => {
    for level in ["4", "6", "5"] { gauge_at(level) }
    alone = ask("a", "CROSS first=8 extra=0\n")
    start = send("a", "CROSS first=8 extra=0\n")
    _ = simulate(only: [], () => tasks.map_index(3, i => {
      caller = "caller-{i}"
      expect ask(caller, "ACCEPT 4\n") == "OK\n"
      expect ask(caller, "REJECT {i + 1}\n") == "OK\n"
      expect ask(caller, "FLOW\n").ends_with(" verdict=doubtful doubts=gauging\n")
      expect ask(caller, "RATING\n").count("doubtful=1") == 1

      listing = ask(caller, "GAUGINGS\n")
      expect listing.lines()[i].starts_with("GAUGING used=no ")
      expect last_line(listing) == "OK gaugings=4 used={listing.count("used=yes")}"
    }))

    expect without_number_and_times(start + ask("a", "")) == without_number_and_times(alone)
    expect last_line(ask("a", "GAUGINGS\n")) == "OK gaugings=5 used=1"
  })
}

test "a stopped caller that hangs up takes nothing from the next order" with scenarios {
  with_server(() => {
    _ = send("a", "CROSS\n")
    var reply = send("b", "STOP\nCROSS first=2 share=100\n")
    close("a")
    reply.add(ask("b", ""))
    expect reply.starts_with("OK\n") and measurements(reply, "SOUNDING ").size == 2
    expect_consistent_report(reply, Limits { share: 100_000 })
  })
}

test "STOP leaves the trolley where it is, with the meter still down" with scenarios {
  with_server(() => {
    expect send("a", "SOUND 20\n") == ""
    stopped = send("b", "STOP\nSTATUS\n")
    expect stopped.contains("machine=idle") and stopped.contains("meter=wet")
    expect thousandths(stopped, "position") == 20_000

    wait(1s)
    expect thousandths(send("b", "STATUS\n"), "position") == 20_000
  })
}

test "a caller that hangs up during a crossing frees the machine" with scenarios {
  with_server(() => {
    _ = send("a", "CROSS first=500\n")
    close("a")
    wait(10s)
    status = send("b", "STATUS\n")
    expect status.contains("machine=idle") and status.contains("meter=dry")
  })
}

test "RESUME is refused unless the machine is idle and a crossing was stopped" with scenarios {
  with_server(() => {
    expect ask("a", "RESUME\n") == "ERR nothing-stopped\n"
    expect ask("a", "RESUME 1\n") == "ERR bad-argument usage: RESUME\n"

    expect send("a", "SOUND 45\n") == ""
    expect ask("b", "STOP\n") == "OK\n"
    expect send("a", "RESUME\n") == "ERR stopped\nERR nothing-stopped\n"

    expect send("a", "CROSS first=2 share=100\n") == ""
    expect ask("b", "RESUME\n") == "ERR busy\n"
    expect ask("a", "").ends_with(" verdict=good\n")
    expect ask("b", "RESUME\n") == "ERR nothing-stopped\n"
  })
}

test "RESUME takes the soundings that are left, and only then is the crossing in the book"
    with scenarios {
  with_server(() => {
    expect sounded_at(stop_after("CROSS first=4 share=100", 2)) == [7_500, 22_500]
    status = send("b", "STATUS\n")
    expect status.contains(" machine=idle ")
    expect ask("b", "GAUGINGS\n") == "OK gaugings=0 used=0\n"

    reply = ask("a", "RESUME\n")
    expect sounded_at(reply) == [37_500, 52_500]
    expect column(reply, "STRIP", "flow") == [31_499, 27_908, 148_791, 23_025]
    expect last_line(reply).starts_with("OK flow=231.223 strips=4 number=1 ")
    expect reply.ends_with(" verdict=good\n")
    expect whole(reply, "start") < whole(status, "time") < whole(reply, "end")

    expect ask("b", "GAUGINGS\n").lines() == [listed(reply, used: "yes"), "OK gaugings=1 used=1"]
    expect ask("a", "RESUME\n") == "ERR nothing-stopped\n"
  })
}

test "a crossing that's stopped twice adds no more soundings than its CROSS allowed"
    with scenarios {
  with_server(() => {
    expect sounded_at(stop_after("CROSS first=2 extra=2 share=30", 1)) == [15_000]
    expect sounded_at(stop_after("RESUME", 2)) == [45_000, 30_000]

    reply = ask("a", "RESUME\n")
    expect sounded_at(reply) == [22_500]
    expect column(reply, "STRIP", "flow") == [58_608, 13_954, 72_006, 92_180]
    expect last_line(reply).starts_with("OK flow=236.748 strips=4 number=1 ")
    expect reply.ends_with(" verdict=doubtful doubts=share\n")
  })
}

test "a stopped crossing outlasts its caller, an idle STOP, a refusal and a sounding"
    with scenarios {
  with_server(() => {
    _ = stop_after("CROSS first=2 share=100", 1)
    close("a")
    expect ask("b", "STOP\n") == "OK\n"
    expect ask("b", "CROSS first=0\n").starts_with("ERR bad-argument ")
    expect ask("b", "SOUND 27.5\n").contains(" depth=2.901 speed=1.436 ")

    reply = ask("b", "RESUME\n")
    expect sounded_at(reply) == [45_000]
    expect column(reply, "STRIP", "position") == [15_000, 45_000]
    expect last_line(reply).starts_with("OK flow=216.680 strips=2 number=1 ")
  })
}

test "a stopped crossing outlasts orders that the machine refuses, and a stopped sounding"
    with scenarios {
  with_server(() => {
    _ = stop_after("CROSS first=2 share=100", 1)
    expect send("a", "SOUND 61\nSOUND 45\n") == "ERR bad-argument usage: SOUND 0..WIDTH\n"
    expect send("b", "CROSS\nRESUME\nSTOP\n") == "ERR busy\nERR busy\nOK\n"
    expect ask("a", "") == "ERR stopped\n"

    reply = ask("b", "resume\n")
    expect sounded_at(reply) == [45_000]
    expect last_line(reply).starts_with("OK flow=216.680 strips=2 number=1 ")
  })
}

fn stop_in_first_sounding() {
  expect send("a", "CROSS first=2 share=100\n") == ""
  expect ask("b", "STATUS\n").ends_with(" meter=wet\n")
  expect ask("b", "STOP\n") == "OK\n"
  expect ask("a", "") == "ERR stopped\n"
}

test "a crossing can be resumed before it has any sounding" with scenarios {
  with_server(() => {
    stop_in_first_sounding()
    reply = ask("a", "RESUME\n")
    expect reply.lines()[0]
      == "SOUNDING position=15.000 depth=2.442 speed=1.280 level=5.000 line=9.443 angle=1.071"
    expect last_line(reply).starts_with("OK flow=216.680 strips=2 number=1 ")
  })
}

test "a sounding that was cut short keeps none of its readings" with scenarios {
  with_server(() => {
    stop_in_first_sounding()
    expect ask("b", "RIVER 6 0\n") == "OK\n"
    resumed = measurements(ask("a", "RESUME\n"), "SOUNDING ")
    expect resumed[..1] == measurements(ask("a", "SOUND 15\n"), "OK ")
  })
}

test "a crossing that's stopped after its last sounding has only its report left" with scenarios {
  with_server("--pace 1", () => {
    soundings = stop_after("CROSS first=1 share=100", 1)
    expect ask("b", "GAUGINGS\n") == "OK gaugings=0 used=0\n"

    report = ask("b", "RESUME\n")
    expect report.starts_with("STRIP ")
    expect_consistent_report(soundings + report, Limits { share: 100_000 })
  })
}

test "of callers that resume at once, one gets the rest of the crossing and the others hear busy"
    with scenarios {
  with_server(() => {
    start = stop_after("CROSS first=3 share=100", 1)
    replies = simulate(only: [], () => tasks.map_index(3, i => ask("caller-{i}", "RESUME\n")))
    [rest] = replies.filter(reply => reply != "ERR busy\n") else panic("just one should resume")
    expect_consistent_report(start + rest, Limits { share: 100_000 })
    expect ask("a", "GAUGINGS\n").lines() == [listed(rest, used: "yes"), "OK gaugings=1 used=1"]
  })
}

test "only the latest stopped crossing is kept" with scenarios {
  with_server(() => {
    _ = stop_after("CROSS first=4 share=100", 1)
    _ = stop_after("CROSS first=2 share=100", 1)
    reply = ask("a", "RESUME\n")
    expect sounded_at(reply) == [45_000]
    expect last_line(reply).starts_with("OK flow=216.680 strips=2 number=1 ")
    expect ask("a", "RESUME\n") == "ERR nothing-stopped\n"
  })
}

test "a new CROSS discards the stopped one" with scenarios {
  with_server(() => {
    _ = stop_after("CROSS first=4 share=100", 1)
    expect whole(ask("a", "CROSS first=2 share=100\n"), "number") == 1
    expect ask("a", "RESUME\n") == "ERR nothing-stopped\n"
  })
}

fn wait_until_idle() {
  scenarios.wait_for(10s, () => send("b", "STATUS\n").contains(" machine=idle "))
}

test "a resumed crossing outlasts its caller's hang-up, and one during a sounding" with scenarios {
  with_server(() => {
    ordered = whole(send("b", "STATUS\n"), "time")
    _ = stop_after("CROSS first=6 share=100", 2)
    expect send("a", "RESUME\n") == ""
    close("a")
    wait_until_idle()
    expect send("b", "GAUGINGS\n") == "OK gaugings=0 used=0\n"

    expect send("c", "SOUND 27.5\n") == ""
    close("c")
    wait_until_idle()

    // The hang-up was noticed a sounding or two late.
    reply = ask("b", "RESUME\n")
    expect sounded_at(reply) == [35_000, 45_000, 55_000] or sounded_at(reply) == [45_000, 55_000]
    expect column(reply, "STRIP", "flow") == [15_763, 31_258, 27_223, 99_634, 40_969, 14_839]
    expect last_line(reply).starts_with("OK flow=229.686 strips=6 number=1 ")
    expect ordered <= whole(reply, "start") <= ordered + 15
    expect reply.ends_with(" verdict=good\n")
    expect ask("b", "RESUME\n") == "ERR nothing-stopped\n"
  })
}

test "a new crossing whose caller hangs up is kept, and watches the river" with scenarios {
  with_server(() => {
    _ = ask_for_lines("a", "CROSS first=6 share=100\n", 1)
    close("a")
    wait_until_idle()
    expect send("b", "RIVER 6 0\nRIVER 5 0\nGAUGINGS\n") == "OK\nOK\nOK gaugings=0 used=0\n"

    total = last_line(ask("b", "RESUME\n"))
    expect total.starts_with("OK flow=229.686 strips=6 number=1 ")
    expect total.ends_with(" rise=1.000 fall=1.000 verdict=doubtful doubts=rise,fall")
  })
}

test "a surge that passes while a crossing is stopped makes it doubtful" with scenarios {
  seconds = each(0, 30)
  with_server(() => {
    _ = stop_after("CROSS first=2 share=100", 1)
    for level in ["5.151", "5"] {
      expect send("b", "RIVER {level} {seconds}\n") == "OK\n"
      wait(1s)
    }

    expect ask("a", "RESUME\n").ends_with(
      " first-level=5.000 last-level=5.000 rise=0.151 fall=0.151 verdict=doubtful doubts=rise,fall\n"
    )
  })
}

// The machine is idle, and for a while the trolley stays where this STATUS reply showed it.
fn expect_standstill(status: Str) {
  wait(2s)
  later = send("b", "STATUS\n")
  expect later.contains(" machine=idle ")
  expect thousandths(later, "position") == thousandths(status, "position")
}

test "a STOP also ends the orders that are waiting behind the one under way" with scenarios {
  rest = "CROSS first=2 share=100\nGAUGINGS\nSOUND 27.5\nRESUME 1\nRESUME\n"
  (together, later) = each((rest, ""), ("", rest))
  with_server(() => {
    expect sounded_at(ask_for_lines("a", "CROSS first=4 share=100\n{together}", 1)) == [7_500]
    expect sounded_at(ask_for_lines("a", later, 1)) == [22_500]
    expect_standstill(send("b", "STOP\nSTATUS\n"))
    expect send("a", "").lines() == [
      "ERR stopped",
      "ERR stopped",
      "OK gaugings=0 used=0",
      "ERR stopped",
      "ERR bad-argument usage: RESUME",
      "ERR stopped",
    ]

    reply = ask("a", "RESUME\n")
    expect sounded_at(reply) == [37_500, 52_500]
    expect last_line(reply).starts_with("OK flow=231.223 strips=4 number=1 ")
  })
}

test "one STOP ends a thousand waiting crossings, even if their caller has hung up" with scenarios {
  hangs_up = each(false, true)
  with_server(() => {
    orders = "CROSS first=4 share=100\n" + "CROSS first=2 share=100\n".repeat(1_000)
    _ = ask_for_lines("a", orders, 2)
    if hangs_up { close("a") }
    expect_standstill(send("b", "STOP\nSTATUS\n"))
    if not hangs_up { expect send("a", "") == "ERR stopped\n".repeat(1_001) }
    expect last_line(ask("b", "RESUME\n")).starts_with("OK flow=231.223 strips=4 number=1 ")
  })
}

test "a shutdown ends the order that's under way" with scenarios {
  with_server(() => {
    expect send("a", "SOUND 60\n") == ""
    since = checkpoint()
    send_sigterm()
    expect send("a", "") == "ERR shutdown\n"
    expect since.exit_codes() == [0]
  })
}

test "a shutdown answers the orders that are waiting behind it" with scenarios {
  with_server(() => {
    expect send("a", "SOUND 60\n".repeat(20)) == ""
    send_sigterm()
    expect send("a", "") == "ERR shutdown\n".repeat(20)
  })
}

test "a shutdown is prompt, and answers every command that has arrived" (waiting: FewWaiting)
    with scenarios {
  with_server(() => {
    commands = [Waiting.sound] + waiting
    expect send("a", lines_of(commands)) == ""
    since = checkpoint()
    send_sigterm()
    expect since.exit_codes() == [0]
    expect checkpoint().at - since.at < 1000

    expect_replies(send("a", ""), commands, order_reply: "ERR shutdown")
  })
}

type CutInResume = Int where 0 <= it <= 6

test "a STOP refuses just the orders whose whole lines have arrived" (
  together: FewWaiting,
  later: FewWaiting,
  cut: CutInResume,
) with scenarios {
  under_way = each("SOUND 60", "CROSS first=2 share=100", "RESUME")
  with_server(() => {
    _ = stop_after("CROSS first=2 share=100", 1)
    _ = write_bytes("a", "{under_way}\n{lines_of(together)}", 200ms)
    _ = write_bytes("a", lines_of(later) + "RESUME"[..cut], 200ms)
    expect_standstill(send("b", "STOP\nSTATUS\n"))

    commands = [Waiting.sound] + together + later
    expect_replies(send("a", ""), commands, order_reply: "ERR stopped")

    left: List<Int> = if under_way.starts_with("CROSS") { [15_000, 45_000] } else { [45_000] }
    expect sounded_at(ask("a", "RESUME\n"[cut..])) == left
  })
}

test "a STOP holds however many orders are waiting" with scenarios {
  size = each(32 << 10, (64 << 10) - 8, 64 << 10, 100 << 10)
  with_server(() => {
    orders = "SOUND 1\n".repeat(size / 8)
    _ = ask_for_lines("a", "CROSS first=2 share=100\n{orders}", 1)
    expect_standstill(send("b", "STOP\nSTATUS\n"))
    expect send("a", "").count("ERR stopped\n") == 1 + size / 8
    expect sounded_at(ask("b", "RESUME\n")) == [45_000]

    // Past the limit in README.md, that connection's later orders are refused too.
    expect ask("a", "SOUND 1\n").starts_with(if size > 64 << 10 { "ERR stopped" } else { "OK " })
  })
}

test "a place beyond the far bank is a bad argument, even behind a stopped order" with scenarios {
  with_server(() => {
    expect send("a", "SOUND 60\nSOUND 60.001\nSOUND 60\n") == ""
    expect send("b", "STOP\n") == "OK\n"
    expect send("a", "") == "ERR stopped\nERR bad-argument usage: SOUND 0..WIDTH\nERR stopped\n"
  })
}

test "a bad argument keeps the connection, and anything but a command closes it" with scenarios {
  with_server(() => {
    expect send("a", "TRUTH now\n") == "ERR bad-argument usage: TRUTH\n"

    reply = write_bytes("a", "SWIM\nTRUTH\n", 1s)
    expect reply.bytes() == "ERR unknown-command\n"
    expect reply.is_closed()

    expect send("b", "{"x".repeat(300)}\n") == "ERR too-long\n"
  })
}

test "a shutdown doesn't wait for an idle caller" with scenarios {
  with_server(() => {
    expect send("a", "TRUTH\n").starts_with("OK")
    since = checkpoint()
    send_sigterm()
    expect since.exit_codes() == [0]
    expect checkpoint().at - since.at < 1000
  })
}

// The connection hears nothing until a minute after `since`, and within five seconds more it's told
// that it's idle and is closed. A scene's reads linger, so its times can be out by up to 250 ms.
fn expect_idle_after_a_minute(connection: Str, since: scenarios.Checkpoint) {
  quiet = write_bytes(connection, "", Duration.from_ms(since.at + 59_750 - checkpoint().at))
  expect quiet.bytes().is_empty() and not quiet.is_closed()

  goodbye = write_bytes(connection, "", 5s)
  expect goodbye.bytes() == "ERR idle\n" and goodbye.is_closed()
}

test "a connection that's held ready for a STOP stays open while the machine works" with scenarios {
  with_server("--pace 1", () => {
    expect send("b", "STATUS\n").starts_with("OK ")
    expect send("c", "") == ""
    expect send("a", "CROSS\n") == ""
    wait(5m)

    stopped = checkpoint()
    expect send("c", "STOP\n") == "OK\n"
    expect last_line(ask("a", "")) == "ERR stopped"
    expect_idle_after_a_minute("b", stopped)
  })
}

// What the caller that's watched sends, and then what the operator and the crew do. Each of these
// starts its minute again.
table Disturbance | watched: Str | operator: Str | crew: Str | duration: Duration {
  command         | "TRUTH\n"    | ""            | ""        | 0s
  part_of_line    | " "          | ""            | ""        | 0s
  brief_order     | ""           | "SOUND 60\n"  | "STOP\n"  | 10ms
  long_order      | ""           | "SOUND 60\n"  | "STOP\n"  | 70s
  whole_order     | ""           | "SOUND 0\n"   | ""        | 5m
}

type UnderAMinute = Int where 0 <= it <= 59
type FewDisturbances = List<(UnderAMinute, Disturbance)> where it.size <= 3

test "a connection is closed after just an unbroken minute of silence and an idle machine" (
  disturbances: FewDisturbances,
) with scenarios {
  with_server("--pace 1", () => {
    var since = checkpoint()
    _ = write_bytes("watched", "", 1ms)
    for i, (pause, disturbance) in disturbances {
      wait(Duration.from_seconds(pause))
      expect not write_bytes("watched", disturbance.watched, 100ms).is_closed()
      since = checkpoint()
      if disturbance.operator.is_empty() { continue }

      _ = write_bytes("operator-{i}", disturbance.operator, disturbance.duration)
      since = checkpoint()
      _ = write_bytes("crew-{i}", disturbance.crew, 1ms)
    }

    // Other callers don't keep it open unless the machine works.
    wait(30s)
    expect send("other", "STOP\nRESUME\nRIVER 6 100\n") == "OK\nERR nothing-stopped\nOK\n"
    expect_idle_after_a_minute("watched", since)
  })
}

test "a STOP behind blank lines is obeyed" with scenarios {
  with_server(() => {
    expect send("a", "CROSS\n") == ""
    reply = write_bytes("b", "\n\r\n \t\nSTOP\n", 1s)
    expect reply.bytes() == "OK\n" and not reply.is_closed()
    expect send("a", "") == "ERR stopped\n"
  })
}

test "a STOP that's unfinished, or is behind an unknown command, isn't obeyed" with scenarios {
  with_server(() => {
    _ = stop_after("CROSS", 1)
    expect send("a", "RESUME\n") == ""
    expect send_and_finish("GAUGINGS\nSTOP") == "OK gaugings=0 used=0\nERR unfinished-line\n"
    expect send_and_finish("GAUGINGS\n ") == "OK gaugings=0 used=0\n"
    expect send_and_finish("SWIM\nSTOP\n") == "ERR unknown-command\n"
    expect ask("a", "").ends_with(" verdict=good\n")
  })
}

table LineKind | words: Str  | reply: Str {
  empty        | ""          | ""
  blank        | "\t  \t"    | ""
  stop         | " STOP\t"   | "OK\n"
  flood        | "RIVER 6 0" | "OK\n"
  mistake      | "STOP it"   | "ERR bad-argument usage: STOP\n"
}

type FewLines = List<(LineKind, Bool)> where it.size <= 8
type CutInLine = Int where 0 <= it <= 10

test "every line but a blank one gets one reply, and only a whole one is obeyed" (
  lines: FewLines,
  last: LineKind,
  cut: CutInLine,
) with scenarios {
  order = each("", "SOUND 0\n")
  with_server(() => {
    var sent = "{order}", expected = send_and_finish(order)
    for (line, has_cr) in lines {
      sent.add(line.words + if has_cr { "\r\n" } else { "\n" })
      expected.add(line.reply)
    }

    unfinished = "{last.words}\r".first_bytes(cut)
    if not unfinished.is_blank() { expected.add("ERR unfinished-line\n") }
    expect send_and_finish(sent + unfinished) == expected

    is_flooded = lines.any(((line, _)) => line is :flood)
    expect thousandths(send("a", "TRUTH\n"), "level") == if is_flooded { 6_000 } else { 5_000 }
  })
}

test "other white space, long lines and HTTP aren't taken for blank or unfinished lines"
    with scenarios {
  with_server(() => {
    for line in ["\u{c}", "\r ", "\u{a0}"] {
      expect send_and_finish("{line}\nSTOP\n") == "ERR unknown-command\n"
    }

    expect send_and_finish(" ".repeat(256) + "\nSTOP\n") == "OK\n"
    expect send_and_finish(" ".repeat(257) + "\nSTOP\n") == "ERR too-long\n"
    expect send_and_finish("x".repeat(300)) == "ERR too-long\n"
    expect send_and_finish("POST / HTTP/1.1\r\n\r\nSTOP\nSTOP") == ""
  })
}
