// The rating: RATING and FLOW.
import server/scenarios
import ../main { with_server }
import ./callers { ask, cross_through, gauge_at, send }
import ./replies { last_line, listed, whole }

test "the rating is in order of level, and FLOW reads it even while the machine is busy"
    with scenarios {
  with_server(() => {
    for level in ["8", "5", "6"] { gauge_at(level) }
    machine = each("idle", "busy")
    if machine == "busy" { _ = send("a", "CROSS first=500\n") }

    expect ask("b", "RATING\n").lines() == [
      "POINT level=5.000 flow=216.680 gaugings=1 doubtful=0",
      "POINT level=6.000 flow=368.432 gaugings=1 doubtful=0",
      "POINT level=8.000 flow=761.105 gaugings=1 doubtful=0",
      "OK points=3",
    ]

    expect send("b", "FLOW\n") == "OK level=6.000 flow=368.432 verdict=good\n"
    expect send("b", "FLOW 5.5\n") == "OK level=5.500 flow=292.556 verdict=good\n"
    expect send("b", "FLOW 7\n") == "OK level=7.000 flow=564.769 verdict=doubtful doubts=gap\n"
    expect send("b", "FLOW 8\n") == "OK level=8.000 flow=761.105 verdict=good\n"
    expect send("b", "FLOW 4.999\nFLOW 8.001\n") == "ERR unrated\nERR unrated\n"
    expect send("b", "STATUS\n").contains(" machine={machine} ")
  })
}

test "gaugings at one level make one point" with scenarios {
  with_server(() => {
    for level in ["4", "5"] { gauge_at(level) }
    gauge_at("5", soundings: 1)
    expect ask("b", "RATING\n").lines() == [
      "POINT level=4.000 flow=99.269 gaugings=1 doubtful=0",
      "POINT level=5.000 flow=300.357 gaugings=2 doubtful=0",
      "OK points=2",
    ]
    expect send("b", "FLOW 4.5\n")
      == "OK level=4.500 flow=199.813 verdict=doubtful doubts=scatter\n"
  })
}

test "too high a flow joins those above it, but only while it's used" with scenarios {
  with_server(() => {
    gauge_at("4")
    gauge_at("5", soundings: 1)
    for level in ["5.2", "5.5", "6"] { gauge_at(level) }
    joined = ask("b", "RATING\n")
    expect joined.lines() == [
      "POINT level=4.000 flow=99.269 gaugings=1 doubtful=0",
      "POINT level=5.233 flow=305.694 gaugings=3 doubtful=0",
      "POINT level=6.000 flow=368.432 gaugings=1 doubtful=0",
      "OK points=3",
    ]
    expect send("b", "FLOW 5.5\n")
      == "OK level=5.500 flow=327.534 verdict=doubtful doubts=scatter\n"

    expect send("b", "REJECT 2\n") == "OK\n"
    expect ask("b", "RATING\n").lines() == [
      "POINT level=4.000 flow=99.269 gaugings=1 doubtful=0",
      "POINT level=5.200 flow=244.469 gaugings=1 doubtful=0",
      "POINT level=5.500 flow=288.579 gaugings=1 doubtful=0",
      "POINT level=6.000 flow=368.432 gaugings=1 doubtful=0",
      "OK points=4",
    ]
    expect send("b", "FLOW 5.5\n") == "OK level=5.500 flow=288.579 verdict=good\n"

    expect send("b", "ACCEPT 2\n") == "OK\n"
    expect ask("b", "RATING\n") == joined
  })
}

test "a point's level and flow are rounded with halves going up" with scenarios {
  with_server(() => {
    gauge_at("5", soundings: 1)
    gauge_at("5.001")
    expect ask("b", "RATING\n").lines()
      == ["POINT level=5.001 flow=300.441 gaugings=2 doubtful=0", "OK points=1"]
    expect send("b", "FLOW 5\n") == "ERR unrated\n"
  })
}

test "a flow that rests on an accepted doubtful gauging is doubtful" with scenarios {
  with_server(() => {
    gauge_at("5")
    flood = cross_through("CROSS first=2 share=100", ["6"])
    expect whole(flood, "number") == 2 and flood.ends_with(" verdict=doubtful doubts=rise\n")
    expect send("b", "FLOW 5.3\n") == "ERR unrated\n"

    expect send("b", "ACCEPT 2\nACCEPT 2\n") == "OK\nOK\n"
    expect send("b", "FLOW 5.3\n")
      == "OK level=5.300 flow=251.547 verdict=doubtful doubts=gauging\n"
    expect send("b", "FLOW 5\n") == "OK level=5.000 flow=216.680 verdict=good\n"
    expect ask("b", "GAUGINGS\n").lines()[1] == listed(flood, used: "yes")
    expect ask("b", "RATING\n").lines()[1] == "POINT level=5.683 flow=296.060 gaugings=1 doubtful=1"

    gauge_at("4")
    expect send("b", "REJECT 1\n") == "OK\n"
    expect send("b", "FLOW 5\n")
      == "OK level=5.000 flow=216.198 verdict=doubtful doubts=gauging,gap\n"
  })
}

test "one rough gauging makes the flows that it bends doubtful, until it's rejected"
    with scenarios {
  with_server(() => {
    for level in ["5", "5.5", "6", "6.5", "7"] {
      expect send("a", "RIVER {level} 0\n") == "OK\n"
      expect ask("a", "CROSS\n").ends_with(" verdict=good\n")
    }

    gauge_at("5.4", soundings: 1)
    expect ask("b", "RATING\n").lines()[1] == "POINT level=5.633 flow=375.391 gaugings=3 doubtful=0"
    expect send("b", "FLOW 5.5\n").ends_with(" flow=344.357 verdict=doubtful doubts=scatter\n")
    expect send("b", "FLOW 6\n").ends_with(" flow=411.390 verdict=doubtful doubts=scatter\n")
    for level in ["5", "6.5", "6.75"] {
      expect send("b", "FLOW {level}\n").ends_with(" verdict=good\n")
    }

    expect send("b", "REJECT 6\nFLOW 5.5\n") == "OK\nOK level=5.500 flow=296.980 verdict=good\n"
  })
}

test "scatter starts past 5%, and a flow's doubts come in the order gauging, gap, scatter"
    with scenarios {
  with_server(() => {
    for soundings in [2, 4, 4, 4] { gauge_at("5", soundings) }
    expect send("b", "FLOW 5\n").ends_with(" flow=227.587 verdict=good\n")
    gauge_at("5", soundings: 4)
    expect send("b", "FLOW 5\n").ends_with(" flow=228.314 verdict=doubtful doubts=scatter\n")

    expect send("a", "RIVER 8 0\n") == "OK\n"
    expect last_line(ask("a", "CROSS first=2 extra=0\n")).starts_with("OK flow=761.105 ")
    expect send("b", "ACCEPT 6\nFLOW 7\n")
      .ends_with(" flow=583.508 verdict=doubtful doubts=gauging,gap,scatter\n")
    expect send("b", "FLOW 8\n").ends_with(" flow=761.105 verdict=doubtful doubts=gauging\n")
  })
}

test "a full book can drop its only flood gauging, and the rating loses that level" with scenarios {
  set_time_limit(120s)
  with_server("--pace 3600", () => {
    gauge_at("8")
    expect send("a", "RIVER 5 0\n") == "OK\n"
    for _ in 0..999 { _ = ask("a", "CROSS first=1 share=100\n") }
    expect send("a", "FLOW 8\n") == "OK level=8.000 flow=761.105 verdict=good\n"

    expect ask("a", "CROSS first=1 extra=0\n").ends_with(" verdict=doubtful doubts=share\n")
    expect send("a", "FLOW 8\n") == "ERR unrated\n"
    expect ask("a", "RATING\n").lines()
      == ["POINT level=5.000 flow=384.034 gaugings=999 doubtful=0", "OK points=1"]
  })
}
