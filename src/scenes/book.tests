// The book of gaugings: GAUGINGS, ACCEPT and REJECT.
import tasks
import server/scenarios { close }
import ../main { with_server }
import ./callers { ask, cross_through, gauge_at, send }
import ./replies { last_line, listed, whole, without_number_and_times }

test "a fresh server has no gaugings" with scenarios {
  with_server(() => {
    expect send("a", "GAUGINGS\n") == "OK gaugings=0 used=0\n"
    expect send("a", "RATING\n") == "OK points=0\n"
    expect send("a", "FLOW\n") == "ERR unrated\n"
    expect send("a", "ACCEPT 1\n") == "ERR no-gauging\n"
    expect send("a", "REJECT 99999999999999999999\n") == "ERR no-gauging\n"
  })
}

test "the book's commands give their usage for a bad argument" with scenarios {
  with_server(() => {
    expect send("a", "GAUGINGS 1\n") == "ERR bad-argument usage: GAUGINGS\n"
    expect send("a", "RATING 1\n") == "ERR bad-argument usage: RATING\n"
    expect send("a", "ACCEPT all\n") == "ERR bad-argument usage: ACCEPT NUMBER\n"
    for line in ["REJECT 0\n", "REJECT 1.5\n", "REJECT\n"] {
      expect send("a", line) == "ERR bad-argument usage: REJECT NUMBER\n"
    }

    for line in ["FLOW 3.999\n", "FLOW 10.001\n", "FLOW 5.0001\n", "FLOW 5 6\n"] {
      expect send("a", line) == "ERR bad-argument usage: FLOW [4..10]\n"
    }
  })
}

test "GAUGINGS repeats every caller's totals, oldest first, even after they've left"
    with scenarios {
  with_server(() => {
    doubtful = cross_through("CROSS first=2 extra=0", ["4.7", "5.1"])
    close("a")
    good = ask("b", "CROSS first=1 share=100\n")
    expect ask("c", "GAUGINGS\n").lines()
      == [listed(doubtful, used: "no"), listed(good, used: "yes"), "OK gaugings=2 used=1"]
  })
}

test "ACCEPT and REJECT change only whether a gauging is used, and may be repeated" with scenarios {
  with_server(() => {
    doubtful = ask("a", "CROSS first=1 extra=0\n")
    good = ask("a", "CROSS first=1 share=100\n")
    expect send("b", "ACCEPT 1\naccept 1\n") == "OK\nOK\n"
    expect ask("a", "GAUGINGS\n").lines()
      == [listed(doubtful, used: "yes"), listed(good, used: "yes"), "OK gaugings=2 used=2"]

    expect send("b", "REJECT 2\nreject 2\n") == "OK\nOK\n"
    expect ask("a", "GAUGINGS\n").lines()
      == [listed(doubtful, used: "yes"), listed(good, used: "no"), "OK gaugings=2 used=1"]
  })
}

test "a gauging's number is read exactly, however it's written and however large" with scenarios {
  with_server(() => {
    gauge_at("5")
    for number in [
      "2", "9223372036854775807", "9223372036854775808", "18446744073709551617",
      "+99999999999999999999",
    ] {
      expect send("a", "REJECT {number}\n") == "ERR no-gauging\n"
    }

    expect last_line(ask("a", "GAUGINGS\n")) == "OK gaugings=1 used=1"
    expect send("a", "REJECT +1\n") == "OK\n"
    expect last_line(ask("a", "GAUGINGS\n")) == "OK gaugings=1 used=0"
    expect send("a", "ACCEPT 0000000000000000000000001\n") == "OK\n"
    expect last_line(ask("a", "GAUGINGS\n")) == "OK gaugings=1 used=1"
  })
}

test "a full book makes room by dropping its oldest unused gauging, or else its oldest"
    with scenarios {
  set_time_limit(120s)
  with_server("--pace 3600", () => {
    (good, doubtful) = ("CROSS first=1 share=100\n", "CROSS first=1 extra=0\n")
    for _ in 0..1_000 { _ = ask("a", good) }
    expect send("a", "REJECT 7\nREJECT 3\n") == "OK\nOK\n"

    var held = List.filled_by(1_000, i => i + 1)
    turns = [(good, 3, 999), (good, 7, 1_000), (doubtful, 1, 999), (good, 1_003, 1_000)]
    for i, (order, gone, used) in turns {
      expect whole(ask("a", order), "number") == 1_001 + i
      expect ask("a", "ACCEPT {gone}\n") == "ERR no-gauging\n"

      held = held.filter(number => number != gone) + [1_001 + i]
      listing = ask("a", "GAUGINGS\n").lines()
      expect listing[..1_000].map(line => whole(line, "number")) == held
      expect listing[1_000..] == ["OK gaugings=1000 used={used}"]
    }
  })
}

test "callers that use the book at once lose no change, and don't disturb a crossing"
    with scenarios {
  with_server(() => {
    for level in ["4", "6", "5"] { gauge_at(level) }
    alone = ask("a", "CROSS first=8 extra=0\n")
    start = send("a", "CROSS first=8 extra=0\n")
    _ = simulate(only: [], () => tasks.map_index(3, i => {
      caller = "caller-{i}"
      expect ask(caller, "ACCEPT 4\n") == "OK\n"
      expect ask(caller, "REJECT {i + 1}\n") == "OK\n"
      expect ask(caller, "FLOW\n").ends_with(" verdict=doubtful doubts=gauging\n")
      expect ask(caller, "RATING\n").count("doubtful=1") == 1

      listing = ask(caller, "GAUGINGS\n")
      expect listing.lines()[i].starts_with("GAUGING used=no ")
      expect last_line(listing) == "OK gaugings=4 used={listing.count("used=yes")}"
    }))

    expect without_number_and_times(start + ask("a", "")) == without_number_and_times(alone)
    expect last_line(ask("a", "GAUGINGS\n")) == "OK gaugings=5 used=1"
  })
}
