// The river and the clock, as TRUTH, STATUS and RIVER show them.
import server/scenarios { wait }
import ../main { with_server }
import ./callers { ask, send }
import ./replies { thousandths, whole }

test "TRUTH gives the river's real flow" with scenarios {
  with_server(() => {
    expect send("a", "TRUTH\r\n") == "OK level=5.000 flow=226.263\n"
  })
}

test "a minute passes each second, and every caller sees the flood" with scenarios {
  with_server(() => {
    expect send("a", "RIVER 8 600\n") == "OK\n"
    wait(5s)
    halfway = send("b", "STATUS\n")
    expect 300 <= whole(halfway, "time") <= 315
    expect 6_500 <= thousandths(halfway, "level") <= 6_600

    wait(5s)
    expect thousandths(send("b", "STATUS\n"), "level") == 8_000
    expect send("a", "river 5 0\ntruth\n") == "OK\nOK level=5.000 flow=226.263\n"
  })
}

test "the slowest flood keeps its pace through an order and a STOP" with scenarios {
  with_server("--pace 3600", () => {
    start = send("a", "RIVER 10 604800\nSTATUS\n")
    expect ask("a", "SOUND 1\n").starts_with("OK ")
    expect send("b", "STOP\n") == "OK\n"
    wait(5s)

    status = send("b", "STATUS\n")
    seconds = whole(status, "time") - whole(start, "time")
    expect thousandths(status, "level") == 5_000 + 5_000 * seconds / 604_800
  })
}

test "the clock keeps its pace, however slow or fast" with scenarios {
  pace = each(1, 77, 3_600)
  with_server("--pace {pace}", () => {
    wait(10s)
    expect 10 * pace <= whole(send("a", "STATUS\n"), "time") <= 10 * pace + pace / 5
  })
}
