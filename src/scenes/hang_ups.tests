// What becomes of an order when its caller hangs up.
import server/scenarios { close, wait }
import ../gauging { Limits }
import ../main { with_server }
import ./callers { ask, ask_for_lines, send, stop_after }
import ./replies { column, expect_consistent_report, last_line, measurements, sounded_at, whole }

fn wait_until_idle() {
  scenarios.wait_for(10s, () => send("b", "STATUS\n").contains(" machine=idle "))
}

test "a caller that hangs up during a crossing frees the machine" with scenarios {
  with_server(() => {
    _ = send("a", "CROSS first=500\n")
    close("a")
    wait(10s)
    status = send("b", "STATUS\n")
    expect status.contains("machine=idle") and status.contains("meter=dry")
  })
}

test "a stopped caller that hangs up takes nothing from the next order" with scenarios {
  with_server(() => {
    _ = send("a", "CROSS\n")
    var reply = send("b", "STOP\nCROSS first=2 share=100\n")
    close("a")
    reply.add(ask("b", ""))
    expect reply.starts_with("OK\n") and measurements(reply, "SOUNDING ").size == 2
    expect_consistent_report(reply, Limits { share: 100_000 })
  })
}

test "a new crossing whose caller hangs up is kept, and watches the river" with scenarios {
  with_server(() => {
    _ = ask_for_lines("a", "CROSS first=6 share=100\n", 1)
    close("a")
    wait_until_idle()
    expect send("b", "RIVER 6 0\nRIVER 5 0\nGAUGINGS\n") == "OK\nOK\nOK gaugings=0 used=0\n"

    total = last_line(ask("b", "RESUME\n"))
    expect total.starts_with("OK flow=229.686 strips=6 number=1 ")
    expect total.ends_with(" rise=1.000 fall=1.000 verdict=doubtful doubts=rise,fall")
  })
}

test "a resumed crossing outlasts its caller's hang-up, and one during a sounding" with scenarios {
  with_server(() => {
    ordered = whole(send("b", "STATUS\n"), "time")
    _ = stop_after("CROSS first=6 share=100", 2)
    expect send("a", "RESUME\n") == ""
    close("a")
    wait_until_idle()
    expect send("b", "GAUGINGS\n") == "OK gaugings=0 used=0\n"

    expect send("c", "SOUND 27.5\n") == ""
    close("c")
    wait_until_idle()

    // The hang-up was noticed a sounding or two late.
    reply = ask("b", "RESUME\n")
    expect sounded_at(reply) == [35_000, 45_000, 55_000] or sounded_at(reply) == [45_000, 55_000]
    expect column(reply, "STRIP", "flow") == [15_763, 31_258, 27_223, 99_634, 40_969, 14_839]
    expect last_line(reply).starts_with("OK flow=229.686 strips=6 number=1 ")
    expect ordered <= whole(reply, "start") <= ordered + 15
    expect reply.ends_with(" verdict=good\n")
    expect ask("b", "RESUME\n") == "ERR nothing-stopped\n"
  })
}
