// When a silent connection is closed.
import server/scenarios { checkpoint, wait, write_bytes }
import ../main { with_server }
import ./callers { ask, send }
import ./replies { last_line, whole }

// The connection hears nothing until a minute after `since`, and within five seconds more it's told
// that it's idle and is closed. A scene's reads linger, so its times can be out by up to 250 ms.
fn expect_idle_after_a_minute(connection: Str, since: scenarios.Checkpoint) {
  quiet = write_bytes(connection, "", Duration.from_ms(since.at + 59_750 - checkpoint().at))
  expect quiet.bytes().is_empty() and not quiet.is_closed()

  goodbye = write_bytes(connection, "", 5s)
  expect goodbye.bytes() == "ERR idle\n" and goodbye.is_closed()
}

test "a caller that waits minutes for a sounding isn't dropped as idle" with scenarios {
  with_server("--pace 1", () => {
    expect ask("a", "SOUND 60\n").starts_with("OK position=60.000 ")
    expect whole(send("a", "STATUS\n"), "time") > 120
  })
}

test "a connection that's held ready for a STOP stays open while the machine works" with scenarios {
  with_server("--pace 1", () => {
    expect send("b", "STATUS\n").starts_with("OK ")
    expect send("c", "") == ""
    expect send("a", "CROSS\n") == ""
    wait(5m)

    stopped = checkpoint()
    expect send("c", "STOP\n") == "OK\n"
    expect last_line(ask("a", "")) == "ERR stopped"
    expect_idle_after_a_minute("b", stopped)
  })
}

// What the caller that's watched sends, and then what the operator and the crew do. Each of these
// starts its minute again.
table Disturbance | watched: Str | operator: Str | crew: Str | duration: Duration {
  command         | "TRUTH\n"    | ""            | ""        | 0s
  part_of_line    | " "          | ""            | ""        | 0s
  brief_order     | ""           | "SOUND 60\n"  | "STOP\n"  | 10ms
  long_order      | ""           | "SOUND 60\n"  | "STOP\n"  | 70s
  whole_order     | ""           | "SOUND 0\n"   | ""        | 5m
}

type UnderAMinute = Int where 0 <= it <= 59
type FewDisturbances = List<(UnderAMinute, Disturbance)> where it.size <= 3

test "a connection is closed after just an unbroken minute of silence and an idle machine" (
  disturbances: FewDisturbances,
) with scenarios {
  with_server("--pace 1", () => {
    var since = checkpoint()
    _ = write_bytes("watched", "", 1ms)
    for i, (pause, disturbance) in disturbances {
      wait(Duration.from_seconds(pause))
      expect not write_bytes("watched", disturbance.watched, 100ms).is_closed()
      since = checkpoint()
      if disturbance.operator.is_empty() { continue }

      _ = write_bytes("operator-{i}", disturbance.operator, disturbance.duration)
      since = checkpoint()
      _ = write_bytes("crew-{i}", disturbance.crew, 1ms)
    }

    // Other callers don't keep it open unless the machine works.
    wait(30s)
    expect send("other", "STOP\nRESUME\nRIVER 6 100\n") == "OK\nERR nothing-stopped\nOK\n"
    expect_idle_after_a_minute("watched", since)
  })
}
