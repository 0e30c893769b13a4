// These tests run the real main on a simulated network and clock.
import server/scenarios { checkpoint, send_sigterm, wait, write_bytes }

fn with_server(scenario: fn()) {
  scenarios.run(main, settings: ["--listen", "127.0.0.1:8090"], scenario)
}

// Sends text on the named connection, which stays open, and returns what arrives within a second.
fn send(connection: Str, text: Str) -> Text {
  write_bytes(connection, text, 1s).bytes().utf8_lossy()
}

// Returns the number after the first `name=` in a reply.
fn number(reply: Str, name: Str) -> F64 {
  value = reply.words().filter_map(word => word.strip_prefix("{name}=")).first()
    else panic("no {name} in {reply}")
  value.to_float() else panic("{name} isn't a number in {reply}")
}

test "TRUTH gives the river's real flow" with scenarios {
  with_server(() => {
    expect send("a", "TRUTH\r\n") == "OK level=5.000 flow=226.263\n"
  })
}

test "the trolley starts at the left bank with the meter up" with scenarios {
  with_server(() => {
    status = send("a", "STATUS\n")
    expect status.ends_with(
      " width=60.000 level=5.000 position=0.000 line=0.000 angle=0.000 meter=dry\n"
    )
  })
}

test "a minute passes each second, and every caller sees the flood" with scenarios {
  with_server(() => {
    expect send("a", "RIVER 8 600\n") == "OK\n"
    wait(5s)
    halfway = send("b", "STATUS\n")
    expect 300.0 <= number(halfway, "time") <= 315.0
    expect 6.5 <= number(halfway, "level") <= 6.6

    wait(5s)
    expect number(send("b", "STATUS\n"), "level") == 8.0
    expect send("a", "river 5 0\ntruth\n") == "OK\nOK level=5.000 flow=226.263\n"
  })
}

test "the clock keeps its pace, however slow or fast" with scenarios {
  pace = each(1, 77, 3_600)
  scenarios.run(main, settings: ["--listen", "127.0.0.1:8090", "--pace", "{pace}"], () => {
    wait(10s)
    expect 10.0 <= number(send("a", "STATUS\n"), "time") / F64(pace) <= 10.2
  })
}

test "a bad argument keeps the connection, and anything but a command closes it" with scenarios {
  with_server(() => {
    expect send("a", "TRUTH now\n") == "ERR bad-argument usage: TRUTH\n"

    reply = write_bytes("a", "SWIM\nTRUTH\n", 1s)
    expect reply.bytes() == "ERR unknown-command\n"
    expect reply.is_closed()

    expect send("b", "{"x".repeat(300)}\n") == "ERR too-long\n"
  })
}

test "a shutdown doesn't wait for an idle caller" with scenarios {
  with_server(() => {
    expect send("a", "TRUTH\n").starts_with("OK")
    since = checkpoint()
    send_sigterm()
    expect since.exit_codes() == [0]
    expect checkpoint().at - since.at < 1000
  })
}
