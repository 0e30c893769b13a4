// What callers are told when the server shuts down.
import server/scenarios { checkpoint, send_sigterm }
import ../main { with_server }
import ./callers { send }
import ./waiting { FewWaiting, Waiting, expect_replies, lines_of }

test "a shutdown ends the order that's under way" with scenarios {
  with_server(() => {
    expect send("a", "SOUND 60\n") == ""
    since = checkpoint()
    send_sigterm()
    expect send("a", "") == "ERR shutdown\n"
    expect since.exit_codes() == [0]
  })
}

test "a shutdown answers the orders that are waiting behind it" with scenarios {
  with_server(() => {
    expect send("a", "SOUND 60\n".repeat(20)) == ""
    send_sigterm()
    expect send("a", "") == "ERR shutdown\n".repeat(20)
  })
}

test "in a shutdown, a place beyond the far bank is refused like any other" with scenarios {
  with_server(() => {
    expect send("a", "SOUND 60\nSOUND 60.001\n") == ""
    send_sigterm()
    expect send("a", "") == "ERR shutdown\nERR shutdown\n"
  })
}

test "a shutdown is prompt, and answers every command that has arrived" (waiting: FewWaiting)
    with scenarios {
  with_server(() => {
    commands = [Waiting.sound] + waiting
    expect send("a", lines_of(commands)) == ""
    since = checkpoint()
    send_sigterm()
    expect since.exit_codes() == [0]
    expect checkpoint().at - since.at < 1000

    expect_replies(send("a", ""), commands, order_reply: "ERR shutdown")
  })
}

test "a shutdown doesn't wait for an idle caller" with scenarios {
  with_server(() => {
    expect send("a", "TRUTH\n").starts_with("OK")
    since = checkpoint()
    send_sigterm()
    expect since.exit_codes() == [0]
    expect checkpoint().at - since.at < 1000
  })
}
