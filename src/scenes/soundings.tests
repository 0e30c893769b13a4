// The machine, and its single soundings.
import tasks
import server/scenarios { wait }
import ../main { with_server }
import ./callers { ask, send }
import ./replies { thousandths }

test "the trolley starts at the left bank with the meter up" with scenarios {
  with_server(() => {
    status = send("a", "STATUS\n")
    expect status.ends_with(
      " width=60.000 level=5.000 position=0.000 line=0.000 angle=0.000 meter=dry\n"
    )
  })
}

test "SOUND measures one place, anywhere from bank to bank" with scenarios {
  with_server(() => {
    expect ask("a", "SOUND 27.5\n")
      == "OK position=27.500 depth=2.901 speed=1.436 level=5.000 line=9.904 angle=1.600\n"
    expect thousandths(ask("a", "SOUND 60\n"), "position") == 60_000
    expect thousandths(ask("a", "SOUND 0\n"), "position") == 0
    expect ask("a", "SOUND 60.001\n") == "ERR bad-argument usage: SOUND 0..WIDTH\n"
  })
}

test "a depth that's close to halfway between two millimeters isn't too deep" with scenarios {
  with_server(() => {
    expect send("a", "RIVER 5.254 0\n") == "OK\n"
    reply = ask("a", "SOUND 27.5\n")
    expect reply.ends_with(" level=5.254 line=9.906 angle=1.946\n")
    expect thousandths(reply, "depth") is 3_154 | 3_155

    expect send("a", "RIVER 6.295 0\n") == "OK\n"
    expect thousandths(ask("a", "SOUND 27.5\n"), "depth") is 4_195 | 4_196

    expect send("a", "RIVER 7.138 0\n") == "OK\n"
    expect thousandths(ask("a", "SOUND 27.5\n"), "depth") is 5_038 | 5_039
  })
}

test "0.749 m of water is timed at one setting, and 0.75 m at two" with scenarios {
  with_server(() => {
    expect send("a", "RIVER 4.294 0\n") == "OK\n"
    expect ask("a", "SOUND 0\n").starts_with("OK position=0.000 depth=0.749 speed=0.578 ")
    expect send("a", "RIVER 4.295 0\n") == "OK\n"
    expect ask("a", "SOUND 0\n").starts_with("OK position=0.000 depth=0.750 speed=0.583 ")
  })
}

test "in a fast flood, only seconds with the meter near its setting count" with scenarios {
  with_server(() => {
    expect send("a", "RIVER 10 200\nSOUND 27.5\n") == "OK\n"
    expect thousandths(ask("a", ""), "speed") == 2_142
  })
}

test "of callers that order at once, one gets its own sounding and the rest hear busy"
    with scenarios {
  with_server(() => {
    replies = simulate(only: [], () => tasks.map_index(3, i => ask("caller-{i}", "SOUND {i}\n")))
    expect replies.count(reply => reply == "ERR busy\n") == 2
    expect any i in 0..3 { replies[i].starts_with("OK position={i}.000 ") }
  })
}

test "a busy machine refuses an order, but a bad argument comes first" with scenarios {
  with_server(() => {
    _ = send("a", "CROSS\n")
    expect send("b", "SOUND 60\nCross first=2\n") == "ERR busy\nERR busy\n"
    expect send("b", "SOUND 60.001\n") == "ERR bad-argument usage: SOUND 0..WIDTH\n"
    expect send("b", "CROSS FIRST=2\n").starts_with("ERR bad-argument usage: CROSS [first=")
  })
}

test "the idle machine keeps the meter 1 m clear of the water, and never lowers it" with scenarios {
  with_server(() => {
    for (command, line) in [
      ("SOUND 27.5", "6.000"),
      ("RIVER 8 0", "3.000"),
      ("RIVER 5 0", "3.000"),
    ] {
      expect ask("a", "{command}\n").starts_with("OK")
      wait(2s)
      expect send("a", "STATUS\n").ends_with(" position=27.500 line={line} angle=0.000 meter=dry\n")
    }
  })
}
