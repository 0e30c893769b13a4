// When a crossing is doubtful: too large a share, a rise or a fall.
import server/scenarios
import ../main { with_server }
import ./callers { ask, cross_through, send }
import ./replies { thousandths, whole, without_number_and_times }

test "a strip that's too large is doubtful, unless the machine may add soundings" with scenarios {
  with_server(() => {
    coarse = ask("a", "CROSS extra=0\n")
    expect whole(coarse, "strips") == 20
    expect coarse.ends_with(" verdict=doubtful doubts=share\n")

    fine = ask("a", "CROSS\n")
    expect whole(fine, "strips") > 20 and fine.ends_with(" verdict=good\n")
    expect fine.lines()
      .all(line => not line.starts_with("STRIP") or thousandths(line, "share") <= 10_000)
  })
}

test "a crossing in a flood is doubtful, unless the caller allows that rise" with scenarios {
  with_server(() => {
    _ = send("b", "RIVER 5.5 300\n")
    expect ask("a", "CROSS share=100\n").ends_with(" verdict=doubtful doubts=rise\n")
    _ = send("b", "RIVER 6 300\n")
    expect ask("a", "CROSS share=100 rise=0.5\n").ends_with(" verdict=good\n")
  })
}

test "another caller's surge is noticed, however brief" with scenarios {
  with_server(() => {
    _ = send("a", "CROSS share=100\n")
    expect send("b", "RIVER 5.151 0\nRIVER 5 0\n") == "OK\nOK\n"
    expect ask("a", "").ends_with(
      " first-level=5.000 last-level=5.000 rise=0.151 fall=0.151 verdict=doubtful doubts=rise,fall\n"
    )
  })
}

test "a crossing in a falling river is doubtful, unless the caller allows that fall"
    with scenarios {
  with_server(() => {
    _ = send("b", "RIVER 9 0\nRIVER 4 9000\n")
    expect ask("a", "CROSS\n").ends_with(" verdict=doubtful doubts=fall\n")
    expect ask("a", "CROSS fall=6\n").ends_with(" verdict=good\n")
  })
}

test "a fall that just reaches the limit is good" with scenarios {
  with_server(() => {
    expect cross_through("CROSS first=2 share=100", ["4.85"])
      .ends_with(" first-level=5.000 last-level=4.850 rise=0.000 fall=0.150 verdict=good\n")
  })
}

test "a millimeter more is doubtful, and only the limit on a fall can allow it" with scenarios {
  (option, verdict) =
    each(("", "doubtful doubts=fall"), ("rise=6", "doubtful doubts=fall"), ("fall=0.151", "good"))
  with_server(() => {
    expect cross_through("CROSS first=2 share=100 {option}", ["4.849"])
      .ends_with(" rise=0.000 fall=0.151 verdict={verdict}\n")
  })
}

test "a fall counts from the top of a surge, however brief" with scenarios {
  with_server(() => {
    expect cross_through("CROSS first=2 share=100", ["5.1", "4.9", "5"]).ends_with(
      " first-level=5.000 last-level=5.000 rise=0.100 fall=0.200 verdict=doubtful doubts=fall\n"
    )
  })
}

test "doubts come in the order rise, fall, share" with scenarios {
  with_server(() => {
    expect cross_through("CROSS first=2 extra=0", ["4.7", "5"])
      .ends_with(" rise=0.300 fall=0.300 verdict=doubtful doubts=rise,fall,share\n")
  })
}

test "a fall changes nothing in a report but its total" with scenarios {
  with_server(() => {
    steady = without_number_and_times(ask("a", "CROSS\n")).lines()
    surged = without_number_and_times(cross_through("CROSS rise=6", ["6", "5"])).lines()
    expect surged[..surged.size - 1] == steady[..steady.size - 1]
    expect surged[surged.size - 1] == steady[steady.size - 1].replace(
      "rise=0.000 fall=0.000 verdict=good",
      "rise=1.000 fall=1.000 verdict=doubtful doubts=fall",
    )
  })
}

test "the limit on a fall is from 0 to 6 m, and is given once" with scenarios {
  with_server(() => {
    usage = "CROSS [first=1..500] [extra=0..500] [share=1..100] [rise=0..6] [fall=0..6]"
    for options in ["fall=6.001", "fall=-1", "fall=1 fall=1"] {
      expect send("a", "CROSS {options}\n") == "ERR bad-argument usage: {usage}\n"
    }

    expect ask("a", "CROSS first=2 share=100 fall=0\n")
      .ends_with(" rise=0.000 fall=0.000 verdict=good\n")
  })
}
