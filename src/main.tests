// A scene runs the real main on a simulated network and clock. Those here are of its options, and
// the rest are in scenes/, with a file for each subject.
import server/scenarios
import ./scenes/callers { ask }
import ./scenes/replies { column, last_line, sounded_at }

const listen_option = "--listen 127.0.0.1:{scenarios.port}"

pub fn with_server(options: Str = "", scene: fn()) {
  scenarios.run(main, settings: "{listen_option} {options}".words().list(), scene)
}

test "with a bad option, the program exits with 2 and never listens" with scenarios {
  option = each("--width 9", "--width 1001", "--pace 0", "--pace 3601", "--seed x")
  scenarios.run(main, autostart: false, () => {
    run = scenarios.run_command("{listen_option} {option}")
    expect run.exit_code == 2 and run.stdout == ""
  })
}

test "on a port that's in use, the program exits with 1" with scenarios {
  with_server(() => { expect scenarios.run_command(listen_option).exit_code == 1 })
}

test "the seed and the width make the river" with scenarios {
  with_server("--seed 2 --width 10", () => {
    reply = ask("a", "CROSS first=3 share=100\n")
    expect sounded_at(reply) == [1_666, 5_000, 8_333]
    expect column(reply, "STRIP", "to") == [3_333, 6_666, 10_000]
    expect column(reply, "STRIP", "flow") == [17_411, 9_995, 4_895]
    expect last_line(reply).starts_with("OK flow=32.301 strips=3 ")
    expect ask("a", "SOUND 10.001\n") == "ERR bad-argument usage: SOUND 0..WIDTH\n"
  })
}
