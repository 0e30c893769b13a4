// The words on the wire. README.md describes them for callers.
import ./cableway { Cableway }
import ./river { River }
import ./units { Level, Seconds, decimal, parse_decimal }

pub type Command = status | truth | river(level: Level, duration: Seconds)

table Verb | usage: Str {
  status   | "STATUS"
  truth    | "TRUTH"
  river    | "RIVER 4..10 0..604800"
}

pub type ParseError = unknown_command | bad_argument(usage: Text)

pub fn parse(line: [u8]) -> Command fails ParseError {
  text = line.utf8() else fail ParseError.unknown_command
  words = text.words().list()
  verb = Verb.from_name((words.first() else "").lower_ascii()) else fail ParseError.unknown_command
  parse_arguments(verb, words[1..]) else fail ParseError.bad_argument(verb.usage)
}

fn parse_arguments(verb: Verb, arguments: [Str]) -> Command? {
  match verb {
    :status => if arguments.is_empty() { :status } else { none }
    :truth => if arguments.is_empty() { :truth } else { none }
    :river => {
      [level, duration] = arguments else return none
      :river(try Level.of(try parse_decimal(level)), try Seconds.of(try duration.to_int()))
    }
  }
}

pub fn parse_error_reply(error: ParseError) -> Text {
  match error {
    :unknown_command => "ERR unknown-command\n"
    :bad_argument(usage) => "ERR bad-argument usage: {usage}\n"
  }
}

pub fn status_reply(time: Int, cableway: Cableway) -> Text {
  readings = cableway.readings()
  "OK time={time} width={decimal(cableway.river.width)} level={decimal(readings.level)}"
    + " position={decimal(readings.position)} line={decimal(readings.line)}"
    + " angle={decimal(readings.angle)} meter={if readings.speed is none { "dry" } else { "wet" }}\n"
}

pub fn truth_reply(river: River) -> Text {
  "OK level={decimal(river.level)} flow={decimal(river.true_flow())}\n"
}
