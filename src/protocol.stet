// The words on the wire. README.md describes them for callers.
import ./river { River }
import ./units { decimal }

pub type Command = truth

pub type ParseError = unknown_command | bad_argument(usage: Text)

pub fn parse(line: [u8]) -> Command fails ParseError {
  text = line.utf8() else fail ParseError.unknown_command
  match text.words().list() {
    ["TRUTH"] => :truth
    ["TRUTH", ..] => fail ParseError.bad_argument("TRUTH")
    else => fail ParseError.unknown_command
  }
}

pub fn parse_error_reply(error: ParseError) -> Text {
  match error {
    :unknown_command => "ERR unknown-command\n"
    :bad_argument(usage) => "ERR bad-argument usage: {usage}\n"
  }
}

pub fn truth_reply(river: River) -> Text {
  "OK level={decimal(river.level)} flow={decimal(river.true_flow())}\n"
}
