// The words on the wire. README.md describes them for callers.
import ./book { Book }
import ./crossing { ExtraCount, Plan, SoundingCount }
import ./gauging { Gauging, ChangeLimit, ShareLimit }
import ./rating { Rating }
import ./river { River }
import ./sounding { Sounding }
import ./state { News, Order, Refusal, State }
import ./total { GaugingNumber, Total }
import ./units { Level, Position, Seconds, decimal, parse_decimal }

pub type Command =
  | blank  // a line that's skipped, with no reply
  | status
  | truth
  | river(level: Level, duration: Seconds)
  | order(Order)
  | stop
  | gaugings
  | mark(number: GaugingNumber, is_used: Bool)
  | rating
  | flow(Level?)

table Verb | usage: Str {
  status   | "STATUS"
  truth    | "TRUTH"
  river    | "RIVER 4..10 0..604800"
  sound    | "SOUND 0..WIDTH"
  cross    | "CROSS [first=1..500] [extra=0..500] [share=1..100] [rise=0..6] [fall=0..6]"
  stop     | "STOP"
  resume   | "RESUME"
  gaugings | "GAUGINGS"
  accept   | "ACCEPT NUMBER"
  reject   | "REJECT NUMBER"
  rating   | "RATING"
  flow     | "FLOW [4..10]"
}

pub type ParseError =
  | unknown_command
  | bad_argument(usage: Text)
  | gauging_number_too_large  // it's well formed, but no book could hold that gauging

pub fn is_blank(line: [u8]) -> Bool { line.all(byte => byte is ' ' | '\t') }

pub fn parse(line: [u8]) -> Command fails ParseError {
  if is_blank(line) { return :blank }
  text = line.utf8() else fail ParseError.unknown_command
  words = text.words().list()
  verb = Verb.from_name((words.first() else "").lower_ascii()) else fail ParseError.unknown_command
  parse_arguments(verb, words[1..]) else fail ParseError.bad_argument(verb.usage)
}

// Returns none for a bad argument, or for too many or too few.
fn parse_arguments(verb: Verb, arguments: [Str]) -> Command? {
  match (verb, arguments) {
    (:status, []) => :status
    (:truth, []) => :truth
    (:river, [level, duration]) =>
      :river(try parse_level(level), try Seconds.of(try duration.to_int()))
    (:sound, [position]) => :order(:sound(try Position.of(try parse_decimal(position))))
    (:cross, options) => :order(:cross(try parse_plan(options)))
    (:stop, []) => :stop
    (:resume, []) => :order(:resume)
    (:gaugings, []) => :gaugings
    (:accept, [number]) => :mark(try parse_gauging_number(number), is_used: true)
    (:reject, [number]) => :mark(try parse_gauging_number(number), is_used: false)
    (:rating, []) => :rating
    (:flow, []) => :flow(none)
    (:flow, [level]) => :flow(try parse_level(level))
    else => none
  }
}

fn parse_level(word: Str) -> Level? { Level.of(try parse_decimal(word)) }

fn parse_gauging_number(word: Str) -> GaugingNumber? {
  number = word.parse_int() catch error {
    // A negative number is a bad argument, however large it is.
    if error is :malformed or word.starts_with("-") { return none }
    fail ParseError.gauging_number_too_large
  }

  GaugingNumber.of(number)
}

fn parse_plan(arguments: [Str]) -> Plan? {
  var plan = Plan {}, given = Set<Text>()
  for argument in arguments {
    (name, after) = argument.cut('=')
    value = try after
    if not given.add(name) { return none }

    match name {
      "first" => plan.first = try SoundingCount.of(try value.to_int())
      "extra" => plan.extra = try ExtraCount.of(try value.to_int())
      "share" => plan.limits.share = try ShareLimit.of(try parse_decimal(value))
      "rise" => plan.limits.rise = try ChangeLimit.of(try parse_decimal(value))
      "fall" => plan.limits.fall = try ChangeLimit.of(try parse_decimal(value))
      else => return none
    }
  }

  plan
}

pub fn parse_error_reply(error: ParseError) -> Text {
  match error {
    :unknown_command => "ERR unknown-command\n"
    :bad_argument(usage) => "ERR bad-argument usage: {usage}\n"
    :gauging_number_too_large => no_gauging_reply
  }
}

pub const ok_reply = "OK\n"
pub const full_reply = "ERR full\n"
pub const too_long_reply = "ERR too-long\n"
pub const idle_reply = "ERR idle\n"
pub const unfinished_line_reply = "ERR unfinished-line\n"
pub const shutdown_reply = "ERR shutdown\n"
const stopped_reply = "ERR stopped\n"
pub const no_gauging_reply = "ERR no-gauging\n"

pub fn refusal_reply(refusal: Refusal) -> Text {
  match refusal {
    :shutdown => shutdown_reply
    :beyond_far_bank => parse_error_reply(:bad_argument(Verb.sound.usage))
    :behind_stop => stopped_reply
    :busy => "ERR busy\n"
    :nothing_stopped => "ERR nothing-stopped\n"
  }
}

pub fn news_reply(news: News) -> Text {
  match news {
    :progress(sounding) => "SOUNDING {sounding_fields(sounding)}\n"
    :gauged(gauging, total) => gauging_reply(gauging, total)
    :sounded(sounding) => "OK {sounding_fields(sounding)}\n"
    :stopped => stopped_reply
  }
}

fn sounding_fields(sounding: Sounding) -> Text {
  bottom = sounding.bottom
  "position={decimal(sounding.position)} depth={decimal(bottom.depth)}"
    + " speed={decimal(sounding.speed)} level={decimal(bottom.level)}"
    + " line={decimal(bottom.line)} angle={decimal(bottom.angle)}"
}

fn gauging_reply(gauging: Gauging, total: Total) -> Text {
  var reply = ""
  for strip in gauging.strips {
    sounding = strip.sounding
    reply.add("STRIP from={decimal(strip.from)} to={decimal(strip.to)}")
    reply.add(" position={decimal(sounding.position)} depth={decimal(sounding.bottom.depth)}")
    reply.add(" speed={decimal(sounding.speed)} flow={decimal(strip.flow)}")
    reply.add(" share={decimal(gauging.share(strip))}\n")
  }

  reply + "OK {total_fields(total)}\n"
}

fn total_fields(total: Total) -> Text {
  "flow={decimal(total.flow)} strips={total.strips} number={total.number}"
    + " start={total.start} end={total.end} mean-level={decimal(total.mean_level)}"
    + " first-level={decimal(total.first_level)} last-level={decimal(total.last_level)}"
    + " rise={decimal(total.rise)} fall={decimal(total.fall)}"
    + " verdict={verdict(total.doubts.map(doubt => doubt.name))}"
}

fn verdict(doubts: [Str]) -> Text {
  if doubts.is_empty() { "good" } else { "doubtful doubts={doubts.join(",")}" }
}

pub fn status_reply(state: State) -> Text {
  claim never panics

  readings = state.cableway.readings()
  machine = if state.is_busy() { "busy" } else { "idle" }
  meter = if readings.speed is none { "dry" } else { "wet" }
  "OK time={state.time} machine={machine} width={decimal(state.cableway.river.width)}"
    + " level={decimal(readings.level)} position={decimal(readings.position)}"
    + " line={decimal(readings.line)} angle={decimal(readings.angle)} meter={meter}\n"
}

pub fn truth_reply(river: River) -> Text {
  "OK level={decimal(river.level)} flow={decimal(river.true_flow())}\n"
}

pub fn gaugings_reply(book: Book) -> Text {
  var reply = ""
  for entry in book.entries {
    used = if entry.is_used { "yes" } else { "no" }
    reply.add("GAUGING used={used} {total_fields(entry.total)}\n")
  }

  reply + "OK gaugings={book.entries.size} used={book.entries.count(entry => entry.is_used)}\n"
}

pub fn rating_reply(rating: Rating) -> Text {
  var reply = ""
  for point in rating.points {
    reply.add("POINT level={decimal(point.level)} flow={decimal(point.flow)}")
    reply.add(" gaugings={point.gaugings} doubtful={point.doubtful}\n")
  }

  reply + "OK points={rating.points.size}\n"
}

pub fn flow_reply(rating: Rating, level: Level) -> Text {
  rated = rating.flow_at(level) else return "ERR unrated\n"
  "OK level={decimal(level)} flow={decimal(rated.flow)}"
    + " verdict={verdict(rated.doubts.map(doubt => doubt.name))}\n"
}
