// Parses a line into a request. README.md lists the commands.
import time
import ./event { Action, Event, Message, Report, ShopperId }
import ./plan { Design, Grace, Name, Plan, SampleSize, Shops, Split, Weight, Window }
import ./rejection { Rejection }

pub type Command = plan(Name, Plan) | result(Name) | close(Name) | force_close(Name)

// Returns the token.
pub fn parse_sign_in(line: [u8]) -> Str {
  text = line.utf8() else fail Rejection.sign_in_first
  text.strip_prefix("AUTH ") else fail Rejection.sign_in_first
}

pub fn parse_command(line: [u8]) -> Command {
  text = line.utf8() else fail Rejection.unknown_command
  match text.words().list()[..] {
    ["PLAN", name, split, sample, window, grace] =>
      :plan(parse_name(name), plan_of(split, sample, window, grace))
    ["PLAN", name, split, sample, window, grace, shops] if shops.starts_with("shops=") => :plan(
      parse_name(name),
      Plan {
        ..plan_of(split, sample, window, grace),
        shops: parse_shops(shops) else fail Rejection.bad_shops,
      },
    )
    ["RESULT", name] => :result(parse_name(name))
    ["CLOSE", name] => :close(parse_name(name))
    ["CLOSE", name, "force"] => :force_close(parse_name(name))
    ["PLAN" | "RESULT" | "CLOSE", ..] => fail Rejection.bad_arguments
    else => fail Rejection.unknown_command
  }
}

fn plan_of(split: Str, sample: Str, window: Str, grace: Str) -> Plan {
  Plan {
    split: parse_split(split) else fail Rejection.bad_split,
    sample: parse_sample(sample) else fail Rejection.bad_sample,
    window: parse_window(window) else fail Rejection.bad_window,
    grace: parse_grace(grace) else fail Rejection.bad_grace,
  }
}

// Whether a line that begins like this is a plan that names shops.
pub fn names_shops(start: [u8]) -> Bool {
  start.words().list()[..] is ["PLAN", _, _, _, _, _, last] and last.starts_with("shops=")
}

pub fn parse_message(line: [u8]) -> Message {
  text = line.utf8() else fail Rejection.unknown_command
  match text.words().list()[..] {
    ["EXPOSURE", name, shopper, design, at] =>
      :event(event_of(name, shopper, :saw(parse_design(design)), at))
    ["ORDER", name, shopper, at] => :event(event_of(name, shopper, :ordered, at))
    ["SENT", name, through] => :report(report_of(name, through))
    ["EXPOSURE" | "ORDER" | "SENT", ..] => fail Rejection.bad_arguments
    else => fail Rejection.unknown_command
  }
}

fn event_of(name: Str, shopper: Str, action: Action, at: Str) -> Event {
  // The time is just what the shop wrote, since rounding could move an order into its window.
  claim if succeeds {
    time.Timestamp.parse(at) returns written and result.at == written
  }

  Event {
    experiment: parse_name(name),
    shopper: ShopperId.of(shopper) else fail Rejection.bad_shopper,
    action,
    at: parse_time(at),
  }
}

fn report_of(name: Str, through: Str) -> Report {
  claim if succeeds {
    time.Timestamp.parse(through) returns written and result.through == written
  }

  Report { experiment: parse_name(name), through: parse_time(through) }
}

fn parse_time(word: Str) -> time.Timestamp {
  time.Timestamp.parse(word) catch _ { fail Rejection.bad_time }
}

fn parse_design(word: Str) -> Design {
  Design.all.first_where(design => design.letter == word) else fail Rejection.bad_design
}

fn parse_name(word: Str) -> Name { Name.of(word) else fail Rejection.bad_name }

fn parse_split(word: Str) -> Split? {
  (a, b) = (try word.strip_prefix("split=")).cut('/')
  Split { a: try parse_weight(a), b: try parse_weight(try b) }
}

fn parse_weight(text: Str) -> Weight? { Weight.of(try text.parse_digits(10)) }

fn parse_sample(word: Str) -> SampleSize? {
  digits = try word.strip_prefix("sample=")
  SampleSize.of(try digits.parse_digits(10))
}

fn parse_window(word: Str) -> Window? {
  Window.of(try time.parse_duration(try word.strip_prefix("window=")))
}

fn parse_grace(word: Str) -> Grace? {
  Grace.of(try time.parse_duration(try word.strip_prefix("grace=")))
}

fn parse_shops(word: Str) -> Shops? {
  var names = List<Name>()
  for name in (try word.strip_prefix("shops=")).split(',') { names.push(try Name.of(name)) }
  Shops.of(names.sorted())
}
