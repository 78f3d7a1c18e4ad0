// A slow model of the whole server, written from README.md and NOTES.md. It keeps every event, and
// words its own replies. main.tests compares the server with it.
import time
import ./difference
import ./tally { Group }

// Times are in whole minutes. The server's clock is always a little past the model's minute.
pub data Trial { name: Text, split: (Int, Int), sample: Int, window: Int, grace: Int }

// It's an order if `saw` is none.
pub data Report { trial: Text, shopper: Int, saw: Text?, minute: Int }

data Logged { report: Report, arrived: Int }
data Closing { minute: Int, last_outage: Int }

pub type Reference {
  pub readonly now: Int = 0,
  trials: Map<Text, Trial> = Map(),
  closings: Map<Text, Closing> = Map(),
  last_outage: Int = 0,  // The minute of the latest start, or of an event that wasn't saved.
  log: List<Logged> = [],
}

pub fn Reference.new() -> Reference { Reference {} }

pub fn Trial.settings(self) -> Text {
  (window, grace) = (time.format_duration(@window * 1m), time.format_duration(@grace * 1m))
  "split={@split.0}/{@split.1} sample={@sample} window={window} grace={grace}"
}

pub fn Reference.wait(edit self, minutes: Int) { @now += minutes }

pub fn Reference.restart(edit self) { @last_outage = @now }

pub fn Reference.plan(edit self, trial: Trial) -> Text {
  if @trials.get_or_insert(trial.name, trial) == trial { "OK" } else { "ERR plan_is_fixed" }
}

pub fn Reference.close(edit self, name: Str, is_forced: Bool) -> Text {
  if not @trials.has(name) { return "ERR no_such_experiment" }
  if @closings.has(name) { return "OK" }
  if not is_forced and @result(name).contains("verdict withheld") { return "ERR withheld" }
  @closings[name] = Closing { minute: @now, last_outage: @last_outage }
  "OK"
}

pub fn Reference.report(edit self, report: Report) -> Text {
  if not @trials.has(report.trial) { return "ERR no_such_experiment" }
  if @closings.has(report.trial) { return "ERR closed" }
  if report.minute > @now + 5 { return "ERR future_time" }
  @log.push(Logged { report, arrived: @now })
  "OK"
}

// The reports are saved together, so they're all told to try again unless there's nothing to write.
// A new store's first change always writes its ID.
pub fn Reference.report_to_full_disk(edit self, reports: [Report]) -> List<Text> {
  var with_room = copy self
  replies = reports.map(report => with_room.report(report))
  if not replies.has("OK") and not @trials.is_empty() { return replies }
  @last_outage = @now
  List.filled(reports.size, "ERR try_again")
}

data Visitor { design: Text, minute: Int, has_ordered: Bool, is_waiting: Bool }

// Where the server gives a time, this gives the minute.
pub fn Reference.result(self, name: Str) -> Text {
  trial = @trials.get(name) else return "ERR no_such_experiment"
  as_of = @closings.get(name)?.minute else @now
  wait_end = (@closings.get(name)?.last_outage else @last_outage) + trial.grace
  var visitors = List<Visitor>(), excluded = 0, unexposed = 0
  log = @log.filter(entry => entry.report.trial == name)
  for _, entries in log.group_by(entry => entry.report.shopper) {
    match Set.of(entries.filter_map(entry => entry.report.saw)).size {
      0 => unexposed += 1
      1 => visitors.push(visitor(entries, trial, as_of))
      else => excluded += 1
    }
  }

  sample = visitors.filter(one => visitors.count(other => other.minute < one.minute) < trial.sample)
  (a, b) = (group(sample, "A"), group(sample, "B"))
  waiting = sample.count(one => one.is_waiting)
  wait_until = if as_of < wait_end { some(wait_end) } else { none }
  reasons = reason_lines(
    trial,
    a,
    b,
    (excluded, excluded + visitors.size),
    waiting,
    wait_until,
    @closings.has(name),
  )
  var lines = if reasons.is_empty() { verdict_lines(a, b) } else { ["verdict withheld"] + reasons }
  lines.append([
    "plan {trial.settings()}",
    "shoppers A={a.shoppers} B={b.shoppers}",
    "converted {sample.count(one => one.has_ordered)}",
    "excluded_saw_both {excluded}",
    "ordered_without_exposure {unexposed}",
    "exposed_after_sample {visitors.size - sample.size}",
  ])
  if @closings.has(name) { lines.push("closed {as_of}") }
  "OK {lines.size}\n{lines.join("\n")}"
}

fn visitor(entries: [Logged], trial: Trial, now: Int) -> Visitor {
  exposures = entries.filter(entry => entry.report.saw is not none)
  first = exposures.sorted_by(entry => (entry.report.minute, entry.arrived))[0]
  (start, end) = (first.report.minute, first.report.minute + trial.window)
  Visitor {
    design: first.report.saw else panic("it's an exposure"),
    minute: start,
    has_ordered: entries.any(
      entry => entry.report.saw is none and start <= entry.report.minute <= end
    ),
    is_waiting: now < max(end, first.arrived) + trial.grace,
  }
}

fn group(sample: [Visitor], design: Str) -> Group {
  members = sample.filter(one => one.design == design)
  Group { shoppers: members.size, converted: members.count(one => one.has_ordered) }
}

fn reason_lines(
  trial: Trial,
  a: Group,
  b: Group,
  saw_both: (Int, Int),  // How many did, and out of how many.
  waiting: Int,
  wait_until: Int?,
  is_closed: Bool,
) -> List<Text> {
  (size, converted) = (a.shoppers + b.shoppers, a.converted + b.converted)
  var lines = List<Text>()
  share = F64(trial.split.0) / F64(trial.split.0 + trial.split.1)
  variance = F64(size) * share * (1.0 - share)
  if (F64(a.shoppers) - F64(size) * share).powi(2) > 10.828 * variance {
    lines.push(
      "reason unbalanced: groups of {a.shoppers} and {b.shoppers} don't fit the planned"
        + " {trial.split.0}/{trial.split.1} split (p < 0.001)"
    )
  }

  (excluded, exposed) = saw_both
  if excluded > exposed / 10 {
    lines.push(
      "reason too_many_excluded: {excluded} of the {exposed} exposed shoppers saw both designs"
    )
  }

  if size < trial.sample {
    lines.push("reason sample_incomplete: it has {size} of the {trial.sample} planned shoppers")
  }

  if waiting > 0 {
    cause = if is_closed { "it was closed while orders could" } else { "orders may" }
    lines.push("reason windows_open: {cause} still arrive for {waiting} of the sample's shoppers")
  }

  if size >= trial.sample and waiting == 0 and wait_until is some(end) {
    lines.push(
      if is_closed {
        "reason catching_up: it was closed during the wait for shops to catch up after an outage"
      } else {
        "reason catching_up: shops may be catching up after an outage, so the wait ends at {end}"
      }
    )
  }

  expects_too_few =
    [a, b].any(one => [converted, size - converted].any(n => one.shoppers * n < 5 * size))
  if size >= trial.sample and waiting == 0 and expects_too_few {
    lines.push(
      "reason too_few_outcomes: at this conversion rate, a group expects fewer than 5"
        + " shoppers who order, or who don't"
    )
  }

  lines
}

// The range is the only thing that's taken from the real code. difference.tests checks it.
fn verdict_lines(a: Group, b: Group) -> List<Text> {
  range = difference.between(a, b)
  estimate = percent(b.converted * a.shoppers - a.converted * b.shoppers, a.shoppers * b.shoppers)
  [
    if range.low > 0 {
      "verdict winner B"
    } else if range.high < 0 {
      "verdict winner A"
    } else {
      "verdict inconclusive"
    },
    "difference B-A={estimate} points, 95% range {range.low} to {range.high}",
    "conversion A={conversion(a)} B={conversion(b)}",
  ]
}

fn conversion(of: Group) -> Text {
  "{percent(of.converted, of.shoppers)}% ({of.converted}/{of.shoppers})"
}

fn percent(part: Int, whole: Int) -> Text {
  hundredths = (20_000 * part.abs() + whole) / (2 * whole)
  sign = if part < 0 and hundredths > 0 { "-" } else { "" }
  "{sign}{hundredths / 100}.{(hundredths % 100).zero_pad(2)}"
}
