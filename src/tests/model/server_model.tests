// A slow model of the whole server, written from README.md and NOTES.md. It keeps every event, and
// words its own replies. compare.tests compares the server with it.
import time
import /src/difference
import /src/tally { Group }

// Times are in whole minutes. The server's clock is always a little past the model's minute.
pub data Trial {
  name: Text,
  split: (Int, Int),
  sample: Int,
  window: Int,
  grace: Int,
  shops: List<Text>,
}

// The first minute of 2020, for a scene that begins at 2027-03-01T09:00:00Z.
pub const start_of_2020 = -3_767_580

// It's an order if `saw` is none.
pub data Event { trial: Text, shopper: Int, saw: Text?, minute: Int }

// A shop says that it has sent everything up to this minute.
pub data Report { trial: Text, shop: Text, minute: Int }

data Logged { event: Event, shop: Text, arrived: Int }
data Closing { minute: Int, last_outage: Int }

pub type Model {
  pub readonly now: Int = 0,
  trials: Map<Text, Trial> = Map(),
  closings: Map<Text, Closing> = Map(),
  last_outage: Int = 0,  // The minute of the latest start, or of an event that wasn't saved.
  log: List<Logged> = [],
  reports: List<Report> = [],
  told_to_retry: Set<Text> = Set(),  // The shops whose connections have had ERR try_again.
}

pub fn Model.new() -> Model { Model {} }

pub fn Trial.settings(self) -> Text {
  (window, grace) = (time.format_duration(@window * 1m), time.format_duration(@grace * 1m))
  shops = if @shops.is_empty() { "" } else { " shops={@shops.join(",")}" }
  "split={@split.0}/{@split.1} sample={@sample} window={window} grace={grace}{shops}"
}

pub fn Model.wait(edit self, minutes: Int) { @now += minutes }

pub fn Model.restart(edit self) {
  @last_outage = @now
  @told_to_retry = Set()
}

pub fn Model.reconnect(edit self, shop: Str) { @told_to_retry.swap_remove(shop) }

pub fn Model.plan(edit self, trial: Trial) -> Text {
  if @trials.get_or_insert(trial.name, trial) == trial { "OK" } else { "ERR plan_is_fixed" }
}

pub fn Model.close(edit self, name: Str, is_forced: Bool) -> Text {
  if not @trials.has(name) { return "ERR no_such_experiment" }
  if @closings.has(name) { return "OK" }
  if not is_forced and @result(name).contains("verdict withheld") { return "ERR withheld" }
  @closings[name] = Closing { minute: @now, last_outage: @last_outage }
  "OK"
}

pub fn Model.record(edit self, shop: Text, event: Event) -> Text {
  trial = @trials.get(event.trial) else return "ERR no_such_experiment"
  if @closings.has(event.trial) { return "ERR closed" }
  if not trial.shops.is_empty() and not trial.shops.has(shop) { return "ERR not_in_plan" }
  if event.minute < start_of_2020 { return "ERR old_time" }
  if event.minute > @now + 5 { return "ERR future_time" }
  @log.push(Logged { event, shop, arrived: @now })
  "OK"
}

pub fn Model.record_report(edit self, report: Report) -> Text {
  trial = @trials.get(report.trial) else return "ERR no_such_experiment"
  if @closings.has(report.trial) { return "ERR closed" }
  if not trial.shops.has(report.shop) { return "ERR not_in_plan" }
  if report.minute < start_of_2020 { return "ERR old_time" }
  if report.minute > @now + 5 { return "ERR future_time" }
  if @told_to_retry.has(report.shop) { return "ERR reconnect" }
  @reports.push(report)
  "OK"
}

// The events are saved together, so they're all told to try again unless there's nothing to write.
// A new store's first change always writes its ID.
pub fn Model.record_to_full_disk(edit self, shop: Text, events: [Event]) -> List<Text> {
  var with_room = copy self
  replies = events.map(event => with_room.record(shop, event))
  if not replies.has("OK") and not @trials.is_empty() { return replies }
  @last_outage = @now
  @told_to_retry.add(shop)
  List.filled(events.size, "ERR try_again")
}

data Visitor { design: Text, shop: Text, minute: Int, has_ordered: Bool, is_waiting: Bool }

// Where the server gives a time, this gives the minute.
pub fn Model.result(self, name: Str) -> Text {
  trial = @trials.get(name) else return "ERR no_such_experiment"
  as_of = @closings.get(name)?.minute else @now
  wait_end = (@closings.get(name)?.last_outage else @last_outage) + trial.grace
  var visitors = List<Visitor>(), excluded = List<Int>(), unexposed = 0
  log = @log.filter(entry => entry.event.trial == name)
  for _, entries in log.group_by(entry => entry.event.shopper) {
    match Set.of(entries.filter_map(entry => entry.event.saw)).size {
      0 => unexposed += 1
      1 => visitors.push(visitor(entries, trial, as_of))
      else => excluded.push(visitor(entries, trial, as_of).minute)
    }
  }

  sample = visitors.filter(one => visitors.count(other => other.minute < one.minute) < trial.sample)
  (a, b) = (group(sample, "A"), group(sample, "B"))
  waiting = sample.count(one => one.is_waiting)
  wait_until = if as_of < wait_end { some(wait_end) } else { none }
  reasons = reason_lines(
    trial,
    a,
    b,
    trial.shops.filter(shop => is_skewed(trial, sample.filter(one => one.shop == shop))),
    exclusions(trial, excluded, visitors, sample),
    waiting,
    @lateness(trial, sample),
    wait_until,
    @closings.has(name),
  )
  var lines = if reasons.is_empty() { verdict_lines(a, b) } else { ["verdict withheld"] + reasons }
  lines.append([
    "plan {trial.settings()}",
    "shoppers A={a.shoppers} B={b.shoppers}",
    "converted {sample.count(one => one.has_ordered)}",
    "excluded_saw_both {excluded.size}",
    "ordered_without_exposure {unexposed}",
    "exposed_after_sample {visitors.size - sample.size}",
  ])

  // If swapping two shoppers' outcomes would move a conversion, the shops' figures tell who
  // ordered.
  would_tell = sample.any(
    one => sample.any(other => one.shop != other.shop and one.has_ordered != other.has_ordered)
  )
  for shop in trial.shops {
    own = sample.filter(one => one.shop == shop)
    (own_a, own_b) = (group(own, "A"), group(own, "B"))
    converted = if would_tell and not reasons.is_empty() {
      ""
    } else {
      " converted={own.count(one => one.has_ordered)}"
    }

    sent = @mark(name, shop).map(minute => "{minute}") else "none"
    hint = if is_unbalanced(trial, own_a, own_b) { " unbalanced" } else { "" }
    lines.push("shop {shop} A={own_a.shoppers} B={own_b.shoppers}{converted} sent={sent}{hint}")
  }

  if @closings.has(name) { lines.push("closed {as_of}") }
  "OK {lines.size}\n{lines.join("\n")}"
}

fn Model.mark(self, trial: Str, shop: Str) -> Int? {
  @reports.filter(one => one.trial == trial and one.shop == shop).map(one => one.minute).max()
}

// Says which shops are behind, if any are.
fn Model.lateness(self, trial: Trial, sample: [Visitor]) -> Text? {
  end = try sample.map(one => one.minute + trial.window).max()
  behind = trial.shops.filter(shop => not (@mark(trial.name, shop) is some(mark) and mark >= end))
  if behind.is_empty() { none } else { "waiting for {behind.join(", ")} to report through {end}" }
}

// Says how many saw both designs, if too many did. `excluded` has each one's first minute.
fn exclusions(trial: Trial, excluded: [Int], visitors: [Visitor], sample: [Visitor]) -> Text? {
  exposed = excluded.size + visitors.size
  if excluded.size > exposed / 10 { return "{excluded.size} of the {exposed} exposed shoppers" }
  if sample.size < trial.sample { return none }
  early = excluded.count(minute => sample.any(one => minute <= one.minute))
  if early <= (early + sample.size) / 10 { return none }
  "{early} of the {early + sample.size} shoppers exposed while the sample was filling"
}

fn visitor(entries: [Logged], trial: Trial, now: Int) -> Visitor {
  exposures = entries.filter(entry => entry.event.saw is not none)
  first = exposures.sorted_by(entry => entry.event.minute)[0]  // On a tie, it's the first taken.
  (start, end) = (first.event.minute, first.event.minute + trial.window)
  Visitor {
    design: first.event.saw else panic("it's an exposure"),
    shop: exposures.sorted_by(entry => (entry.event.minute, entry.shop[..]))[0].shop,
    minute: start,
    has_ordered: entries.any(
      entry => entry.event.saw is none and start <= entry.event.minute <= end
    ),
    is_waiting: now < end + trial.grace
      or (trial.grace > 0 and first.arrived - 5 <= now < first.arrived + trial.grace),
  }
}

fn group(sample: [Visitor], design: Str) -> Group {
  members = sample.filter(one => one.design == design)
  Group { shoppers: members.size, converted: members.count(one => one.has_ordered) }
}

fn is_unbalanced(trial: Trial, a: Group, b: Group, limit: F64 = 10.828) -> Bool {
  size = F64(a.shoppers + b.shoppers)
  share = F64(trial.split.0) / F64(trial.split.0 + trial.split.1)
  variance = size * share * (1.0 - share)
  (F64(a.shoppers) - size * share).powi(2) > limit * variance
}

fn is_skewed(trial: Trial, own: [Visitor]) -> Bool {
  (a, b) = (group(own, "A"), group(own, "B"))
  expected = [trial.split.0, trial.split.1].map(
    weight => own.size * weight / (trial.split.0 + trial.split.1)
  )

  // The statistic is often exactly 20, which rounding mustn't push over.
  min(a.shoppers, b.shoppers) > 0
    and expected.all(count => count >= 5)
    and is_unbalanced(trial, a, b, limit: 20.000_001)
}

fn reason_lines(
  trial: Trial,
  a: Group,
  b: Group,
  skewed_shops: [Text],
  saw_both: Text?,
  waiting: Int,
  lateness: Text?,
  wait_until: Int?,
  is_closed: Bool,
) -> List<Text> {
  (size, converted) = (a.shoppers + b.shoppers, a.converted + b.converted)
  var lines = List<Text>()
  if is_unbalanced(trial, a, b) {
    lines.push(
      "reason unbalanced: groups of {a.shoppers} and {b.shoppers} don't fit the planned"
        + " {trial.split.0}/{trial.split.1} split (p < 0.001)"
    )
  }

  if not skewed_shops.is_empty() {
    lines.push(
      "reason shops_unbalanced: the groups at {skewed_shops.join(", ")} don't fit the planned"
        + " {trial.split.0}/{trial.split.1} split"
    )
  }

  if saw_both is some(who) {
    lines.push("reason too_many_excluded: {who} saw both designs")
  }

  if size < trial.sample {
    lines.push("reason sample_incomplete: it has {size} of the {trial.sample} planned shoppers")
  }

  if waiting > 0 {
    cause = if is_closed { "it was closed while orders could" } else { "orders may" }
    lines.push("reason windows_open: {cause} still arrive for {waiting} of the sample's shoppers")
  }

  if size >= trial.sample and waiting == 0 and lateness is some(explanation) {
    lines.push("reason shops_behind: {explanation}")
  }

  if size >= trial.sample and waiting == 0 and wait_until is some(end) {
    lines.push(
      if is_closed {
        "reason catching_up: it was closed during the wait for shops to catch up after an outage"
      } else {
        "reason catching_up: shops may be catching up after an outage, so the wait ends at {end}"
      }
    )
  }

  expects_too_few =
    [a, b].any(one => [converted, size - converted].any(n => one.shoppers * n < 5 * size))
  if size >= trial.sample and waiting == 0 and expects_too_few {
    lines.push(
      "reason too_few_outcomes: at this conversion rate, a group expects fewer than 5"
        + " shoppers who order, or who don't"
    )
  }

  lines
}

// The range is the only thing that's taken from the real code. difference.tests checks it.
fn verdict_lines(a: Group, b: Group) -> List<Text> {
  range = difference.between(a, b)
  estimate = percent(b.converted * a.shoppers - a.converted * b.shoppers, a.shoppers * b.shoppers)
  [
    if range.low > 0 {
      "verdict winner B"
    } else if range.high < 0 {
      "verdict winner A"
    } else {
      "verdict inconclusive"
    },
    "difference B-A={estimate} points, 95% range {range.low} to {range.high}",
    "conversion A={conversion(a)} B={conversion(b)}",
  ]
}

fn conversion(of: Group) -> Text {
  "{percent(of.converted, of.shoppers)}% ({of.converted}/{of.shoppers})"
}

fn percent(part: Int, whole: Int) -> Text {
  hundredths = (20_000 * part.abs() + whole) / (2 * whole)
  sign = if part < 0 and hundredths > 0 { "-" } else { "" }
  "{sign}{hundredths / 100}.{(hundredths % 100).zero_pad(2)}"
}
