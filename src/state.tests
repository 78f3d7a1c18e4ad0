import time { Timestamp }
import ./event { Action }
import ./plan { Split }
import ./protocol

const noon = Moment.from_seconds(1_800_014_400)
const even_plan = Plan { split: Split { a: 1, b: 1 }, sample: 100, window: 1h, grace: 0s }
const no_outage = Outage { at: Moment.epoch(), ago: forever }

fn with_pickup() -> State {
  var state = State {}
  state.add_experiment("pickup", even_plan, known_shops: [])
  state
}

fn event_at(at: Moment, action: Action, shopper: ShopperId = "s-1") -> Event {
  Event { experiment: "pickup", shopper, action, at: Timestamp.of(at) }
}

fn tx_at(now: Moment) -> saved_state.Tx { saved_state.fake_tx("", now) }

// Returns whether `State.rules` allows this edit.
fn is_allowed(before: State, make_edit: fn(edit State) fails Rejection) -> Bool {
  var after = copy before, tx = tx_at(Moment.epoch())
  make_edit(edit after)
  saved_state.run_rules(before, after, edit tx)
  tx.broken_rule is none
}

test "the store refuses to change or remove a plan" {
  before = with_pickup()
  expect is_allowed(before, state => state.add_experiment("delivery", even_plan, known_shops: []))
  expect not is_allowed(before, state => state.experiments.remove("pickup"))
  expect not is_allowed(before, state => {
    _ = state.experiments.update("pickup", experiment => { experiment.plan.sample = 50 })
  })
}

test "an experiment past the quota is refused" {
  var state = State {}
  for i in 0..max_experiments {
    state.add_experiment("trial-{i}", even_plan, known_shops: [])
  }

  expect state.add_experiment("one-more", even_plan, known_shops: []) fails :full
  state.add_experiment("trial-0", even_plan, known_shops: [])
}

test "the store refuses to bring back an excluded shopper" {
  var before = with_pickup()
  for design in plan.Design.all { before.record(event_at(noon, :saw(design)), "norte", noon) }
  expect is_allowed(before, state => state.record(event_at(noon, :ordered), "norte", noon))
  expect not is_allowed(before, state => state.shoppers.put(("pickup", "s-1"), Shopper()))
  expect not is_allowed(before, state => state.shoppers.remove(("pickup", "s-1")))
}

fn shopper_after(events: [Event]) -> Shopper {
  var shopper = Shopper()
  for event in events { shopper.record(event, 0, noon) }
  shopper
}

test "the store refuses to forget an order or an exposure" {
  (seen, order) = (event_at(noon, :saw(:a)), event_at(noon, :ordered))
  var before = with_pickup()
  for event in [seen, order] { before.record(event, "norte", noon) }
  expect is_allowed(before, state => state.record(event_at(noon - 1s, :saw(:a)), "norte", noon))
  expect is_allowed(before, state => state.record(event_at(noon, :saw(:b)), "norte", noon))
  expect is_allowed(before, state => state.record(event_at(noon - 1s, :ordered), "norte", noon))
  expect not is_allowed(before, state => state.shoppers.remove(("pickup", "s-1")))

  rewritten: List<List<Event>> = [
    [seen],
    [order],
    [seen, event_at(noon + 1s, :ordered)],
    [event_at(noon + 1s, :saw(:a)), order],
    [event_at(noon, :saw(:b)), order],
    [event_at(noon + 1s, :saw(:a)), event_at(noon + 1s, :saw(:b)), order],
  ]
  for events in rewritten {
    expect not is_allowed(
      before,
      state => state.shoppers.put(("pickup", "s-1"), shopper_after(events)),
    )
  }
}

test "the store refuses to set a mark back, or to move a closed experiment's" {
  var before = State {}
  before.add_experiment("pickup", Plan { ..even_plan, shops: ["norte"] }, ["norte"])
  before.record_report(
    Report { experiment: "pickup", through: Timestamp.of(noon) },
    "norte",
    noon,
    has_gap: false,
  )
  expect is_allowed(before, state => state.set_mark(Timestamp.of(noon + 1us)))
  expect not is_allowed(before, state => state.set_mark(Timestamp.of(noon - 1us)))
  expect not is_allowed(before, state => state.set_mark(none))

  before.close("pickup", tx_at(noon), no_outage, is_forced: true)
  expect not is_allowed(before, state => state.set_mark(Timestamp.of(noon + 1us)))
}

fn State.set_mark(edit self, mark: Mark) {
  @experiments.put("pickup", Experiment { ..@experiment("pickup"), marks: [mark] })
}

test "an event may be up to five minutes ahead of our clock" {
  var state = with_pickup()
  expect state.record(event_at(noon + 5m + 1us, :ordered), "norte", noon) fails :future_time
  expect state.shoppers.size() == 0
  state.record(event_at(noon + 5m, :ordered), "norte", noon)
  expect state.shoppers.size() == 1
}

test "the store refuses to reopen a closed experiment or change its shoppers" {
  var before = with_pickup()
  expect is_allowed(before, state => state.close("pickup", tx_at(noon), no_outage, is_forced: true))

  before.close("pickup", tx_at(noon), no_outage, is_forced: true)
  expect is_allowed(
    before,
    state => state.close("pickup", tx_at(noon + 1h), no_outage, is_forced: true),
  )
  expect not is_allowed(before, state => state.experiments.put("pickup", Experiment {
    plan: even_plan,
  }))

  expect not is_allowed(before, state => state.shoppers.put(("pickup", "s-1"), Shopper()))
}

// These are in nanoseconds. An order lands so near an end of its window that any rounding shows.
type SinceEpoch = Int where -2_000_000_000_000_000_000 <= it <= 2_000_000_000_000_000_000
type Miss = Int where -1_500 <= it <= 1_500

test "an order counts exactly if the time that the shop wrote is in the window" (
  exposed: SinceEpoch,
  miss: Miss,
) {
  window = 1_000 * even_plan.window.micros()
  ordered = exposed + each(0, window) + miss
  now = Moment.from_seconds(2_100_000_000)
  var state = with_pickup(), stored = Shopper()
  for line in [
    "EXPOSURE pickup s-1 A {Timestamp.from_nanos(exposed)}",
    "ORDER pickup s-1 {Timestamp.from_nanos(ordered)}",
  ] {
    :event(parsed) = protocol.parse_message(line) else panic("it's an event")
    stored.record(parsed, 0, now)
    if parsed.at >= Timestamp.parse("2020-01-01T00:00:00Z") {
      state.record(parsed, "norte", now)
    } else {
      // It's refused now, but an earlier release would have stored it.
      expect state.record(parsed, "norte", now) fails :old_time
      state.shoppers.put(("pickup", "s-1"), stored)
    }
  }

  expect state.score("pickup", now, no_outage).counts.a.converted
    == Int(exposed <= ordered <= exposed + window)
}
