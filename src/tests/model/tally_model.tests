// Compares the State's tally with a slow one that keeps every event, and works from SPEC.md's
// words. The model of the whole server is in server_model.tests.
import random
import time { Timestamp }
import /src/event { Event }
import /src/outage { Outage }
import /src/plan { Design, Plan, Split }
import /src/state { State }
import /src/tally { Group, Tally }
import /src/verdict { Concern, Verdict }

// The ranges are small so that shoppers overlap, times tie and orders land on a window's edges.
type Person = Int where 0 <= it < 6
type Minute = Int where 0 <= it <= 8
type Planned = Int where 1 <= it <= 4
data Logged { person: Person, saw: Design?, minute: Minute }  // It's an order if `saw` is none.

const window_minutes = 2
const grace_minutes = 1
const start_of_2020 = Moment.from_seconds(1_577_836_800)
const no_outage = Outage { at: Moment.epoch(), ago: forever }

fn model(log: [Logged], planned: Planned, now: Int) -> Tally {
  var expected = Tally {}, eligible = List<(Person, Design, Minute)>()
  var excluded = List<Minute>()
  for person in Set.of(log.map(entry => entry.person)) {
    exposures = log.filter(entry => entry.person == person and entry.saw is not none)
    if exposures.is_empty() {
      expected.unexposed += 1
    } else if exposures.any(entry => entry.saw != exposures[0].saw) {
      expected.excluded += 1
      excluded.push(exposures.sorted_by(entry => entry.minute)[0].minute)
    } else {
      first = exposures.sorted_by(entry => entry.minute)[0]
      eligible.push((person, first.saw else panic("it's an exposure"), first.minute))
    }
  }

  if eligible.map(one => one.2).sorted().get(planned - 1) is some(last) {
    expected.excluded_while_filling = excluded.count(minute => minute <= last)
  }

  for (person, design, minute) in eligible {
    if eligible.count(other => other.2 < minute) >= planned {
      expected.after_sample += 1
      continue
    }

    has_ordered = log.any(entry => {
      entry.person == person
        and entry.saw is none
        and minute <= entry.minute <= minute + window_minutes
    })

    edit group = if design is :a { expected.a } else { expected.b }
    group = Group { shoppers: group.shoppers + 1, converted: group.converted + Int(has_ordered) }
    if now <= minute + window_minutes + grace_minutes { expected.waiting += 1 }
  }

  expected
}

fn at_minute(minute: Int) -> Moment { start_of_2020 + minute * 1m }

fn with_pickup(planned: Planned) -> State {
  var state = State.new()
  plan = Plan {
    split: Split { a: 1, b: 1 },
    sample: planned,
    window: window_minutes * 1m,
    grace: grace_minutes * 1m,
  }

  state.add_experiment("pickup", plan, known_shops: [])
  state
}

fn add_event(edit state: State, person: Int, saw: Design?, minute: Int) {
  at = Timestamp.of(at_minute(minute))
  action: event.Action = if saw is some(design) { :saw(design) } else { :ordered }
  state.record(
    Event { experiment: "pickup", shopper: "s-{person}", action, at },
    "norte",
    at.moment(),
  )
}

fn after_log(log: [Logged], planned: Planned) -> State {
  var state = with_pickup(planned)
  for entry in log { add_event(edit state, entry.person, entry.saw, entry.minute) }
  state
}

fn actual(log: [Logged], planned: Planned, now: Int) -> Tally {
  after_log(log, planned).score("pickup", at_minute(now), no_outage).counts
}

test "the tally matches the model, in any order of arrival and with events sent twice" (
  log: List<Logged>,
  planned: Planned,
  now: Minute,
  seed: u64,
) {
  expected = model(log, planned, now)
  expect actual(log, planned, now) == expected

  var repeated = log + log, rng = random.new(seed)
  rng.shuffle(edit repeated)
  expect actual(repeated, planned, now) == expected
}

// This doesn't say which limit on exclusions fails, since later shoppers can meet the first and
// leave the second to be named.
fn final_verdict(state: State) -> Verdict {
  found = state.score("pickup", at_minute(20), no_outage).verdict
  :withheld(concerns) = found else return found
  :withheld(concerns.map(concern => {
    if concern is :too_many_excluded(_) { Concern.too_many_excluded(:overall) } else { concern }
  }))
}

type Crowd = Int where 0 <= it <= 100

// The sample fills in the last minute that a log can have, so all of the log is from while it was
// filling.
test "shoppers who come after the sample is full never clear a reason to withhold its verdict" (
  log: List<Logged>,
  crowd: Crowd,
  design: Design,
) {
  planned = 4
  var state = after_log(log, planned)
  if state.score("pickup", at_minute(8), no_outage).counts.sample_size() >= planned { return }
  for i in 0..planned { add_event(edit state, 10 + i, Design.all[i % 2], 8) }
  before = final_verdict(state)

  for i in 0..crowd { add_event(edit state, 100 + i, design, 9) }
  expect final_verdict(state) == before
}
