// Compares the State with a slow model that keeps every event, and works from SPEC.md's words.
import random
import time { Timestamp }
import ./event { Event }
import ./outage { Outage }
import ./plan { Design, Plan, Split }
import ./state { State }
import ./tally { Group, Tally }

// The ranges are small so that shoppers overlap, times tie and orders land on a window's edges.
type Person = Int where 0 <= it < 6
type Minute = Int where 0 <= it <= 8
type Planned = Int where 1 <= it <= 4
data Logged { person: Person, saw: Design?, minute: Minute }  // It's an order if `saw` is none.

const window_minutes = 2
const grace_minutes = 1
const start_of_2020 = Moment.from_seconds(1_577_836_800)
const no_outage = Outage { at: Moment.epoch(), ago: forever }

fn model(log: [Logged], planned: Planned, now: Int) -> Tally {
  var expected = Tally {}, eligible = List<(Person, Design, Minute)>()
  for person in Set.of(log.map(entry => entry.person)) {
    exposures = log.filter(entry => entry.person == person and entry.saw is not none)
    if exposures.is_empty() {
      expected.unexposed += 1
    } else if exposures.any(entry => entry.saw != exposures[0].saw) {
      expected.excluded += 1
    } else {
      first = exposures.sorted_by(entry => entry.minute)[0]
      eligible.push((person, first.saw else panic("it's an exposure"), first.minute))
    }
  }

  for (person, design, minute) in eligible {
    if eligible.count(other => other.2 < minute) >= planned {
      expected.after_sample += 1
      continue
    }

    has_ordered = log.any(entry => {
      entry.person == person
        and entry.saw is none
        and minute <= entry.minute <= minute + window_minutes
    })

    edit group = if design is :a { expected.a } else { expected.b }
    group = Group { shoppers: group.shoppers + 1, converted: group.converted + Int(has_ordered) }
    if now <= minute + window_minutes + grace_minutes { expected.waiting += 1 }
  }

  expected
}

fn at_minute(minute: Int) -> Moment { start_of_2020 + minute * 1m }

fn with_pickup(planned: Planned) -> State {
  var state = State.new()
  state.add_experiment("pickup", Plan {
    split: Split { a: 1, b: 1 },
    sample: planned,
    window: window_minutes * 1m,
    grace: grace_minutes * 1m,
  })

  state
}

fn actual(log: [Logged], planned: Planned, now: Int) -> Tally {
  var state = with_pickup(planned)
  for entry in log {
    at = Timestamp.of(at_minute(entry.minute))
    action: event.Action = if entry.saw is some(design) { :saw(design) } else { :ordered }
    state.record(
      Event { experiment: "pickup", shopper: "s-{entry.person}", action, at },
      "norte",
      at.moment(),
    )
  }

  state.score("pickup", at_minute(now), no_outage).counts
}

test "the tally matches the model, in any order of arrival and with events sent twice" (
  log: List<Logged>,
  planned: Planned,
  now: Minute,
  seed: u64,
) {
  expected = model(log, planned, now)
  expect actual(log, planned, now) == expected

  var repeated = log + log, rng = random.new(seed)
  rng.shuffle(edit repeated)
  expect actual(repeated, planned, now) == expected
}
