// Makes up what shops and analysts do. Steps that are drawn evenly would almost never fill a
// sample, so these are weighted to reach each verdict as well as each reason to withhold one.
import random
import /src/tests/harness
import ./server_model { Event, Report, Trial }

// One name begins with the other, and they share their shoppers' IDs.
pub const trial_names: List<Text> = ["pickup", "pickup-2"]

pub type Step =
  | plan(Trial)
  | events(Text, List<Event>)
  | events_to_full_disk(Text, List<Event>)
  | events_to_fast_clock(Text, List<Event>, Int)  // It's this many minutes ahead meanwhile.
  | report(Report)
  | reconnect(Text)
  | close(Text)
  | force_close(Text)
  | wait(Int)
  | restart

// How the shoppers of one experiment behave. Each chance is a percentage. `lean` is how many points
// likelier they are to see A at norte, and how many less likely at sur.
data Habits { name: Text, sees_a: Int, lean: Int, sees_both: Int, orders_a: Int, orders_b: Int }

fn Habits.at_shop(self, shop: Str) -> Habits {
  Habits { ..self, sees_a: @sees_a + @lean * (Int(shop == "norte") - Int(shop == "sur")) }
}

pub fn story(seed: u64) -> List<Step> {
  var rng = random.new(seed), steps = List<Step>(), sent = List<Event>(), now = 0
  habits = trial_names.map(name => {
    orders_a = pick(edit rng, [10, 55, 100])
    Habits {
      name,
      sees_a: pick(edit rng, [50, 55, 60, 67, 95]),
      lean: pick(edit rng, [0, 0, 45]),
      sees_both: pick(edit rng, [0, 0, 0, 8, 20]),
      orders_a,
      orders_b: 110 - orders_a,
    }
  })

  for turn in 0..20 {
    trial = habits[rng.below(habits.size)]
    match rng.below(20) {
      0 => steps.push(:plan(any_trial(edit rng, trial.name)))
      1 => steps.push(outage(edit rng, trial, turn, now))
      2 if turn > 10 => steps.push(:close(trial.name))
      3 if turn > 10 => steps.push(:force_close(trial.name))
      4 => steps.push(:events(any_shop(edit rng), sent.filter(_ => rng.below(4) == 0)))
      5..=9 => {
        minutes = 1 + rng.below(4)
        steps.push(:wait(minutes))
        now += minutes
      }
      else => {
        shop = any_shop(edit rng)
        events = crowd(edit rng, trial.at_shop(shop), turn, now)
        steps.push(
          if rng.below(6) == 0 {
            :events_to_fast_clock(shop, events, pick(edit rng, [2, 5, 6, 9, 525_600]))
          } else {
            :events(shop, events)
          }
        )

        sent.extend(events)
      }
    }

    match rng.below(6) {
      0 => steps.push(:reconnect(any_shop(edit rng)))
      1..=3 => steps.push(:report(Report {
        trial: trial.name,
        shop: any_shop(edit rng),
        minute: misdated(edit rng, 8) else now - 8 + rng.below(15),
      }))
      else => {}
    }

    // The second experiment starts late, so its first events are refused.
    if turn < trial_names.size { steps.push(:plan(any_trial(edit rng, trial_names[turn]))) }
  }

  // Every window ends, and then most of the shops say that they've sent everything.
  steps.append([:wait(2), :wait(10)])
  for shop in harness.shops {
    if rng.below(4) > 0 { steps.push(:reconnect(shop)) }
    for trial in trial_names {
      steps.push(:report(Report { trial, shop, minute: now + pick(edit rng, [0, 8, 8, 8, 8]) }))
    }
  }

  // The first experiment is closed during or after the wait for one more outage.
  steps + [
    outage(edit rng, habits[1], 20, now),
    Step.wait(rng.below(4)),
    Step.close("pickup"),
    Step.force_close("pickup"),
    Step.wait(10),
    outage(edit rng, habits[1], 20, now),
  ]
}

fn outage(edit rng: random.Rng, habits: Habits, turn: Int, now: Int) -> Step {
  if rng.below(2) == 0 {
    :restart
  } else {
    :events_to_full_disk(any_shop(edit rng), crowd(edit rng, habits, turn, now))
  }
}

fn pick(edit rng: random.Rng, choices: [Int]) -> Int { choices[rng.below(choices.size)] }

// One time in `odds`, this is a minute from up to 2,000 years before 2020, or around its start.
fn misdated(edit rng: random.Rng, odds: Int) -> Int? {
  if rng.below(odds) > 0 { return none }
  server_model.start_of_2020 - rng.below(pick(edit rng, [2, 1_000_000_000]))
}

// Some plans leave out centro, so it sends the least.
fn any_shop(edit rng: random.Rng) -> Text { harness.shops[pick(edit rng, [0, 1, 1, 1, 2, 2, 2])] }

fn any_trial(edit rng: random.Rng, name: Str) -> Trial {
  Trial {
    name,
    split: (pick(edit rng, [1, 1, 2]), 1),
    sample: 30 + rng.below(25),
    window: 1 + rng.below(3),
    grace: rng.below(4),
    shops: copy harness.shops.last_items(pick(edit rng, [0, 0, 2, 3])),
  }
}

// Most of the shoppers are new, and a few have been here before. Their events are up to 8 minutes
// old, or now and then from a clock that's wrong, and an order may miss its window on either side.
fn crowd(edit rng: random.Rng, habits: Habits, turn: Int, now: Int) -> List<Event> {
  var events = List<Event>()
  for i in 0..20 {
    shopper = if rng.below(8) == 0 { rng.below(20 * (turn + 1)) } else { 20 * turn + i }
    offset = if rng.below(30) == 0 { 5 + rng.below(2) } else { -rng.below(9) }
    minute = misdated(edit rng, 30) else now + offset
    sees_a = rng.below(100) < habits.sees_a
    exposure = Event { trial: habits.name, shopper, saw: if sees_a { "A" } else { "B" }, minute }
    if rng.below(20) > 0 { events.push(exposure) }
    if rng.below(100) < habits.sees_both {
      events.push(Event { ..exposure, saw: if sees_a { "B" } else { "A" } })
    }

    if rng.below(100) < if sees_a { habits.orders_a } else { habits.orders_b } {
      delay = pick(edit rng, [-1, 0, 0, 0, 1, 1, 1, 2, 3, 4])
      events.push(Event { ..exposure, saw: none, minute: minute + delay })
    }
  }

  rng.shuffle(edit events)
  events
}
