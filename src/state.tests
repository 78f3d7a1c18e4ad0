import ./plan { Split }

const even_plan = Plan { split: Split { a: 1, b: 1 }, sample: 100, window: 1h, grace: 0s }

fn with_pickup() -> State {
  var state = State {}
  state.add_experiment("pickup", even_plan)
  state
}

// Returns whether `State.rules` allows this edit.
fn is_allowed(before: State, make_edit: fn(edit State) fails Rejection) -> Bool {
  var after = copy before, tx = saved_state.fake_tx("", Moment.epoch())
  make_edit(edit after)
  saved_state.run_rules(before, after, edit tx)
  tx.broken_rule is none
}

test "the store refuses to change or remove a plan" {
  before = with_pickup()
  expect is_allowed(before, state => state.add_experiment("delivery", even_plan))
  expect not is_allowed(before, state => state.experiments.remove("pickup"))
  expect not is_allowed(before, state => {
    _ = state.experiments.update("pickup", experiment => { experiment.plan.sample = 50 })
  })
}

test "an experiment past the quota is refused" {
  var state = State {}
  for i in 0..max_experiments { state.add_experiment("trial-{i}", even_plan) }
  expect state.add_experiment("one-more", even_plan) fails :full
  state.add_experiment("trial-0", even_plan)
}
