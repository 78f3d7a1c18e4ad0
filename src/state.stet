// The stored data, and the rules that every change to it has to follow.
import server/saved_state
import server/store
import ./plan { Name, Plan }
import ./rejection { Rejection }

const max_experiments = 1_000

pub data Experiment { plan: Plan }

pub type State { experiments: store.Table<Name, Experiment> = store.Table() }

pub State is store.Tables

pub const database = saved_state.Database<State>.new()

pub State is saved_state.Stored {
  // This runs after every change, and nothing is saved if a rule is broken.
  fn rules(before: State, after: State, edit tx: saved_state.Tx) {
    plans_are_fixed = after.experiments.all_changes(
      before.experiments,
      (_, was, now) => was is none or now?.plan == was?.plan,
    )
    tx.guard_rule("a plan is never changed or removed", plans_are_fixed)
  }
}

// Repeating the same plan does nothing, so it's safe to retry.
pub fn State.add_experiment(edit self, name: Name, plan: Plan) {
  if @experiments.get(name) is some(existing) {
    if existing.plan != plan { fail Rejection.plan_is_fixed }
    return
  }

  if @experiments.size() >= max_experiments { fail Rejection.full }
  @experiments.insert(name, Experiment { plan })
}
