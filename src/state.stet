// The stored data, and the rules that every change to it has to follow.
part proofs/state

import time { Timestamp }
import server/saved_state
import server/store
import ./balance
import ./closing { Closing }
import ./event { Event, Report, ShopperId }
import ./outage { Outage }
import ./plan { Name, Plan, ShopNumber }
import ./progress { Mark }
import ./rejection { Rejection }
import ./scoring_rules { ScoringRules }
import ./shopper { Shopper, Standing }
import ./tally
import ./verdict { Score }

const max_experiments = 1_000
const max_shoppers_per_experiment = 3 * plan.max_sample

// How far a shop's clock may run ahead of ours.
const max_clock_skew = 5m

// 2020-01-01T00:00:00Z. An earlier time comes from a clock that was never set.
const earliest_time = Moment.from_seconds(1_577_836_800)

pub data Experiment {
  plan: Plan,
  closed_at: Moment? = none,
  closed_under: Closing = Closing {},  // This means nothing while it's open.
  marks: List<Mark> = [],              // One for each of the plan's shops, in their order.
} where marks.size == plan.shops.size

fn Experiment.new(plan: Plan) -> Experiment {
  Experiment { plan, marks: List<Mark>.filled(plan.shops.size, none) }
}

// A closed experiment keeps the rules that it was closed under.
pub fn Experiment.scoring_rules(self) -> ScoringRules {
  // Every rule applies to one that's open.
  claim if @closed_at is none {
    result.limits_exclusions and result.checks_skewed_shops and result.has_arrival_exemptions
  }

  if @closed_at is none { scoring_rules.current } else { @closed_under.scoring_rules() }
}

// Whether shops may still be sending what they held back in an outage, or might have been when the
// experiment was closed.
fn Experiment.is_catching_up(self, outage: Outage) -> Bool {
  if @closed_at is none { outage.is_within(@plan.grace) } else { @closed_under.was_catching_up }
}

// Fails unless the experiment can take something that's dated `at`, from the shop with this number.
fn Experiment.admit(self, number: ShopNumber?, at: Timestamp, now: Moment) -> ShopNumber {
  if @closed_at is not none { fail Rejection.closed }
  named = number else fail Rejection.not_in_plan
  if at.moment() < earliest_time { fail Rejection.old_time }
  if at.moment() - now > max_clock_skew { fail Rejection.future_time }
  named
}

type ShopperKey = (Name, ShopperId)

pub type State {
  experiments: store.Table<Name, Experiment> = store.Table(),
  shoppers: store.Table<(Name, ShopperId), Shopper> = store.Table(),
}

pub State is store.Tables

pub const database = saved_state.Database<State>.new()

pub fn State.new() -> State { State {} }

pub State is saved_state.Stored {
  // No request can break these rules. They also run after every change, before it's saved.
  fn rules(before: State, after: State, edit tx: saved_state.Tx) {
    plans_are_fixed = after.experiments.all_changes(
      before.experiments,
      (_, was, now) => was is none or now?.plan == was?.plan,
    )
    kept_plans_are_fixed = tx.keeps_rule("a plan is never changed or removed", plans_are_fixed)
    proved require kept_plans_are_fixed

    exclusions_last = after.shoppers.all_changes(
      before.shoppers,
      (_, was, now) => not is_excluded(was) or is_excluded(now),
    )
    kept_exclusions_last =
      tx.keeps_rule("a shopper who saw both designs stays excluded", exclusions_last)
    proved require kept_exclusions_last

    events_last = after.shoppers.all_changes(
      before.shoppers,
      (_, was, now) => if was is some(earlier) {
        now is some(later) and later.remembers(earlier)
      } else {
        true
      },
    )
    kept_events_last = tx.keeps_rule("a recorded event is never forgotten", events_last)
    proved require kept_events_last

    marks_last = after.experiments.all_changes(
      before.experiments,
      (_, was, now) => if was is some(earlier) {
        now is some(later) and progress.keeps_marks(earlier.marks, later.marks)
      } else {
        true
      },
    )
    kept_marks_last = tx.keeps_rule("a mark never goes back", marks_last)
    proved require kept_marks_last

    closings_last = after.experiments.all_old_rows(before.experiments, was => was.closed_at is none)
    closed_rows_are_fixed = after.shoppers.all_changes(
      before.shoppers,
      ((name, _), _, _) => before.experiments.get(name)?.closed_at is none,
    )
    closed_is_final = closings_last and closed_rows_are_fixed
    kept_closed_is_final = tx.keeps_rule("a closed experiment never changes", closed_is_final)
    proved require kept_closed_is_final
  }
}

fn is_excluded(row: Shopper?) -> Bool { row is some(known) and known.exposure.is_excluded() }

// Repeating the same plan does nothing, so it's safe to retry, even if one of its shops is no
// longer among the `known_shops`.
pub fn State.add_experiment(edit self, name: Name, plan: Plan, known_shops: [Text]) {
  spec existing_row = (old @experiments).row(name)
  claim succeeds
    == if existing_row is some(was) {
      was.plan == plan
    } else {
      (old @experiments).count_in(:all) < 1_000 and plan.shops.all(shop => known_shops.has(shop))
    }

  claim if fails or existing_row is not none {
    identical(self, old self)
  } else {
    @experiments.row(name) is some(added)
      and added == Experiment { plan, closed_at: none, marks: added.marks }
      and added.marks.all(mark => mark is none)
      and @experiments.differs_only_at(old @experiments, name)
      and identical(@shoppers, old @shoppers)
  }

  existing = @experiments.get(name)
  if existing?.plan == plan { return }
  if not plan.shops.all(shop => known_shops.has(shop)) { fail Rejection.bad_shops }
  if existing is not none { fail Rejection.plan_is_fixed }
  if @experiments.size() >= max_experiments { fail Rejection.full }
  @experiments.insert(name, Experiment(plan))
}

pub fn State.experiment(self, name: Name) -> Experiment {
  @experiments.get(name) else fail Rejection.no_such_experiment
}

// Fixes the result as it stands. Closing an experiment again does nothing.
pub fn State.close(edit self, name: Name, tx: saved_state.Tx, outage: Outage, is_forced: Bool) {
  spec existing_row = (old @experiments).row(name)

  // It's only refused for want of an experiment, or of a verdict.
  claim if existing_row is none {
    fails Rejection.no_such_experiment
  } else if is_forced or existing_row?.closed_at is not none {
    succeeds
  } else if (old self).score(name, tx.now, outage) returns score {
    if score.verdict is :withheld(_) { fails Rejection.withheld } else { succeeds }
  }

  claim if succeeds and existing_row is some(was) and was.closed_at is none {
    @experiments.row(name) == Experiment {
      ..was,
      closed_at: tx.now,
      closed_under: Closing(was.scoring_rules(), was.is_catching_up(outage)),
    }
      and @experiments.differs_only_at(old @experiments, name)
      and identical(@shoppers, old @shoppers)
  } else {
    identical(self, old self)
  }

  // Unless it's forced, an experiment that this closes is left with a verdict.
  claim if not is_forced
      and not identical(self, old self)
      and @score(name, tx.now, outage) returns kept {
    kept.verdict is not :withheld(_)
  }

  // Forced or not, the verdict and the reasons are those that applied at this moment.
  claim if (old self).score(name, tx.now, outage) returns was
      and @score(name, tx.now, outage) returns kept {
    kept == was
  }

  // It's scored as of this very change.
  claim before State.score(_, _, now, _) { now == tx.now }

  if not is_forced { @check_closing(name, tx.now, outage) }
  experiment = @experiment(name)
  if experiment.closed_at is none {
    closed_under = Closing(experiment.scoring_rules(), experiment.is_catching_up(outage))
    @experiments.put(name, Experiment { ..experiment, closed_at: tx.now, closed_under })
  }
}

// Fails if closing the experiment now would withhold its verdict for good.
pub fn State.check_closing(self, name: Name, now: Moment, outage: Outage) {
  is_open = @experiment(name).closed_at is none
  if is_open and @score(name, now, outage).verdict is :withheld(_) { fail Rejection.withheld }
}

// An event that's refused changes nothing, and neither does one that was already recorded.
pub fn State.record(edit self, event: Event, shop: Str, now: Moment) {
  spec row_key = (event.experiment, event.shopper)

  // Every valid event is taken, and any other is refused for the right reason.
  claim if (old self).refusal(event, shop, now) is some(reason) {
    fails problem and problem == reason
  } else {
    succeeds
  }

  claim if fails { identical(self, old self) }

  // An event that's taken is added to its own shopper's record, and nothing else changes.
  claim if succeeds {
    @shoppers.row(row_key) is some(saved)
      and saved.follows(
        (old @shoppers).row(row_key) else Shopper(),
        event,
        @sender_of(event, shop),
        now,
      )
  }

  claim if succeeds {
    @shoppers.differs_only_at(old @shoppers, row_key) and identical(@experiments, old @experiments)
  }

  // No event moves a shopper's window to before 2020.
  claim if @shoppers.row(row_key)?.exposure is some(:saw_one(first)) and is_before_2020(first.at) {
    (old @shoppers).row(row_key)?.exposure == some(:saw_one(first))
  }

  // A batch relies on these two, to show that it keeps the store's rules and its own replies.
  claim @grew_from(old self)
  claim if succeeds { @has_recorded(event, shop) }

  // The experiment is read in place, since copying its shops' names would slow every event.
  sender = @experiments.read(event.experiment, experiment => {
    number = if experiment.plan.shops.is_empty() {
      some(u8(0))
    } else {
      experiment.plan.number_of(shop)
    }

    experiment.admit(number, event.at, now)
  }) else fail Rejection.no_such_experiment

  key = (event.experiment, event.shopper)
  var shopper = @shoppers.get(key) else @new_shopper(event.experiment)
  shopper.record(event, sender, now)
  @shoppers.put(key, shopper)
}

// Why an event has to be refused, if it does. The limits are those that NOTES.md gives.
pub spec fn State.refusal(self, event: Event, shop: Str, now: Moment) -> Rejection? {
  experiment = @experiments.row(event.experiment) else return :no_such_experiment
  if experiment.closed_at is not none { return :closed }
  shops = experiment.plan.shops
  if not shops.is_empty() and not shops.any(name => name == shop) { return :not_in_plan }
  if is_before_2020(event.at) { return :old_time }
  if event.at.moment() - now > 5m { return :future_time }
  match @shoppers.row((event.experiment, event.shopper)) {
    some(known) if not known.stays_within_quota(event) => :too_many_orders
    none if @shoppers.count_in(:under(event.experiment)) >= 3_000_000 => :full
    else => none
  }
}

// Twelve of the 50 years from 1970 were leap years.
spec fn is_before_2020(at: Timestamp) -> Bool { at.to_parts().0 < (50 * 365 + 12) * 86_400 }

spec fn State.sender_of(self, event: Event, shop: Str) -> ShopNumber {
  experiment = @experiments.row(event.experiment) else return 0
  experiment.plan.number_of(shop) else 0
}

pub spec fn State.has_recorded(self, event: Event, shop: Str) -> Bool {
  @shoppers.row((event.experiment, event.shopper)) is some(known)
    and known.accounts_for(event, @sender_of(event, shop))
}

// Moves the shop's mark up to the time that it reports. `has_gap` says that something before the
// report on its connection may not have been saved.
pub fn State.record_report(edit self, report: Report, shop: Str, now: Moment, has_gap: Bool) {
  claim if (old self).report_refusal(report, shop, now, has_gap) is some(reason) {
    fails problem and problem == reason
  } else {
    succeeds
  }

  claim if fails { @has_same_rows(old self) }
  claim if fails and not fails Rejection.reconnect { identical(self, old self) }

  // The shop's mark is the latest time that it has reported, and nothing else changes.
  claim if succeeds {
    (old @experiments).row(report.experiment) is some(was)
      and @experiments.row(report.experiment) is some(saved)
      and saved == Experiment { ..was, marks: saved.marks }
      and every number, name in was.plan.shops {
        saved.marks[number]
          == if name == shop {
            some(max(was.marks[number] else report.through, report.through))
          } else {
            was.marks[number]
          }
      }
  }

  claim @experiments.differs_only_at(old @experiments, report.experiment)
  claim identical(@shoppers, old @shoppers)

  // A batch relies on these two, as it does for an event.
  claim @grew_from(old self)
  claim if succeeds { @has_marked(report, shop) }

  var experiment = @experiment(report.experiment)
  sender = experiment.admit(experiment.plan.number_of(shop), report.through, now)
  if not has_gap and not progress.has_reached(experiment.marks[sender], report.through) {
    experiment.marks[sender] = report.through
  }

  // This is written even if it's unchanged, so the shop is told to try again while saves fail.
  @experiments.put(report.experiment, experiment)
  if has_gap { fail Rejection.reconnect }
}

pub spec fn State.report_refusal(
  self,
  report: Report,
  shop: Str,
  now: Moment,
  has_gap: Bool,
) -> Rejection? {
  experiment = @experiments.row(report.experiment) else return :no_such_experiment
  if experiment.closed_at is not none { return :closed }
  if not experiment.plan.shops.any(name => name == shop) { return :not_in_plan }
  if is_before_2020(report.through) { return :old_time }
  if report.through.moment() - now > 5m { return :future_time }
  if has_gap { :reconnect } else { none }
}

pub spec fn State.has_marked(self, report: Report, shop: Str) -> Bool {
  @experiments.row(report.experiment) is some(found)
    and found.plan.number_of(shop) is some(number)
    and progress.has_reached(found.marks[number], report.through)
}

pub spec fn State.has_same_rows(self, was: State) -> Bool {
  identical(@shoppers, was.shoppers)
    and every name: Name { identical(@experiments.row(name), was.experiments.row(name)) }
}

// Whether this state is `was` with at most some more events and later marks, none of them for a
// closed experiment.
pub spec fn State.grew_from(self, was: State) -> Bool {
  has_only_later_marks = every name: Name {
    identical(@experiments.row(name), was.experiments.row(name))
      or (was.experiments.row(name) is some(earlier)
        and earlier.closed_at is none
        and @experiments.row(name) is some(later)
        and later == Experiment { ..earlier, marks: later.marks }
        and progress.keeps_marks(earlier.marks, later.marks))
  }

  has_only_later_marks and every key: ShopperKey {
    identical(@shoppers.row(key), was.shoppers.row(key))
      or (was.experiments.row(key.0)?.closed_at is none
        and @shoppers.row(key) is some(later)
        and if was.shoppers.row(key) is some(earlier) { later.remembers(earlier) })
  }
}

fn State.new_shopper(self, name: Name) -> Shopper {
  if @shoppers.count_under(name) >= max_shoppers_per_experiment { fail Rejection.full }
  Shopper()
}

pub fn State.score(self, name: Name, now: Moment, outage: Outage) -> Score {
  claim succeeds == (@experiments.row(name) is not none)

  // It's the score of this experiment's shoppers, all of them and no others, by its own plan.
  claim if @experiments.row(name) is some(found) {
    succeeds
      and result == verdict.score(
        found.plan,
        @standings_of(name, found.plan, found.closed_at else now, found.scoring_rules()),
        found.scoring_rules(),
        found.marks,
        found.is_catching_up(outage),
      )
  }

  // An open experiment has no verdict for one grace period after an outage, and is only said to be
  // catching up then.
  claim if @experiments.row(name) is some(found) and found.closed_at is none and succeeds {
    if max(outage.ago, 0s) < found.plan.grace {
      result.verdict is :withheld(_)
    } else {
      not (result.verdict is :withheld(reasons) and reasons.has(:catching_up))
    }
  }

  // Nor has it one while more than a tenth of its exposed shoppers saw both designs.
  claim if @experiments.row(name) is some(found) and found.closed_at is none and succeeds {
    all = @standings_of(name, found.plan, now, found.scoring_rules())
    if 10 * all.count(each => each is :excluded(_))
        > all.size - all.count(each => each is :unexposed) {
      result.verdict is :withheld(_)
    }
  }

  // Nor while more than a tenth of those who were exposed while its sample was filling did.
  claim if @experiments.row(name) is some(found) and found.closed_at is none and succeeds {
    all = @standings_of(name, found.plan, now, found.scoring_rules())
    excluded = tally.count_excluded_while_filling(all, all, found.plan.sample)
    if 10 * excluded > excluded + result.counts.a.shoppers + result.counts.b.shoppers {
      result.verdict is :withheld(_)
    }
  }

  // Nor while any shop's own groups are far from the planned split.
  claim if @experiments.row(name) is some(found) and found.closed_at is none and succeeds {
    if result.counts.shares.any(
      own => balance.is_skewed_shop_spec(found.plan.split, own.a, own.b)
    ) {
      result.verdict is :withheld(_)
    }
  }

  experiment = @experiment(name)

  // A window that was cut short by closing never settles, since its later orders were refused.
  as_of = experiment.closed_at else now
  rules = experiment.scoring_rules()
  standings = @standings(name, experiment.plan, as_of, rules)
  verdict.score(
    experiment.plan,
    standings,
    rules,
    experiment.marks,
    experiment.is_catching_up(outage),
  )
}

// This visits each of the experiment's shoppers.
fn State.standings(
  self,
  name: Name,
  plan: Plan,
  now: Moment,
  rules: ScoringRules,
) -> List<Standing> {
  claim result == @standings_of(name, plan, now, rules)

  var standings = List<Standing>()
  spec var seen = List<Entry>()
  for row in @shoppers.all().under(name) {
    invariant standings == seen.map(entry => entry.1.standing(plan, now, rules))
    invariant @has_walked(name, seen, _rest.rows_left())

    standings.push(row.value().standing(plan, now, rules))
    spec seen = seen + [(row.key(), row.value())]
  }

  proof walk_gives_entries(self, name, seen)
  standings
}

spec fn State.standings_of(
  self,
  name: Name,
  plan: Plan,
  now: Moment,
  rules: ScoringRules,
) -> List<Standing> {
  @entries_of(name).map(entry => entry.1.standing(plan, now, rules))
}

spec fn State.entries_of(self, name: Name) -> List<Entry> {
  @shoppers.entries().filter(entry => entry.0.0 == name)
}

// Once an experiment is closed, neither the clock, an outage nor any other experiment changes its
// score. The store's rules keep its own rows as they are.
pub proof fn closed_score_is_fixed(
  before: State,
  after: State,
  name: Name,
  now: Moment,
  later: Moment,
  outage: Outage,
  later_outage: Outage,
) {
  require before.experiments.row(name)?.closed_at is not none
  require after.experiments.row(name) == before.experiments.row(name)
  require every key: ShopperKey {
    if key.0 == name { identical(after.shoppers.row(key), before.shoppers.row(key)) }
  }

  claim if before.score(name, now, outage) returns first
      and after.score(name, later, later_outage) returns second {
    first == second
  }

  walk_gives_entries(after, name, before.entries_of(name))
}
