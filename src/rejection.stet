// Why a request was refused. The client gets "ERR" and the case's name.
pub type Rejection =
  | sign_in_first
  | bad_token
  | unknown_command  // There's no such command for this role.
  | bad_arguments    // There are too many or too few.
  | bad_name
  | bad_split
  | bad_sample
  | bad_window
  | bad_grace
  | bad_shops  // The list is malformed, or names a shop that has no token.
  | bad_shopper
  | bad_design
  | bad_time
  | old_time     // It's from before 2020, so the shop's clock can't have been set.
  | future_time  // The event's time is too far ahead of our clock.
  | no_such_experiment
  | closed  // The experiment takes no more events.
  | not_in_plan  // The experiment's plan doesn't name this shop.
  | plan_is_fixed  // The experiment already has a different plan.
  | withheld  // Closing the experiment would leave it with no verdict.
  | too_many_orders  // The shopper has reached their quota.
  | full  // Another quota has been reached.
  | low_memory  // There isn't enough memory to score the experiment.
  | reconnect  // Something that came before this report on its connection may not have been saved.
  | try_again  // The request may or may not have been carried out, and is safe to repeat.

pub fn Rejection.reply(self) -> Text { "ERR {@name}" }
