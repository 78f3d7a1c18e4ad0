// Why a request was refused. The client gets "ERR" and the case's name.
pub type Rejection =
  | sign_in_first
  | bad_token
  | unknown_command
  | bad_arguments  // There are too many or too few.
  | bad_name
  | bad_split
  | bad_sample
  | bad_window
  | bad_grace
  | plan_is_fixed    // The experiment already has a different plan.
  | too_many_orders  // The shopper has reached their quota.
  | full             // Another quota has been reached.
  | try_again        // The request may or may not have been carried out, and is safe to repeat.

pub fn Rejection.reply(self) -> Text { "ERR {@name}" }
