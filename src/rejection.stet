// Why a request was refused. The client gets "ERR" and the case's name.
pub type Rejection =
  | unknown_command
  | bad_arguments  // There are too many or too few.
  | bad_name
  | bad_split
  | bad_sample
  | bad_window
  | bad_grace
  | plan_is_fixed  // The experiment already has a different plan.
  | full           // A quota has been reached.

pub fn Rejection.reply(self) -> Text { "ERR {@name}" }
