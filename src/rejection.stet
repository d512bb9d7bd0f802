// Why a request was rejected. The client gets "ERR" and the case's name.
pub type Rejection =
  | sign_in_first
  | bad_token
  | try_later    // There have been too many wrong tokens, or there are too many connections.
  | not_allowed  // The command is for the other kind of caller.
  | unknown_command
  | bad_arguments  // There are too many or too few.
  | bad_name
  | bad_number
  | bad_list  // It's too long, or has a name twice.
  | no_such_lathe
  | no_such_job
  | job_exists
  | no_lathe_fits  // No lathe takes this diameter, material and number of tools.
  | full           // The server has as many of these as it allows.
