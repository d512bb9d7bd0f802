// Why a request was rejected. The client gets "ERR" and the case's name.
pub type Rejection =
  | unknown_command
  | bad_arguments  // There are too many or too few.
  | bad_name
  | bad_number
  | bad_list  // It's too long, or has a name twice.
  | no_such_lathe
  | full  // The server has as many of these as it allows.
