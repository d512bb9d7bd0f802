// Why a request was rejected. The client gets "ERR" and the case's name.
pub type Rejection =
  | sign_in_first
  | bad_token
  | try_later    // There are too many wrong tokens or connections, or the disk can't be read.
  | not_allowed  // The command is for the other kind of caller.
  | unknown_command
  | bad_arguments  // There are too many or too few.
  | bad_name
  | bad_number
  | bad_list  // It's too long, or has a name twice.
  | no_such_lathe
  | no_such_job
  | job_exists
  | no_lathe_fits  // No lathe takes this diameter, material and number of tools.
  | lathe_busy     // The lathe has a job, and would lose positions or couldn't run it after this.
  | not_queued
  | not_assigned    // The job isn't assigned, or not to this lathe or under this number.
  | too_many_tools  // More tools were reported than the lathe has positions.
  | not_shared
  | tool_busy  // The tool can't be shared while several lathes have jobs that need it.
  | full       // The server has as many of these as it allows.
