// Parses a line into a request. README.md lists the commands.
import ./rejection { Rejection }
import ./shop {
  AssignmentRef, Diameter, JobName, Lathe, LatheName, Millimeters, Name, Needs, Positions, Reason,
  Tool,
}

pub const max_line_size = 4_096  // This has room for the longest list of the longest names.
const default_skip_limit = 3

pub type SignIn = planner(token: Text) | terminal(token: Text)

pub type Request = query(Query) | command(Command)

pub type Query = lathes | tools | queue | blocked | job(JobName)

pub type Command =
  | set_lathe(name: LatheName, lathe: Lathe)
  | retire(lathe: LatheName)
  | share(tool: Tool)
  | unshare(tool: Tool)
  | add(job: JobName, needs: Needs, skip_limit: Size)
  | cancel(job: JobName)
  | hold(job: JobName, reason: Reason)
  | lift_hold(job: JobName)
  | decline(job: JobName, reason: Reason, which: AssignmentRef)
  | lift_decline(job: JobName, lathe: LatheName)
  | rush(job: JobName)
  | unrush(job: JobName)
  | next(mounted: Set<Tool>)
  | confirm(job: JobName, which: AssignmentRef)
  | hand_back(job: JobName, which: AssignmentRef)

// Parses a connection's first line.
pub fn parse_sign_in(line: [u8]) -> SignIn {
  text = line.utf8() else fail Rejection.sign_in_first
  [role, token] = text.words().list() else fail Rejection.sign_in_first
  match role.upper_ascii() {
    "PLANNER" => :planner(token)
    "TERMINAL" => :terminal(token)
    else => fail Rejection.sign_in_first
  }
}

// Whether the shortest line for this sign-in would be read whole, and parsed as it was meant.
pub fn SignIn.can_be_sent(self) -> Bool {
  line = match self {
    :planner(token) => "PLANNER {token}"
    :terminal(token) => "TERMINAL {token}"
  }

  parsed = parse_sign_in(line) catch _ { return false }
  line.size <= max_line_size and parsed == self
}

// Case is ignored, so that a tool that's typed two ways can't be taken for two tools.
// `terminal` is the sender's lathe, or none for a planner.
pub fn parse(terminal: LatheName?, line: [u8]) -> Request {
  text = (line.utf8() else fail Rejection.unknown_command).upper_ascii()
  match text.words().list()[..] {
    ["LATHE", name, positions, max_diameter, materials] =>
      :command(:set_lathe(parse_name(name), parse_lathe(positions, max_diameter, materials)))
    ["RETIRE", lathe] => :command(:retire(parse_name(lathe)))
    ["SHARE", tool] => :command(:share(parse_name(tool)))
    ["UNSHARE", tool] => :command(:unshare(parse_name(tool)))
    ["ADD", job, diameter, material, tools] =>
      :command(:add(parse_name(job), parse_needs(diameter, material, tools), default_skip_limit))
    ["ADD", job, diameter, material, tools, limit] =>
      :command(:add(parse_name(job), parse_needs(diameter, material, tools), parse_number(limit)))
    ["CANCEL", job] => :command(:cancel(parse_name(job)))
    ["HOLD", job, reason] => :command(:hold(parse_name(job), parse_name(reason)))
    ["RELEASE", job] => :command(:lift_hold(parse_name(job)))
    ["DECLINE", job, reason] =>
      :command(:decline(parse_name(job), parse_name(reason), parse_assignment(terminal, none)))
    ["DECLINE", job, reason, number] =>
      :command(:decline(parse_name(job), parse_name(reason), parse_assignment(terminal, number)))
    ["RELEASE", job, lathe] => :command(:lift_decline(parse_name(job), parse_name(lathe)))
    ["RUSH", job] => :command(:rush(parse_name(job)))
    ["UNRUSH", job] => :command(:unrush(parse_name(job)))
    ["NEXT", "-"] => :command(:next(Set()))
    ["NEXT", mounted] => :command(:next(parse_names(mounted, shop.max_positions)))
    ["DONE", job] if terminal is not none =>
      :command(:confirm(parse_name(job), parse_assignment(terminal, none)))
    ["DONE", job, number] => :command(:confirm(parse_name(job), parse_assignment(terminal, number)))
    ["RETURN", job] if terminal is not none =>
      :command(:hand_back(parse_name(job), parse_assignment(terminal, none)))
    ["RETURN", job, number] =>
      :command(:hand_back(parse_name(job), parse_assignment(terminal, number)))
    ["LATHES"] => :query(:lathes)
    ["TOOLS"] => :query(:tools)
    ["QUEUE"] => :query(:queue)
    ["BLOCKED"] => :query(:blocked)
    ["JOB", job] => :query(:job(parse_name(job)))
    [word, ..] if is_command(word) => fail Rejection.bad_arguments
    else => fail Rejection.unknown_command
  }
}

fn is_command(word: Str) -> Bool {
  word is "LATHE" | "RETIRE" | "SHARE" | "UNSHARE" | "ADD" | "CANCEL" | "NEXT" | "DONE" | "RETURN"
    | "HOLD" | "DECLINE" | "RELEASE" | "RUSH" | "UNRUSH" | "LATHES" | "TOOLS" | "QUEUE" | "BLOCKED"
    | "JOB"
}

fn parse_lathe(positions: Str, max_diameter: Str, materials: Str) -> Lathe {
  Lathe {
    positions: Positions.of(parse_number(positions)) else fail Rejection.bad_number,
    max_diameter: parse_diameter(max_diameter),
    materials: parse_names(materials, shop.max_materials),
  }
}

fn parse_needs(diameter: Str, material: Str, tools: Str) -> Needs {
  Needs {
    diameter: parse_diameter(diameter),
    material: parse_name(material),
    tools: parse_names(tools, shop.max_positions),
  }
}

fn parse_assignment(terminal: LatheName?, number: Str?) -> AssignmentRef {
  AssignmentRef { lathe: terminal, number: number.map(word => parse_number(word)) }
}

fn parse_number(word: Str) -> Size {
  number = word.parse_digits(10) else fail Rejection.bad_number
  Size.of(number) else fail Rejection.bad_number
}

fn parse_diameter(word: Str) -> Diameter {
  millimeters = Millimeters.read(word) else fail Rejection.bad_number
  Diameter.of(millimeters) else fail Rejection.bad_number
}

fn parse_name(word: Str) -> Name { Name.of(word) else fail Rejection.bad_name }

// Reads one or more names, with commas between them.
fn parse_names(word: Str, max_names: Int) -> Set<Name> {
  var names = Set<Name>()
  for part in word.split(',') {
    is_new = names.add(parse_name(part))
    if not is_new or names.size > max_names { fail Rejection.bad_list }
  }

  names
}
