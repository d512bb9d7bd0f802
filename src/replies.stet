// Writes replies. One that succeeds begins "OK n", where n is the number of lines that follow.
import ./blocked { Obstacle }
import ./rejection { Rejection }
import ./setup { Setup }
import ./shop { Diameter, Job, JobName, Lathe, LatheName, Name, Tool }
import ./state { Work }

pub fn ok(lines: [Text] = []) -> Text {
  claim result.bytes == "OK {lines.size}".bytes + lines.flat_map(line => "\n{line}".bytes)

  var reply = "OK {lines.size}"
  for line in lines { reply.add("\n{line}") }

  reply
}

pub fn rejected(reason: Rejection) -> Text { "ERR {reason.name}" }

pub fn lathe_line(name: LatheName, lathe: Lathe, job: JobName?) -> Text {
  diameter = diameter_word(lathe.max_diameter)
  "{name} {lathe.positions} {diameter} {names_word(lathe.materials)} {name_word(job)}"
}

pub fn tool_line(tool: Tool, place: LatheName?) -> Text { "{tool} {name_word(place)}" }

// This is a job's line in QUEUE, and it's also how RUN and JOB describe the job.
pub fn job_summary(name: JobName, job: Job) -> Text {
  "{name} {diameter_word(job.needs.diameter)} {job.needs.material} {job.skips}/{job.skip_limit}"
}

// Returns the reply to JOB: its status, and then a line for its rush, its hold and each decline.
pub fn job_lines(name: JobName, job: Job) -> List<Text> {
  claim result.first() == status_line(name, job)

  var lines: List<Text> = [status_line(name, job)]
  if job.is_rushed { lines.push("RUSHED") }
  if job.hold is some(reason) { lines.push("HELD {reason}") }
  for lathe in job.declines.keys().sorted() { lines.push("DECLINED {lathe} {job.declines[lathe]}") }

  lines
}

fn status_line(name: JobName, job: Job) -> Text {
  claim if job.status is :assigned(lathe) { result.ends_with("ASSIGNED {lathe} {job.assignment}") }

  status = match job.status {
    :queued => "QUEUED"
    :assigned(lathe) => "ASSIGNED {lathe} {job.assignment}"
    :done(lathe) => "DONE {lathe}"
  }

  "{job_summary(name, job)} {names_word(job.needs.tools)} {status}"
}

pub fn blocked_line(name: JobName, obstacle: Obstacle) -> Text {
  match obstacle {
    :held(reason) => "{name} HELD {reason}"
    :no_lathe => "{name} NO_LATHE"
    :declined => "{name} DECLINED"
    :in_use(tool, lathe) => "{name} IN_USE {tool} {lathe}"
    :reserved(tool, older) => "{name} RESERVED {tool} {older}"
  }
}

// A planner who holds a job is told if a lathe already has it.
pub fn hold_lines(job: Job) -> List<Text> {
  if job.status is :assigned(lathe) { ["ASSIGNED {lathe} {job.assignment}"] } else { [] }
}

// Returns a line for the job, then the warnings, and then the tool changes. With no work, there are
// only the warnings.
pub fn next_lines(found: Work?, disputed: [(Tool, LatheName)]) -> List<Text> {
  spec warnings = disputed.map(((tool, lathe)) => "CHECK {tool} {lathe}")
  claim match found {
    some(work) => {
      held: [Text] = if work.job.hold is some(reason) { ["HELD {reason}"] } else { [] }
      result.size > 0
        and result[0].starts_with("RUN {work.name} ")
        and result[1..] == held + warnings + change_lines(work)
    }
    none => result == warnings
  }

  checks = disputed.map(((tool, lathe)) => "CHECK {tool} {lathe}")
  work = found else return checks
  var lines: List<Text> = ["RUN {job_summary(work.name, work.job)}"]
  if work.job.hold is some(reason) { lines.push("HELD {reason}") }
  lines + checks + change_lines(work)
}

fn change_lines(work: Work) -> List<Text> {
  claim result.size == work.setup.change_count()
  claim every at in 0..work.setup.change_count() {
    line = result[at]
    match (work.setup.unload.get(at), work.setup.load.get(at)) {
      (some(out), some(tool)) => line == "SWAP {out} {tool_to_load(work, tool)}"
      (some(out), none) => line == "UNLOAD {out}"
      (none, some(tool)) => line == "LOAD {tool_to_load(work, tool)}"
      (none, none) => false
    }
  }

  Setup { unload, load } = work.setup
  swaps = min(unload.size, load.size)
  var lines = List<Text>()
  for i in 0..swaps { lines.push("SWAP {unload[i]} {tool_to_load(work, load[i])}") }
  for tool in unload[swaps..] { lines.push("UNLOAD {tool}") }
  for tool in load[swaps..] { lines.push("LOAD {tool_to_load(work, tool)}") }

  lines
}

fn tool_to_load(work: Work, tool: Tool) -> Text {
  claim result == tool or result.starts_with("{tool} FROM ")

  if work.fetch_from.get(tool) is some(lathe) { "{tool} FROM {lathe}" } else { tool }
}

fn name_word(name: Name?) -> Str { name else "-" }

fn diameter_word(diameter: Diameter) -> Text { diameter.text().without_trailing_zeros() }

fn names_word(names: Set<Name>) -> Text { names.keys().sorted().join(",") }
