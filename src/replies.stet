// Writes replies. One that succeeds begins "OK n", where n is the number of lines that follow.
import ./rejection { Rejection }
import ./setup { Setup }
import ./shop { Diameter, Job, JobName, Lathe, LatheName, Name }
import ./state { Work }

pub fn ok(lines: [Text] = []) -> Text {
  var reply = "OK {lines.size}"
  for line in lines { reply.add("\n{line}") }

  reply
}

pub fn rejected(reason: Rejection) -> Text { "ERR {reason.name}" }

pub fn lathe_line(name: LatheName, lathe: Lathe, job: JobName?) -> Text {
  diameter = diameter_word(lathe.max_diameter)
  job_word: Str = job else "-"
  "{name} {lathe.positions} {diameter} {names_word(lathe.materials)} {job_word}"
}

pub fn job_line(name: JobName, job: Job) -> Text {
  "{name} {diameter_word(job.needs.diameter)} {job.needs.material} {job.skips}/{job.skip_limit}"
}

pub fn job_details(name: JobName, job: Job) -> Text {
  status = match job.status {
    :queued => "QUEUED"
    :assigned(lathe) => "ASSIGNED {lathe}"
    :done(lathe) => "DONE {lathe}"
  }

  "{job_line(name, job)} {names_word(job.needs.tools)} {status}"
}

// Returns a line for the job, and then one for each tool change.
pub fn work_lines(work: Work) -> List<Text> {
  Setup { unload, load } = work.setup
  swaps = min(unload.size, load.size)
  var lines: List<Text> = ["RUN {job_line(work.name, work.job)}"]
  for i in 0..swaps { lines.push("SWAP {unload[i]} {load[i]}") }
  for tool in unload[swaps..] { lines.push("UNLOAD {tool}") }
  for tool in load[swaps..] { lines.push("LOAD {tool}") }

  lines
}

fn diameter_word(diameter: Diameter) -> Text { diameter.text().without_trailing_zeros() }

fn names_word(names: Set<Name>) -> Text { names.keys().sorted().join(",") }
