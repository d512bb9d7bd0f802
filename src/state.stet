// The saved data. This module has the only code that can change it, in the parts under src/state/.
// A change runs on a draft, which is discarded if the change fails.
part state/lathes, state/tools, state/queue, state/floor, state/picking, state/assignments
part state/aside, state/rules, state/terms, proofs/state

import server/saved_state
import server/store
import ./blocked { Obstacle }
import ./dispatch { Choice, Floor, Station }
import ./rejection { Rejection }
import ./setup { Setup }
import ./shop { AssignmentRef, Job, JobName, Lathe, LatheName, Needs, Reason, Status, Tool }

// A shared tool stays in its lathe after a job ends, so the next operator has to be told where it
// is. This is only for hints and warnings, and doesn't decide who may use the tool.
pub data SharedTool { last_seen_on: LatheName? = none }

type DoneJob = Job where it.status is :done(_)

pub data JobIndexes { queue: store.Index<Int>, lathe: store.Index<LatheName> }

pub JobIndexes is store.Indexes<JobName, Job> {
  fn add_keys(edit self, _name: JobName, job: Job) {
    match job.status {
      :queued => @queue.add_unique(job.arrival)
      :assigned(lathe) => @lathe.add_unique(lathe)
      :done(_) => {}
    }
  }
}

pub type State {
  pub readonly lathes: store.Table<LatheName, Lathe> = store.Table(),
  jobs: store.Table<JobName, Job, store.InMemory, JobIndexes> = store.Table(),
  pub readonly shared_tools: store.Table<Tool, SharedTool> = store.Table(),
  arrivals: Int = 0,
  pub readonly assignments: Size = 0,  // the last number that an assignment took

  // A job moves here from `jobs` when it's done. These are kept forever, so they're on disk.
  done_jobs: store.Table<JobName, DoneJob, store.OnDisk> = store.Table(),
}

pub State is store.Tables

pub const database = saved_state.Database<State>.new()

pub fn State.new() -> State { State {} }
