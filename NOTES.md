# Notes

## Rules that must always hold
1. My lathe is never given a job that it can't run, or a setup with more tools than it has positions.
2. My job is never passed over more often than its skip limit. At the limit, it goes to the next
   capable lathe that asks.
3. A shared tool is never assigned to two lathes at once.
4. Unless a job is at its limit or rushed, my lathe gets the one that needs the fewest tool changes.
5. After the swaps that I'm told to make, every tool that the job needs is mounted.
6. A job stays with one lathe until it's confirmed or handed back, and is never lost, even if a
   connection drops or the server crashes. Only a planner can cancel it, and only while it's queued.
7. My job keeps the needs, the place in the queue and the skip limit that it was added with.
8. Only a planner can change a lathe, or say which tools are shared.
9. However late or often a request that gives a number arrives, it ends no assignment but the one
   that it names, whoever sends it. A planner has to give one.
10. A planner can always confirm or hand back an assigned job, by the number that `JOB` shows.
11. No assignment's number is given twice, even after a crash, or when a canceled job's name is used
    again.
12. While a hold stands, the job gets no new assignment. While a decline stands, the job is never
    given to that lathe.
13. A queued job that's held, or that every lathe that fits it has declined, keeps no other job
    waiting, keeps its place and gains no skips.
14. A queued job is missing from `BLOCKED` exactly when some lathe fits it and hasn't declined it, it
    isn't held, and none of its shared tools is in use or reserved against it.
15. A rushed job never waits for another just because that one needs fewer changes. But a rush
    doesn't outrank a skip limit: a lathe that's capable of both gets the due job, whichever is older.
16. Only a planner rushes a job or takes that back, and the rush stands until then, or until the job
    is done or canceled.
17. A `NEXT` that succeeds always warns me if my job is held, or if `TOOLS` had a tool that I
    reported on another lathe.
18. My lathe never loses positions while it has a job.

## Other rules
- Of two due jobs, the older goes first, even if the other is rushed.
- A rushed job costs older ones their skips, so one rush can make them due ahead of the next.
- A lathe that can't run a rushed job may still take its shared tool, which a rush doesn't reserve.
- The look ahead expects due jobs first, then rushed ones, and then the rest by their changes.
- A lathe isn't capable of a job whose shared tool is in use. A due job reserves its shared tools,
  even while its only lathe is switched off, so a younger job can wait for a tool that's unused.
- A lathe may be offered a job that it has just handed back, unless it declined it or the job is held.
- Only a planner holds a job, or lifts a hold or a decline. Only a job's own terminal declines it.
- A hold doesn't end an assignment, or stop the job from being confirmed, handed back or declined.
- A lathe that has declined a job counts as one that doesn't fit it. So it can still cost the job a
  skip by taking one of its shared tools, if another lathe could run the job.
- Holds and declines outlast crashes and later assignments, and go when the job is done or canceled.
  `RETIRE` drops a lathe's declines, and changing the lathe keeps them.
- A lathe can have 100 declines standing. That counts those of jobs that are held, that are on
  another lathe, or that it no longer fits.
- A due job reserves its shared tools even while it waits for one of them, so `BLOCKED` can name a
  job that's listed itself.
- `CANCEL`, `HOLD`, `RELEASE`, `RUSH` and `UNRUSH` go by the job's name alone. A late repeat acts on
  whichever job has that name by then.
- `SHARE` doesn't wait for a tool that sits unneeded in a running lathe.
- The look ahead counts a job that's waiting for a shared tool.
- A tool takes one position. The shop has one copy of each shared tool, and enough of every other.
- Done jobs are kept forever, so their names can't be used again.
- A lathe has one job at a time. If it asks again, it gets the same job, with swaps worked out from
  its new report. No more skips are counted, and the assignment keeps its number.
- A job that's handed back has its old place in the queue, and keeps its skips.
- A planner may confirm or hand back any lathe's job, in case its terminal is down. That frees the
  job's shared tools, so the lathe has to have stopped.
- A planner's `DONE` or `RETURN` with no number gets `ERR bad_arguments`, whatever else is wrong with
  it. An assignment's number is read as a skip limit is, and `bad_number` comes just after `bad_name`.
- A `DECLINE` with the wrong number gets `ERR not_assigned`, even if the lathe's declines are used up.
- A canceled job's name can be used again, even by a late repeat of its own `ADD`.
- A job that no lathe fits is refused. If its last lathe is later retired or changed, it stays
  queued, but gets no skips and reserves no tools.
- A tool can't be made shared while two assigned jobs need it.
- A shared tool that's mounted on an idle lathe is free for any lathe.
- Where a tool was last seen goes by the last `NEXT` or `DONE`. So `FROM`, `TOOLS` and `CHECK` can
  name a retired lathe, or miss a move that was made for a job that was then handed back.
- `FROM` always goes by where the tool was last seen, even while `TOOLS` names the lathe that needs it.
- A list can't name a tool twice, so a spare copy in a turret needs a name of its own.
