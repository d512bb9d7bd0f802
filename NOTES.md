# Notes

## Rules that must always hold
1. My lathe is never given a job that it can't run, or a setup with more tools than it has positions,
   and it never loses positions while it has a job. After the swaps that I'm told to make, every
   tool that the job needs is mounted.
2. My job is never passed over more often than its skip limit. At the limit, it goes to the next
   capable lathe that asks, even ahead of an older job that's rushed.
3. A shared tool is never assigned to two lathes at once.
4. Unless a job is at its limit or rushed, my lathe gets the one that needs the fewest tool changes.
   A rushed job never waits for another just because that one needs fewer.
5. A job stays with one lathe until it's confirmed or handed back, and is never lost, even if a
   connection drops or the server crashes. It keeps the needs, the place in the queue and the skip
   limit that it was added with. It can only be canceled while it's queued.
6. Only a planner cancels a job, changes a lathe, says which tools are shared, or rushes a job or
   takes that back. A rush stands until then, or until the job is done or canceled.
7. However late or often a request that gives a number arrives, it ends no assignment but the one
   that it names, whoever sends it. No number is given twice, even after a crash, or when a canceled
   job's name is used again.
8. A planner can always confirm or hand back an assigned job, by the number that `JOB` shows, and
   never without it.
9. While a hold stands, the job gets no new assignment. While a decline stands, the job is never
   given to that lathe. A queued job that's held, or that every lathe that fits it has declined,
   keeps no other job waiting, keeps its place and gains no skips.
10. A queued job is missing from `BLOCKED` exactly when some lathe fits it and hasn't declined it, it
    isn't held, and none of its shared tools is in use or reserved against it.
11. A `NEXT` that succeeds always warns me if my job is held, or if `TOOLS` had a tool that I
    reported on another lathe.

## Other rules
- A job that no lathe fits is refused when it's added.
- A tool takes one position. The shop has one copy of each shared tool, and enough of every other. A
  list can't name a tool twice, so a spare copy in a turret needs a name of its own.
- A tool can't be made shared while two assigned jobs need it.
- A due job reserves its shared tools even while its only lathe is switched off or has no token, so
  a younger job can wait for a tool that's unused. It also does so while it waits for one of them,
  so `BLOCKED` can name a job that's listed itself.
- The look ahead expects due jobs first, then rushed ones, and then the rest by their changes. It
  counts a job that's waiting for a shared tool.
- A lathe that asks again for its job gets swaps that are worked out from its new report.
- A job that's handed back keeps its skips, and so do the jobs that it passed over. The same lathe
  may be offered it again at once, unless that lathe declined it or the job is held.
- A job that's held while it's assigned can still be confirmed, handed back or declined.
- A lathe's 100 declines include those of jobs that are held, that are on another lathe, or that it
  no longer fits.
- Where a tool was last seen goes by the last `NEXT` or `DONE`. So `FROM`, `TOOLS` and `CHECK` can
  name a retired lathe, or miss a move that was made for a job that was then handed back. `FROM`
  always goes by that, even while `TOOLS` names the lathe that needs the tool.
- A planner's `DONE` or `RETURN` with no number gets `ERR bad_arguments`, whatever else is wrong with
  it. An assignment's number is read as a skip limit is, and `bad_number` comes just after `bad_name`.
  A `DECLINE` with the wrong number gets `ERR not_assigned`, even if the lathe's declines are used up.
