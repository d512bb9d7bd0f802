# Reviews

## 2027-01-07, at 7c758f6
No bug was found. There are some gaps for the owner to decide, below.

### What was tried
All of it was on the built server.
- 282,000 random requests of every kind, some from the wrong caller, with 900 kills among them. Each
  reply matched a new model of the shop, including the look ahead, `FROM` and `BLOCKED`.
- Eight terminals and a planner at once, for 22,000 jobs and 40 kills. No job was lost or given out
  twice, and after each restart the shared tool was assigned to one lathe at most.
- Odd numbers, names and spacing, lines at the size limit, a line that's cut off, a minute's
  silence, strangers, and malformed lists of tokens.
- Data files that were cut short, changed or removed, a folder that was linked or replaced while in
  use, and a second server on the same folder.
- 200 lathes, 1,000 shared tools and 5,000 of the largest jobs, with up to 200 callers at once.

### For the owner to decide
The examples begin with `LATHE L1 3 32 STEEL`, `LATHE L2 3 20 STEEL` and `SHARE X`. README.md or
NOTES.md already names each of the first six.

1. **Should a rush outrank a skip limit?** After `ADD A 9 STEEL U`, `RUSH A` and
   `ADD B 9 STEEL T 0`, L1's `NEXT U` gets B, though the ticket says that it gets the rushed job. This
   also happens with the default limit. Queue two ordinary jobs and then four rushed ones. The first
   three rushes make both ordinary jobs due, and the fourth waits behind them.
2. **Should a rush keep a job's shared tool for it?** After `ADD A 25 STEEL X`, `RUSH A`,
   `ADD B 9 STEEL X` and `ADD C 9 STEEL T`, L2's `NEXT X` takes B and the tool. L1 then starts C, and
   the rushed job waits for both. The ticket asks for this. It goes the other way for a due job:
   after `ADD A 25 STEEL X 0`, `ADD B 9 STEEL X` and `RUSH B`, L2's `NEXT X` gets no work, even if
   L1 is switched off.
3. **An operator can be sent for a tool that's inside a running lathe.** After `ADD A 9 STEEL T`, L1's
   `NEXT T,Y`, `SHARE Y` and `ADD B 9 STEEL Y`, L2 is told `LOAD Y`, with no `FROM`. A planner's
   `RETURN` also frees a job's tools at once, whether or not its lathe has stopped.
4. **Swaps that were already given may not fit a changed lathe.** After `ADD A 9 STEEL T`, L1's
   `NEXT U,V` is told `LOAD T`. `LATHE L1 2 32 STEEL` is then accepted, and nobody is warned.
5. **A shared tool's place is forgotten when its job is handed back.** L1 reports X, and L2 is then
   told `LOAD X FROM L1` and declines the job. L1's `NEXT -` gets a bare `LOAD X`, and `TOOLS` gives
   `X -`, though the tool is in L2.
6. **A lathe with 100 declines is offered a job that it can't refuse.** Its next `DECLINE` gets
   `ERR full`, and after `RETURN` it gets the same job again, until a planner steps in.
7. **A late repeat can undo a planner's work.** `ADD A`, `CANCEL A` and the same `ADD A` again puts the
   canceled job back, and it's given out. README.md calls `ADD` safe to repeat. It does warn that a
   late `CANCEL` removes a newer job of the same name.
8. **256 MB isn't enough for many long queries at once.** With `STET_MEMORY=256M`, 200 of the largest
   lathes and 5,000 of the largest jobs, 50 callers can send `BLOCKED` together. Of 100, 45 had
   their connections reset with no reply, as did a `NEXT` for a rushed job that was sent among them.
   With jobs of five tools, 12 of 200 were reset. Nothing was lost, and a retry worked. This is how
   the runtime holds off callers at its limit, so it isn't counted as a bug, but README.md's figure
   doesn't allow for it. With no limit, 200 at once took 530 MB.
9. **Passing over a long queue is slow, and takes disk.** With 5,000 of the largest jobs, each with a
   skip limit of 1,000, a `NEXT` for the youngest, rushed, takes 0.3 to 0.6 s. When 200 lathes did
   that at once, the last waited 66 to 88 s and the data grew to over 2 GB. A restart after a kill
   then took 26 s. With the default limit, a job is only passed over three times.
10. **A log that's cut short after a crash opens with its later changes gone.** With half of it cut
    off, the server started, logged only that it had removed an incomplete line, and answered
    `ERR no_such_job` for jobs that it had confirmed. A log that was empty, missing or changed in
    the middle was refused. It takes damage from outside the server, and a backup is the only cure.

## 2027-01-07, second review, at b89d5e6
No bug was found. This review looked where the first didn't, and adds to its list of gaps.

### What was tried
All of it was on the built server.
- Upgrades from six older builds, each with 5,000 jobs, and 25 kills around startup. Every job was
  kept. Each older build then refused the data, and left it whole.
- 1.4 million jobs finished in 256 MB, with 19 kills or clean stops while busy. None was lost or
  done twice, and the process stayed under 100 MB.
- Disk writes and syncs that failed once, now and then, or for good. No `OK` was lost, and no
  `ERR not_saved` had changed anything.
- 1,500 strangers at once, 200 callers that never read, a caller that never pauses, 5,001 requests
  sent in one go, and writes while memory had run out.
- Queues built to make `NEXT` and `BLOCKED` slow, which took 0.2 s at most, and 200 lathes asking
  at once in the largest shop in 256 MB, which were all answered in 4 s.
- Copies of a running server's folder, a damaged file of done jobs, and rules that meet.

### For the owner to decide
The examples begin as the first review's do. README.md or NOTES.md gives the rule behind each of 11
to 17.

11. **An idle lathe isn't told that its shared tool was taken, and its report is believed.** After
    L1's `NEXT X` and `ADD A 9 STEEL X`, L2 is told `LOAD X FROM L1`. If L1 goes on sending `NEXT X`,
    it gets no warning, and `TOOLS` gives `X L1` while L2 is using it. After L2's `DONE A` and
    `ADD B 9 STEEL X`, L1 is told `RUN B` with no `LOAD`, though the tool is in L2. So operators have
    to correct the report of any lathe that they take a tool from.
12. **A terminal is told to run a job that's held.** After `ADD A 9 STEEL T`, L1's `NEXT T` and
    `HOLD A DRAWING`, L1's `NEXT T` gets a plain `RUN A`, which its operator sees for the first time
    if the earlier reply was lost. Its `DONE A` then drops the hold without a trace.
13. **A part can be made twice after a planner's `RETURN`.** L1 has A when its terminal goes down,
    and a planner sends `RETURN A 1`. If L1 finishes anyway, its `DONE A` gets `ERR not_assigned`, and
    the job goes to L2. A queued job can't be recorded as done, so the planner can only cancel it.
14. **Handing a job back uses up other jobs' skips, though nothing was made.** Queue A, B and C, and
    rush C. If L1 takes C and returns it three times, A and B are at 3/3, and go ahead of the rush.
15. **A lathe with no token counts as one that can run a job.** After `LATHE BIG 3 60 STEEL`, with no
    token for BIG, `ADD A 50 STEEL X` is accepted and `BLOCKED` never lists it. Once it's due, no
    younger job that needs X is given out, until a planner holds or cancels A, or retires BIG.
16. **Retiring a lathe for a repair forgets its declines.** After L1's `DECLINE A CRASH`, `RETIRE L1`
    and `LATHE L1 3 32 STEEL`, L1 is given A again. An earlier ticket asked for this.
17. **A terminal's late request acts on whatever is there by then.** If a `RETURN A` from a dropped
    connection arrives after that lathe has been given A again, A and its shared tool go to another
    lathe while the first is running it. Only a planner's request has a number to prevent that.
18. **One damaged file of done jobs can stop the whole shop, long afterward.** With one bit flipped,
    the server started, and a few `ADD`s of new names had their connections dropped. Some 180,000
    jobs later, `DONE` got `ERR not_saved`, and still did after restarts, so the lathe kept being told
    to run a job that it had finished. The log names the file. It takes damage from outside the
    server, and a backup from before the damage is the only cure that was found.
19. **README.md relies on backups, but doesn't say how to take one.** Of 60 plain copies of a busy
    server's folder, 3 wouldn't open, since a file was missing. The rest had each job that was
    looked up. The server's log points to `stet deploy backup`, which wasn't tried.
