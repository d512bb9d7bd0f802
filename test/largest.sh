#!/bin/bash
# Fills the built server to each of its limits, with the longest names, and runs every command. Then
# checks that the shop survives a kill, and that SIGTERM stops the server.
source "$(dirname "$0")/support/server.sh"

export STET_MEMORY=256M  # as README.md says to allow
start_server
materials=$(names M 1 100)
for lathe in $(names L 1 200 | tr , ' '); do planner "LATHE $lathe 100 20 $materials" 'OK 0'; done
planner 'LATHE EXTRA 1 20 STEEL' 'ERR full'

# Only the last lathe fits the jobs, so each search for one goes through them all.
planner "LATHE $last_lathe 100 40 $materials" 'OK 0'

for tool in $(names T 1 1000 | tr , ' '); do planner "SHARE $tool" 'OK 0'; done
planner 'SHARE EXTRA' 'ERR full'

bar="30 $(names M 100)"
tools=$(names T 1 100)
for job in $(names J 1 4999 | tr , ' '); do planner "ADD $job $bar $tools 1" 'OK 0'; done
mounted=$(names T 101 200)
planner "ADD EASY $bar $mounted" 'OK 0'
planner "ADD EXTRA $bar A" 'ERR full'

# The youngest job passes over all the others, which are then due.
connect_lathe "$last_lathe"
terminal "NEXT $mounted" 'OK 1' "RUN EASY $bar 0/3"
terminal 'DONE EASY' 'OK 0'
terminal "NEXT $(names U 1 100)" 'OK 101' "RUN $(names J 1) $bar 1/1"

kill_and_restart
planner "JOB $(names J 1)" 'OK 1' "$(names J 1) $bar 1/1 $tools ASSIGNED $last_lathe 2"
planner QUEUE 'OK 4998'
expect_count 4998 ' 1/1$'
planner LATHES 'OK 200'
planner TOOLS 'OK 1000'

# A full queue still takes a job back.
for job in LAST1 LAST2; do planner "ADD $job $bar A" 'OK 0'; done
planner "ADD EXTRA $bar A" 'ERR full'
planner "RETURN $(names J 1) 2" 'OK 0'
planner QUEUE 'OK 5001'

# It's given out again under the next number, which is the only one that confirms it.
connect_lathe "$last_lathe"
terminal 'NEXT -' 'OK 101'
planner "DONE $(names J 1) 2" 'ERR not_assigned'
planner "DONE $(names J 1) 3" 'OK 0'

# The oldest job reserves its tools against all but the last two. Then its only lathe declines as
# many jobs as it may.
planner BLOCKED 'OK 4997'
reason=$(names R 1)
for job in $(names J 2 101 | tr , ' '); do
  terminal "NEXT $tools" 'OK 1'
  terminal "DECLINE $job $reason" 'OK 0'
  planner "HOLD $job $reason" 'OK 0'
done
terminal "NEXT $tools" 'OK 1'
terminal "DECLINE $(names J 102) $reason" 'ERR full'
planner BLOCKED 'OK 4997'
expect_count 4897 ' IN_USE '
planner "RELEASE $(names J 2)" 'OK 0'
planner "RELEASE $(names J 2) $last_lathe" 'OK 0'
terminal "DECLINE $(names J 102) $reason" 'OK 0'

# The other large jobs are all rushed, and the oldest still goes first, since it's due.
for job in $(names J 3 4999 | tr , ' '); do planner "RUSH $job" 'OK 0'; done
terminal "NEXT $tools" 'OK 1' "RUN $(names J 2) $bar 1/1"
terminal "RETURN $(names J 2)" 'OK 0'
planner "JOB $(names J 3)" 'OK 4'
planner "UNRUSH $(names J 3)" 'OK 0'
planner "JOB $(names J 3)" 'OK 3'

planner "CANCEL $(names J 2)" 'OK 0'
planner "UNSHARE $(names T 1)" 'OK 0'
planner "RETIRE $last_lathe" 'OK 0'

stop_server
