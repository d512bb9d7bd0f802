#!/bin/bash
# Fills the built server to each of its limits, with the longest names, and has every lathe decline
# 100 jobs. It takes some minutes, so run it by hand, in an empty folder:
#
#     PROGRAM=path/to/tmp/main PORT=9000 path/to/slow/all_declined.sh
source "$(dirname "$0")/../test/support/server.sh"

export STET_MEMORY=256M  # as README.md says to allow
lathes=$(names L 1 200 | tr , ' ')

start_server
materials=$(names M 1 100)
for lathe in $lathes; do planner "LATHE $lathe 100 20 $materials" 'OK 0'; done
for tool in $(names S 1 1000 | tr , ' '); do planner "SHARE $tool" 'OK 0'; done

# They all decline the same jobs, which are then as large as a job can be.
bar="9 $(names M 100)"
tools=$(names T 1 100)
reason=$(names R 1)
for job in $(names J 1 100 | tr , ' '); do planner "ADD $job $bar $tools 999" 'OK 0'; done
for lathe in $lathes; do
  connect_lathe "$lathe"
  for job in $(names J 1 100 | tr , ' '); do
    terminal "NEXT $tools" 'OK 1'
    terminal "DECLINE $job $reason" 'OK 0'
  done
  planner QUEUE 'OK 100'
done

# Each lathe takes the youngest job, and passes over the 4,899 that it hasn't declined.
shared=$(names S 1 100)
for job in $(names J 101 4999 | tr , ' '); do planner "ADD $job $bar $shared 200" 'OK 0'; done
for lathe in $lathes; do
  planner "ADD ${lathe/L/E} $bar $tools" 'OK 0'
  connect_lathe "$lathe"
  terminal "NEXT $tools" 'OK 1'
  terminal "DECLINE ${lathe/L/E} $reason" 'ERR full'
done

# Those are now due, so the oldest of them reserves its tools against the rest.
planner "ADD $(names J 5000) $bar $shared" 'OK 0'
planner BLOCKED 'OK 4999'
expect_count 100 ' DECLINED$'
for job in $(names J 1 5000 | tr , ' '); do planner "HOLD $job $reason" 'OK 0'; done
for lathe in $lathes; do planner "HOLD ${lathe/L/E} $reason" 'OK 1'; done
for job in $(names J 1 5000 | tr , ' ') ${lathes//L/E}; do planner "RUSH $job" 'OK 0'; done

kill_and_restart
planner BLOCKED 'OK 5000'
planner "JOB $(names J 1)" 'OK 203'
planner "RETURN $(names E 1) 20001" 'OK 0'
connect_lathe "$(names L 1)"
terminal 'NEXT -' 'OK 0'
planner "RETIRE $(names L 1)" 'OK 0'
planner "RELEASE $(names J 1) $(names L 2)" 'OK 0'
planner "RELEASE $(names J 1)" 'OK 0'
planner "UNRUSH $(names J 1)" 'OK 0'
planner "JOB $(names J 1)" 'OK 199'
echo passed
