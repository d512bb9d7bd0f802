#!/bin/bash
# Finishes more jobs than would fit in the server's memory, one at a time. Then checks that the
# first is still known after a kill.
source "$(dirname "$0")/support/server.sh"

export STET_MEMORY=32M
start_server
connect_lathe "$last_lathe"
planner "LATHE $last_lathe 100 20 STEEL" 'OK 0'
tools=$(names T 1 100)
for job in $(seq 5000); do
  planner "ADD J$job 9 STEEL $tools" 'OK 0'
  terminal "NEXT $tools" 'OK 1'
  terminal "DONE J$job" 'OK 0'
done

kill_and_restart
planner 'JOB J1' 'OK 1' "J1 9 STEEL 0/3 $tools DONE $last_lathe"
planner 'ADD J1 9 STEEL A' 'ERR job_exists'
