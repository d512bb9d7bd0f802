#!/bin/bash
# Fills the queue until its jobs take over a third of the server's memory, and checks that they're
# still given out.
source "$(dirname "$0")/support/server.sh"

export STET_MEMORY=128M
start_server
planner "LATHE $(names L 200) 100 20 STEEL" 'OK 0'
tools=$(names T 1 100)
for job in $(seq 5000); do planner "ADD J$job 9 STEEL $tools" 'OK 0'; done

connect_terminal
terminal 'NEXT -' 'OK 101'
grep -q '^RUN J1 ' lines
