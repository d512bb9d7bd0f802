#!/bin/bash
# Fills the queue until its jobs take over a third of the server's memory, and checks that they're
# still given out.
source "$(dirname "$0")/support/server.sh"

export STET_MEMORY=128M
start_server
planner "LATHE $last_lathe 100 20 STEEL" 'OK 0'
tools=$(names T 1 100)
for job in $(seq 5000); do planner "ADD J$job 9 STEEL $tools" 'OK 0'; done

connect_lathe "$last_lathe"
terminal 'NEXT -' 'OK 101' 'RUN J1 9 STEEL 0/3'
