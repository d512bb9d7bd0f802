#!/bin/bash
# Starts the server on data that it wrote before jobs had holds or declines. That shop has the
# lathes L1 and L2 and the shared tool X. L1 has finished the job OLD, and has passed over B for A.
source "$(dirname "$0")/support/server.sh"

tar xzf "$(dirname "$0")/support/before_holds.tar.gz"
export LATHE_TOKENS=L1:token-of-the-terminal
start_server
connect_terminal

planner 'JOB OLD' 'OK 1'
grep -qx 'OLD 9 STEEL 0/3 T DONE L1' lines
planner 'HOLD OLD WHY' 'ERR not_queued'
planner BLOCKED 'OK 1'
grep -qx 'B IN_USE X L1' lines
planner 'HOLD B NO_BAR' 'OK 0'
terminal 'DECLINE A CHATTER' 'OK 0'

kill -9 "$pid"
wait "$pid" 2> /dev/null || true
start_server
planner 'JOB A' 'OK 2'
[ "$(cat lines)" = $'A 9 STEEL 0/3 X QUEUED\nDECLINED L1 CHATTER' ]
planner 'JOB B' 'OK 2'
[ "$(cat lines)" = $'B 9 STEEL 1/3 U,X QUEUED\nHELD NO_BAR' ]
