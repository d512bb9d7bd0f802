#!/bin/bash
# Starts the server on data that it wrote before jobs could be rushed. That shop has the lathes L1
# and L2. L1 has finished the job OLD, has declined A, which is held, and has passed over B for C.
source "$(dirname "$0")/support/server.sh"

tar xzf "$(dirname "$0")/support/before_rushes.tar.gz"
export LATHE_TOKENS=L1:token-of-the-terminal
start_server

planner 'RUSH OLD' 'ERR not_queued'
planner 'JOB OLD' 'OK 1'
grep -qx 'OLD 9 STEEL 0/3 T DONE L1' lines
planner 'JOB C' 'OK 1'
grep -qx 'C 9 STEEL 0/3 T ASSIGNED L1 3' lines
planner 'RETURN C 3' 'OK 0'
planner 'RUSH A' 'OK 0'
planner 'RUSH B' 'OK 0'

kill -9 "$pid"
wait "$pid" 2> /dev/null || true
start_server
planner 'JOB A' 'OK 4'
[ "$(cat lines)" = $'A 9 STEEL 0/3 X QUEUED\nRUSHED\nHELD DRAWING\nDECLINED L1 CHATTER' ]
connect_terminal
terminal 'NEXT T' 'OK 3'
[ "$(cat lines)" = $'RUN B 9 STEEL 1/3\nLOAD U\nLOAD V' ]
