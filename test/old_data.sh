#!/bin/bash
# Starts the server on data that it wrote before assignments had numbers. That shop has the lathes
# L1 to L3 and the shared tool X. L1 has finished the job OLD, and now has A, which needs X.
source "$(dirname "$0")/support/server.sh"

tar xzf "$(dirname "$0")/support/unnumbered.tar.gz"
export LATHE_TOKENS=L2:token-of-the-terminal
start_server

job_is() {
  planner "JOB ${1%% *}" 'OK 1'
  grep -qx "$1" lines || { echo "JOB gave $(cat lines), and not $1"; exit 1; }
}

job_is 'OLD 9 STEEL 0/3 T DONE L1'
planner 'DONE OLD 7' 'OK 0'

job_is 'A 9 STEEL 0/3 X ASSIGNED L1 0'
planner 'RETURN A 0' 'OK 0'
planner 'RETURN A 0' 'ERR not_assigned'
connect_terminal
terminal 'NEXT -' 'OK 2'
[ "$(cat lines)" = $'RUN A 9 STEEL 0/3\nLOAD X' ]
planner 'RETURN A 0' 'ERR not_assigned'
job_is 'A 9 STEEL 0/3 X ASSIGNED L2 1'
