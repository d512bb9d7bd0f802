#!/bin/bash
# Starts the server on data that it wrote before jobs could be rushed. That shop has the lathes L1
# and L2. L1 has finished the job OLD, has declined A, which is held, and has passed over B for C.
source "$(dirname "$0")/support/server.sh"

tar xzf "$(dirname "$0")/support/before_rushes.tar.gz"
start_server

planner 'RUSH OLD' 'ERR not_queued'
planner 'JOB OLD' 'OK 1' 'OLD 9 STEEL 0/3 T DONE L1'
planner 'JOB C' 'OK 1' 'C 9 STEEL 0/3 T ASSIGNED L1 3'
planner 'RETURN C 3' 'OK 0'
planner 'RUSH A' 'OK 0'
planner 'RUSH B' 'OK 0'

kill_and_restart
planner 'JOB A' 'OK 4' 'A 9 STEEL 0/3 X QUEUED' 'RUSHED' 'HELD DRAWING' 'DECLINED L1 CHATTER'
connect_lathe L1
terminal 'NEXT T' 'OK 3' 'RUN B 9 STEEL 1/3' 'LOAD U' 'LOAD V'
