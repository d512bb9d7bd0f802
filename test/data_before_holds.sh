#!/bin/bash
# Starts the server on data that it wrote before jobs had holds or declines. That shop has the
# lathes L1 and L2 and the shared tool X. L1 has finished the job OLD, and has passed over B for A.
source "$(dirname "$0")/support/server.sh"

tar xzf "$(dirname "$0")/support/before_holds.tar.gz"
start_server
connect_lathe L1

planner 'JOB OLD' 'OK 1' 'OLD 9 STEEL 0/3 T DONE L1'
planner 'HOLD OLD WHY' 'ERR not_queued'
planner BLOCKED 'OK 1' 'B IN_USE X L1'
planner 'HOLD B NO_BAR' 'OK 0'
terminal 'DECLINE A CHATTER' 'OK 0'

kill_and_restart
planner 'JOB A' 'OK 2' 'A 9 STEEL 0/3 X QUEUED' 'DECLINED L1 CHATTER'
planner 'JOB B' 'OK 2' 'B 9 STEEL 1/3 U,X QUEUED' 'HELD NO_BAR'
