#!/bin/bash
# Starts the server on data that it wrote before assignments had numbers. That shop has the lathes
# L1 to L3 and the shared tool X. L1 has finished the job OLD, and now has A, which needs X.
source "$(dirname "$0")/support/server.sh"

tar xzf "$(dirname "$0")/support/before_numbers.tar.gz"
start_server

planner 'JOB OLD' 'OK 1' 'OLD 9 STEEL 0/3 T DONE L1'
planner 'DONE OLD 7' 'OK 0'

planner 'JOB A' 'OK 1' 'A 9 STEEL 0/3 X ASSIGNED L1 0'
planner 'RETURN A 0' 'OK 0'
planner 'RETURN A 0' 'ERR not_assigned'
connect_lathe L2
terminal 'NEXT -' 'OK 2' 'RUN A 9 STEEL 0/3' 'LOAD X'
planner 'RETURN A 0' 'ERR not_assigned'
planner 'JOB A' 'OK 1' 'A 9 STEEL 0/3 X ASSIGNED L2 1'
