#!/bin/bash
# Takes a backup and restores it, as README.md says to.
source "$(dirname "$0")/support/server.sh"

start_server
connect_lathe L1
planner 'LATHE L1 3 32 STEEL' 'OK 0'
for job in OLD A; do planner "ADD $job 9 STEEL T" 'OK 0'; done
terminal 'NEXT T' 'OK 1' 'RUN OLD 9 STEEL 0/3'
terminal 'DONE OLD 1' 'OK 0'
stop_server
cp -a data backup

start_server
connect_lathe L1
terminal 'NEXT T' 'OK 1' 'RUN A 9 STEEL 0/3'
terminal 'DONE A 2' 'OK 0'
planner 'ADD B 9 STEEL T' 'OK 0'
stop_server
mv data data.old
cp -a backup data

# What came after the backup is gone, and its numbers are given again.
start_server
planner 'JOB OLD' 'OK 1' 'OLD 9 STEEL 0/3 T DONE L1'
planner 'JOB B' 'ERR no_such_job'
connect_lathe L1
terminal 'NEXT T' 'OK 1' 'RUN A 9 STEEL 0/3'
planner 'JOB A' 'OK 1' 'A 9 STEEL 0/3 T ASSIGNED L1 2'
