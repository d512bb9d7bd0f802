#!/bin/bash
# Fills the queue with the largest jobs and rushes the youngest, which passes over all the others
# until they're due.
source "$(dirname "$0")/support/server.sh"

export STET_MEMORY=256M  # as README.md says to allow
start_server
planner "LATHE $last_lathe 100 20 STEEL" 'OK 0'
tools=$(names T 1 100)
for job in $(seq 5000); do planner "ADD J$job 9 STEEL $tools" 'OK 0'; done
planner 'RUSH J5000' 'OK 0'

connect_lathe "$last_lathe"
for skips in 1 2 3; do
  terminal 'NEXT -' 'OK 101' 'RUN J5000 9 STEEL 0/3'
  planner QUEUE 'OK 4999'
  expect_count 4999 " $skips/3$"
  terminal 'RETURN J5000' 'OK 0'
done

terminal 'NEXT -' 'OK 101' 'RUN J1 9 STEEL 3/3'
