#!/bin/bash
# Fills the built server to each of its limits, with the longest names, and runs every command. Then
# checks that the shop survives a kill, and that SIGTERM stops the server.
# The test runner sets PROGRAM and PORT.
set -e
trap 'kill "$pid" 2> /dev/null || true' EXIT

# Prints names of 32 bytes, with the letter $1 and the numbers from $2 to $3.
names() { seq -s , -f "$1%031g" "$2" "${3:-$2}"; }

export PLANNER_TOKENS=ann:token-of-the-planner
export LATHE_TOKENS="$(names L 200):token-of-the-terminal"

# Sends $2 on file descriptor $1, and checks that the reply begins with the line $3. The lines after
# that are left in the file "lines".
expect() {
  printf '%s\n' "$2" >&"$1"
  read -r -t 30 reply <&"$1" || reply='no reply'
  [ "$reply" = "$3" ] || { echo "${2:0:60} gave $reply, and not $3"; exit 1; }
  case $reply in OK\ [1-9]*) head -n "${reply#OK }" <&"$1" > lines ;; esac
}

planner() { expect 3 "$@"; }
terminal() { expect 4 "$@"; }

start_server() {
  "$PROGRAM" --listen "127.0.0.1:$PORT" --data data &
  pid=$!
  for _ in $(seq 300); do
    (exec 3<> "/dev/tcp/127.0.0.1/$PORT") 2> /dev/null && break
    sleep 0.1
  done
  exec 3<> "/dev/tcp/127.0.0.1/$PORT"
  planner 'PLANNER token-of-the-planner' 'OK 0'
}

connect_terminal() {
  exec 4<> "/dev/tcp/127.0.0.1/$PORT"
  terminal 'TERMINAL token-of-the-terminal' 'OK 0'
}

start_server
materials=$(names M 1 100)
for lathe in $(names L 1 200 | tr , ' '); do planner "LATHE $lathe 100 20 $materials" 'OK 0'; done
planner 'LATHE EXTRA 1 20 STEEL' 'ERR full'

# Only the last lathe fits the jobs, so each search for one goes through them all.
planner "LATHE $(names L 200) 100 40 $materials" 'OK 0'

for tool in $(names T 1 1000 | tr , ' '); do planner "SHARE $tool" 'OK 0'; done
planner 'SHARE EXTRA' 'ERR full'

bar="30 $(names M 100)"
tools=$(names T 1 100)
for job in $(names J 1 4999 | tr , ' '); do planner "ADD $job $bar $tools 1" 'OK 0'; done
mounted=$(names T 101 200)
planner "ADD EASY $bar $mounted" 'OK 0'
planner "ADD EXTRA $bar A" 'ERR full'

# The youngest job passes over all the others, which are then due.
connect_terminal
terminal "NEXT $mounted" 'OK 1'
grep -q '^RUN EASY ' lines
terminal 'DONE EASY' 'OK 0'
terminal "NEXT $(names U 1 100)" 'OK 101'
grep -q "^RUN $(names J 1) " lines

kill -9 "$pid"
wait "$pid" 2> /dev/null || true
start_server
planner "JOB $(names J 1)" 'OK 1'
grep -q " ASSIGNED $(names L 200)$" lines
planner QUEUE 'OK 4998'
[ "$(grep -c ' 1/1$' lines)" = 4998 ]
planner LATHES 'OK 200'
planner TOOLS 'OK 1000'
planner "RETURN $(names J 1)" 'OK 0'
planner "CANCEL $(names J 1)" 'OK 0'
planner "UNSHARE $(names T 1)" 'OK 0'
planner "RETIRE $(names L 200)" 'OK 0'

kill "$pid"
wait "$pid" || { echo "the server didn't exit cleanly on SIGTERM"; exit 1; }
