# Starts the built server and talks to it, for the scripts in test/ and slow/. The test runner sets
# PROGRAM and PORT.
set -e
trap 'kill "$pid" 2> /dev/null || true' EXIT

# Prints names of 32 bytes, with the letter $1 and the numbers from $2 to $3.
names() { seq -s , -f "$1%031g" "$2" "${3:-$2}"; }

# A script that needs just one terminal uses the 200th lathe's. Its name is as long as any, and it's
# the last that a full shop can have, so a search for it goes through all the others.
last_lathe=$(names L 200)

# There's a token for each lathe of a full shop, and for the two in the older builds' data.
export PLANNER_TOKENS=ann:token-of-the-planner
export LATHE_TOKENS=$(
  for lathe in L1 L2 $(names L 1 200 | tr , ' '); do echo "$lathe:token-of-terminal-$lathe"; done |
    paste -sd ,
)

fail() {
  echo "$1"
  exit 1
}

# Sends $2 on file descriptor $1, and checks that the reply begins with the line $3, and goes on with
# any lines that are given after that. All but its first line are left in the file "lines".
expect() {
  request=${2:0:60}
  printf '%s\n' "$2" >&"$1"
  read -r -t 30 reply <&"$1" || reply='no reply'
  [ "$reply" = "$3" ] || fail "$request gave $reply, and not $3"
  case $reply in OK\ [1-9]*) head -n "${reply#OK }" <&"$1" > lines ;; esac

  shift 3
  [ $# -gt 0 ] || return 0
  printf '%s\n' "$@" > wanted
  head -n "$(wc -l < wanted)" lines | diff - wanted || fail "$request gave the lines marked <"
}

planner() { expect 3 "$@"; }
terminal() { expect 4 "$@"; }

# For a list that's too long to spell out, checks that $1 of the last reply's lines match $2.
expect_count() {
  local count=$(grep -c "$2" lines)
  [ "$count" = "$1" ] || fail "$request gave $count lines that match '$2', and not $1"
}

# Starts the server on the folder "data", and signs the planner in.
start_server() {
  "$PROGRAM" --listen "127.0.0.1:$PORT" --data data &
  pid=$!
  for _ in $(seq 300); do
    (exec 3<> "/dev/tcp/127.0.0.1/$PORT") 2> /dev/null && break
    sleep 0.1
  done
  exec 3<> "/dev/tcp/127.0.0.1/$PORT"
  planner 'PLANNER token-of-the-planner' 'OK 0'
}

stop_server() {
  kill "$pid"
  wait "$pid" || fail "the server didn't exit cleanly on SIGTERM"
}

kill_and_restart() {
  kill -9 "$pid"
  wait "$pid" 2> /dev/null || true
  start_server
}

# After this, `terminal` speaks for the lathe $1.
connect_lathe() {
  exec 4<> "/dev/tcp/127.0.0.1/$PORT"
  terminal "TERMINAL token-of-terminal-$1" 'OK 0'
}
