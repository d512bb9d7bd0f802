# Starts the built server and talks to it, for the scripts in test/. The test runner sets PROGRAM
# and PORT.
set -e
trap 'kill "$pid" 2> /dev/null || true' EXIT

# Prints names of 32 bytes, with the letter $1 and the numbers from $2 to $3.
names() { seq -s , -f "$1%031g" "$2" "${3:-$2}"; }

export PLANNER_TOKENS=ann:token-of-the-planner
export LATHE_TOKENS="$(names L 200):token-of-the-terminal"

# Sends $2 on file descriptor $1, and checks that the reply begins with the line $3. The lines after
# that are left in the file "lines".
expect() {
  printf '%s\n' "$2" >&"$1"
  read -r -t 30 reply <&"$1" || reply='no reply'
  [ "$reply" = "$3" ] || { echo "${2:0:60} gave $reply, and not $3"; exit 1; }
  case $reply in OK\ [1-9]*) head -n "${reply#OK }" <&"$1" > lines ;; esac
}

planner() { expect 3 "$@"; }
terminal() { expect 4 "$@"; }

start_server() {
  "$PROGRAM" --listen "127.0.0.1:$PORT" --data data &
  pid=$!
  for _ in $(seq 300); do
    (exec 3<> "/dev/tcp/127.0.0.1/$PORT") 2> /dev/null && break
    sleep 0.1
  done
  exec 3<> "/dev/tcp/127.0.0.1/$PORT"
  planner 'PLANNER token-of-the-planner' 'OK 0'
}

connect_terminal() {
  exec 4<> "/dev/tcp/127.0.0.1/$PORT"
  terminal 'TERMINAL token-of-the-terminal' 'OK 0'
}
