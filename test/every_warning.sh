#!/bin/bash
# Keeps 200 lathes busy with all 1,000 shared tools, behind a full queue. Then gets the longest reply
# that NEXT can give, and ends assignments by their numbers.
source "$(dirname "$0")/support/server.sh"

export STET_MEMORY=256M  # as README.md says to allow

start_server
for tool in $(names S 1 1000 | tr , ' '); do planner "SHARE $tool" 'OK 0'; done
for i in $(seq 200); do
  tools="$(names S $((5 * i - 4)) $((5 * i))),$(names T 1 95)"
  planner "LATHE $(names L "$i") 100 20 STEEL" 'OK 0'
  planner "ADD $(names J "$i") 9 STEEL $tools" 'OK 0'
  connect_lathe "$(names L "$i")"
  terminal 'NEXT -' 'OK 101'
done

tools=$(names T 1 100)
for job in $(names Q 1 5000 | tr , ' '); do planner "ADD $job 9 STEEL $tools" 'OK 0'; done

# The last lathe's job is held, and it reports the tools of 20 others, in reverse.
job=$(names J 200)
reason=$(names R 1)
planner "HOLD $job $reason" 'OK 1'
places=$(for i in $(seq 1000); do printf 'S%031d L%031d\n' "$i" $(((i + 4) / 5)); done)
checks=$(head -n 100 <<< "$places" | sed 's/^/CHECK /')
report=$(names S 1 100 | tr , '\n' | tac | paste -sd ,)
terminal "NEXT $report" 'OK 202' "RUN $job 9 STEEL 0/3" "HELD $reason" "$checks"
planner TOOLS 'OK 1000' "$places"

planner "LATHE $last_lathe 99 20 STEEL" 'ERR lathe_busy'
terminal "DECLINE $job $reason 199" 'ERR not_assigned'
terminal "DECLINE $job $reason 200" 'OK 0'
terminal "NEXT $tools" 'OK 1'
terminal "RETURN $(names Q 1) 201" 'OK 0'
terminal "NEXT $tools" 'OK 1'
terminal "DONE $(names Q 1) 201" 'ERR not_assigned'
terminal "DONE $(names Q 1) 202" 'OK 0'
