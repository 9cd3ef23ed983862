#!/bin/sh
# Checks that report accepts the widest and the longest show that invent prints. It takes about
# three minutes, so the gate doesn't run it: PROGRAM=tmp/judges slow/largest_shows.sh
set -eu

check() {
  report=$("$PROGRAM" invent --judges "$1" --entries "$2" | "$PROGRAM" report -)
  case $report in
    "$3"*) echo "accepted $3" ;;
    *) echo "expected a report of $3"; exit 1 ;;
  esac
}

check 1000 10000 '1000 judges, 10,000 entries'
check 2 5000000 '2 judges, 5,000,000 entries'
