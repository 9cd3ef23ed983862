#!/bin/sh
# Tests the output and exit codes of the built program, $PROGRAM. It runs in an empty folder.
set -eu

# Runs a command, saves what it prints in the files out and err, and checks its exit code.
expect_exit() {
  expected_code=$1
  shift
  code=0
  "$@" > out 2> err || code=$?
  if [ "$code" != "$expected_code" ]; then
    echo "$*: expected exit code $expected_code, but got $code: $(cat err)"
    exit 1
  fi
}

expect_text() {
  grep -qF -- "$2" "$1" || { echo "expected '$2' in $1, but got: $(cat "$1")"; exit 1; }
}

printf 'Entry,Ann,Bo\nRose,1,3\nIris,2,2\nLily,3,1\n' > cards.csv
expect_exit 0 "$PROGRAM" tallies cards.csv
expect_text out '"Ann","Bo","0","3","0","0","0","-1.000000000"'

printf 'Entry,Ann,Bo\nRose,1,first\n' > wrong.csv
expect_exit 1 "$PROGRAM" tallies wrong.csv
expect_text err 'line 2'

# A repeat is found across many reads of the input, and after the table of names has grown.
"$PROGRAM" invent --judges 2 --entries 80000 > long.csv
echo 'ROSE 9,1,1' >> long.csv
expect_exit 1 "$PROGRAM" tallies long.csv
expect_text err 'line 80002: the entry "ROSE 9" is also on line 10'
cat long.csv | expect_exit 1 "$PROGRAM" tallies -
expect_text err 'line 80002: the entry "ROSE 9" is also on line 10'

# So are a repeated header and two stray quotes, far into the file.
sed '50000s/.*/Entry,1,2/' long.csv | expect_exit 1 "$PROGRAM" report -
expect_text err "line 50000: an entry can't be called"
sed -e '50000s/^/"/' -e '70000s/,/",/' long.csv > quotes.csv
expect_exit 1 "$PROGRAM" report quotes.csv
expect_text err "line 50000: a quote isn't closed on this line"

# Millions of empty rows ahead of the entries change nothing, by file or by pipe.
check_gap() {
  echo "Entry,$1" > gap.csv
  yes "$2" | head -n "$3" >> gap.csv
  for i in 1 2 3 4 5 6 7 8; do echo "Rose $i,$i,$i" >> gap.csv; done
  expect_exit 0 "$PROGRAM" report gap.csv
  expect_text out '1.000  0 of 28 pairs of entries reversed'
  expect_exit 0 "$PROGRAM" tallies gap.csv
  expect_text out "$1,28,0,0,0,0,1.000000000"
  cat gap.csv | expect_exit 0 "$PROGRAM" tallies -
  expect_text out "$1,28,0,0,0,0,1.000000000"
}

check_gap Ann,Bob '' 1986550
check_gap A,B ,, 1033554

# The most judges that invent gives are read. slow/largest_shows.sh has the most places.
"$PROGRAM" invent --judges 1000 --entries 20 | expect_exit 0 "$PROGRAM" report -
expect_text out '1000 judges, 20 entries'
expect_exit 0 "$PROGRAM" invent --judges 1000 --entries 10000

# Every pair of those judges can be named.
"$PROGRAM" invent --judges 1000 --entries 20 | expect_exit 0 "$PROGRAM" report --closest 499500 -
named=$(grep -c 'entries reversed' out)
[ "$named" = 499500 ] || { echo "expected 499500 closest pairs, but got $named"; exit 1; }

expect_exit 2 "$PROGRAM" tallies missing
expect_text err 'no such file or folder'

expect_exit 0 "$PROGRAM" --help
expect_text out usage
