#!/bin/sh
# Checks that an event costs no more in a large family, or deep inside loops. The same 16,384
# children do the same things, first in 16 families and then in one, and Valgrind counts the
# instructions. Unlike a time, that count doesn't depend on how busy this machine is.
set -eu

if ! command -v valgrind > /dev/null; then
  echo "counting instructions needs valgrind" > "$SKIP_FILE"
  exit 0
fi

children=16384

# count_instructions FAMILIES CHILD PARENT_ENDING LIMITS VERDICT
# A slice is long enough that a parent starts all of its children before it gives up its core.
count_instructions() {
  {
    echo "machine cores=$children memory=8GiB slice=1s"
    echo "limits cpu=100s elapsed=100s memory=128MiB processes=20000 output=1MiB"
    echo "limits $4; program child; $2; end"
    echo "program parent; repeat $((children / $1)); spawn child; end; $3; end"
    seq -f 'submit s%g parent' "$1"
  } | tr ';' '\n' > script

  timeout 120 valgrind --tool=callgrind --callgrind-out-file=counts "$PROGRAM" script > out 2> err ||
    { echo "'$2' failed or ran out of time: $(cat err)" >&2; exit 1; }
  [ "$(grep -c ": $5" out)" = "$1" ] ||
    { echo "expected '$5', but got: $(head -n 12 out)" >&2; exit 1; }
  awk '$1 == "summary:" { print $2 }' counts
}

# expect_growth PERCENT CHILD PARENT_ENDING LIMITS VERDICT
expect_growth() {
  percent=$1
  shift
  small=$(count_instructions 16 "$@")
  large=$(count_instructions 1 "$@")
  echo "$1: $small instructions in small families, and $large in a large one"
  [ $((large * 100)) -le $((small * (100 + percent))) ] ||
    { echo "that's over $percent% more"; exit 1; }
}

# The children queue for one core, so there's only one timer, and nothing should grow.
expect_growth 5 'print 1B' wait cores=1 finished
expect_growth 5 'allocate 4KiB; free' wait cores=1 finished
expect_growth 5 'allocate 4KiB; compute 5us' '' cores=1 finished
expect_growth 5 'wait' wait cores=1 finished
expect_growth 5 'compute 1s' 'print 2MiB' cores=1 'stopped by the output limit'

# Each child has a timer, so the heap of timers is 14 levels deep in place of 10.
calls='allocate 4KiB; sleep 1s; print 1B; free; compute 1ms'
expect_growth 25 "$calls" wait cores=1 finished
expect_growth 25 "$calls" wait cores=$children finished
expect_growth 25 'allocate 4KiB; sleep 1000s' wait cores=1 'stopped by the elapsed limit'

# nest DEPTH LOOP BODY
# LOOP may be several, with semicolons between them. A %d in it counts the levels from the inside.
nest() {
  awk -v depth="$1" -v loop="$2" -v body="$3" 'BEGIN {
    for (i = depth; i > 0; i--) printf loop ";", i
    printf "%s", body
    for (i = depth * split(loop, loops, ";"); i > 0; i--) printf ";end"
  }'
}

# expect_free_nesting LOOP VERDICT [BODY]
# Each script has both programs, so that it takes as long to read.
expect_free_nesting() {
  few=$(nest 20 "$1" "${3:-print 1B}")
  many=$(nest 500 "$1" "${3:-print 1B}")
  shallow=$(count_instructions 1 "$few; end; program unused; $many" wait output=64KiB "$2")
  deep=$(count_instructions 1 "$many; end; program unused; $few" wait output=64KiB "$2")
  echo "$1: $shallow instructions 20 deep, and $deep 500 deep"
  [ $((deep * 100)) -le $((shallow * 105)) ] || { echo "that's over 5% more"; exit 1; }
}

expect_free_nesting 'repeat 1' finished
expect_free_nesting 'repeat n' finished
for loop in 'repeat 2' 'repeat 1000' forever; do
  expect_free_nesting "$loop" 'stopped by the output limit'
done

# A row of timed loops is searched by halves, which takes 9 steps in place of 5.
expect_free_nesting 'repeat for 1us' finished
expect_free_nesting 'repeat for 1us; repeat n' finished
expect_free_nesting 'repeat for %dus' finished 'sleep 1ms'
expect_free_nesting 'repeat for 1us; repeat 2' 'stopped by the output limit'
