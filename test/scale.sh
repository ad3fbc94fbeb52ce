#!/bin/sh
# Runs the built program on large scripts. If a limit check walked the family, or scheduling walked
# the submissions, these would take hours.
set -eu

expect_line() {
  grep -qxF -- "$1" out || { echo "expected '$1', but got: $(head -n 12 out)"; exit 1; }
}

# A fork bomb that reaches a million live processes.
timeout 120 "$PROGRAM" > out <<'END'
program bomb
  allocate 4KiB
  forever
    spawn bomb
    sleep 1ms
  end
end
submit dee bomb cpu=60s elapsed=60s processes=1000000 memory=4GiB cores=4
END
expect_line '  processes  1000000 of 1000000 at the peak'
expect_line '  left       0 processes, 0 pages, 0 timers'

# A million generations, each waiting for the next.
timeout 120 "$PROGRAM" > out <<'END'
program chain
  spawn chain
  wait
end
submit cai chain cpu=60s elapsed=60s processes=1000000
END
expect_line '  frozen     1,000,000 processes, 0 pages, 0 timers'
expect_line '  left       0 processes, 0 pages, 0 timers'

# A million children that are all alive at once, and then print, free and exit by themselves. The
# family uses exactly its limits of cpu, memory, processes and output.
timeout 120 "$PROGRAM" > out <<'END'
program child
  allocate 4KiB
  sleep 10s
  print 1B
  free
end
program parent
  repeat 1000000
    spawn child
  end
  wait
end
submit ana parent cpu=5000001us elapsed=60s processes=1000001 memory=4000000KiB output=1000000B
END
expect_line 'ana: finished within its limits'
expect_line '  memory     4000000KiB of 4000000KiB at the peak'
expect_line '  processes  1000001 of 1000001 at the peak'
expect_line '  output     1000000B of 1000000B'
expect_line '  family     1000001 started, 1000001 exited after using 5.000001s of cpu'
expect_line '  left       0 processes, 0 pages, 0 timers'

# A hundred thousand submissions at once, each using exactly its limits.
awk 'BEGIN {
  print "limits cpu=100ms elapsed=100ms memory=4KiB"
  print "program work\ncompute 100ms\nend"
  for (i = 0; i < 100000; i++) print "submit s" i " work"
}' > crowd
timeout 120 "$PROGRAM" crowd > out
[ "$(grep -c ': finished within its limits' out)" = 100000 ]

# A million calls, from inside 300,000 nested loops.
for count in 1 n; do
  awk -v count=$count 'BEGIN {
    print "submit fay nest\nprogram nest\nforever"
    for (i = 0; i < 300000; i++) print "repeat " count
    print "free"
    for (i = 0; i < 300000; i++) print "end"
    print "end\nend"
  }' > nest
  timeout 120 "$PROGRAM" nest > out
  expect_line 'fay: stopped by the cpu limit of 1s: the total reached 1.000001s'
done

# timed_nest BODY LIMITS
# 300,000 timed loops, each longer than the one inside it, with a `repeat n` between each two.
timed_nest() {
  echo "submit fay nest $2; program nest; forever"
  seq -f 'repeat for %gus; repeat n' 300000 -1 1
  echo "$1"
  awk 'BEGIN { for (i = 0; i < 600002; i++) print "end" }'
}

# A million sleeps, each of which ends two thirds of those loops, or all of them.
for length in 200ms 1s; do
  timed_nest "sleep $length" elapsed=2000000s | tr ';' '\n' > nest
  timeout 120 "$PROGRAM" nest > out
  expect_line 'fay: stopped by the cpu limit of 1s: the total reached 1.000001s'
done

# A million processes that are all inside those loops at once.
timed_nest 'spawn nest; wait' 'cpu=5s processes=1000000' | tr ';' '\n' > nest
timeout 120 "$PROGRAM" nest > out
expect_line '  frozen     1,000,000 processes, 0 pages, 0 timers'

# A suite of 200,000 tests that uses exactly its total, for one of as many submissions.
{
  printf 'program work\ncompute 1ms\nend\nsuite long total-cpu=200s\n'
  seq -f 'test t%g' 200000
  echo end
  seq -f 'submit s%g work suite=long' 200000
} > long
timeout 120 "$PROGRAM" long --alone s7 > out
expect_line 's7: 200000 finished, 0 stopped, 0 skipped'
expect_line '  cpu        200s of 200s'

# A suite whose processor time adds up to more than 2^63 microseconds.
{
  echo 'machine cores=256 slice=1100000000s'
  printf 'program spin\ncompute 4000000s\nend\nprogram wide\nrepeat 250\nspawn spin\nend\nend\n'
  echo 'submit gus wide suite=heavy cores=256 processes=256 cpu=1100000000s elapsed=5000000s'
  echo 'suite heavy'
  seq -f 'test t%g' 10000
  echo end
} > heavy
timeout 120 "$PROGRAM" heavy > out
expect_line 'gus: 10000 finished, 0 stopped, 0 skipped'
expect_line '  cpu        10000000000002.5s'

# A run of over 2^64 microseconds, that begins with 20,000 sleepers. Each line ends in a lone CR.
{
  echo 'limits memory=4KiB elapsed=1100000000s; program nap; sleep 1000000000s; end'
  echo 'suite ages'
  seq -f 'test t%g' 20
  echo 'end; suite eons'
  seq -f 'test t%g' 20000
  echo 'end; machine cores=20001; submit ana nap suite=eons'
  seq -f 'submit s%g nap suite=ages' 20000
} | tr ';\n' '\r\r' > ages
timeout 120 "$PROGRAM" ages --trace | grep -E '^[^ ]*( ana/t20000)?: (gone|[0-9])|^  wall.* 2000' > out
expect_line '20000000000000.020000 ana/t20000: gone'
expect_line '  wall       20000000000000.02s = 20000000000000.02s elapsed'
[ "$(grep -c ': 20 finished, 0 stopped, 0 skipped' out)" = 20000 ]

# The largest amounts that a script can give.
timeout 120 "$PROGRAM" > out <<'END'
machine cores=1125899906842624 memory=1048576GiB slice=1125899906842624us
limits cores=1125899906842624 memory=1048576GiB output=1048576GiB
limits cpu=1125899906842624us elapsed=1125899906842624us processes=1125899906842624
program spin
  compute 1125899906842624us
end
program wide
  repeat 1000
    spawn spin
  end
end
program hoard
  repeat 1125899906842624
    allocate 1048576GiB
    print 1048576GiB
  end
end
submit ben wide
submit eli hoard
END
expect_line 'ben: stopped by the cpu limit of 1125899906.842624s: the total reached 1125899906.8435s'
expect_line '  memory     1048576GiB of 1048576GiB at the peak'
expect_line '  output     1048576GiB of 1048576GiB'
