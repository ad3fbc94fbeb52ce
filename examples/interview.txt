# Seven candidates submit at once, to a machine with two cores.
machine cores=2 memory=1GiB slice=10ms
limits cpu=1s elapsed=1.2s memory=64MiB processes=16 output=4KiB

submit ana solution
submit ben brute_force
submit cai delegator cores=2
submit dee fork_bomb
submit eli leak
submit fay chatter
submit gus daemon

# Within its limits, though a stopwatch would fail it on this crowded machine.
program solution
  allocate 12MiB
  compute 900ms
  print 80B
end

program brute_force
  compute 30s
end

# No one process comes near the limit, but the family passes it.
program delegator
  repeat 4
    spawn worker
    spawn worker
    wait
  end
end

program worker
  compute 200ms
end

program fork_bomb
  allocate 1MiB
  forever
    spawn fork_bomb
    sleep 1ms
  end
end

program leak
  forever
    allocate 10MiB
    compute 100ms
  end
end

program chatter
  forever
    print 100B
  end
end

# Exits at once, and leaves a child behind.
program daemon
  spawn lurker
end

program lurker
  sleep 3600s
end
