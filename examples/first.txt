machine cores=4 memory=4GiB slice=10ms    # These two lines show the defaults.
limits cpu=1s elapsed=5s memory=256MiB processes=32 output=1MiB cores=1

program solve
  repeat 3
    compute 200ms
    print 20B
  end
end

submit ana solve
submit ben solve at=50ms cpu=0.5s         # Arrives later, with a limit of its own.
