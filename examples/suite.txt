program solve
  repeat n
    compute 2ms
  end
end

suite graphs total-cpu=10ms total-elapsed=1s    # Either total may be left out.
  test small n=3
  test large n=5
  test huge n=50 cpu=2s                         # Overrides the submission's limit.
end

submit cai solve suite=graphs
