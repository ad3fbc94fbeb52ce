program solve
  spawn worker
  compute 5ms
end

program worker
  compute 5ms
end

submit ana solve cores=2
