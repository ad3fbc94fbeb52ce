ana: finished within its limits, and only looked slow because the host was busy
  cpu        900.002ms of 1s
  elapsed    900.002ms of 1.2s
  memory     12MiB of 64MiB at the peak
  processes  1 of 16 at the peak
  output     80B of 4KiB
  family     1 started, 1 exited after using 900.002ms of cpu
  wall       1.9s = 900.002ms elapsed + 999.998ms waiting for a core
  left       0 processes, 0 pages, 0 timers

ben: stopped by the cpu limit of 1s: the total reached 1.000001s
  cpu        1.000001s of 1s
  elapsed    1.000001s of 1.2s
  memory     0B of 64MiB at the peak
  processes  1 of 16 at the peak
  output     0B of 4KiB
  family     1 started, 0 exited after using 0s of cpu
  wall       2.100016s = 1.000001s elapsed + 1.100005s waiting for a core + 10us cleanup
  frozen     1 process, 0 pages, 1 timer
  left       0 processes, 0 pages, 0 timers

cai: stopped by the cpu limit of 1s: the total reached 1.000001s
  cpu        1.000001s of 1s
  elapsed    500.004ms of 1.2s
  memory     0B of 64MiB at the peak
  processes  3 of 16 at the peak
  output     0B of 4KiB
  family     7 started, 4 exited after using 800ms of cpu
  wall       1.530028s = 500.004ms elapsed + 1.029994s waiting for a core + 30us cleanup
  frozen     3 processes, 0 pages, 2 timers
  left       0 processes, 0 pages, 0 timers

dee: stopped by the processes limit of 16: process 16 on line 40 would have made the total 17
  cpu        47us of 1s
  elapsed    47us of 1.2s
  memory     16MiB of 64MiB at the peak
  processes  16 of 16 at the peak
  output     0B of 4KiB
  family     16 started, 0 exited after using 0s of cpu
  wall       10.207ms = 47us elapsed + 10ms waiting for a core + 160us cleanup
  frozen     16 processes, 4,096 pages, 15 timers
  left       0 processes, 0 pages, 0 timers

eli: stopped by the memory limit of 64MiB: process 1 on line 47 would have made the total 70MiB
  cpu        600.007ms of 1s
  elapsed    600.007ms of 1.2s
  memory     60MiB of 64MiB at the peak
  processes  1 of 16 at the peak
  output     0B of 4KiB
  family     1 started, 0 exited after using 0s of cpu
  wall       1.710015s = 600.007ms elapsed + 1.109998s waiting for a core + 10us cleanup
  frozen     1 process, 15,360 pages, 0 timers
  left       0 processes, 0 pages, 0 timers

fay: stopped by the output limit of 4KiB: process 1 on line 54 would have made the total 4100B
  cpu        41us of 1s
  elapsed    41us of 1.2s
  memory     0B of 64MiB at the peak
  processes  1 of 16 at the peak
  output     4000B of 4KiB
  family     1 started, 0 exited after using 0s of cpu
  wall       10.098ms = 41us elapsed + 10.047ms waiting for a core + 10us cleanup
  frozen     1 process, 0 pages, 0 timers
  left       0 processes, 0 pages, 0 timers

gus: stopped by the elapsed limit of 1.2s: the total reached 1.200001s
  cpu        2us of 1s
  elapsed    1.200001s of 1.2s
  memory     0B of 64MiB at the peak
  processes  2 of 16 at the peak
  output     0B of 4KiB
  family     2 started, 1 exited after using 1us of cpu
  wall       1.210099s = 1.200001s elapsed + 10.088ms waiting for a core + 10us cleanup
  frozen     1 process, 0 pages, 1 timer
  left       0 processes, 0 pages, 0 timers
