Effect of 1 g of colorant in each kg of paint
colorant  lessons      ΔL      Δa      Δb  error
black           3  -7.967  -0.091  -0.276  ±0.071
blue            2  -2.065  -1.480  -4.036  ±0.072
white           2   0.799   0.016   0.032  ±0.014
yellow          1  -0.463   0.338   4.062  ±0.087
A lesson is typically ΔE 0.07 from what these effects predict.

Batch A-101: 500 kg in mixer M1, loaded 2027-01-04 06:00
  Target (76.00, -4.50, -13.00) within ΔE 1, after 15 min of stirring
  Round 1
    06:05  added 1200 g of blue
    06:06  added 150 g of black
    06:25  sampled (79.62, -3.63, -10.61), ΔE 4.42, measured 06:50
  Round 2
    06:55  added 300 g of blue
    07:15  sampled (78.37, -4.48, -13.04), ΔE 2.37, measured 07:40
  Round 3
    07:45  added 150 g of black
    08:05  sampled (76.02, -4.55, -13.09), ΔE 0.10, measured 08:30
  Unloaded 08:45 after 2 h 45 min, within tolerance

Batch A-102: 1000 kg in mixer M2, loaded 2027-01-04 06:30
  Target (80.50, 1.50, 16.50) within ΔE 1, after 20 min of stirring
  Round 1
    06:35  added 3000 g of yellow
    06:58  sampled (83.58, 1.22, 13.47), ΔE 4.33, measured 07:20
  Round 2
    07:25  added 800 g of yellow
    07:50  sampled (83.21, 1.49, 16.72), ΔE 2.72, measured 08:25
  Round 3
    08:05  added 250 g of black (not in the 07:50 sample, which was still in the lab)
    08:55  sampled (81.17, 1.51, 16.58), ΔE 0.67, measured 09:25
  Unloaded 09:40 after 3 h 10 min, within tolerance

Batch A-103: 500 kg in mixer M1, loaded 2027-01-04 09:15
  Target (70.00, -1.00, -3.50) within ΔE 1, after 15 min of stirring
  Round 1
    09:20  added 900 g of black
    09:21  added 400 g of blue
    09:40  sampled (71.93, -1.05, -3.42), ΔE 1.93, measured 10:05
  Round 2
    10:10  added 450 g of black
    10:30  sampled (64.76, -1.13, -3.66), ΔE 5.24, measured 11:00
    OVERSHOOT: about 329 g of the 450 g of black was too much
  Round 3
    11:05  added 2000 g of white
    11:25  sampled (67.93, -1.07, -3.51), ΔE 2.07, measured 11:48
    UNDO: the 2000 g of white only worked against round 2's overshoot
    AVOIDABLE: 0.92 h lost mending an overshoot
  Round 4
    11:50  added 1500 g of white
    12:08  sampled (70.36, -1.02, -3.44), ΔE 0.37, measured 12:28
    UNDO: the 1500 g of white only worked against round 2's overshoot
    AVOIDABLE: 0.72 h lost mending an overshoot
  Unloaded 12:35 after 3 h 20 min, within tolerance

Batch A-104: 800 kg in mixer M2, loaded 2027-01-04 10:00
  Target (80.00, -3.50, -9.00) within ΔE 1, after 15 min of stirring
  Round 1
    10:05  added 1200 g of blue
    10:25  sampled (81.52, -2.43, -6.47), ΔE 3.14, measured 10:55
  Round 2
    11:00  added 500 g of blue
    11:20  sampled (81.10, -2.74, -7.31), ΔE 2.15, measured 11:42
    PREMATURE: stirred for 4 min of the required 15 min
    well stirred, it would have read about ΔE 0.3
  Round 3
    11:45  added 100 g of blue
    12:45  sampled (79.98, -3.57, -9.49), ΔE 0.50, measured 13:20
    AVOIDABLE: 1.23 h lost following up a premature sample
  Unloaded 13:30 after 3 h 30 min, within tolerance

Summary
batch  colorant  rounds  premature  overshot  undoing  avoidable  hours lost
A-101    1800 g       3          0         0        0          0        0.00
A-102    4050 g       3          0         0        0          0        0.00
A-103    5250 g       4          0         1        2          2        1.63
A-104    1800 g       3          1         0        0          1        1.23
2.87 h lost to avoidable rounds
  1.63 h mending an overshoot
  1.23 h following up a premature sample
