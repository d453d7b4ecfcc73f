# A trainee opens string A's breaker and goes to ground it, forgetting that a backup
# link still feeds it from the other bar. The sequence stops at step 4.
title Tern Head: spot the backfeed

bar North
bar South

source Grid to North
  transformer T1
  breaker Q1

source Diesel to South
  breaker QG open

tie North to South
  switch ST1
  breaker QT
  switch ST2

string A from North
  breaker QA
  ground GA
  turbine A1
  turbine A2

string B from North
  breaker QB
  turbine B1
  turbine B2
  turbine B3

string C from South
  breaker QC
  turbine C1
  turbine C2

string D from South
  breaker QD
  turbine D1
  turbine D2

link A to C
  switch LA open
  ground GL
  switch LC

link B to D
  switch LBD open

open QB: String B is wanted for blade inspections.
close LA: Run strings A and C as a ring.
open QA: Is string A dead now?
close GA: Ground string A at its breaker.
open LA: This step should have come first.
