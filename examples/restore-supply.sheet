# Two exercises on one sheet. Each ends with a restore, which writes the way back, so the second
# begins from the starting positions too.
title Gannet Bank: two repairs, and the way back

bar West
bar East

source Grid-1 to West
  breaker Q1
  transformer T1
  breaker Q11

source Grid-2 to East
  breaker Q2
  transformer T2
  breaker Q21

tie West to East
  breaker QT open

string A from West
  breaker QA
  ground GA
  turbine A1
  switch SA1
  ground GA1
  ground GA2
  switch SA2
  turbine A2
  switch SA3
  turbine A3

string B from West
  breaker QB
  ground GB
  turbine B1
  switch SB1
  turbine B2
  switch SB2
  turbine B3

string C from East
  breaker QC
  ground GC
  turbine C1
  switch SC1
  turbine C2

string D from East
  breaker QD
  ground GD
  turbine D1
  switch SD1
  turbine D2
  switch SD2
  turbine D3

link A to B
  switch LAB open

link C to D
  switch LCD open

# The cable from A1 to A2, with the turbines beyond it fed from string B.
open QA: Take string A off load before working its switches.
open SA1: First point of isolation.
open SA2: Second point of isolation.
close GA1: Prove the cable dead, and then ground it.
close QA: Bring A1 back.
close LAB: Feed A2 and A3 from string B.
permit P1 at GA1: The cable crew makes the joint.
cancel P1: A restore can't move a locked switch, so the permit is cancelled first.
restore: The crew is clear.

# The whole of string C. The check of the link moves nothing, so it isn't reversed.
open LCD: Check that the backup link is open.
open QC
close GC: Prove the string dead, and then ground it.
restore
