# The cable between turbines A1 and A2 is taken out for repair, while the turbines
# beyond it keep running through the backup link to string B.
title Gannet Bank: repair of the cable from A1 to A2

bar West
bar East

source Grid-1 to West
  breaker Q1
  transformer T1
  breaker Q11

source Grid-2 to East
  breaker Q2
  transformer T2
  breaker Q21

tie West to East
  breaker QT open

string A from West
  breaker QA
  ground GA
  turbine A1
  switch SA1
  ground GA1
  ground GA2
  switch SA2
  turbine A2
  switch SA3
  turbine A3

string B from West
  breaker QB
  ground GB
  turbine B1
  switch SB1
  turbine B2
  switch SB2
  turbine B3

string C from East
  breaker QC
  ground GC
  turbine C1
  switch SC1
  turbine C2

string D from East
  breaker QD
  ground GD
  turbine D1
  switch SD1
  turbine D2
  switch SD2
  turbine D3

link A to B
  switch LAB open

link C to D
  switch LCD open

open QA: Take string A off load before working its switches.
open SA1: First point of isolation. Lock it and tag it.
open SA2: Second point of isolation. The cable is cut off, but it isn't yet safe to touch.
close GA1: Prove the cable dead, and then ground it.
close GA2: Ground the far end too.
close QA: Bring A1 back.
close LAB: Feed A2 and A3 from string B. The permit to work can now be issued.
