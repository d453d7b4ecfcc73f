# Two crews work on string A at once, under permits that overlap. The cable crew finishes first, but
# the locks that the two share stay on until the tower crew is clear too.
title Gannet Bank: two permits on string A

bar West
bar East

source Grid-1 to West
  breaker Q1
  transformer T1
  breaker Q11

source Grid-2 to East
  breaker Q2
  transformer T2
  breaker Q21

tie West to East
  breaker QT open

string A from West
  breaker QA
  ground GA
  turbine A1
  switch SA1
  ground GA1
  ground GA2
  switch SA2
  turbine A2
  switch SA3
  turbine A3

string B from West
  breaker QB
  ground GB
  turbine B1
  switch SB1
  turbine B2
  switch SB2
  turbine B3

string C from East
  breaker QC
  ground GC
  turbine C1
  switch SC1
  turbine C2

string D from East
  breaker QD
  ground GD
  turbine D1
  switch SD1
  turbine D2
  switch SD2
  turbine D3

link A to B
  switch LAB open

link C to D
  switch LCD open

open QA: Take string A off load before working its switches.
open SA1: First point of isolation.
open SA3: Second point of isolation, beyond A2.
close GA1: Prove the cable dead, and then ground it.
close QA: Bring A1 back.
close LAB: Feed A3 from string B.
permit P1 at A2: The tower crew changes A2's cable. Its ground comes through SA2.
close GA2: Ground the far end of the damaged cable too.
permit P2 at GA2: The cable crew makes the joint.
cancel P2: The cable crew is clear.
open GA2: No permit holds this ground now.
cancel P1: The tower crew is clear.
open GA1: Take the last ground off.
open QA: Take string A off load again.
open LAB: Put the backup link back to normal.
close SA1
close SA3
close QA: Restore the supply to string A.
