title Work on string A
bar West
source Grid to West

string A from West
  breaker QA
  ground GA
  turbine A1

string B from West
  breaker QB
  turbine B1

link A to B
  switch LAB open

open QA: Check that the backup link is open too.
close GA
restore: The crew is clear.
