#!/bin/sh
# Runs a farm of 2,000 turbines through 401 steps. Every other string is moved onto its backup link
# and then cut off and grounded, and the last step is refused.
set -eu

awk 'BEGIN {
  for (b = 0; b < 10; b++) {
    print "bar B" b "\nsource Grid" b " to B" b "\ntransformer T" b
    if (b > 0) print "tie B" b - 1 " to B" b "\nbreaker QT" b " open"
    for (s = 20 * b; s < 20 * (b + 1); s++) {
      print "string S" s " from B" b "\nbreaker Q" s "\nground G" s
      for (t = 0; t < 10; t++) print "switch D" s "-" t "\nturbine W" s "-" t
      if (s % 2) print "link S" s - 1 " to S" s "\nswitch L" s - 1 " open"
    }
  }
  for (s = 0; s < 200; s += 2) print "close L" s "\nopen Q" s "\nopen L" s "\nclose G" s
  print "close L198"
}' > large.sheet

code=0
"$PROGRAM" large.sheet --out panels > sheet.txt 2> err.txt || code=$?
test "$code" = 1
test "$(ls panels | wc -l)" -eq 402
test "$(ls panels | head -n 1)" = step-000.svg
test "$(grep -c 'Now isolated' sheet.txt)" -eq 100
test "$(grep -c 'Now grounded' sheet.txt)" -eq 100
grep -qF 'STOP. Step 401 of 401' panels/step-401.svg
test "$(grep -l 'Overview only' panels/* | wc -l)" -eq 402

# A standard output that can't be written costs no panel.
code=0
"$PROGRAM" large.sheet --out kept 1< /dev/null 2> lost.err || code=$?
test "$code" = 3
diff -r panels kept

# The same farm, with a permit on each of the 1,000 turbines that are grounded by the last step but
# one. The first on each string is cancelled, and then a lock stops the step that was a short.
{
  sed '$d' large.sheet
  awk 'BEGIN {
    for (s = 0; s < 200; s += 2) for (t = 0; t < 10; t++) print "permit P" s "-" t " at W" s "-" t
    for (s = 0; s < 200; s += 2) print "cancel P" s "-0"
    print "close L198"
  }'
} > permits.sheet

code=0
"$PROGRAM" permits.sheet --out panels > permits.txt 2> err.txt || code=$?
test "$code" = 1
test "$(ls panels | wc -l)" -eq 1502
test "$(grep -c 'Locked closed' permits.txt)" -eq 1000
test "$(grep -c 'Still locked' permits.txt)" -eq 100
grep -qF 'STOP: L198 is locked under P198-1, P198-2,' permits.txt

# The same again, with each permit at the switch before its turbine, which it locks closed.
sed 's/ at W/ at D/' permits.sheet > switches.sheet
code=0
"$PROGRAM" switches.sheet --out panels > switches.txt 2> err.txt || code=$?
test "$code" = 1
test "$(grep -c 'Locked closed: G[0-9]*, D' switches.txt)" -eq 1000
test "$(grep -c 'Unlocked: D' switches.txt)" -eq 100

# The same farm, with a restore in place of the step that was refused.
{ sed '$d' large.sheet; echo restore; } > restore.sheet
"$PROGRAM" restore.sheet --out panels > restore.txt
test "$(ls panels | wc -l)" -eq 801
test "$(grep -c 'Undoes step' restore.txt)" -eq 400
test "$(grep -c 'Now live' restore.txt)" -eq 100
grep -qF 'Step 800 of 800: Open switch L0' panels/step-800.svg

# A restore doesn't go over the exercises before its own, so very many of them are still quick.
awk 'BEGIN {
  print "bar B\nsource Grid to B\nbreaker Q"
  for (n = 0; n < 100000; n++) print "open Q\nrestore"
}' > many.sheet
timeout 30 "$PROGRAM" many.sheet > many.txt
test "$(tail -n 2 many.txt | head -n 1)" = '  Undoes step 199999.'
