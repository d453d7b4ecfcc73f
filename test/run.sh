#!/bin/sh
# Runs the examples through the built program, $PROGRAM. It starts in an empty folder.
set -eu
examples=$(dirname "$0")/../examples

# README.md begins with this sheet and what it prints, and has to show both whole.
"$PROGRAM" "$examples/first.sheet" --out first > first.txt
test "$(ls first | wc -l)" -eq 5
python3 - "$examples" <<'PYTHON'
import pathlib, sys, textwrap

examples = pathlib.Path(sys.argv[1])
readme = (examples / "../README.md").read_text(encoding="utf-8")
for file in [examples / "first.sheet", pathlib.Path("first.txt")]:
    assert "\n\n" + textwrap.indent(file.read_text(), "    ") + "\n" in readme, file
PYTHON

"$PROGRAM" "$examples/cable-repair.sheet" --out panels > repair.txt
grep -qF 'Now grounded: cable SA1/SA2.' repair.txt
test "$(ls panels | wc -l)" -eq 8
test -z "$(grep -l 'Overview only' panels/*)"

# This sequence stops at step 4, and the longer one's later panels mustn't be left beside it.
code=0
"$PROGRAM" "$examples/backfeed-trap.sheet" --out panels > trap.txt 2> trap.err || code=$?
test "$code" = 1
grep -qF 'to ground through GA, by way of T1, Q1, ST1, QT, ST2, QC, LC, LA.' trap.txt
test "$(ls panels | tail -n 1)" = step-04.svg
test -z "$(grep -l 'Overview only' panels/*)"

# Each panel has to be well-formed XML, or a viewer shows nothing.
python3 -c 'import sys, xml.dom.minidom as dom; [dom.parse(name) for name in sys.argv[1:]]' panels/*

# Two permits overlap, and then the supply is restored. The key has one padlock of its own.
"$PROGRAM" "$examples/two-permits.sheet" --out permits > permits.txt
grep -qF 'Still locked: SA1, GA1, SA3.' permits.txt
test "$(tail -n 1 permits.txt)" = '  Now live: A1, cable SA1/SA2, A2, A3.'
grep -qF 'Permits in force: P1, P2.' permits/step-09.svg
test "$(grep -c padlock permits/step-09.svg)" -eq 5
test "$(grep -c padlock permits/step-12.svg)" -eq 1
python3 -c 'import sys, xml.dom.minidom as dom; [dom.parse(name) for name in sys.argv[1:]]' permits/*

# Two restores stand for eight of this sheet's steps, and each of those has a panel.
"$PROGRAM" "$examples/restore-supply.sheet" --out restored > restored.txt
test "$(grep -o 'Undoes step [0-9]*' restored.txt | cut -d ' ' -f 3 | paste -s -d ' ' -)" \
  = '6 5 4 3 2 1 17 16'
test "$(ls restored | wc -l)" -eq 20
grep -qF 'Step 9 of 19: Open switch LAB' restored/step-09.svg
grep -qF 'Undoes step 6. The crew is clear.' restored/step-09.svg

# A sheet without permits has no trace of them.
test -z "$(grep -lE 'padlock|hatching|in force' panels/* trap.txt)"

# A reader that leaves after the title loses the rest, which is far more than a pipe holds.
{ cat "$examples/cable-repair.sheet"; yes 'close QA' | head -n 50000; } > long.sheet
{ code=0; "$PROGRAM" long.sheet 2> lost.err || code=$?; echo "$code" > lost.code; } | head -n 1
test "$(cat lost.code)" = 3
grep -qF 'the output is incomplete' lost.err

# With --out, the run saves every panel all the same, whatever is wrong with standard output.
python3 - "$examples" <<'PYTHON'
import os, pathlib, subprocess, sys

def run(sheet, **streams):
    ran = subprocess.run([os.environ["PROGRAM"], sheet, "--out", "kept"], **streams)
    return ran, {file.name: file.read_bytes() for file in pathlib.Path("kept").iterdir()}

reader, broken_pipe = os.pipe()
os.close(reader)
for name, stops in [("cable-repair", 0), ("backfeed-trap", 1)]:
    sheet = f"{sys.argv[1]}/{name}.sheet"
    _, expected = run(sheet, capture_output=True)
    for streams in [
        {"stdout": broken_pipe},
        {"stdout": open(sheet)},  # It's open only for reading.
        {"preexec_fn": lambda: os.close(1)},
    ]:
        ran, panels = run(sheet, stderr=subprocess.PIPE, text=True, **streams)
        assert ran.returncode == 3 and panels == expected, (name, streams, sorted(panels))
        assert ran.stderr.count("the output is incomplete") == 1, ran.stderr
        assert ran.stderr.count("stopped at a step") == stops, ran.stderr

    ran, panels = run(sheet, stdout=broken_pipe, stderr=broken_pipe)
    assert ran.returncode == 3 and panels == expected, (name, sorted(panels))
PYTHON

# The help is output too.
"$PROGRAM" --help > help.txt
test "$(head -n 1 help.txt)" = 'usage: switching [options] SHEET'
code=0
"$PROGRAM" --help 1< help.txt 2> help.err || code=$?
test "$code" = 3
grep -qF 'the output is incomplete' help.err
