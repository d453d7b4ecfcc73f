#!/bin/sh
# A sheet's text takes time in proportion to its length, whatever it's made of and wherever it goes.
# Each run here takes under a second.
set -eu

python3 - <<'PYTHON'
pieces = {
    "letters": "a",
    "markup": "&",
    "wide": "\u98a8",
    "hebrew": "\u05d0",
    "zero-width": "\u200b",
    "accents": "\u0323\u0301",
    "flags": "\U0001f1e9",
    "joined-emoji": "\U0001f468\u200d",
}
for kind, piece in pieces.items():
    text = ("" if kind == "hebrew" else "a") + piece * 200000
    with open(kind + ".sheet", "w", encoding="utf-8") as sheet:
        print(f"title {text}\nbar B{text}\nsource G to B{text}\nbreaker Q{text}", file=sheet)
        print(f"string A from B{text}\nground G0\nopen Q{text}: {text}\nclose G0", file=sheet)
        print(f"permit P{text} at B{text}: {text}", file=sheet)
        print(f"cancel P{text}\nrestore: {text}", file=sheet)
PYTHON

for sheet in *.sheet; do
  echo "$sheet"
  timeout 30 "$PROGRAM" "$sheet" --out panels > /dev/null
done
