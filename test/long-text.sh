#!/bin/sh
# A sheet's text takes time in proportion to its length. Each run here takes well under a second.
set -eu

python3 -X utf8 -c 'print("bar W\nstring A from W\nbreaker Q\nopen Q: a" + "\u200b" * 200000)' > long.sheet
timeout 30 "$PROGRAM" long.sheet --out panels > /dev/null
