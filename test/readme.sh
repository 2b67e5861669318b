#!/bin/sh
# Users copy README.md's code, so this runs it, and then tries it without its set_variable.
set -eu

mkdir -p tmp
awk '/^```/ { is_code = /stet/; next } is_code' README.md | sed 's|local/binders|binders|' > tmp/readme.stet
trap 'rm tmp/readme.stet' EXIT

stet run tmp/readme.stet > tmp/readme.out
printf '%s\n' 'fn y1 => (y y1)' true '[y, y#1]' true | diff - tmp/readme.out
stet test tmp/readme.stet

sed '/fn set_variable/,/^  }/d' tmp/readme.stet > tmp/misuse.stet
trap 'rm tmp/readme.stet tmp/misuse.stet' EXIT
if stet check tmp/misuse.stet > tmp/misuse.out 2>&1; then
  echo "a tree without set_variable compiled"
  exit 1
fi

grep set_variable tmp/misuse.out
