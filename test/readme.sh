#!/bin/sh
# Users copy README.md's code, so this runs it, and then tries it with parts left out.
set -eu

mkdir -p tmp
trap 'rm -f tmp/readme.stet tmp/misuse.stet' EXIT
awk '/^```/ { is_code = /stet/; next } is_code' README.md | sed 's|local/binders|binders|' > tmp/readme.stet

stet run tmp/readme.stet > tmp/readme.out
printf '%s\n' 'fn y1 => (y y1)' true '[y, y#1]' true | diff - tmp/readme.out
stet test tmp/readme.stet

# Edits the code, and expects its tests to be refused with these words.
expect_refusal() {
  sed "$1" tmp/readme.stet > tmp/misuse.stet
  if stet test tmp/misuse.stet > tmp/misuse.out 2>&1; then
    echo "nothing noticed the edit $1"
    exit 1
  fi

  grep -F "$2" tmp/misuse.out || { cat tmp/misuse.out; exit 1; }
}

expect_refusal '/fn set_variable/,/^  }/d' 'has nothing for `set_variable`'
expect_refusal 's/visitor.child(edit argument)/_ = argument/' 'expect term.free_names()'
expect_refusal 's/visitor.under(edit pattern, edit body)/{ _ = pattern; visitor.child(edit body) }/' \
  'expect term.is_locally_closed()'
