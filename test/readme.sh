#!/bin/sh
# Users copy README.md's commands and code, so this runs them from an empty folder, and then tries
# the code with parts left out.
set -eu

package=$PWD
scratch=$(mktemp -d)
trap 'rm -rf "$scratch"' EXIT
mkdir "$scratch/example"
cd "$scratch/example"

# Prints README.md's blocks in this language, up to this many.
blocks() {
  awk -v fence='```'"$1" -v limit="$2" \
    '/^```/ { is_wanted = $0 == fence && ++count <= limit; next } is_wanted' "$package/README.md"
}

eval "$(blocks sh 1 | sed 's/DIR/"$package"/')"
blocks stet 1 > src/main.stet
stet run > ../printed
blocks text 1 | diff - ../printed

blocks stet 99 | sed '1s/Name, Pattern,/Hole, Name, Pattern, Rule, Supply,/' > ../examples
cp ../examples src/main.stet
stet test

# Edits the code, and expects its tests to be refused with these words.
expect_refusal() {
  sed "$1" ../examples > src/main.stet
  if stet test > ../refusal 2>&1; then
    echo "nothing noticed the edit $1"
    exit 1
  fi

  grep -F "$2" ../refusal || { cat ../refusal; exit 1; }
}

expect_refusal '/fn set_variable/,/^  }/d' 'has nothing for `set_variable`'
expect_refusal 's/visitor.child(edit argument)/_ = argument/' 'expect term.free_names()'
expect_refusal 's/visitor.under(edit pattern, edit body)/{ _ = pattern; visitor.child(edit body) }/' \
  'expect term.is_locally_closed()'
