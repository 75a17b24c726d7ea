#!/bin/sh
# Builds the library for C, and runs its callers. It runs in the package's folder.
set -eu

stet build --lib c brickwall.stet -o dist/c
compile() {
  cc -O2 -Wall -Wextra -Werror -iquote dist/c "$1" dist/c/libbrickwall.a -pthread -o "dist/$(basename "$1" .c)"
}

# README.md's example prints what it's shown to print.
readme_block() { sed -n "/^\`\`\`$1\$/,/^\`\`\`\$/p" README.md | sed '1d;$d'; }
readme_block c > dist/wall.c
compile dist/wall.c
dist/wall > dist/wall.txt
readme_block text | diff - dist/wall.txt

compile hosts/c/estimate.c
dist/estimate dist/garage.svg > dist/estimate.txt
diff hosts/c/estimate.expected dist/estimate.txt
grep -q '</svg>' dist/garage.svg

compile hosts/c/tests.c
dist/tests jobs &
jobs=$!
dist/tests steps &
steps=$!
dist/tests bonds &
bonds=$!
dist/tests walls
wait $jobs
wait $steps
wait $bonds
