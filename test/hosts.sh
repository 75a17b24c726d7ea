#!/bin/sh
# Builds the library for C, and runs its callers. It runs in the package's folder.
set -eu

stet build --lib c brickwall.stet -o dist/c
compile() {
  cc -O2 -Wall -Wextra -Werror -iquote dist/c "hosts/c/$1.c" dist/c/libbrickwall.a -pthread -o "dist/$1"
}

compile estimate
dist/estimate dist/garage.svg > dist/estimate.txt
diff hosts/c/estimate.expected dist/estimate.txt
grep -q '</svg>' dist/garage.svg

compile tests
dist/tests jobs &
jobs=$!
dist/tests steps &
steps=$!
dist/tests bonds &
bonds=$!
dist/tests walls
wait $jobs
wait $steps
wait $bonds
