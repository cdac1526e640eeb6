#!/bin/sh
# Builds the library for C, and runs its callers. It runs in the package's folder.
set -eu

stet build --lib c plugs.stet -o dist/c

compile() {
  cc -O2 -Wall -Wextra -Werror -iquote dist/c "$1" \
    dist/c/plugs_rt.c dist/c/plugs_try.c dist/c/libplugs.a -pthread -o "dist/$(basename "$1" .c)"
}

# Prints README.md's block that's marked with this word.
from_readme() {
  awk -v start='```'"$1" '/^```/ { is_inside = $0 == start; next } is_inside' README.md
}

from_readme c > dist/example.c
compile dist/example.c
dist/example > dist/example.txt
from_readme output | diff - dist/example.txt

compile hosts/c/planner.c
dist/planner > dist/planner.txt
diff hosts/c/planner.txt dist/planner.txt

compile hosts/c/tests.c
dist/tests
