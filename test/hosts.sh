#!/bin/sh
# Builds the library for C, and runs its callers. It runs in the package's folder.
set -eu

stet build --lib c plugs.stet -o dist/c

compile() {
  cc -O2 -Wall -Wextra -Werror -iquote dist/c "hosts/c/$1.c" \
    dist/c/plugs_rt.c dist/c/plugs_try.c dist/c/libplugs.a -pthread -o "dist/$1"
}

compile planner
dist/planner > dist/planner.txt
diff hosts/c/planner.txt dist/planner.txt

compile tests
dist/tests
