#!/bin/sh
# Builds the library for C, and runs its callers. It starts in the package's folder.
set -eu

stet build --lib c drying.stet -o dist/c

compile() {
  cc -O2 -Wall -Wextra -Werror -iquote dist/c "hosts/c/$1.c" dist/c/libdrying.a -pthread -lm \
    -o "dist/$1"
}

compile kiln
dist/kiln > dist/kiln.log
diff hosts/c/kiln.expected dist/kiln.log

compile tests
dist/tests
