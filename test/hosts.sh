#!/bin/sh
# Builds the library for C, and runs its callers and the example in README.md. It starts in the
# package's folder.
set -eu

stet build --lib c drying.stet -o dist/c

compile() {
  cc -O2 -Wall -Wextra -Werror -iquote dist/c "$1" dist/c/libdrying.a -pthread -lm -o "$2"
}

# Prints the block of README.md that's marked as this language.
from_readme() {
  sed -n "/^\`\`\`$1\$/,/^\`\`\`\$/p" README.md | sed '1d;$d'
}

from_readme c > dist/example.c
compile dist/example.c dist/example
dist/example > dist/example.log
from_readme text | diff - dist/example.log

compile hosts/c/kiln.c dist/kiln
dist/kiln > dist/kiln.log
diff hosts/c/kiln.expected dist/kiln.log

compile hosts/c/tests.c dist/tests
dist/tests
