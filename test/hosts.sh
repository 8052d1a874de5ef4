#!/bin/sh
# Builds the library for C, and runs the C programs. It runs in the package's folder.
set -eu

stet build --lib c pool.stet -o dist/c

compile() {
  cc -O2 -Wall -Wextra -Werror -iquote dist/c "hosts/c/$1.c" dist/c/libpool.a -lm -o "dist/$1"
}

compile tests
dist/tests

compile season
dist/season | diff hosts/c/season.txt -

# With no pump nothing is paid, and the same hours give the same season however they're written.
dist/season 0-0 | awk 'NR == 3 { exit !($5 == 0 && $6 == 0 && $7 == 0) } END { if (NR != 3) exit 1 }'
test "$(dist/season 22-6 | cut -c13-)" = "$(dist/season 0-6,22-24 | cut -c13-)"

for timer in '' 3- 3-25 24-2 -1-4 3-4, 3-4x; do
  status=0
  dist/season "$timer" 2>/dev/null || status=$?
  test "$status" = 2
done
