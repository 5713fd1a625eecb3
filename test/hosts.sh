#!/bin/sh
# Builds the library for C, and runs the C programs against it. It runs in the package's folder.
set -eu

stet build --lib c elevators.stet -o dist/c

compile() {
  cc -O2 -Wall -Wextra -Werror -iquote dist/c "$1" dist/c/libelevators.a -pthread -lm \
    -o "dist/$(basename "$1" .c)"
}

compile hosts/c/tests.c
dist/tests

# README.md's example prints what the block of text after it shows.
sed -n '/^```c$/,/^```$/p' README.md | grep -v '^```' >dist/example.c
compile dist/example.c
dist/example >dist/example.out
sed -n '/^```c$/,$p' README.md | sed -n '/^```text$/,/^```$/p' | grep -v '^```' | diff - dist/example.out

compile hosts/c/office.c
dist/office | diff hosts/c/office.expected -
dist/office panels | diff hosts/c/office-panels.expected -
dist/office at 1350 | grep -q '^22:30 into the rush$'

expect_usage() {
  status=0
  dist/office "$@" >dist/office.out 2>dist/office.err || status=$?
  test "$status" -eq 2
  diff /dev/null dist/office.out
  echo 'usage: office [panels | watch | at SECONDS]' | diff - dist/office.err
}

expect_usage bogus
expect_usage at x

# The output goes by way of a file, since a pipe would hide the program's exit status.
compile hosts/c/skyscraper.c
dist/skyscraper >dist/skyscraper.out
diff hosts/c/skyscraper.expected dist/skyscraper.out
dist/skyscraper panels >dist/skyscraper.out
diff hosts/c/skyscraper-panels.expected dist/skyscraper.out
