#!/bin/sh
# Builds the library for C, and runs the C programs against it. It runs in the package's folder.
set -eu

stet build --lib c elevators.stet -o dist/c

compile() {
  cc -O2 -Wall -Wextra -Werror -iquote dist/c "hosts/c/$1.c" dist/c/libelevators.a -pthread -lm -o "dist/$1"
}

compile tests
dist/tests

compile office
dist/office | diff hosts/c/office.expected -
dist/office panels | diff hosts/c/office-panels.expected -
dist/office at 1350 | grep -q '^22:30 into the rush$'

compile skyscraper
dist/skyscraper
dist/skyscraper panels
