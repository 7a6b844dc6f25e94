#!/bin/sh
# Builds the library for C, and runs the programs in hosts/c. It runs in the package's folder.
set -eu

stet build --lib c sunhours.stet -o dist/c

compile() {
  cc -O2 -Wall -Wextra -Werror -iquote dist/c "hosts/c/$1.c" dist/c/libsunhours.a -pthread -lm \
    -o "dist/$1"
}

compile tests
dist/tests

compile demo
dist/demo > dist/demo.txt

sed -n '/^    sunhours_SiteInUse/,/^$/p' README.md > dist/c/readme_example.h
compile demo_tests
dist/demo_tests < dist/demo.txt

compile large
dist/large
