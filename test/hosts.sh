#!/bin/sh
# Builds the library for C, and runs the programs in hosts/c. It runs in the package's folder.
set -eu

stet build --lib c sunhours.stet -o dist/c

# Takes a program's name, and perhaps one more flag.
compile() {
  cc -O2 -Wall -Wextra -Werror -iquote dist/c "hosts/c/$1.c" dist/c/libsunhours.a -pthread -lm \
    -o "dist/$1" ${2-}
}

compile tests
dist/tests

compile demo
dist/demo > dist/demo.txt

for standard in c99 c11 c17; do
  compile demo "-std=$standard"
  dist/demo > "dist/demo-$standard.txt"
  diff dist/demo.txt "dist/demo-$standard.txt"
done

sed -n '/^    sunhours_SiteInUse/,/^$/p' README.md > dist/c/readme_example.h
compile demo_tests
dist/demo_tests < dist/demo.txt

compile large
dist/large
