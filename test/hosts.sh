#!/bin/sh
# Builds the library for C, and runs the programs in hosts/c. It runs in the package's folder.
set -eu

stet build --lib c sunhours.stet -o dist/c

# Takes a program's source, and perhaps one more flag.
compile() {
  cc -O2 -Wall -Wextra -Werror -iquote dist/c "$1" dist/c/libsunhours.a -pthread -lm \
    -o "dist/$(basename "$1" .c)" ${2-}
}

compile hosts/c/tests.c
dist/tests

compile hosts/c/demo.c
dist/demo > dist/demo.txt

for standard in c99 c11 c17; do
  compile hosts/c/demo.c "-std=$standard"
  dist/demo > "dist/demo-$standard.txt"
  diff dist/demo.txt "dist/demo-$standard.txt"
done

# Prints README.md's fenced block in that language.
readme_block() {
  sed -n '/^```'"$1"'$/,/^```$/p' README.md | sed '1d;$d'
}

readme_block c > dist/example.c
compile dist/example.c
dist/example > dist/example.txt
readme_block text | diff - dist/example.txt

sed -n '/^    sunhours_SiteInUse/,/^$/p' README.md > dist/c/readme_keeping.h
compile hosts/c/demo_tests.c
dist/demo_tests < dist/demo.txt

compile hosts/c/large.c
dist/large
