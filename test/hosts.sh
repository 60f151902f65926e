#!/bin/sh
# Builds the library for C, and runs the callers in hosts/c. It runs in the package's folder.
set -eu

# Only a release checks the `must` lines about panics, so this can't be a plain build.
stet release ricesort.stet --lib c -o dist/c

compile() {
  program=$1
  shift
  cc -O2 -Wall -Wextra -Werror -iquote dist/c "$@" dist/c/libricesort.a -pthread -lm -o "dist/$program"
}

compile example hosts/c/example.c
dist/example > dist/example.txt
diff - dist/example.txt <<'END'
jets 2 to 2, from 10150 to 10350 us: broken
jets 3 to 3, from 10150 to 11100 us: discolored
1 good, 2 puffs, 0 misses
END

# Prints README.md's block of code in this language.
readme_block() { sed -n "/^\`\`\`$1\$/,/^\`\`\`\$/p" README.md | sed '1d;$d'; }

readme_block c > dist/sort.c
compile sort dist/sort.c
dist/sort > dist/sort.txt
readme_block text | diff - dist/sort.txt

compile mill hosts/c/mill.c hosts/c/rice.c
dist/mill 1 faults &
long_shifts=$!
for seed in 1 2 3; do dist/mill $seed; done

compile flecks hosts/c/flecks.c hosts/c/rice.c
dist/flecks > dist/flecks.txt
if grep -vxFf README.md dist/flecks.txt; then
  echo "FAILED: README.md's table of stain limits lacks those rows"
  exit 1
fi

compile bench hosts/c/bench.c hosts/c/rice.c
dist/bench

# These take as long as all the rest, so they run beside it.
wait $long_shifts
