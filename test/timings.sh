#!/bin/sh
# Runs the programs in bench/, each of which panics if the package is too slow.
set -e

# These keep to their limits even in a development build.
stet run bench/crowd.stet
stet run bench/cramped.stet

# These have the limits of an optimized one.
for name in arena hopeless; do
  stet build "bench/$name.stet" -o "tmp/$name"
  "tmp/$name"
done
