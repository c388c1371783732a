#!/bin/sh
# A script in Stet isn't optimized, and the times in arena/main.stet are those of a built program.
set -e
stet build test/arena/main.stet -o tmp/arena
tmp/arena
