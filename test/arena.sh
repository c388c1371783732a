#!/bin/sh
# A script in Stet isn't optimized, and the times in bench/arena.stet are those of a built program.
set -e
stet build bench/arena.stet -o tmp/arena
tmp/arena
