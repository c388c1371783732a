#!/bin/sh
# A script in Stet isn't optimized, and the times in bench/hopeless.stet are those of a built program.
set -e
stet build bench/hopeless.stet -o tmp/hopeless
tmp/hopeless
