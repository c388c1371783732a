#!/bin/sh
# Runs each example in README.md, and compares what it prints with the text that follows it there.
set -e
folder=tmp/readme
rm -rf "$folder"
mkdir -p "$folder"

awk -v folder="$folder" '
  /^```stet$/ { count += 1; file = folder "/example" count ".stet"; next }
  /^```text$/ { file = folder "/example" count ".txt"; next }
  /^```$/ { file = ""; next }

  # Inside the package, it has no scope before its name.
  file != "" { sub("^import plans/seats", "import seats"); print > file }
' README.md

for example in "$folder"/*.stet; do
  stet run "$example" | diff "${example%.stet}.txt" -
done
