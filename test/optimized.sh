#!/bin/sh
# Runs each program in test/optimized/ as an ordinary build, which their sizes and time limits are
# for. A .stet file directly in test/ gets a development build, which is up to ten times as slow.
set -eu
mkdir -p tmp
folder=$(mktemp -d tmp/optimized.XXXXXX)
trap 'rm -rf "$folder"' EXIT

for source in test/optimized/*.stet; do
  stet build "$source" -o "$folder/program"
  "$folder/program"
done
