#!/bin/sh
# Runs test/speed.sh's and test/kinds.sh's checks on matrices of full size, which takes some minutes.
# Start it from the project's top.
set -e

mkdir -p tmp
for check in speed kinds; do
  stet build "checks/$check.stet" -o "tmp/full_$check"
  "tmp/full_$check" 1500
done
