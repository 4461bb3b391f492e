#!/bin/sh
# Runs the two checks of speed on matrices of full size, which takes some minutes.
# Start it from the project's top.
set -e

mkdir -p tmp
for check in speed_fixed speed_drawn; do
  stet build "checks/$check.stet" -o "tmp/full_$check"
  "tmp/full_$check" 1500
done
