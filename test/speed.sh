#!/bin/sh
# Times particular matrices against their twins, in the optimized build.
set -e

mkdir -p tmp
stet build checks/speed.stet -o tmp/speed
tmp/speed 700
