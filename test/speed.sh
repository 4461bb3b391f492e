#!/bin/sh
# Times matrices against their twins, in the optimized build.
set -e

mkdir -p tmp
stet build checks/speed.stet -o tmp/speed
tmp/speed 700
stet build checks/kinds.stet -o tmp/kinds
tmp/kinds 600
