#!/bin/sh
# Times fixed matrices against their twins, in the optimized build.
set -e

mkdir -p tmp
stet build checks/speed_fixed.stet -o tmp/speed_fixed
tmp/speed_fixed 700
