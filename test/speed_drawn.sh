#!/bin/sh
# Times drawn matrices of each kind against their twins, in the optimized build.
set -e

mkdir -p tmp
stet build checks/speed_drawn.stet -o tmp/speed_drawn
tmp/speed_drawn 600
