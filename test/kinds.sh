#!/bin/sh
# Times drawn matrices of each kind against their twins, in the optimized build.
set -e

mkdir -p tmp
stet build checks/kinds.stet -o tmp/kinds
tmp/kinds 600
