#!/bin/sh
# Runs checks/known.stet, which is too slow without optimization.
set -e

mkdir -p tmp
stet build checks/known.stet -o tmp/known
tmp/known
