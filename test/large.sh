#!/bin/sh
# Runs checks/large.stet as optimized vector code, with and without its copies for AVX-512.
set -e

mkdir -p tmp
stet build checks/large.stet -o tmp/large
tmp/large
stet build checks/large.stet --no-avx512 -o tmp/large
tmp/large
