#!/bin/sh
# Runs checks/random.stet as optimized vector code, with and without its copies for AVX-512.
set -e

mkdir -p tmp
stet build checks/random.stet -o tmp/random
tmp/random
stet build checks/random.stet --no-avx512 -o tmp/random
tmp/random
