#!/bin/sh
# Runs checks/singular.stet as optimized vector code, with and without its copies for AVX-512.
set -e

mkdir -p tmp
stet build checks/singular.stet -o tmp/singular
tmp/singular
stet build checks/singular.stet --no-avx512 -o tmp/singular
tmp/singular
