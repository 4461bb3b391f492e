#!/bin/sh
# Runs checks/systems.stet as optimized vector code, with and without its copies for AVX-512.
set -e

mkdir -p tmp
stet build checks/systems.stet -o tmp/systems
tmp/systems
stet build checks/systems.stet --no-avx512 -o tmp/systems
tmp/systems
