#!/bin/sh
# Runs checks/primes.stet, which is too slow without optimization.
set -e

mkdir -p tmp
stet build checks/primes.stet -o tmp/primes
tmp/primes
