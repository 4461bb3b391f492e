#!/bin/sh
# Runs checks/last_primes.stet as optimized vector code, with and without its copies for AVX-512.
set -e

mkdir -p tmp
stet build checks/last_primes.stet -o tmp/last_primes
tmp/last_primes
stet build checks/last_primes.stet --no-avx512 -o tmp/last_primes
tmp/last_primes
