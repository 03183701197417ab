#!/bin/sh
# The other tests run vector code one lane at a time. This builds the benchmark, which fails if any
# lane differs from the plain detector on real instructions, with AVX-512 and without it.
set -e

folder=$(mktemp -d)
trap 'rm -r "$folder"' EXIT

stet build bench/main.stet -o "$folder/widest"
"$folder/widest" 5

stet build bench/main.stet --no-avx512 -o "$folder/narrower"
"$folder/narrower" 1
