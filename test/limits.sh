#!/bin/sh
# Fails if tuning with limits is wrong or slow on real vector instructions, with AVX-512 or without.
set -e

folder=$(mktemp -d)
trap 'rm -r "$folder"' EXIT

for flag in "" --no-avx512; do
  stet build bench/limits.stet $flag -o "$folder/limits"
  "$folder/limits"
done
