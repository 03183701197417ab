#!/bin/sh
# Fails if tuning with limits is wrong or slow on real vector instructions.
# Without AVX-512, limits_without_avx512.sh checks the answers, and slow/limits.sh the time too.
set -e

folder=$(mktemp -d)
trap 'rm -r "$folder"' EXIT

stet build bench/limits.stet -o "$folder/limits"
"$folder/limits"
