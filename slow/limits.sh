#!/bin/sh
# Fails if tuning with limits is wrong or slow on real vector instructions, without AVX-512.
# It takes about a minute, so the gate leaves it out. Run it from the project's top.
set -e

folder=$(mktemp -d)
trap 'rm -r "$folder"' EXIT

stet build bench/limits.stet --no-avx512 -o "$folder/limits"
"$folder/limits"
