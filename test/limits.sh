#!/bin/sh
# Fails if tuning with limits is wrong or slow on real vector instructions.
# slow/limits.sh does the same without AVX-512.
set -e

folder=$(mktemp -d)
trap 'rm -r "$folder"' EXIT

stet build bench/limits.stet -o "$folder/limits"
"$folder/limits"
