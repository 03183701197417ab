#!/bin/sh
# Fails if tuning the small study with limits is wrong on real vector instructions, without AVX-512.
# slow/limits.sh also times the large study.
set -e

folder=$(mktemp -d)
trap 'rm -r "$folder"' EXIT

stet build bench/limits.stet --no-avx512 -o "$folder/limits"
"$folder/limits" --small
