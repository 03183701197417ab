#!/bin/sh
# Tunes the 300-hour study, with AVX-512 and without it. The checksum is of all that it prints: both
# outcomes, with their rates and stretches. Apart from the rates, which came later, they're as they
# were when every candidate ran every recording and the plain detector made the reports.
set -e

expected="2261041699 1007682"

folder=$(mktemp -d)
trap 'rm -r "$folder"' EXIT

for flag in "" --no-avx512; do
  stet build bench/study.stet $flag -o "$folder/study"
  "$folder/study" > "$folder/outcomes"
  test "$(cksum < "$folder/outcomes")" = "$expected"
done
