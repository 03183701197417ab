#!/bin/sh
# Tunes the 300-hour study, with AVX-512 and without it. The checksum is of both outcomes, stretches
# and all, as they were when every candidate ran every recording and the plain detector made the
# reports. The tables had no column of rates then, so that's cut off.
set -e

expected="492098058 1007178"

folder=$(mktemp -d)
trap 'rm -r "$folder"' EXIT

for flag in "" --no-avx512; do
  stet build bench/study.stet $flag -o "$folder/study"
  "$folder/study" > "$folder/outcomes"
  sed -E 's/  invented an hour$//; /^activity: /s/ +[0-9]+\.[0-9]$//' "$folder/outcomes" > "$folder/cut"
  test "$(cksum < "$folder/cut")" = "$expected"
done
