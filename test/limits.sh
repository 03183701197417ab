#!/bin/sh
# Fails if tuning with limits is wrong or slow on real vector instructions. Without AVX-512, this
# checks only the small study's answers, and slow/limits.sh times the large one.
set -e

sh bench/run.sh limits
sh bench/run.sh limits --no-avx512 --small
