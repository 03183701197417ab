#!/bin/sh
# The other tests run vector code one lane at a time. This fails if any lane differs from the plain
# detector on real instructions, with AVX-512 and without it.
set -e

sh bench/run.sh vectors 5
sh bench/run.sh vectors --no-avx512 1
