#!/bin/sh
# Fails if tuning with limits is wrong or slow on real vector instructions, without AVX-512.
# It takes about a minute, so the gate leaves it out. Run it from the project's top.
sh bench/run.sh limits --no-avx512
