#!/bin/sh
# Fails if `tune` is far slower than running every candidate in full, on a study of any shape.
sh bench/run.sh shapes
