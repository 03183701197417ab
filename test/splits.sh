#!/bin/sh
# Fails if splitting 300 hours is slow, whole or in short clips, however alike the recordings are,
# or with a label for each second.
sh bench/run.sh splits
