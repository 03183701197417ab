#!/bin/sh
# Fails if splitting 300 hours is slow, whole or in short clips, however alike the recordings are,
# or with a label for each second.
set -e

folder=$(mktemp -d)
trap 'rm -r "$folder"' EXIT

stet build bench/splits.stet -o "$folder/splits"
"$folder/splits"
