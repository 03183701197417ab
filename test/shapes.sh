#!/bin/sh
# Fails if `tune` is far slower than running every candidate in full, on a study of any shape.
set -e

folder=$(mktemp -d)
trap 'rm -r "$folder"' EXIT

stet build bench/shapes.stet -o "$folder/shapes"
"$folder/shapes"
