#!/bin/sh
# Builds one of this folder's programs and runs it. From the project's top:
#
#     sh bench/run.sh NAME [--no-avx512] [ARGUMENTS]
set -e

name=$1
shift
flag=
if [ "$1" = --no-avx512 ]; then
  flag=$1
  shift
fi

folder=$(mktemp -d)
trap 'rm -r "$folder"' EXIT

stet build "bench/$name.stet" $flag -o "$folder/$name" >&2
"$folder/$name" "$@"
