#!/bin/sh
# Runs the README's example in a new project, which mustn't have to prove this package again.
set -e

package=$PWD
folder=$(mktemp -d)
trap 'rm -r "$folder"' EXIT

cd "$folder"
stet new . tool empty
stet add "$package" local/steptune
sed -n '/^```stet$/,/^```$/{/^```/!p;}' "$package/README.md" > src/main.stet

stet build
tmp/main > printed
grep -q '^total  *250  *0  *0  *0.0%$' printed
grep -c '^  limit of 100 an hour on car: ' printed | grep -qx 2

stet prove --fresh > verdict
cat verdict
if grep -q '^Proved' verdict; then exit 1; fi
