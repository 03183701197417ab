#!/bin/sh
# Runs the README's examples in a new project, which has to print what the README shows, and mustn't
# have to prove this package again.
set -e

package=$PWD
folder=$(mktemp -d)
trap 'rm -r "$folder"' EXIT

cd "$folder"
stet new . tool empty
stet add "$package" local/steptune
sed -n '/^```stet$/,/^```$/{/^```/!p;}' "$package/README.md" > src/main.stet

stet build
tmp/main > printed
shown=$(sed -n '/^```text$/,/^```$/{/^```/!p;}' "$package/README.md")
test "$(cat printed)" = "$shown"
grep -q '^total  *250  *0  *0  *0.0%$' printed
grep -c '^  limit of 100 an hour on car: ' printed | grep -qx 2

stet prove --fresh > verdict
cat verdict
if grep -q '^Proved' verdict; then exit 1; fi

cat > src/main.tests <<'END'
// Twenty marked steps, with jolts of this height. Each day ends with its own faint tilt.
fn day(person: Str, name: Str, jolt: i16, tilt: i16) -> Recording {
  marks = List.filled_by(20, step => 100 + 50 * step)
  var samples = List.filled(3000, Sample { x: 0, y: 0, z: 1000 })
  for at in marks { samples[at..at + 6].fill(Sample { x: 0, y: 0, z: 1000 + jolt }) }
  samples[2999].x = tilt
  labels = [Activity { name: "walk", start: 0 }, Activity { name: "car", start: 1500 }]
  Recording.new(name, person, "slow", 50, samples, marks, labels)
}

test "the README shows how to keep a perfect lab from flattering a missed home" {
  recordings = [day("Ann", "lab", 500, 1), day("Bo", "lab", 500, 2), day("Bo", "home", 0, 3)]
  split = Split.by_recording_name(recordings, ["home"])
  outcome = steptune.tune(split, Grid.standard(50).candidates()[..1])
  (all, home) = (outcome.final_check.total, named_alone(outcome, split, ["home"]).total)
  expect all.errors() == 20 and all.true_steps == 40
  expect home.errors() == 20 and home.true_steps == 20
}
END
stet test src/main.tests
