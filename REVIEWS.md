# Reviews

## 2027-01-09, at 63a5845
Two bugs, both about names. I found none in the counting, the choice or the reports.

### Bugs, worst first
In both, a *day* has 3,000 samples at 50 a second, with one activity, "walk", from sample 0 and a
second from sample 1500. Every sample is (0, 0, 1000), except that a *jolt* is six samples of
z = 1500, and that each day has its own x in its last sample. It has 20 jolts from sample 100, 50
apart, each marked at its first sample. Everyone is in the group "slow".

**1. A person whose name is typed with and without a space is on both sides of a split.**
- Input: a day named "lab" by "P01", and a day named "home" by "P 01".
- Right answer: a refusal, `:names_alike`. NOTES.md says that a split is refused if two people's
  names "differ only in spacing", and README.md said the same. It's also how the spec's rule that
  nobody is on both sides gets broken. "Mary Ann" and "Mary  Ann", with two spaces, are refused.
- Seen: `holding_out(…, ["P 01"])`, `at_random(…, 1)` and `by_recording_name(…, ["home"])` all
  accept it, tuning on one day and checking on the other. With "P02" added, `holding_out(…, ["P01"])`
  tunes on "p 01" and "p02".
- Also accepted: "Mary Ann" and "MaryAnn", "J. R. Smith" and "J.R. Smith", and "山田 太郎" and
  "山田太郎". The groups "slow walkers" and "SlowWalkers" are judged as two.
- The same rule's "invisible characters" misses control characters. "P01" and "P01\u{0}", as read
  from a padded header, land on both sides. A person, group or activity named just "\u{0}" is
  accepted, though NOTES.md says that a name with nothing visible in it is blank.

**2. A limit is called met when it's far exceeded, if some labels have an invisible difference.**
- Input: Ann's and Cy's days have "car ride" as their second activity. Bo's and Di's have
  "car\u{a0}ride", with a no-break space, and 8 unmarked jolts from sample 1600, 50 apart. Hold out Cy
  and Di, and tune on the standard grid's first candidate, with "car ride" limited to 100.
- Right answer: a refusal of the two labels, or `LimitsUnmet` at 480.0 an hour, which is what the
  same days give with a plain space. Nobody can see that the labels differ, and the same difference
  between two people or two groups is refused. NOTES.md promises no more for activities than lower
  case and trimming, but a maker would promise a rate that the settings don't keep.
- Seen: `tune` succeeds, and prints "limit of 100 an hour on car ride: met, at 0.0" for both sides.
  The 8 steps go into the group's judged error, and the report's table has two rows that read "car
  ride", at 0.0 and 960.0.
- The same happens with "\u{feff}car ride" (a byte order mark), "car ride\u{200b}" and two spaces.

### For the owner to decide
These look deliberate, and all but the last are in README.md or NOTES.md. Each could hurt a user.
- **Keeping "home" can flatter the home error.** Bo's "lab" goes to the final check with his "home".
  With every home step missed and a perfect lab, it showed 50%, where home alone is 100%. No tally
  is by recording name. If everyone has a "home", the refusal only says that nobody "has marked steps
  for tuning". This is NOTES.md's open question.
- **A "Home" is tuned on when "home" is kept,** with no warning, if its group has another "home".
  The ticket asks for exact names. Should a near miss be refused?
- **A copy that's one sample shorter is accepted** under another person's name, on the other side.
  The other way round, two people's still clips that both start with one empty reading are refused
  as copies.
- **Nothing notices a grid made for another rate.** The grid for 50 samples a second, on 200 Hz walks,
  returns settings with a 100% error, where the right grid has none.
- **Repeating an activity's label cuts a stretch.** A missed walk of 200 steps is one stretch if it's
  labeled once, and 200 if it's labeled "walk" each second. NOTES.md ends a stretch at "a new
  activity". Is the same one again new?

### What I tried
All of it was from a separate project that imports the package, built with optimization.
- 2,000 random studies against my own matching and choice, with AVX-512 and without. They had up to
  2,500 candidates, many tied or sharing filters, extreme settings, clipped samples, pauses of around
  32,767 samples, recordings of 2 to 70,000 samples, tolerances from 0 to the largest, and up to 20
  limits. Every score, winner, lowest rate and final-check stretch agreed, and nothing panicked.
- The standard grid at every rate from 10 to 200, on smooth walks. From 38 to 240 steps a minute, some
  candidate always has at most 3% error. At 250, the edge of its range, none does at 46 of the rates.
- Times on 300 hours with every candidate tied, 262,144 candidates, 60 limits or a label every 5
  samples, and on week-long recordings and 6,000 groups. The longest was 64 s, for the 262,144 under
  a limit, where `score` took 44 s. The 6,000 groups took 4 s, or 6 s under a limit, to `score`'s 0.9.
- Names with every Unicode character keep their key when it's taken twice, as `at_random` does. A
  caller can't build or alter a Split, or build a Recording, around its checks.

## 2027-01-09, at 8dbe5d0
One small new bug, again about names. The code hasn't changed, so the two above are still open. I
found none in the counting or the choice. *Day* and *jolt* are as above.

### Bug
**3. A name with ß or a final ς is respelled, so its rows can't be found under its own name.**
- Input: Ann's and Bo's days have "straße" as their second activity, with 8 unmarked jolts from sample
  1600, 50 apart. Hold out Bo, and tune on the standard grid's first candidate.
- Right answer: `final_check.rates.get("straße")` is 960.0 an hour. NOTES.md says that names are
  "compared and reported in lower case", and this one is in lower case already.
- Seen: neither `rates` nor `by_activity` has that key, and no stretch has that activity. They're all
  under "strasse". README.md says that an activity with no row wasn't checked, so a caller that looks
  it up concludes that. The same goes for `by_group`, and "δρόμος" prints misspelled, as "δρόμοσ".
  The counts are right, and a limit on "straße" works.
- Two people, "Weiß" and "Weiss", become one. With Cy as a third, holding out "Weiß" keeps both with
  no warning. If their recordings share a name, it's refused, as "weiss has two recordings named …".

### For the owner to decide
Each follows from a rule that looks deliberate, and could hurt a user.
- **Short clips can meet a limit that the same ride breaks.** Two people each walk 60 marked jolts
  from sample 10, 25 apart, and then ride over 30 unmarked ones from 1510, 50 apart. In 5-second clips,
  the standard grid gives no errors, and a limit of 0 is "met, at 0.0" on both sides. Those settings
  invent 3,600 an hour on the uncut days, where `tune` says that no candidate meets it. On the demo's
  study in 10-second clips, a limit of 100 is met at 71.1 in the final check, whose uncut rate is 111.1.
  README.md offers limits on clips, and only warns that clips add errors to a walk.
- **One sample is enough to call a limit met.** A final check whose only "car" is its last sample
  prints "limit of 10 an hour on car: met, at 0.0". Neither the summary nor the table shows how much
  time a rate is over.
- **One long recording can outvote the rest of its group.** Ann has 2,000 steps, and 300 bumps of 60
  milli-g. Nine others in her group each have 20 steps of 60 milli-g. The winner misses every step of
  all nine, and the group's error is 8.3%. No tally is by person.
- **The standard grid loses a strong limp, or a very faint shuffle at 200 Hz.** With gaps that
  alternate between 38 and 62 samples at 50 Hz, its best candidate has 96 errors in 100 steps, where a
  `gap_tolerance` of 255 has none. A sine of 12 milli-g at one step a second is counted exactly at
  200 Hz if the sensor rests at 1000, but the best has 100 errors in 100 if it rests at 980. At 100 Hz
  it has 2, and at 15 milli-g the tuned settings have 1.
- **Adding a person can redraw a random split.** With the same seed, going from 40 people to 41 moved
  an average of 2 who had been tuned on into the final check of 12. README.md only warns of changing
  the grid or the seed.

### What I tried
All of it was from separate projects that import the package.
- 442 studies of 60 hours, shaped to mislead the early stopping: errors only in the last recordings,
  whole days among tiny clips, almost no marks, and 1 to 20,000 candidates, some all alike or sorted
  worst first. `tune` always chose what `score` on each group would, and nothing panicked or stalled.
  It was at most a second slower. On those where `score` took over 0.2 s, it took up to 3.3 times as
  long, where README.md says about twice.
- The plain detector on faint shuffles at 10 to 200 Hz, with sensors that are up to 4% off, and on
  uneven gaits. 2,000 seeds drew people evenly, and the same ones from the reversed list.
- 32 calls of `tune` inside a parallel loop, and a few studies on one core. README.md's example gives
  the same output from a development build, and wrapped as a Python library on 8 threads, and passes
  `stet release`. I didn't run it on ARM or in JavaScript.
