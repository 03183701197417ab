// Laws about the package's own calls. This file is only here for its proofs.
import ./steptune { Settings, Split, tune }

// Whatever is kept for the final check, the same settings are chosen.
pub fn final_check_has_no_say(
  a: Split,
  b: Split,
  candidates: [Settings],
  tolerance: Duration,
) -> Bool {
  proved require identical(a.tuning, b.tuning), a.sample_rate == b.sample_rate
  require candidates.size > 0, tolerance >= 0s

  claim succeeds and result

  tune(a, candidates, tolerance).settings == tune(b, candidates, tolerance).settings
}
