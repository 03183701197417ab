// Laws about the package's own calls. This file is only here for its proofs.
import ./steptune { Settings, Span, Split, tune }

// Whatever is kept for the final check, the same settings are chosen.
pub fn final_check_has_no_say(a: Split, b: Split, candidates: [Settings], tolerance: Span) -> Bool {
  proved require identical(a.tuning, b.tuning)
  require candidates.size > 0

  claim succeeds and result

  tune(a, candidates, tolerance).settings == tune(b, candidates, tolerance).settings
}
