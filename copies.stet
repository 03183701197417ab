// Finds a file that was loaded under two people's names.
import ./detector { Sample }
import ./recording { Recording }

// Any two watches that lie still may read the same, so only samples that move can be a copy.
spec fn are_copies(a: Recording, b: Recording) -> Bool {
  a.person != b.person
    and a.samples == b.samples
    and any sample in a.samples { sample != a.samples[0] }
}

pub spec fn has_no_copies(recordings: [Recording]) -> Bool {
  every a in recordings {
    every b in recordings { not are_copies(a, b) }
  }
}

// Returns the indexes of two recordings that are copies, if there are any.
pub fn find(recordings: [Recording]) -> (Size, Size)? {
  claim match result {
    some((a, b)) => a < b < recordings.size and are_copies(recordings[a], recordings[b])
    none => has_no_copies(recordings)
  }

  suspects = shared_excerpts(recordings)
  var firsts = Map<[Sample], Size>()
  for at, recording in recordings {
    invariant every samples, first in firsts { first < at and recordings[first].samples == samples }
    invariant every earlier in recordings[..at] {
      if is_suspect(earlier, suspects) {
        firsts.get(earlier.samples) is some(first) and recordings[first].person == earlier.person
      }
    }

    if not is_suspect(recording, suspects) { continue }
    first = firsts.get_or_insert(recording.samples[..], at)
    if recordings[first].person != recording.person { return (first, at) }
  }

  none
}

fn is_suspect(recording: Recording, suspects: Set<[Sample]>) -> Bool {
  samples = recording.samples
  suspects.has(excerpt(samples)) and samples.any(sample => sample != samples[0])
}

// Reading every sample would take longer than tuning does, and a few tell most recordings apart.
fn excerpt(samples: [Sample]) -> [Sample] { samples[samples.size / 2..].first_items(8) }

// Returns the excerpts that more than one person has.
fn shared_excerpts(recordings: [Recording]) -> Set<[Sample]> {
  claim every a in recordings {
    every b in recordings {
      if a.person != b.person and a.samples == b.samples { result.has(excerpt(a.samples)) }
    }
  }

  var owners = Map<[Sample], Str>(), shared = Set<[Sample]>()
  for at, recording in recordings {
    invariant every earlier in recordings[..at] {
      owners.get(excerpt(earlier.samples)) is some(owner)
        and (owner == earlier.person or shared.has(excerpt(earlier.samples)))
    }

    key = excerpt(recording.samples)
    if owners.get_or_insert(key, recording.person) != recording.person { _ = shared.add(key) }
  }

  shared
}
