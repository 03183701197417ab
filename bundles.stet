// Puts short recordings together, so that a race can run and score each bundle of them as one.
//
// Seating a candidate in a lane and noting its errors costs as much as running it on some thousands
// of samples. If that were done for every clip of a few seconds, it would take nearly all the time.
import ./recording { Recording }

// Some recordings of one group. Both are given by their indexes.
pub data Bundle { group: Size, recordings: List<Size>, samples: Size }

// Whether each recording is in the bundle that `bundle_of` says, and no other, and under its group.
pub spec fn are_bundled(bundles: [Bundle], bundle_of: [Size], group_of: [Size]) -> Bool {
  bundle_of.size == group_of.size
    and (every at, index in bundle_of {
      index < bundles.size and bundles[index].group == group_of[at]
    })
    and every index, bundle in bundles { bundle.recordings == members(bundle_of, index) }
}

// The recordings that are in the bundle at this index.
pub spec fn members(bundle_of: [Int], index: Int) -> [Int] {
  decreases bundle_of.size
  claim if not bundle_of.has(index) { result.is_empty() }

  last = bundle_of.last() else return []
  earlier = members(bundle_of[..bundle_of.size - 1], index)
  if last == index { earlier + [bundle_of.size - 1] } else { earlier }
}

// Returns the bundles, and the index of each recording's. A bundle holds as many of a group's next
// recordings as fit in `most_samples`, and at least one.
pub fn of(
  recordings: [Recording],
  group_of: [Size],
  most_samples: Size,
) -> (List<Bundle>, List<Size>) {
  claim are_bundled(result.0, result.1, group_of)

  var bundles = List<Bundle>(), bundle_of = List<Size>(), latest = Map<Size, Size>()
  for at, group in group_of {
    // The recordings so far are rightly bundled, and each group's latest bundle is its own.
    invariant are_bundled(bundles, bundle_of, group_of[..at])
    invariant every other, index in latest {
      index < bundles.size and bundles[index].group == other
    }

    samples = recordings[at].samples.size
    if latest.get(group) is some(index) and bundles[index].samples + samples <= most_samples {
      bundles[index].recordings.push(at)
      bundles[index].samples += samples
      bundle_of.push(index)
    } else {
      latest[group] = bundles.size
      bundle_of.push(bundles.size)
      bundles.push(Bundle { group, recordings: [at], samples })
    }
  }

  (bundles, bundle_of)
}
