import ./helpers { jolts_at, marked }

test "a bundle takes its group's next recordings while they fit" {
  recordings = [4, 5, 6, 1, 30, 2, 3].map(size => marked(jolts_at([], size), []))
  (bundles, bundle_of) = of(recordings, [0, 1, 0, 0, 1, 1, 0], 10)
  expect bundle_of == [0, 1, 0, 2, 3, 4, 2]
  expect bundles.map(bundle => bundle.samples) == [10, 5, 4, 30, 2]
}
