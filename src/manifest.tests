test "a manifest reads back, unless a byte is changed or missing" {
  layout = segment.Segment.at(0).encode().layout
  manifest = Manifest {
    fingerprint: Fingerprint { size: 90, hash: 7 },
    segments: [SavedSegment { checksum: 1, mail_bytes: 90, layout }],
  }

  saved = manifest.encode()
  expect decode(saved) == manifest
  for at in 0..saved.size {
    var changed = copy saved
    changed[at] ^= 1
    expect decode(changed) is none
    expect decode(saved[..at]) is none
  }
}

test "a manifest whose segments don't add up to its fingerprint is damaged" {
  layout = segment.Segment.at(0).encode().layout
  half = SavedSegment { checksum: 1, mail_bytes: 45, layout }
  size = each(0, 89, 90, 91)
  manifest = Manifest { fingerprint: Fingerprint { size, hash: 7 }, segments: [half, half] }
  expect (decode(manifest.encode()) is not none) == (size == 90)
}
