import ./mailbox

test "a manifest reads back, unless a byte is changed or missing" {
  layout = segment.Segment.at(0).encode().layout
  manifest = Manifest {
    fingerprint: Fingerprint { size: 90, hash: 7 },
    segments: [SavedSegment { checksum: 1, mail_bytes: 90, layout }],
  }

  saved = manifest.encode()
  expect decode(saved) == manifest
  for at in 0..saved.size {
    var changed = copy saved
    changed[at] ^= 1
    expect decode(changed) is none
    expect decode(saved[..at]) is none
  }
}

test "a manifest whose segments don't add up to its fingerprint is damaged" {
  layout = segment.Segment.at(0).encode().layout
  half = SavedSegment { checksum: 1, mail_bytes: 45, layout }
  size = each(0, 89, 90, 91)
  manifest = Manifest { fingerprint: Fingerprint { size, hash: 7 }, segments: [half, half] }
  expect (decode(manifest.encode()) is not none) == (size == 90)
}

test "an index of format 1 to 9 isn't trusted, since its offsets, words or dates may be wrong" {
  line = "mailindex {each(1..=9)}, Unicode {unicode.version}\n"
  body = bytes.encode(Manifest { fingerprint: Fingerprint { size: 0, hash: 0 }, segments: [] })
  saved = concat([line, xxh.xxh64(body).le_bytes(), body])
  expect decode(saved) is none
}

// An index that was saved by other rules passes its checksums, and then misses messages. So if this
// fails, raise the number in `format_line`, and record it here with the new checksum.
test "the same mail is saved as the same bytes, for as long as the format keeps its number" {
  var built = segment.Segment.at(0)
  for n in 0..600 {
    text = """
      Date: 5 Mar 2024 10:00 +0200
      From: =?utf-8?Q?Ren=C3=A9?= <r{n}@a.org>
      Subject: Straße 東京 ﾃﾞｰﾀ İ ﬁle it's_{n}
      Content-Type: text/html; charset=utf-8

      <p>a{n}<b>b</b></p>c&amp;d
      """
    built.add(mailbox.Message {
      offset: n,
      end: n + 1,
      bytes: text.into_bytes(),
      received_at: none,
    })
  }

  encoded = built.encode()
  expect encoded.layout.entries.size > 1 and encoded.layout.terms.size > 1
  expect (format_line.cut(',').0, xxh.xxh64(encoded.contents).hex(16))
    == ("mailindex 10", "4b05a4d57a3d454c")
}
