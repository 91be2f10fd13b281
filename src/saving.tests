import system { FakeDisk }

with Fs, Disk, FileInfo, FileControl = FakeDisk.new()

// Copies `message` from between two others, and returns what's written.
fn copy_of(message: Str, piece_bytes: Size) -> List<u8> {
  Fs.files["box"] = concat(["From a\n\n", message, "From b\n\n"])
  _ = draft.save("found", may_replace: false, (edit out) => {
    copy_message(io.open("box"), 8, 8 + message.size, edit out, piece_bytes)
  })

  io.read("found")
}

test "a message gains just the line feeds that end it with an empty line" {
  (ending, added) = each(
    ("fox", "\n\n"),
    ("fox\r", "\n\n"),
    ("fox\n", "\n"),
    ("fox\r\n", "\n"),
    ("fox\n\r", "\n"),
    ("fox\n \n", "\n"),
    ("fox\n\r\r\n", "\n"),
    ("fox\n\n", ""),
    ("fox\n\r\n", ""),
    ("fox\r\n\r\n", ""),
    ("fox\n\n\n", ""),
  )
  message = "From a@b\n\n{ending}"
  expect copy_of(message, each(3..=20)) == concat([message, added])
}

test "a message that's been cut short isn't copied" {
  Fs.files["box"] = copy "From a@b\n\nfox\n".bytes
  end = each(15, 100)
  expect draft.save("found", may_replace: false, (edit out) => {
    copy_message(io.open("box"), 0, end, edit out, 4)
  }) fails Rewritten {}
}
