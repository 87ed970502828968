import system { FakeDisk }
import ./choices
import ./doubts
import ./samples { attached, entry, pasted }

with Fs, Disk, FileInfo, FileControl = FakeDisk.new()

fn two_messages() -> Text {
  entry(1, "pages 4-5", [pasted("four"), attached("p5.tif", "five")])
    + entry(2, "p6", [attached("a.tif", "six")])
}

test "a mailbox that's rewritten during a run is refused" {
  io.save("mail", two_messages())
  source = open("mail", 22)
  expect source.contents(1) == [copy "six".bytes]

  writer = io.open_to_write("mail")
  match each(0..5) {
    0 => writer.write_at(0, two_messages().replace("p6", "p7"))
    1 => writer.write_at(0, two_messages().replace("c2l4", "c2k="))  // The file loses a byte.
    2 => writer.write_at(0, two_messages().replace("From ann", "Xrom ann"))
    3 => writer.write_at(0, two_messages().replace("Here you go.", "From bo@e.fr"))
    else => writer.resize(10)
  }

  expect source.contents(1) fails io.Error { reason: :changed, .. }
}

test "a file that isn't in base64 keeps its bytes too" {
  (encoding, stored, sent) = each(
    ("8bit", "é\n>From here\n>>From there\n", "é\nFrom here\n>From there\n"),
    ("quoted-printable", "=00=0D=0Aa=\nb=3D", "\0\r\nab="),
  )

  file = "Content-Type: image/svg+xml\nContent-Transfer-Encoding: {encoding}\n\n{stored}\n"
  io.save("mail", two_messages() + entry(3, "p7", [file]) + two_messages())
  expect open("mail", 22).contents(2) == [copy sent.bytes]
}

// Changes one byte of a mailbox, or cuts it off there.
test "a damaged mailbox is refused, or its messages can be read again" (position: u16, byte: u8?) {
  var bytes = two_messages().into_bytes()
  at = Int(position) % bytes.size
  if byte is some(new) { bytes[at] = new } else { bytes.truncate(at) }
  io.save("mail", bytes)

  source = open("mail", 22) catch mbox.FormatError(_) { return }
  _ = doubts.find(source.messages, choices.plan(source.messages, 22).chosen, 22)
  for index, message in source.messages { expect source.contents(index).size == message.files.size }
}
