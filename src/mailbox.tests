import system { FakeDisk }
import ./choices
import ./doubts
import ./samples { attached, entry, pasted }

with Fs, Disk, FileInfo, FileControl = FakeDisk.new()

fn two_messages() -> Text {
  entry(1, "pages 4-5", [pasted("four"), attached("p5.tif", "five")])
    + entry(2, "p6", [attached("a.tif", "six")])
}

test "a mailbox that's rewritten during a run is refused" {
  io.save("mail", two_messages())
  source = open("mail", 22)
  expect source.contents(1) == [copy "six".bytes]

  writer = io.open_to_write("mail")
  if each(true, false) {
    writer.write_at(0, two_messages().replace("p6", "p7"))
  } else {
    writer.resize(10)
  }

  expect source.contents(1) fails io.Error { reason: :changed, .. }
}

// Changes one byte of a mailbox, or cuts it off there.
test "a damaged mailbox is refused, or its messages can be read again" (position: u16, byte: u8?) {
  var bytes = two_messages().into_bytes()
  at = Int(position) % bytes.size
  if byte is some(new) { bytes[at] = new } else { bytes.truncate(at) }
  io.save("mail", bytes)

  source = open("mail", 22) catch mbox.FormatError(_) { return }
  _ = doubts.find(source.messages, choices.plan(source.messages, 22).chosen, 22)
  for index, message in source.messages { expect source.contents(index).size == message.files.size }
}
