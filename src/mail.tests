import time
import ./samples { attached, multipart }

pub fn read_text(text: Str, received_at: Moment? = none) -> Mail {
  read(mbox.Message { bytes: copy text.bytes, received_at }, 22)
}

pub fn files_of(parts: [Text]) -> List<File> {
  read_text(multipart("Subject: p4", parts)).message.files
}

test "an encoded or folded subject is read" {
  subject = each("=?utf-8?Q?pages_4=E2=80=935?=", "pages\n 4-5")
  expect read_text("Subject: {subject}\n\nHello\n").message.pages == [4, 5]
}

test "the date comes from the header, or else from the mailbox" {
  noon = time.parse("2027-01-05T12:00:00Z")
  date = each("Tue, 5 Jan 2027 07:00:00 -0500", "5 Jan 2027 12:00", "5 Jan 2027 12:00 XYZ")
  expect read_text("Date: {date}\n\n", Moment.epoch()).message.date == noon
  expect read_text("Date: soon\n\n", noon).message.date == noon
  expect read_text("Subject: p4\n\n").message.date is none
}

test "a message may be nothing but its file" {
  expect read_text("Subject: p4\n{attached("a.tif", "art")}").contents == [copy "art".bytes]
}

test "the note that Thunderbird leaves for a detached file isn't the file" {
  stub = """
    Content-Type: image/tiff; name="a.tif"
    Content-Disposition: attachment; filename="a.tif"
    X-Mozilla-External-Attachment-URL: file:///art/a.tif
    X-Mozilla-Altered: AttachmentDetached; date="Tue Jan 05 10:00:00 2027"

    You deleted an attachment from this message.

    """

  expect files_of([stub]).map(file => file.is_damaged) == [true]
}

test "a file's bytes are unchanged" (bytes: List<u8>) {
  expect read_text(multipart("Subject: p4", [attached("a.tif", bytes)])).contents == [bytes]
}
