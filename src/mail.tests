import time
import ./samples { attached, forwarded, multipart, part }

pub fn read_text(text: Str, received_at: Moment? = none) -> Mail {
  read(mbox.Message { bytes: copy text.bytes, received_at }, 22)
}

pub fn files_of(parts: [Text]) -> List<File> {
  read_text(multipart("Subject: p4", parts)).message.files
}

test "an encoded or folded subject is read" {
  subject = each("=?utf-8?Q?pages_4=E2=80=935?=", "pages\n 4-5")
  expect read_text("Subject: {subject}\n\nHello\n").message.pages == [4, 5]
}

test "the date comes from the header, or else from the mailbox" {
  noon = time.parse("2027-01-05T12:00:00Z")
  date = each("Tue, 5 Jan 2027 07:00:00 -0500", "5 Jan 2027 12:00", "5 Jan 2027 12:00 XYZ")
  expect read_text("Date: {date}\n\n", Moment.epoch()).message.date == noon
  expect read_text("Date: soon\n\n", noon).message.date == noon
  expect read_text("Subject: p4\n\n").message.date is none
}

table Sample   | headers: Str                                        | placement: Placement              | extension: Str {
  gmail        | "Content-Type: image/png\nContent-Disposition: ATTACHMENT\nContent-ID: <a>" | :attached | "png"
  only_named   | "Content-Type: image/tiff; name=a.TIFF"             | :attached                         | "tiff"
  inline_pdf   | "Content-Type: application/pdf\nContent-Disposition: inline" | :attached                | "pdf"
  untyped      | "Content-Disposition: attachment; filename=\"../../a.psd\"" | :attached                 | "psd"
  unknown      | "Content-Type: application/octet-stream"            | :attached                         | "bin"
  inline_image | "Content-Type: image/png\nContent-Disposition: Inline; filename=a.png" | :pasted        | "png"
  by_id        | "Content-Type: image/jpeg; name=a\nContent-ID: <a>" | :pasted                           | "jpg"
  bare_image   | "Content-Type: image/gif"                           | :pasted                           | "gif"
}

test "attached files are told from inline images" {
  sample = each(Sample.all)
  expect files_of([part(sample.headers, "art")]).map(file => (file.placement, file.extension))
    == [(sample.placement, sample.extension)]
}

test "a picture is inline if it's marked so or the text shows it, however it's labeled" {
  kind = each("image/png", "application/octet-stream")
  disposition = each("inline", "attachment", "")
  shown = each("art@example.com", "art%40example.com", "art@example.com.au")
  var headers = "Content-Type: {kind}; name=a.png\nContent-ID: <art@example.com>"
  if disposition != "" { headers += "\nContent-Disposition: {disposition}" }

  is_attached = disposition == "attachment" and shown == "art@example.com.au"
  expect files_of([samples.showing([shown], [part(headers, "art")])]).map(file => file.placement)
    == [if is_attached { :attached } else { :pasted }]
}

test "each pasted image gets the page of its place in the text, however they're stored" (
  ranks: [u8; 4],
) {
  ids: List<Str> = ["1", "11", "2", "12"]
  stored = List.filled_by(4, at => at).sorted_by(at => ranks[at]).map(at => ids[at])
  images = stored.map(id => samples.pasted_with_id(id, id))
  found = read_text(multipart("Subject: pages 1-4", [samples.showing(ids, images)]))
  expect found.message.files.size == 4
  for index, file in found.message.files {
    expect found.contents[index] == ids[file.pages[0] - 1].bytes
  }
}

// The ways for a message's text to refer to a part, whose URL goes in place of URL.
table Reference   | is_shown: Bool | text: Str {
  image           | true           | `<img src="URL">`
  unquoted        | true           | `<IMG alt='a > b' SRC=URL >`
  linked_image    | true           | `<a href="https://example.com"><img src='URL'></a>`
  source_set      | true           | `<img srcset="URL 2x">`
  object          | true           | `<object data="URL"></object>`
  background      | true           | `<td background="URL">`
  style           | true           | `<p style="background: url('URL')">`
  style_sheet     | true           | `<style>p { background: url(URL) }</style>`
  drawing         | true           | `<svg><image xlink:href="URL"/></svg>`
  for_outlook     | true           | `<!--[if gte vml 1]><v:imagedata src="URL"/><![endif]-->`
  link            | false          | `<a href="URL">art</a>`
  link_on_preview | false          | `<A HREF=URL><img src="https://example.com/a.png"></A>`
  image_map       | false          | `<map><area href="URL"></map>`
  description     | false          | `<img src="https://example.com/a.png" alt="URL" title="URL">`
  mention         | false          | `See art.png&lt;URL &gt; or url(URL) below.`
  quoted_tag      | false          | `&lt;img src="URL"&gt;`
  comment         | false          | `<!-- <img src="URL"> -->`
}

type ImageId = Int where 0 <= it < 3

test "only the attachments that HTML shows are inline, in the order that it shows them" (
  references: List<(Reference, ImageId)>,
  is_html: Bool,
) {
  text = references.map(((way, id)) => way.text.replace("URL", "cid:{id}@example.com")).join("\n")
  body = part(if is_html { "Content-Type: text/html" } else { "Content-Type: text/plain" }, text)
  images = [0, 1, 2].map(id => "Content-ID: <{id}@example.com>\n" + attached("{id}.png", "art"))

  var expected = List<(Text, Placement)>()
  for (way, id) in references {
    if is_html and way.is_shown { _ = expected.push_unique(("{id}.png", :pasted)) }
  }

  for id in 0..3 {
    if not expected.has(("{id}.png", :pasted)) { expected.push(("{id}.png", :attached)) }
  }

  expect files_of([body] + images).map(file => (file.name, file.placement)) == expected
}

test "each way to refer to a picture is known, in a forward too" {
  way = each(Reference.all)
  body = part("Content-Type: text/html", way.text.replace("URL", "cid:a"))
  parts = [body, "Content-ID: <a>\n" + attached("a.png", "art")]
  expect files_of(parts).map(file => file.placement is :pasted) == [way.is_shown]

  message = read_text(multipart("Subject: see below", [forwarded("Subject: p4", parts)])).message
  expect message.forwarded.is_empty() == way.is_shown
}

test "a picture is known by its type or by its name" {
  (name, kind, expected) = each(
    ("art", "IMAGE/webp", true),
    ("art.pdf", "image/tiff", true),
    ("art.{each("tif", "TIFF", "png", "Jpg", "jpeg", "PSD")}", "application/octet-stream", true),
    ("art.tif.zip", "application/zip", false),
    ("art.pdf", "application/pdf", false),
    ("tif", "application/octet-stream", false),
  )

  expect files_of([attached(name, "art", kind)]).map(file => file.is_picture) == [expected]
}

test "notes, signatures and logos aren't pages" {
  headers = each(
    "Content-Type: application/octet-stream; name=\"p4 script.docx\"",
    "Content-Type: application/pgp-signature",
    "Content-Type: text/calendar",
    "Content-Type: image/png\nContent-Disposition: inline; filename=Company-Logo.png",
  )

  expect files_of([part(headers, "other")]) == []
}

test "a picture that's called a logo is only a page if its name gives one" {
  word = each("logo", "Signature", "ICON")
  (stem, is_page_if_attached, is_page_if_inline) = each(
    ("{word}", false, false),
    ("Studio-{word}_v2", false, false),
    ("{word} (1)", false, false),
    ("{word}_600dpi", false, false),
    ("Outlook-{word}_04", false, false),
    ("Outlook-{word} p4", false, false),
    ("{word}_04", true, false),
    ("{word}_04-05", true, false),
    ("{word} p4", true, true),
    ("{word}graphy", true, true),
  )

  kind = each("image/png", "application/octet-stream")
  expect files_of([attached("{stem}.png", "art", kind)]).is_empty() != is_page_if_attached
  expect files_of([samples.pasted_as("{stem}.png", "art")]).is_empty() != is_page_if_inline
  expect files_of([attached("{stem}.pdf", "art", "application/pdf")]).size == 1
}

table Document | extension: Str | kind: Str {
  plain_text   | "txt"          | "text/plain"
  markdown     | "md"           | "text/markdown"
  rich_text    | "rtf"          | "application/rtf"
  old_word     | "doc"          | "application/msword"
  word         | "docx"         | "application/vnd.openxmlformats-officedocument.wordprocessingml.document"
  word_macros  | "docm"         | "application/vnd.ms-word.document.macroEnabled.12"
  open_text    | "odt"          | "application/vnd.oasis.opendocument.text"
  apple_text   | "pages"        | "application/x-iwork-pages-sffpages"
  old_excel    | "xls"          | "application/vnd.ms-excel"
  excel        | "xlsx"         | "application/vnd.openxmlformats-officedocument.spreadsheetml.sheet"
  excel_macros | "xlsm"         | "application/vnd.ms-excel.sheet.macroEnabled.12"
  open_sheet   | "ods"          | "application/vnd.oasis.opendocument.spreadsheet"
  apple_sheet  | "numbers"      | "application/x-iwork-numbers-sffnumbers"
  card         | "vcf"          | "text/vcard"
  invitation   | "ics"          | "application/ics"
  signature    | "sig"          | "application/pgp-signature"
  sealed       | "p7m"          | "application/pkcs7-mime"
  outlook_mail | "msg"          | "application/vnd.ms-outlook"
  winmail      | "dat"          | "application/vnd.ms-tnef"
}

test "a document isn't a page, whether its type or its name says what it is" {
  document = each(Document.all)
  sent = each(
    attached("notes.{document.extension}", "notes", document.kind),
    attached("notes.{document.extension}", "notes", "application/octet-stream"),
    attached("p4 notes", "notes", document.kind),
    part("Content-Type: {document.kind}\nContent-Disposition: attachment", "notes"),
  )

  expect files_of([sent]) == []
}

test "art is a page, even if it's labeled as a document" {
  name = "a.{each("tif", "psd", "psb", "pdf", "eps", "ai", "svg", "zip", "rar")}"
  kind = each("text/plain", "text/xml", "application/msword", "application/octet-stream")
  expect files_of([attached(name, "art", kind)]).map(file => file.name) == [name]
}

test "art may be in a format that isn't known" {
  headers = each("Content-Type: application/x-krita\n", "")
    + "Content-Disposition: attachment; filename=a.kra"
  expect files_of([part(headers, "art")]).map(file => file.extension) == ["kra"]
}

test "a message may be nothing but its file" {
  expect read_text("Subject: p4\n{attached("a.tif", "art")}").contents == [copy "art".bytes]
}

test "the note that Thunderbird leaves for a detached file isn't the file" {
  stub = """
    Content-Type: image/tiff; name="a.tif"
    Content-Disposition: attachment; filename="a.tif"
    X-Mozilla-External-Attachment-URL: file:///art/a.tif
    X-Mozilla-Altered: AttachmentDetached; date="Tue Jan 05 10:00:00 2027"

    You deleted an attachment from this message.

    """

  expect files_of([stub]).map(file => file.is_damaged) == [true]
}

test "a file with no name gets the usual extension for its type" {
  (kind, expected) = each(
    ("image/tiff", "tif"),
    ("image/webp", "webp"),
    ("image/bmp", "bmp"),
    ("image/heic", "heic"),
    ("image/svg+xml", "svg"),
    ("image/vnd.adobe.photoshop", "psd"),
    ("application/zip", "zip"),
  )

  expect files_of([part("Content-Type: {kind}", "art")]).map(file => file.extension) == [expected]
}

test "a file's bytes are unchanged" (bytes: List<u8>) {
  expect read_text(multipart("Subject: p4", [attached("a.tif", bytes)])).contents == [bytes]
}
