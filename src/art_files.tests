// Tests which of a message's files may be pages, and which of those are pictures.
import server/scenarios
import ./mail { files_of }
import ./main { Run, expect_report }
import ./samples { art, attached, entry, image, label, part }

test "a picture is known by its type or by its name" {
  (name, kind, expected) = each(
    ("art", "IMAGE/webp", true),
    ("art.pdf", "image/tiff", true),
    ("art.{each("tif", "TIFF", "png", "Jpg", "jpeg", "PSD")}", "application/octet-stream", true),
    ("art.tif.zip", "application/zip", false),
    ("art.pdf", "application/pdf", false),
    ("tif", "application/octet-stream", false),
  )

  expect files_of([attached(name, "art", kind)]).map(file => file.is_picture) == [expected]
}

test "a file with no name gets the usual extension for its type" {
  (kind, expected) = each(
    ("image/tiff", "tif"),
    ("image/webp", "webp"),
    ("image/bmp", "bmp"),
    ("image/heic", "heic"),
    ("image/svg+xml", "svg"),
    ("image/vnd.adobe.photoshop", "psd"),
    ("application/zip", "zip"),
  )

  expect files_of([part("Content-Type: {kind}", "art")]).map(file => file.extension) == [expected]
}

test "notes, signatures and logos aren't pages" {
  headers = each(
    "Content-Type: application/octet-stream; name=\"p4 script.docx\"",
    "Content-Type: application/pgp-signature",
    "Content-Type: text/calendar",
    "Content-Type: image/png\nContent-Disposition: inline; filename=Company-Logo.png",
  )

  expect files_of([part(headers, "other")]) == []
}

test "a picture that's called a logo is only a page if its name gives one" {
  word = each("logo", "Signature", "ICON")
  (stem, is_page_if_attached, is_page_if_inline) = each(
    ("{word}", false, false),
    ("Studio-{word}_v2", false, false),
    ("{word} (1)", false, false),
    ("{word}_600dpi", false, false),
    ("Outlook-{word}_04", false, false),
    ("Outlook-{word} p4", false, false),
    ("{word}_04", true, false),
    ("{word}_04-05", true, false),
    ("{word} p4", true, true),
    ("{word}graphy", true, true),
  )

  kind = each("image/png", "application/octet-stream")
  expect files_of([attached("{stem}.png", "art", kind)]).is_empty() != is_page_if_attached
  expect files_of([samples.pasted_as("{stem}.png", "art")]).is_empty() != is_page_if_inline
  expect files_of([attached("{stem}.pdf", "art", "application/pdf")]).size == 1
}

test "an attached logo doesn't replace the art" with scenarios {
  entries = [
    art(1, "p1", ["NJ_01.tif"]),
    entry(2, "Re: p1", [attached("logo.png", "logo", "image/png")]),
    entry(3, "p2", [image("image001.png"), attached("Studio-Logo.png", "logo", "image/png")]),
  ]

  expect_report(Run { entries, page_count: 2 }, 1, [
    "page-01.tif  attached NJ_01.tif in {label(1, "p1")}",
    "page-02.png  inline image001.png in {label(3, "p2")}",
    "Wrote 2 of 2 pages.",
    "Check page 1: {label(2, "Re: p1")} has no page files.",
  ])
}

table Document | extension: Str | kind: Str {
  plain_text   | "txt"          | "text/plain"
  markdown     | "md"           | "text/markdown"
  rich_text    | "rtf"          | "application/rtf"
  old_word     | "doc"          | "application/msword"
  word         | "docx"         | "application/vnd.openxmlformats-officedocument.wordprocessingml.document"
  word_macros  | "docm"         | "application/vnd.ms-word.document.macroEnabled.12"
  open_text    | "odt"          | "application/vnd.oasis.opendocument.text"
  apple_text   | "pages"        | "application/x-iwork-pages-sffpages"
  old_excel    | "xls"          | "application/vnd.ms-excel"
  excel        | "xlsx"         | "application/vnd.openxmlformats-officedocument.spreadsheetml.sheet"
  excel_macros | "xlsm"         | "application/vnd.ms-excel.sheet.macroEnabled.12"
  open_sheet   | "ods"          | "application/vnd.oasis.opendocument.spreadsheet"
  apple_sheet  | "numbers"      | "application/x-iwork-numbers-sffnumbers"
  card         | "vcf"          | "text/vcard"
  invitation   | "ics"          | "application/ics"
  signature    | "sig"          | "application/pgp-signature"
  sealed       | "p7m"          | "application/pkcs7-mime"
  outlook_mail | "msg"          | "application/vnd.ms-outlook"
  winmail      | "dat"          | "application/vnd.ms-tnef"
}

test "a document isn't a page, whether its type or its name says what it is" {
  document = each(Document.all)
  sent = each(
    attached("notes.{document.extension}", "notes", document.kind),
    attached("notes.{document.extension}", "notes", "application/octet-stream"),
    attached("p4 notes", "notes", document.kind),
    part("Content-Type: {document.kind}\nContent-Disposition: attachment", "notes"),
  )

  expect files_of([sent]) == []
}

test "an editor's notes don't replace the art" with scenarios {
  notes = entry(2, "Re: p1", [attached("notes.md", "Fix the sky.", "text/markdown")])
  entries = [art(1, "p1", ["a.tif"]), notes]
  expect_report(Run { entries, page_count: 1 }, 1, [
    "page-01.tif  attached a.tif in {label(1, "p1")}",
    "Wrote 1 of 1 page.",
    "Check page 1: {label(2, "Re: p1")} has no page files.",
  ])
}

test "art is a page, even if it's sent as a document" {
  name = "a.{each("tif", "psd", "psb", "pdf", "eps", "ai", "svg", "zip", "rar")}"
  kind = each("text/plain", "text/xml", "application/msword", "application/octet-stream")
  expect files_of([attached(name, "art", kind)]).map(file => file.name) == [name]
}

test "art may be in a format that isn't known" {
  headers = each("Content-Type: application/x-krita\n", "")
    + "Content-Disposition: attachment; filename=a.kra"
  expect files_of([part(headers, "art")]).map(file => file.extension) == ["kra"]
}
