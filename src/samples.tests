// Builds mail for the tests.
import codec

pub fn part(headers: Str, contents: [u8]) -> Text {
  "{headers}\nContent-Transfer-Encoding: base64\n\n{codec.base64(contents)}\n"
}

pub fn attached(name: Str, contents: [u8], kind: Str = "image/tiff") -> Text {
  part("Content-Type: {kind}\nContent-Disposition: attachment; filename=\"{name}\"", contents)
}

pub fn pasted(contents: [u8]) -> Text {
  part(
    "Content-Type: image/png\nContent-Disposition: inline\nContent-ID: <art@example.com>",
    contents,
  )
}

pub fn pasted_with_id(id: Str, contents: [u8]) -> Text {
  part("Content-Type: image/png\nContent-ID: <{id}>", contents)
}

pub fn pasted_as(name: Str, contents: [u8]) -> Text {
  part("Content-Type: image/png\nContent-Disposition: inline; filename=\"{name}\"", contents)
}

// Returns a message that has some text and then these parts.
pub fn multipart(headers: Str, parts: [Text], boundary: Str = "outer") -> Text {
  var text = "{headers}\nContent-Type: multipart/mixed; boundary={boundary}\n\n"
  text += "--{boundary}\n\nHere you go.\n"
  for each_part in parts { text += "--{boundary}\n{each_part}" }
  text + "--{boundary}--\n"
}

// Returns a part that has these images, and HTML that shows the ones with these Content-IDs.
pub fn showing(ids: [Str], images: [Text]) -> Text {
  html = ids.map(id => "<img src=\"cid:{id}\">").join("")
  var text = "Content-Type: multipart/related; boundary=related\n\n"
  for each_part in [part("Content-Type: text/html", html)] + images {
    text += "--related\n{each_part}"
  }

  text + "--related--\n"
}

// Returns a part that holds a whole message.
pub fn forwarded(headers: Str, parts: [Text]) -> Text {
  "Content-Type: message/rfc822\n\n{multipart(headers, parts, "inner")}"
}

// Returns a mailbox's entry for a message that was sent at noon on that day of January.
pub fn entry(day: Int, subject: Str, parts: [Text], from: Str = "Ann") -> Text {
  headers = "From: {from}\nDate: {day} Jan 2027 12:00 +0000\nSubject: {subject}"
  "From ann@example.com Sun Jan 31 00:00:00 2027\n{multipart(headers, parts)}\n"
}

// Returns how the report prints the message that `entry` makes.
pub fn label(day: Int, subject: Str, from: Str = "Ann") -> Text {
  "\"{subject}\" ({from}, 2027-01-{day.zero_pad(2)} 12:00 UTC)"
}

pub fn weeks_of_mail() -> List<Text> {
  [
    entry(9, "p5 rev", [pasted("5 preview"), attached("final.tif", "5 new")]),
    entry(2, "pages 4-5", [pasted("4 old"), pasted("5 old")]),
    entry(3, "Lunch?", [attached("menu.tif", "menu")]),
    entry(4, "pp. 1, 9", [attached("NJ_09.tif", "9"), attached("NJ_01.tif", "1")]),
  ]
}

// From here on, each file holds its own name, so a saved page shows which file it came from.
pub fn tiff(name: Str) -> Text { attached(name, name) }
pub fn pdf(name: Str) -> Text { attached(name, name, "application/pdf") }
pub fn image(name: Str) -> Text { pasted_as(name, name) }
pub fn images(names: [Str]) -> List<Text> { names.map(image) }

// Returns a message that attaches these TIFF files.
pub fn art(day: Int, subject: Str, names: [Str]) -> Text { entry(day, subject, names.map(tiff)) }

pub fn old_pages() -> Text { art(1, "pages 1-2", ["NJ_01.tif", "NJ_02.tif"]) }

// Returns a forward that attaches these TIFF files.
pub fn forward_of(subject: Str, names: [Str]) -> Text {
  forwarded("Subject: {subject}", names.map(tiff))
}

// Returns the same as an attached .eml file.
pub fn eml_of(subject: Str, names: [Str]) -> Text {
  message = multipart("Subject: {subject}", names.map(tiff), "inner")
  attached("art.eml", message, "application/octet-stream")
}

// Returns a message whose HTML shows these images in order.
pub fn shown_in_order(day: Int, subject: Str, names: [Str]) -> Text {
  ids = List.filled_by(names.size, at => "i{at}")
  parts = List.filled_by(names.size, at => "Content-ID: <{ids[at]}>\n" + image(names[at]))
  entry(day, subject, [showing(ids.map(id => id[..]), parts)])
}
