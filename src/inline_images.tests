// Tests which pictures are inline, and what order they're in.
import server/scenarios { read_file, run_command }
import ./mail { files_of, read_text }
import ./main { Run, expect_report, with_mailbox }
import ./messages { Placement }
import ./samples { attached, entry, forwarded, image, label, multipart, part, tiff }

table Sample   | headers: Str                                        | placement: Placement              | extension: Str {
  gmail        | "Content-Type: image/png\nContent-Disposition: ATTACHMENT\nContent-ID: <a>" | :attached | "png"
  only_named   | "Content-Type: image/tiff; name=a.TIFF"             | :attached                         | "tiff"
  inline_pdf   | "Content-Type: application/pdf\nContent-Disposition: inline" | :attached                | "pdf"
  untyped      | "Content-Disposition: attachment; filename=\"../../a.psd\"" | :attached                 | "psd"
  unknown      | "Content-Type: application/octet-stream"            | :attached                         | "bin"
  inline_image | "Content-Type: image/png\nContent-Disposition: Inline; filename=a.png" | :pasted        | "png"
  by_id        | "Content-Type: image/jpeg; name=a\nContent-ID: <a>" | :pasted                           | "jpg"
  bare_image   | "Content-Type: image/gif"                           | :pasted                           | "gif"
}

test "attached files are told from inline images" {
  sample = each(Sample.all)
  expect files_of([part(sample.headers, "art")]).map(file => (file.placement, file.extension))
    == [(sample.placement, sample.extension)]
}

test "a picture is inline if it's marked so or the text shows it, whatever its type" {
  kind = each("image/png", "application/octet-stream")
  disposition = each("inline", "attachment", "")
  shown = each("art@example.com", "art%40example.com", "art@example.com.au")
  var headers = "Content-Type: {kind}; name=a.png\nContent-ID: <art@example.com>"
  if disposition != "" { headers += "\nContent-Disposition: {disposition}" }

  is_attached = disposition == "attachment" and shown == "art@example.com.au"
  expect files_of([samples.showing([shown], [part(headers, "art")])]).map(file => file.placement)
    == [if is_attached { :attached } else { :pasted }]
}

test "an inline image with no image type doesn't beat the attached art" with scenarios {
  preview = samples.part(
    "Content-Type: application/octet-stream\nContent-Disposition: inline; filename=image001.png",
    "preview",
  )

  entries = [entry(1, "p1", [preview, tiff("a.tif")])]
  expect_report(Run { entries, page_count: 1 }, 0, [
    "page-01.tif  attached a.tif in {label(1, "p1")}",
    "Wrote 1 of 1 page.",
  ])
}

test "each pasted image gets the page of its place in the text, however they're stored" (
  ranks: [u8; 4],
) {
  ids: List<Str> = ["1", "11", "2", "12"]
  stored = List.filled_by(4, at => at).sorted_by(at => ranks[at]).map(at => ids[at])
  images = stored.map(id => samples.pasted_with_id(id, id))
  found = read_text(multipart("Subject: pages 1-4", [samples.showing(ids, images)]))
  expect found.message.files.size == 4
  for index, file in found.message.files {
    expect found.contents[index] == ids[file.pages[0] - 1].bytes
  }
}

test "pasted pages are taken in the order that the editor saw them" with scenarios {
  images = [samples.pasted_with_id("b", "second"), samples.pasted_with_id("a", "first")]
  with_mailbox([entry(1, "pages 1-2", [samples.showing(["a", "b"], images)])], () => {
    expect run_command("mail -p 2 -o art").exit_code == 0
    expect (read_file("art/page-01.png"), read_file("art/page-02.png")) == ("first", "second")
  })
}

// The ways for a message's text to refer to a part, whose URL goes in place of URL.
table Reference   | is_shown: Bool | text: Str {
  image           | true           | `<img src="URL">`
  unquoted        | true           | `<IMG alt='a > b' SRC=URL >`
  linked_image    | true           | `<a href="https://example.com"><img src='URL'></a>`
  source_set      | true           | `<img srcset="URL 2x">`
  object          | true           | `<object data="URL"></object>`
  background      | true           | `<td background="URL">`
  style           | true           | `<p style="background: url('URL')">`
  style_sheet     | true           | `<style>p { background: url(URL) }</style>`
  drawing         | true           | `<svg><image xlink:href="URL"/></svg>`
  for_outlook     | true           | `<!--[if gte vml 1]><v:imagedata src="URL"/><![endif]-->`
  link            | false          | `<a href="URL">art</a>`
  link_on_preview | false          | `<A HREF=URL><img src="https://example.com/a.png"></A>`
  image_map       | false          | `<map><area href="URL"></map>`
  description     | false          | `<img src="https://example.com/a.png" alt="URL" title="URL">`
  mention         | false          | `See art.png&lt;URL &gt; or url(URL) below.`
  quoted_tag      | false          | `&lt;img src="URL"&gt;`
  comment         | false          | `<!-- <img src="URL"> -->`
}

type ImageId = Int where 0 <= it < 3

test "only the attachments that HTML shows are inline, in the order that it shows them" (
  references: List<(Reference, ImageId)>,
  is_html: Bool,
) {
  text = references.map(((way, id)) => way.text.replace("URL", "cid:{id}@example.com")).join("\n")
  body = part(if is_html { "Content-Type: text/html" } else { "Content-Type: text/plain" }, text)
  images = [0, 1, 2].map(id => "Content-ID: <{id}@example.com>\n" + attached("{id}.png", "art"))

  var expected = List<(Text, Placement)>()
  for (way, id) in references {
    if is_html and way.is_shown { _ = expected.push_unique(("{id}.png", :pasted)) }
  }

  for id in 0..3 {
    if not expected.has(("{id}.png", :pasted)) { expected.push(("{id}.png", :attached)) }
  }

  expect files_of([body] + images).map(file => (file.name, file.placement)) == expected
}

test "each way to refer to a picture is known, in a forward too" {
  way = each(Reference.all)
  body = part("Content-Type: text/html", way.text.replace("URL", "cid:a"))
  parts = [body, "Content-ID: <a>\n" + attached("a.png", "art")]
  expect files_of(parts).map(file => file.placement is :pasted) == [way.is_shown]

  message = read_text(multipart("Subject: see below", [forwarded("Subject: p4", parts)])).message
  expect message.forwarded.is_empty() == way.is_shown
}

test "an attachment that's only linked to or mentioned is still attached" with scenarios {
  preview = "Content-ID: <b>\n" + image("p1.png")
  page = samples.part(
    "Content-Type: text/html",
    `<img src="cid:b"> Full size: <a href="cid:a">art.tif</a>`,
  )
  text = each(
    samples.part("Content-Type: text/plain", "NJ_01.tif<cid:a>"),
    samples.part("Content-Type: text/html", `<a href="cid:a">NJ_01.tif</a>`),
  )

  entries = [
    entry(1, "p1", [page, "Content-ID: <a>\n" + tiff("art.tif"), preview]),
    entry(2, "new art", [text, "Content-ID: <a>\n" + attached("NJ_01.tif", "new")]),
  ]

  expect_report(Run { entries, page_count: 1 }, 1, [
    "page-01.tif  attached art.tif in {label(1, "p1")}",
    "Wrote 1 of 1 page.",
    "Check: {label(2, "new art")} has an attached file, but its subject names no page.",
  ])
}
