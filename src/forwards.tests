// Tests forwarded mail: first whose files count and in what order, then the art that's pointed out
// in any forward, and then decisions.
import extra/mbox
import server/scenarios { read_file, run_command }
import ./decisions
import ./doubts { doubts_in, first_delivery }
import ./mail { Mail, files_of, read_text }
import ./main { Run, expect_report, with_mailbox }
import ./samples {
  art, attached, eml_of, entry, forward_of, forwarded, images, label, multipart, old_pages, part,
  pasted, pasted_as, tiff,
}

test "a forwarded message's files count, unless it's about other pages" {
  (headers, count) = each(
    ("Subject: p4 final", 1),
    ("Subject: art", 1),
    ("From: Bo", 1),
    ("Subject: p5", 0),
    ("Subject: p30", 0),  // The issue has 22 pages.
  )

  expect files_of([forwarded(headers, [attached("a.tif", "art")])]).size == count
}

test "a forward is read the same way however it's wrapped" {
  whole = multipart("Subject: {each("p4", "p5", "art")}", [attached("a.tif", "artart")], "inner")
  original = whole.trim_suffix(each("", "YXJ0\n--inner--\n")) + "\n"
  wrapped = each(
    part("Content-Type: message/rfc822", original),
    part("Content-Type: message/global", original),
    attached("Art.EML", original, "application/octet-stream"),
    "Content-Type: application/octet-stream; name=art.eml\n\n{original}",
  )

  expect files_of([wrapped]) == files_of(["Content-Type: message/rfc822\n\n{original}"])
}

test "a forward is only opened so deep" {
  (depth, count) = each((20, 1), (5000, 0))
  wrapper = "Content-Type: application/octet-stream; name=art.eml\n\n"
  forward = wrapper.repeat(depth) + attached("a.tif", "art")
  expect files_of([forward]).size == count
  expect read_text(multipart("Subject: see below", [forward])).message.forwarded.size == 1
}

test "the pages in an attached .eml file are found" with scenarios {
  original = samples.multipart("Subject: p1", [tiff("a.tif")], "inner")
  entries = [entry(1, "Fwd: p1", [attached("p1.eml", original, "message/rfc822")])]
  expect_report(Run { entries, page_count: 1 }, 0, [
    "page-01.tif  attached a.tif in {label(1, "Fwd: p1")}",
    "Wrote 1 of 1 page.",
  ])
}

// Returns the contents of each file that's matched to the page.
fn art_for(found: Mail, page: Int) -> List<List<u8>> {
  var art = List<List<u8>>()
  for index, file in found.message.files {
    if file.pages.has(page) { art.push(found.contents[index]) }
  }

  art
}

test "forwarding doesn't change which file is which page, however the pages are listed" {
  sent: List<Int> = each([4, 5, 6], [6, 4, 5], [5, 4, 6], [30, 6, 5, 4], [4, 0, 5, 6])
  subject = "Subject: pp. {sent.map(page => "{page}").join(", ")}"
  (is_pasted, named_page) = (each(false, true), each(5, 99))
  files = sent.map(page => {
    name = if page == named_page { "p{page}.png" } else { "art.png" }
    if is_pasted { samples.pasted_as(name, "{page}") } else { attached(name, "{page}") }
  })

  between: Str? = each(none, "art", "pp. 5-6, 4")
  var forward = forwarded(subject, files)
  if between is some(again) {
    forward = "Content-Type: message/rfc822\n\n{multipart("Subject: {again}", [forward], "again")}"
  }

  outer = each(subject, "Subject: pages 4-6", "Subject: p6, 5, 4")
  found = read_text(multipart(outer, [forward]))

  // Three files don't fit a subject that lists four pages, so only a name is believed then.
  is_misfit = between == "pp. 5-6, 4" and outer == subject and sent.size == 4
  for page in 4..=6 {
    is_matched = not is_misfit or page == named_page
    expect art_for(found, page) == if is_matched { [copy "{page}".bytes] } else { [] }
  }
}

test "a forward that lists its pages in another order doesn't swap them" with scenarios {
  batch = samples.forwarded("Subject: pp. 2, 1", [attached("a.tif", "2"), attached("b.tif", "1")])
  with_mailbox([entry(1, "Fwd: pp. 1, 2", [batch])], () => {
    expect run_command("mail -p 2 -o art").exit_code == 0
    expect (read_file("art/page-01.tif"), read_file("art/page-02.tif")) == ("1", "2")
  })
}

test "an attached .eml file's pages follow its own subject's order" with scenarios {
  entries = [entry(1, "Fwd: pp. 1, 2", [eml_of("pp. 2, 1", ["a.tif", "b.tif"])])]
  expect_report(Run { entries, page_count: 2 }, 0, [
    "page-01.tif  attached b.tif in {label(1, "Fwd: pp. 1, 2")} [matched by order]",
    "page-02.tif  attached a.tif in {label(1, "Fwd: pp. 1, 2")} [matched by order]",
    "Wrote 2 of 2 pages.",
  ])
}

type Wrapping = plain | encoded | eml_file | garbled
type Topic = nothing | one_page | swapped_pages | outside_issue
data Forward { wrapping: Wrapping, topic: Topic }
type Forwards = List<Forward> where it.size <= 3

fn Forward.around(self, part: Text, depth: Int) -> Text {
  subject: Str = match @topic {
    :nothing => "art"
    :one_page => "p4 rev"
    :swapped_pages => "pp. 5, 4"
    :outside_issue => "p30"
  }

  message = samples.multipart("Subject: {subject}", [part], "b{depth}")
  match @wrapping {
    :plain => "Content-Type: message/rfc822\n\n{message}"
    :encoded => samples.part("Content-Type: message/rfc822", message)
    :eml_file => attached("art.eml", message, "application/octet-stream")
    :garbled => samples.part("Content-Type: message/rfc822", message) + "!*\n"
  }
}

test "attached art gets a line under a subject with no page, however it's forwarded" (
  forwards: Forwards,
  is_older: Bool,
) {
  for (file, is_art) in [
    (attached("NJ_04.tif", "art"), true),
    (attached("a.tif", ""), true),
    (attached("a.pdf", "art", "application/pdf"), true),
    (pasted("art"), false),
    (samples.showing(["a"], [attached("a.png", "art", "image/png\nContent-ID: <a>")]), false),
    (attached("script.docx", "words", "application/octet-stream"), false),
  ] {
    var part = file
    for depth, forward in forwards { part = forward.around(part, depth) }
    found = doubts_in([first_delivery(), entry(if is_older { 1 } else { 3 }, "see below", [part])])
    expect found.map(doubt => (doubt.message, "{doubt.reason.text}"))
      == if is_art { [(1, "has an attached file, but its subject names no page")] } else { [] }
  }
}

test "art that's numbered for an old page gets its line however it's forwarded" (
  forwards: Forwards,
  is_older: Bool,
) {
  for (file, is_art) in [
    (attached("NJ_06.tif", "art"), true),
    (attached("p6.tif", "art"), true),
    (attached("a.tif", "art"), false),
    (pasted_as("NJ_06.png", "art"), false),
  ] {
    var part = file
    for depth, forward in forwards { part = forward.around(part, depth) }
    found = doubts_in([
      entry(2, "p6", [attached("a.tif", "6")]),
      entry(if is_older { 1 } else { 3 }, "p1", [part]),
      entry(4, "p1", [attached("a.tif", "1")]),
    ])

    expect found.map(doubt => (doubt.message, doubt.pages))
      == if is_art and not is_older { [(1, [6])] } else { [] }
  }
}

test "the art in a forward that can't all be decoded isn't used, but is pointed out"
    with scenarios {
  entries = [
    old_pages(),
    entry(2, "Fwd: p1", [eml_of("p1", ["new.tif"]) + "!*\n"]),
    entry(3, "see below", [eml_of("p2", ["new.tif"]) + "!*\n"]),
  ]

  expect_report(Run { entries, page_count: 2 }, 1, [
    "page-01.tif  attached NJ_01.tif in {label(1, "pages 1-2")}",
    "page-02.tif  attached NJ_02.tif in {label(1, "pages 1-2")}",
    "Wrote 2 of 2 pages.",
    "Check page 1: {label(2, "Fwd: p1")} has no page files.",
    "Check: {label(3, "see below")} has an attached file, but its subject names no page.",
  ])
}

test "a drop reaches a file however it's forwarded, and leaves no doubt" (forwards: Forwards) {
  var part = attached("menu.tif", "menu")
  for depth, forward in forwards { part = forward.around(part, depth) }
  for subject in ["see below", "p4", "pp. 4, 5"] {
    decided = decisions.parse("drop menu.tif in \"{subject}\" (Ann, 2027-01-03 12:00 UTC)", 22)
    message = mail.read(mbox.parse(entry(3, subject, [part]))[0], 22, decided).message
    expect message.files == [] and decided.unmatched_lines([message], []) == []
    expect doubts.find([message], [], 22).all(doubt => doubt.reason is :no_file)
  }
}

test "a drop in a forward about other pages leaves the rest of it pointed out" with scenarios {
  forward = forward_of("pages 2-3 rev", ["NJ_02.tif", "NJ_03.tif"])
  entries = [
    art(1, "pages 1-3", ["p1.tif", "p2.tif", "p3.tif"]),
    entry(2, "p1 rev", [tiff("NJ_01.tif"), forward]),
  ]

  decided: List<Text> = ["drop NJ_03.tif in {label(2, "p1 rev")}"]
  expect_report(Run { entries, page_count: 3, decided }, 1, [
    "page-01.tif  attached NJ_01.tif in {label(2, "p1 rev")}",
    "page-02.tif  attached p2.tif in {label(1, "pages 1-3")}",
    "page-03.tif  attached p3.tif in {label(1, "pages 1-3")}",
    "Wrote 3 of 3 pages.",
    "Check page 2: {label(2, "p1 rev")} has a file that may be for the page, but its subject doesn't name it.",
  ])
}

test "a file is dropped from a forward before the others are put in order" with scenarios {
  batch = samples.forwarded("Subject: pp. 2, 1", images(["a.png", "banner.png", "b.png"]))
  source = label(1, "Fwd: pp. 1, 2")
  entries = [entry(1, "Fwd: pp. 1, 2", [batch])]
  decided: List<Text> = ["drop banner.png in {source}"]
  expect_report(Run { entries, page_count: 2, decided }, 0, [
    "page-01.png  inline b.png in {source} [matched by order]",
    "page-02.png  inline a.png in {source} [matched by order]",
    "Wrote 2 of 2 pages.",
  ])
}

test "under decided pages, every forward's files count in the order they come" with scenarios {
  inner = forward_of(each("pp. 3, 2", "p30", "art"), ["b.tif", "c.tif"])
  outer = samples.multipart("Subject: {each("pp. 3, 2, 1", "p9")}", [tiff("a.tif"), inner], "fwd")
  subject = each("pages 1-3", "see below")
  source = label(1, subject)
  entries = [entry(1, subject, [attached("art.eml", outer, "message/rfc822")])]
  decided: List<Text> = ["pages 1-3: {source}"]
  expect_report(Run { entries, page_count: 3, decided }, 0, [
    "page-01.tif  attached a.tif in {source} [matched by order]",
    "page-02.tif  attached b.tif in {source} [matched by order]",
    "page-03.tif  attached c.tif in {source} [matched by order]",
    "Wrote 3 of 3 pages.",
  ])
}
