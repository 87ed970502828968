import extra/mbox
import server/scenarios
import ./main { Run, expect_report }
import ./model { Form, Name, Sent, SentFile, SmallSent }
import ./samples { art, attached, entry, image, label, old_pages, pasted, pasted_as, pdf, tiff }
import ./mail

pub fn doubts_in(entries: [Text]) -> List<Doubt> {
  mailbox = mbox.parse(entries.join("")).map(raw => mail.read(raw, 22).message)
  find(mailbox, choices.plan(mailbox, 22).chosen, 22)
}

pub fn first_delivery() -> Text { entry(2, "pages 4-5", [pasted("4"), pasted("5")]) }

expect doubts_in([first_delivery(), entry(3, "Lunch?", [attached("menu4.tif", "menu")])])
  == [Doubt { message: 1, reason: :no_page }]

test "art under a subject that names no page is pointed out, and isn't used" with scenarios {
  forward = samples.forwarded("Subject: p1 rev", [attached("NJ_01.tif", "newer")])
  entries = [
    old_pages(),
    art(2, "pages revised: 1-2", ["NJ_01.tif", "NJ_02.tif"]),
    entry(4, "see below", [forward]),
  ]

  expect_report(Run { entries, page_count: 2 }, 1, [
    "page-01.tif  attached NJ_01.tif in {label(1, "pages 1-2")}",
    "page-02.tif  attached NJ_02.tif in {label(1, "pages 1-2")}",
    "Wrote 2 of 2 pages.",
    "Check: {label(2, "pages revised: 1-2")} has an attached file, but its subject names no page.",
    "Check: {label(4, "see below")} has an attached file, but its subject names no page.",
  ])
}

test "a subject with no page gets its line whatever its date, unless it has another"
    with scenarios {
  entries = [
    art(1, "first look", ["p1.tif"]),
    art(2, "pages 1-2", ["NJ_01.tif", "NJ_02.tif"]),
    art(3, "fixes", ["p2.tif"]),
    art(4, "p9", ["art.tif"]),
  ]

  expect_report(Run { entries, page_count: 2 }, 1, [
    "page-01.tif  attached NJ_01.tif in {label(2, "pages 1-2")}",
    "page-02.tif  attached NJ_02.tif in {label(2, "pages 1-2")}",
    "Wrote 2 of 2 pages.",
    "Check: {label(1, "first look")} has an attached file, but its subject names no page.",
    "Check page 2: {label(3, "fixes")} has a file named for the page, but its subject doesn't name it.",
    "Check: {label(4, "p9")} names a page that's outside the issue.",
  ])
}

test "a message that's passed over is pointed out, unless a later one replaced it" {
  (subject, parts, reason, affected): (Str, List<Text>, Reason, List<Int>) = each(
    ("Re: pages 4-5", [], :no_file, [4, 5]),
    ("pages 4-5", [attached("p4.tif", "4")], :unmatched, [5]),
    ("p5", [attached("a.tif", "")], :damaged, [5]),
    ("New art", [attached("p5.tif", "5")], :named_for_unlisted_page, [5]),
  )

  expect doubts_in([first_delivery(), entry(3, subject, parts)])
    == [Doubt { message: 1, reason, pages: affected }]

  // Only the second case delivers a page, whose attachment the inline image then replaces.
  expect doubts_in([first_delivery(), entry(1, subject, parts)]) == match reason {
    :unmatched => [Doubt { message: 0, reason: :replaced_file, pages: [4] }]
    :named_for_unlisted_page => [Doubt { message: 1, reason: :no_page }]
    else => []
  }
}

test "a missing page points to the messages that name it" {
  expect doubts_in([entry(1, "p6 is at this link", [])])
    == [Doubt { message: 0, reason: :no_file, pages: [6] }]
}

test "a doubtful choice within a message is pointed out" {
  (parts, reason, affected): (List<Text>, Reason, List<Int>) = each(
    ([attached("p4.tif", ""), attached("p5.tif", "5"), pasted("4"), pasted("5")], :damaged, [4]),
    (
      [attached("p4.tif", "4"), attached("p4 b.tif", "4"), attached("p5.tif", "5")],
      :several_files,
      [4],
    ),
    (
      [attached("p5.tif", "5"), attached("a.tif", "a"), attached("b.tif", "b"), pasted("4")],
      :unused_attachment,
      [4, 5],
    ),
  )

  expect doubts_in([entry(1, "pages 4-5", parts)])
    == [Doubt { message: 0, reason, pages: affected }]
}

test "a chosen file gets the first reason that applies, though the next does too" {
  (subject, parts, reason): (Str, List<Text>, Reason) = each(
    ("p4", [attached("p4.tif", ""), tiff("p4 b.tif"), tiff("p4 c.tif")], :damaged),
    ("p4", [tiff("p4 b.tif"), tiff("p4 c.tif"), tiff("a.tif")], :several_files),
    ("Re: p4", [tiff("p30.tif"), image("a.png")], :unused_attachment),
    ("Re: pp. 4-5", [image("a.png")], :reply_image),
    ("pp. 4-5", [image("a.png")], :spread),
    ("p4", [image("NJ_03.png")], :replaced_file),
    ("p4", [tiff("NJ_03.tif")], :used_despite_number),
    ("p4", [pdf("a.pdf")], :replaced_picture),
    ("p4", [tiff("a.tif")], :cut_off),
  )

  unclosed = entry(2, subject, parts).replace("--outer--", "--outer")
  found = doubts_in([art(1, "p4", ["old.tif"]), unclosed])
  expect found.filter(doubt => doubt.pages.has(4)).map(doubt => doubt.reason) == [reason]
}

expect doubts_in([entry(1, "p0", [pasted("art")])])
  == [Doubt { message: 0, reason: :outside_issue }]

expect doubts_in([entry(1, "pages 22-23", [pasted("art")])]) == [
  Doubt { message: 0, reason: :spread, pages: [22] },
  Doubt { message: 0, reason: :outside_issue },
]

expect doubts_in(["From ann@example.com\nSubject: p4\n{pasted("4")}"])
  == [Doubt { message: 0, reason: :no_date }]

test "a message with no date is used, and pointed out" with scenarios {
  entries = ["From ann@example.com\nSubject: p1\n{pasted("file")}"]
  expect_report(Run { entries, page_count: 1 }, 1, [
    `page-01.png  inline file in "p1" (ann@example.com, no date)`,
    "Wrote 1 of 1 page.",
    `Check: "p1" (ann@example.com, no date) has no date, so it counts as the oldest.`,
  ])
}

test "an empty revision isn't used, and Check lines come in the mailbox's order" with scenarios {
  entries = [
    "From ann@example.com\n{samples.multipart("From: Ann\nSubject: p3", [tiff("NJ_03.tif")])}\n",
    old_pages(),
    entry(2, "p1 rev", [attached("NJ_01.tif", "")]),
  ]

  expect_report(Run { entries, page_count: 3 }, 1, [
    "page-01.tif  attached NJ_01.tif in {label(1, "pages 1-2")}",
    "page-02.tif  attached NJ_02.tif in {label(1, "pages 1-2")}",
    `page-03.tif  attached NJ_03.tif in "p3" (Ann, no date)`,
    "Wrote 3 of 3 pages.",
    `Check: "p3" (Ann, no date) has no date, so it counts as the oldest.`,
    "Check page 1: {label(2, "p1 rev")} has a damaged file, which wasn't used.",
  ])
}

expect doubts_in([entry(1, "pages 4 5", [attached("NJ_04.tif", "4"), attached("NJ_05.tif", "5")])])
  == [Doubt { message: 0, reason: :unused_attachment, pages: [4] }]

expect doubts_in([first_delivery(), entry(3, "RE: p4", [pasted("a logo")])])
  == [Doubt { message: 1, reason: :reply_image, pages: [4] }]

test "an inline image only replaces an older attachment that could have been the page" {
  (older, is_replaced) = each(
    (entry(each(1, 2), "p4", [attached("a.tif", "art")]), true),
    (entry(1, "pages 4-5", [attached("a.pdf", "art", "application/pdf")]), true),
    (entry(1, "p4", [attached("a.tif", "")]), false),
    (entry(1, "New art", [attached("p4.tif", "art")]), false),
    (entry(1, "pages 4-5", [attached("p5.tif", "art")]), false),
    (entry(1, "p4", [pasted("art")]), false),
  )

  var expected = List<Doubt>()
  if older.contains("New art") { expected.push(Doubt { message: 0, reason: :no_page }) }
  if is_replaced {
    expected.push(Doubt { message: 1, reason: :replaced_file, pages: [4] })
  }

  expect doubts_in([older, entry(2, "p4 rev", [pasted("new")])]) == expected
}

test "a signature that replaces the art is pointed out, whatever its subject" with scenarios {
  subject = each("[EXT] RE: p1", "p1 rev")
  thanks = entry(2, subject, [image("image001.png")])
  entries = [art(1, "p1", ["NJ_01.tif"]), thanks]
  expect_report(Run { entries, page_count: 1 }, 1, [
    "page-01.png  inline image001.png in {label(2, subject)}",
    "Wrote 1 of 1 page.",
    "Check page 1: {label(2, subject)} has an inline image that replaced an attached file.",
  ])
}

test "a replaced attachment gets one line, even after another inline image" with scenarios {
  entries = [
    old_pages(),
    entry(2, "Re: p1", [image("image001.png")]),
    entry(3, "p2", [image("image001.png")]),
    entry(4, "p2 rev", [image("image002.png")]),
  ]

  expect_report(Run { entries, page_count: 2 }, 1, [
    "page-01.png  inline image001.png in {label(2, "Re: p1")}",
    "page-02.png  inline image002.png in {label(4, "p2 rev")}",
    "Wrote 2 of 2 pages.",
    "Check page 1: {label(2, "Re: p1")} is a reply, so its inline image may be a signature or an old version.",
    "Check page 2: {label(4, "p2 rev")} has an inline image that replaced an attached file.",
  ])
}

test "a file that isn't a picture only replaces an older picture that could have been the page" {
  batch = attached("a.pdf", "art", "application/pdf")
  (subject, parts, is_replaced): (Str, List<Text>, Bool) = each(
    ("p4", [attached("a.tif", "art")], true),
    ("p4", [pasted("art")], true),
    ("p4", [batch, pasted("art")], true),
    ("p4", [batch], false),
    ("p4", [attached("a.tif", "")], false),
    ("p5", [attached("p4.tif", "art")], false),
    ("pages 4-5", [attached("p5.tif", "art")], false),
  )

  // A picture in the same message isn't an older one.
  file = attached(each("script.pdf", "p4.pdf", "NJ_04.psb"), "new", "application/octet-stream")
  found = doubts_in([entry(2, "p4 rev", [file, pasted("preview")]), entry(1, subject, parts)])
  expect found
      .filter(doubt => doubt.message == 0)
      .map(doubt => (doubt.pages, "{doubt.reason.text}"))
    == if is_replaced {
      [([4], "has a file that isn't a picture, and it replaced a picture")]
    } else {
      []
    }
}

test "a PDF that replaces a picture is used, and pointed out" with scenarios {
  entries = [
    old_pages(),
    entry(2, "p3", [image("image001.png")]),
    entry(3, "Re: p1", [pdf("script.pdf")]),
    entry(4, "p2 - 4 Jan", [pdf("fix.pdf")]),
  ]

  expect_report(Run { entries, page_count: 4 }, 1, [
    "page-01.pdf  attached script.pdf in {label(3, "Re: p1")}",
    "page-02.pdf  attached fix.pdf in {label(4, "p2 - 4 Jan")} [one file for several pages]",
    "page-03.pdf  attached fix.pdf in {label(4, "p2 - 4 Jan")} [one file for several pages]",
    "page-04.pdf  attached fix.pdf in {label(4, "p2 - 4 Jan")} [one file for several pages]",
    "Wrote 4 of 4 pages.",
    "Check page 1: {label(3, "Re: p1")} has a file that isn't a picture, and it replaced a picture.",
    "Check pages 2-3: {label(4, "p2 - 4 Jan")} has a file that isn't a picture, and it replaced a picture.",
  ])
}

test "a revised PDF, a numbered icon and mail with no art leave no doubt" with scenarios {
  script = attached("script.docx", "words", "application/msword")
  entries = [
    entry(1, "p1", [pdf("first.pdf")]),
    entry(2, "p1 rev", [pdf("second.pdf")]),
    art(3, "p2", ["Icon_02.tif"]),
    entry(4, "lunch?", [image("image001.png")]),
    entry(5, "script", [script, attached("logo.png", "logo", "image/png")]),
  ]

  expect_report(Run { entries, page_count: 2 }, 0, [
    "page-01.pdf  attached second.pdf in {label(2, "p1 rev")}",
    "page-02.tif  attached Icon_02.tif in {label(3, "p2")}",
    "Wrote 2 of 2 pages.",
  ])
}

// Returns drawn mail with only undamaged art, and no replies or forwards. The messages all have one
// date, so each is later than those before it.
fn simplified(drawn: [Sent]) -> List<Sent> {
  drawn.map(sent => Sent {
    items: sent.items,
    files: sent.files
      .filter(file => file.may_be_page())
      .map(file => SentFile { ..file, damage: none }),
  })
}

// Returns what has to be said about the file that was chosen, going by how it was sent.
fn expected_lines(sent: SentFile, mailbox: [Message], choice: Choice) -> List<Text> {
  if sent.form is :pdf {
    was_picture = mailbox[..choice.message].any(older => {
      older.pages.has(choice.page)
        and older.files.any(file => file.extension != "pdf" and file.pages.has(choice.page))
    })

    if not was_picture { return [] }
    return ["has a file that isn't a picture, and it replaced a picture"]
  }

  basis = mailbox[choice.message].files[choice.file].basis
  if basis is :only_file {
    return ["has one picture for two pages, so it was taken as a spread"]
  }

  was_attached = mailbox[..choice.message].any(older => {
    older.pages.has(choice.page)
      and older.files.any(file => file.placement is :attached and file.pages.has(choice.page))
  })

  if sent.form is :inline_png and was_attached {
    return ["has an inline image that replaced an attached file"]
  }

  numbers = sent.bare_numbers()
  is_by_name = basis is :file_name and numbers.has(choice.page)
  if not is_by_name
      and numbers.any(number => 1 <= number <= model.page_count and number != choice.page) {
    return ["has a picture whose name may be for another page"]
  }

  []
}

fn read_drawn(sent: [Sent]) -> List<Message> {
  mbox.parse(model.mailbox_text(sent)).map(raw => mail.read(raw, model.page_count).message)
}

test "a chosen file gets one line if it may be the wrong art, and none if not" (
  drawn: List<SmallSent>,
) {
  sent = simplified(drawn)
  mailbox = read_drawn(sent)
  chosen = choices.plan(mailbox, model.page_count).chosen
  doubts = find(mailbox, chosen, model.page_count)
  for choice in chosen {
    reasons = doubts
      .filter(doubt => doubt.message == choice.message and doubt.pages.has(choice.page))
      .map(doubt => doubt.reason)

    // These are about the message's other files, and come first.
    if reasons is [:several_files | :unused_attachment] { continue }
    expect reasons.map(reason => "{reason.text}")
      == expected_lines(sent[choice.message].files[choice.file], mailbox, choice)
  }
}

expect doubts_in([entry(1, each("p4", "p5"), [attached("NJ_04-05.tif", "art")])])
  is [Doubt { reason: :used_despite_number, .. }]

expect doubts_in([entry(1, "pages 2-3", [attached("art1.tif", "2"), attached("art2.tif", "3")])])
  == [Doubt { message: 0, reason: :used_despite_number, pages: [2, 3] }]

test "a picture with another page's number is used, and pointed out" with scenarios {
  entries = [old_pages(), art(2, "p2 rev", ["NJ_01.tif"])]
  expect_report(Run { entries, page_count: 2 }, 1, [
    "page-01.tif  attached NJ_01.tif in {label(1, "pages 1-2")}",
    "page-02.tif  attached NJ_01.tif in {label(2, "p2 rev")}",
    "Wrote 2 of 2 pages.",
    "Check page 2: {label(2, "p2 rev")} has a picture whose name may be for another page.",
  ])
}

test "counters and numbers outside the issue leave no doubt" with scenarios {
  entries = [
    entry(1, "p1", [image("image001.png")]),
    entry(2, "p1 rev", [image("image002.png")]),
    art(3, "p2", ["art_v1.tif"]),
    art(4, "p3", ["NJ_2027.tif"]),
  ]

  expect_report(Run { entries, page_count: 3 }, 0, [
    "page-01.png  inline image002.png in {label(2, "p1 rev")}",
    "page-02.tif  attached art_v1.tif in {label(3, "p2")}",
    "page-03.tif  attached NJ_2027.tif in {label(4, "p3")}",
    "Wrote 3 of 3 pages.",
  ])
}

test "a guess gets a line if the message attaches a file for a page that it doesn't name" {
  stray = attached("p{each("0", "3", "5", "23", "3-600")}.tif", "art")
  (other, is_guess) = each(
    (pasted("art"), true),
    (attached("a.tif", "art"), true),
    (pasted_as("p4.png", "art"), false),
    (attached("NJ_04.tif", "art"), false),
  )

  later = entry(2, "pp. 3, 5", [attached("p3.tif", "3"), attached("p5.tif", "5")])
  expect doubts_in([entry(1, "p4", [stray, other]), later])
    == if is_guess {
      [Doubt { message: 0, reason: :unused_attachment, pages: [4] }]
    } else {
      []
    }
}

test "a signature doesn't stand in unnoticed for an attachment that was set aside" with scenarios {
  parts = [attached("P1010004.JPG", "art"), image("image001.png")]
  entries = [entry(1, "p1", parts)]
  expect_report(Run { entries, page_count: 1 }, 1, [
    "page-01.png  inline image001.png in {label(1, "p1")}",
    "Wrote 1 of 1 page.",
    "Check page 1: {label(1, "p1")} has an attachment that couldn't be matched to any page.",
  ])
}

test "a spare attachment is pointed out, and so are names that count the files" with scenarios {
  entries = [
    entry(1, "p1", [tiff("NJ_01.tif"), attached("reference.jpg", "reference", "image/jpeg")]),
    art(2, "pages 2-3", ["art1.tif", "art2.tif"]),
  ]

  expect_report(Run { entries, page_count: 3 }, 1, [
    "page-01.tif  attached NJ_01.tif in {label(1, "p1")}",
    "page-02.tif  attached art1.tif in {label(2, "pages 2-3")} [matched by order]",
    "page-03.tif  attached art2.tif in {label(2, "pages 2-3")} [matched by order]",
    "Wrote 3 of 3 pages.",
    "Check page 1: {label(1, "p1")} has an attachment that couldn't be matched to any page.",
    "Check pages 2-3: {label(2, "pages 2-3")} has a picture whose name may be for another page.",
  ])
}

// A wide file that narrower ones have replaced was still for the subject's pages.
expect doubts_in([
  entry(
    1,
    "pages 4-6",
    ["pp4-5.tif", "p4.tif", "p5.tif", "a.tif"].map(name => attached(name, "a")),
  ),
]) == []

// Returns each file's pages, and the doubts, for a message that has this file beside others.
fn outcome_with(file: Text, sent: Sent) -> (List<List<Int>>, List<Doubt>) {
  text = entry(1, sent.subject(), sent.files.map(other => other.part("art")) + [file])
  (mail.read(mbox.parse(text)[0], 22).message.files.map(each => each.pages), doubts_in([text]))
}

test "a name that Outlook made up says no more than image001 does" (drawn: SmallSent, name: Name) {
  if name is :logo | :icon(_) { return }  // A logo isn't a page, whoever named it.
  sent = simplified([drawn])[0]
  for form in Form.all {
    usual = SentFile { name: :plain, form }.part("art").replace("\"art.", "\"image001.")
    for prefix in ["Outlook-", "OUTLOOK-ab1", "outlook-x"] {
      made_up = SentFile { name, form }.part("art").replace("filename=\"", "filename=\"{prefix}")
      expect outcome_with(made_up, sent) == outcome_with(usual, sent)
    }
  }
}

test "a message with no other line gets one for just the old pages that its art is numbered for" (
  drawn: List<SmallSent>,
) {
  sent = simplified(drawn)
  mailbox = read_drawn(sent)
  chosen = choices.plan(mailbox, model.page_count).chosen
  doubts = find(mailbox, chosen, model.page_count)
  for index, message in sent {
    own = doubts.filter(doubt => doubt.message == index)
    if own.any(doubt => doubt.reason is not :numbered_for_old_page) {
      expect own.all(doubt => doubt.reason is not :numbered_for_old_page)
      continue
    }

    outdated = List.filled_by(model.page_count, before => before + 1).filter(page => {
      message.files.any(file => file.form is not :inline_png and file.bare_numbers().has(page))
        and not message.written().has(page)
        and not chosen.any(choice => choice.page == page and choice.message > index)
    })

    expect own.map(doubt => doubt.pages) == if outdated.is_empty() { [] } else { [outdated] }
  }
}

test "only an attachment's bare number of a page gets a line from a message that's replaced" {
  (file, outdated): (Text, List<Int>) = each(
    (attached("NJ_04-05.tif", "art"), [4, 5]),
    (attached("NJ_22-23.tif", "art"), [22]),
    (attached("NJ_04.tif", ""), [4]),
    (attached("{each("art_v4", "NJ_23", "p1_04", "Outlook-4")}.tif", "art"), []),
    (attached("NJ_04.docx", "words", "application/msword"), []),
    (pasted_as("NJ_04.png", "art"), []),
  )

  entries = [first_delivery(), entry(3, "p1", [file]), entry(4, "p1", [attached("a.tif", "new")])]
  expect doubts_in(entries).flat_map(doubt => doubt.pages) == outdated
}

test "art for an old page is still pointed out once its message's own page is revised"
    with scenarios {
  entries = [
    old_pages(),
    art(2, "Re: p1", ["NJ_01.tif", "NJ_02.tif"]),
    art(3, "p1 rev", ["NJ_01.tif"]),
  ]

  expect_report(Run { entries, page_count: 2 }, 1, [
    "page-01.tif  attached NJ_01.tif in {label(3, "p1 rev")}",
    "page-02.tif  attached NJ_02.tif in {label(1, "pages 1-2")}",
    "Wrote 2 of 2 pages.",
    "Check page 2: {label(2, "Re: p1")} has a file that may be for the page, but its subject doesn't name it.",
  ])
}

test "a later page settles art that's numbered for it, and checked hides the line" with scenarios {
  entries = [
    art(1, "pages 1-3", ["NJ_01.tif", "NJ_02.tif", "NJ_03.tif"]),
    art(2, "Re: p1", ["NJ_02.tif"]),
    art(3, "p2 rev", ["NJ_02.tif"]),
    entry(4, "Re: p1", [pdf("NJ_03.pdf")]),
    art(5, "p1 final", ["NJ_01.tif"]),
  ]

  decided: List<Text> = ["checked {label(4, "Re: p1")}"]
  expect_report(Run { entries, page_count: 3, decided }, 0, [
    "page-01.tif  attached NJ_01.tif in {label(5, "p1 final")}",
    "page-02.tif  attached NJ_02.tif in {label(3, "p2 rev")}",
    "page-03.tif  attached NJ_03.tif in {label(1, "pages 1-3")}",
    "Wrote 3 of 3 pages.",
    "Hid 1 Check line.",
  ])
}
