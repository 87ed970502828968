import extra/mbox
import ./mail
import ./samples { attached, entry, pasted }

fn doubts_in(entries: [Text]) -> List<Doubt> {
  mailbox = mbox.parse(entries.join("")).map(raw => mail.read(raw, 22).message)
  find(mailbox, choices.plan(mailbox, 22).chosen, 22)
}

fn first_delivery() -> Text { entry(2, "pages 4-5", [pasted("4"), pasted("5")]) }

expect doubts_in([first_delivery(), entry(3, "Lunch?", [attached("menu4.tif", "menu")])]) == []

test "a message that's passed over is pointed out, unless a later one replaced it" {
  (subject, parts, reason, affected): (Str, List<Text>, Reason, List<Int>) = each(
    ("Re: pages 4-5", [], :no_file, [4, 5]),
    ("pages 4-5", [attached("p4.tif", "4")], :unmatched, [5]),
    ("p5", [attached("a.tif", "")], :damaged, [5]),
    ("New art", [attached("p5.tif", "5")], :not_in_subject, [5]),
  )

  expect doubts_in([first_delivery(), entry(3, subject, parts)])
    == [Doubt { message: 1, reason, pages: affected }]

  // Only the second case delivers a page, whose attachment the inline image then replaces.
  replaced = Doubt { message: 0, reason: :replaced_file, pages: [4] }
  expect doubts_in([first_delivery(), entry(1, subject, parts)])
    == if reason is :unmatched { [replaced] } else { [] }
}

test "a missing page points to the messages that name it" {
  expect doubts_in([entry(1, "p6 is at this link", [])])
    == [Doubt { message: 0, reason: :no_file, pages: [6] }]
}

test "a doubtful choice within a message is pointed out" {
  (parts, reason, affected): (List<Text>, Reason, List<Int>) = each(
    ([attached("p4.tif", ""), attached("p5.tif", "5"), pasted("4"), pasted("5")], :damaged, [4]),
    (
      [attached("p4.tif", "4"), attached("p4 b.tif", "4"), attached("p5.tif", "5")],
      :several_files,
      [4],
    ),
    (
      [attached("p5.tif", "5"), attached("a.tif", "a"), attached("b.tif", "b"), pasted("4")],
      :unused_attachment,
      [4, 5],
    ),
  )

  expect doubts_in([entry(1, "pages 4-5", parts)])
    == [Doubt { message: 0, reason, pages: affected }]
}

expect doubts_in([entry(1, "p0", [pasted("art")])])
  == [Doubt { message: 0, reason: :outside_issue }]

expect doubts_in([entry(1, "pages 22-23", [pasted("art")])]) == [
  Doubt { message: 0, reason: :spread, pages: [22] },
  Doubt { message: 0, reason: :outside_issue },
]

expect doubts_in(["From ann@example.com\nSubject: p4\n{pasted("4")}"])
  == [Doubt { message: 0, reason: :no_date }]

expect doubts_in([entry(1, "pages 4 5", [attached("NJ_04.tif", "4"), attached("NJ_05.tif", "5")])])
  == [Doubt { message: 0, reason: :unused_attachment, pages: [4] }]

expect doubts_in([first_delivery(), entry(3, "RE: p4", [pasted("a logo")])])
  == [Doubt { message: 1, reason: :reply_image, pages: [4] }]

test "an inline image only replaces an older attachment that could have been the page" {
  (older, is_replaced) = each(
    (entry(each(1, 2), "p4", [attached("a.tif", "art")]), true),
    (entry(1, "pages 4-5", [attached("a.pdf", "art", "application/pdf")]), true),
    (entry(1, "p4", [attached("a.tif", "")]), false),
    (entry(1, "New art", [attached("p4.tif", "art")]), false),
    (entry(1, "pages 4-5", [attached("p5.tif", "art")]), false),
    (entry(1, "p4", [pasted("art")]), false),
  )

  expect doubts_in([older, entry(2, "p4 rev", [pasted("new")])])
    == if is_replaced { [Doubt { message: 1, reason: :replaced_file, pages: [4] }] } else { [] }
}
