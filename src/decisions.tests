// Tests how the file of decisions is read, and then what each kind of decision does.
import server/scenarios { CommandResult, read_file, run_command, write_file }
import ./main { Run, expect_report, files_in, run_drawn, saved_as, with_mailbox }
import ./model
import ./samples {
  art, attached, entry, forward_of, image, images, label, old_pages, pasted, pdf, tiff,
  weeks_of_mail,
}

const reply = `"Re: p1" (Ann <ann@example.com>, 2027-01-01 02:00 UTC)`

test "blank lines, comments, outer spaces, CR LF and a byte order mark are ignored" {
  text = "{each("", "\u{feff}")}# skip this\n\n \t\n  # and this\n \tskip {reply} {each("", "\n")}"
  expect parse(text.replace("\n", each("\n", "\r\n")), 22).all
    == [Decision { line: 5, target: :message(reply), action: :skip }]
}

expect parse(each("", "\u{feff}", "\n"), 22).all == []

test "the first line that has none of the forms is refused" {
  words = each(
    "forget it",
    "{reply}",
    "skip",
    "skip from ",
    "skip ann@example.com",
    "Skip {reply}",
    "skip Re: p1",
    "pages 4 {reply}",
    "pages 4: p1",
    "pages {each("", "4,", "4 5", "7-4", "4-4", "4-", "-4", "+4", "1-2-3", "4 to 7", "p4")}: {reply}",
    "drop {reply}",
    "drop in {reply}",
    "drop  in {reply}",
    "drop a.tif in p1",
    "checked from ann@example.com",
    "skip \"Re: p1\"",
    "skip {reply} has no page files.",
  )

  expect parse("# Issue 4\nskip {reply}\n{words}\nnonsense", 22) fails BadLine {
    line: 3,
    problem: :no_form,
  }
}

test "a list keeps its order" {
  (list, expected): (Str, List<Span>) = each(
    ("5, 4", [Span.single(5), Span.single(4)]),
    ("1-3, 9", [Span { first: 1, last: 3 }, Span.single(9)]),
    ("22,01 - 2", [Span.single(22), Span { first: 1, last: 2 }]),
  )

  source = `"Re: p1" (Ann, no date)`
  expect parse("{each("page", "pages")} {list}: {source}", 22).all
    == [Decision { line: 1, target: :message(source), action: :pages(expected) }]
}

expect parse(
  "pages {each("0", "23", "0-2", "1, 21-23", "1-9223372036854775807")}: {reply}",
  22,
) fails BadLine { line: 1, problem: :outside_issue }

test "a message only gets one list" {
  first = "pages 4: {reply}\nchecked {reply}\npages 4: {reply.replace("02:00", "03:00")}"
  expect parse(first, 22).all.size == 3
  expect parse("{first}\npage {each(4, 5)}: {reply}\nnonsense", 22) fails BadLine {
    line: 4,
    problem: :second_list,
  }
}

type Piece = Int where 0 <= it < 14

test "each line is a decision, a comment or blank, or stops the run" (drawn: List<Piece>) {
  pieces: List<Str> = [
    "\nskip ",
    "from ",
    "\ndrop ",
    " in ",
    "\npages ",
    "4",
    "-",
    ", ",
    ": ",
    "\nchecked ",
    reply,
    "\n",
    "#",
    "é",
  ]

  text = drawn.map(piece => pieces[piece]).join("")
  lines = text.lines().map(line => line.trim())
  decided = parse(text, 22) catch bad {
    expect lines[bad.line - 1] != "" and not lines[bad.line - 1].starts_with("#")
    _ = parse(lines[..bad.line - 1].join("\n"), 22)
    return
  }

  expect decided.unmatched_lines([], []).map(line => lines[line - 1])
    == lines.filter(line => line != "" and not line.starts_with("#"))
}

table LineEnd         | text: Str  | is_for_any_line: Bool {
  unix                | "\n"       | true
  windows             | "\r\n"     | true
  old_mac             | "\r"       | true
  line_separator      | "\u{2028}" | false
  paragraph_separator | "\u{2029}" | false
  next_line           | "\u{85}"   | false
  vertical_tab        | "\u{b}"    | false
  form_feed           | "\u{c}"    | false
}

type Written = blank | comment | decision

test "each decision is read, and its line is counted, however the lines end" (
  drawn: List<(Written, LineEnd)>,
) {
  var text = "", line = 1, expected = List<Decision>()
  for index, (written, end) in drawn {
    text += match written {
      :blank => " "
      :comment => " # skip from {index}"
      :decision => "skip from {index}"
    }

    if written is :decision {
      expected.push(Decision { line, target: :sender("{index}"), action: :skip })
    }

    text += end.text
    if written is :decision and not end.is_for_any_line { text += "\n" }
    if written is :decision or end.is_for_any_line { line += 1 }
  }

  expect parse(text, 22).all == expected
}

test "a separator inside a decision is a part of it" {
  name = "a\u{2028}# b.tif"
  expect parse("{each("", "# c\u{2028}")}drop {name} in {reply}", 22).all
    == [Decision { line: 1, target: :message(reply), action: :drop(name) }]
}

fn with_my_proof() -> List<Text> {
  [old_pages(), entry(2, "Re: p1", [attached("NJ_01.tif", "proof")], "Me <me@example.com>")]
}

test "a decision isn't lost after a comment that ends in CR or U+2028" with scenarios {
  ending = each("\r", "\u{2028}")
  entries = with_my_proof()
  decided: List<Text> = ["# mine{ending}skip from me@example.com{ending}"]
  expect_report(Run { entries, page_count: 2, decided }, 0, [
    "page-01.tif  attached NJ_01.tif in {label(1, "pages 1-2")}",
    "page-02.tif  attached NJ_02.tif in {label(1, "pages 1-2")}",
    "Wrote 2 of 2 pages.",
    "Skipped 1 message.",
  ])
}

test "an empty file of decisions changes nothing" with scenarios {
  with_mailbox(weeks_of_mail(), () => {
    write_file("decisions", "")
    expect run_command("mail -p 10 -o a --decisions decisions") == run_command("mail -p 10 -o b")
  })
}

test "decisions that can't be used stop the run before any page is written" with scenarios {
  (name, complaint) = each(
    ("absent", "no such file"),
    ("latin1", "UTF-8"),
    ("outside", "latest-pages: line 3 of the decisions has a page that's outside the issue\n"),
    ("wrong", "latest-pages: line 2 of the decisions isn't a skip, "),
  )

  with_mailbox(weeks_of_mail(), () => {
    write_file("latin1", [u8('#'), 0xe9])
    source = label(3, "Lunch?")
    write_file("outside", "# Nightjar 4\nchecked {source}\npages 10-11: {source}\nforget it\n")
    write_file("wrong", "# Issue 4\nforget it\n")
    outcome = run_command("mail -p 10 -o art --decisions {name}")
    expect outcome.exit_code == 2 and outcome.stdout == "" and outcome.stderr.contains(complaint)
    expect read_file("art/page-01.tif") is none
  })
}

test "a second --decisions stops the run before the folder is touched" with scenarios {
  with_mailbox(with_my_proof(), () => {
    write_file("mine.txt", "skip from me@example.com\n")
    write_file("issue.txt", "# Nothing yet.\n")
    outcome = run_command("mail --pages 2 --out art --decisions mine.txt --decisions issue.txt")
    expect outcome.exit_code == 2
      and outcome.stdout == ""
      and outcome.stderr.contains("--decisions")
    expect files_in("art") == []
  })
}

type DecisionsOption = spaced | joined | absent

test "each file of decisions on the command line applies, or the run stops" (
  options: [DecisionsOption; 3],
) with scenarios {
  words = options.map(option => match option {
    :spaced => "--decisions mine.txt "
    :joined => "--decisions=mine.txt "
    :absent => ""
  })

  with_mailbox(with_my_proof(), () => {
    write_file("mine.txt", "skip from me@example.com\n")

    // The other options may still be repeated, and the last one counts.
    outcome = run_command("{words[0]}mail -p 9 {words[1]}-p 2 {words[2]}-o art")
    given = options.count(option => option is not :absent)
    if given > 1 {
      expect outcome.exit_code == 2 and outcome.stderr.contains("--decisions")
      expect files_in("art") == []
    } else {
      expect outcome.exit_code == 0
      expect read_file("art/page-01.tif") == if given == 1 { "NJ_01.tif" } else { "proof" }
    }
  })
}

test "a decision that fits no message gets a line, after the others" with scenarios {
  entries = [art(1, "p1", ["a.tif"]), art(2, "p1 rev", ["b.tif"]), art(3, "Re: p1", [])]
  decided: List<Text> = [
    "skip {label(2, "P1 rev")}",
    "skip {label(2, "p1 rev")}",
    "",
    "skip {label(2, "p1 rev")}",
    "skip {label(4, "Re: p1")}",
  ]

  expect_report(Run { entries, page_count: 1, decided }, 1, [
    "page-01.tif  attached a.tif in {label(1, "p1")}",
    "Wrote 1 of 1 page.",
    "Skipped 1 message.",
    "Check page 1: {label(3, "Re: p1")} has no page files.",
    "Check: line 1 of the decisions matches nothing.",
    "Check: line 5 of the decisions matches nothing.",
  ])
}

test "a decision that fits no message is enough for exit code 1" with scenarios {
  entries = [art(1, "p1", ["a.tif"])]
  decided: List<Text> = ["skip {label(1, "p1", "Bo")}"]
  expect_report(Run { entries, page_count: 1, decided }, 1, [
    "page-01.tif  attached a.tif in {label(1, "p1")}",
    "Wrote 1 of 1 page.",
    "Check: line 1 of the decisions matches nothing.",
  ])
}

test "a near miss matches nothing, and changes nothing" with scenarios {
  entries = [art(1, "p1", ["NJ_01.tif"]), art(2, "Re: p1", []), art(3, "Re: p1", [])]
  decided: List<Text> = [
    "# Nightjar 4",
    "skip {label(4, "Re: p1")}",
    "checked {label(2, "Re: p1")}",
    "",
    "drop nj_01.tif in {label(1, "p1")}",
    "skip from example.com",
  ]

  expect_report(Run { entries, page_count: 1, decided }, 1, [
    "page-01.tif  attached NJ_01.tif in {label(1, "p1")}",
    "Wrote 1 of 1 page.",
    "Hid 1 Check line.",
    "Check page 1: {label(3, "Re: p1")} has no page files.",
    "Check: line 2 of the decisions matches nothing.",
    "Check: line 5 of the decisions matches nothing.",
    "Check: line 6 of the decisions matches nothing.",
  ])
}

test "a skip leaves out each message that's printed so, and no other" with scenarios {
  entries = [
    art(2, "p1 rev", ["wrong.tif"]),
    art(1, "p1", ["a.tif"]),
    art(2, "p1 rev", ["wrong again.tif"]),
    art(2, "p2 rev", ["b.tif"]),
  ]

  decided: List<Text> = ["skip {label(2, "p1 rev")}"]
  expect_report(Run { entries, page_count: 2, decided }, 0, [
    "page-01.tif  attached a.tif in {label(1, "p1")}",
    "page-02.tif  attached b.tif in {label(2, "p2 rev")}",
    "Wrote 2 of 2 pages.",
    "Skipped 2 messages.",
  ])
}

test "any message can be named by pasting it from the report" with scenarios {
  (headers, printed) = each(
    ("Subject: =?utf-8?Q?p1=09=1B!?=", "\"p1\u{fffd}\u{fffd}!\" (ann@example.com, no date)"),
    (`Subject: # "p1" (a, b): c`, `"# "p1" (a, b): c" (ann@example.com, no date)`),
    ("From: =?utf-8?Q?Zo=C3=AB?= (art)", `"" (Zoë (art), no date)`),
  )

  entries = ["From ann@example.com\n{headers}\n{attached("a.tif", "art")}"]
  with_mailbox(entries, () => {
    expect run_command("mail -p 1 -o art").stdout.contains(printed)
  })

  decided: List<Text> = ["skip {printed}"]
  expect_report(Run { entries, page_count: 1, decided }, 1, [
    "Wrote 0 of 1 page.",
    "Never received: 1",
    "Skipped 1 message.",
  ])
}

test "skip from leaves out all my own mail" with scenarios {
  homer = "Homer <home@example.com>"
  entries = [
    old_pages(),
    entry(2, "Re: p1", [pdf("lettered.pdf")], "Me <Me@Example.com>"),
    entry(3, "p2 rev", [tiff("NJ_02 new.tif")], homer),
    entry(4, "invoice", [pdf("invoice.pdf")], "me@example.com"),
  ]

  decided: List<Text> = ["skip from me@example.com"]
  expect_report(Run { entries, page_count: 2, decided }, 0, [
    "page-01.tif  attached NJ_01.tif in {label(1, "pages 1-2")}",
    "page-02.tif  attached NJ_02 new.tif in {label(3, "p2 rev", homer)}",
    "Wrote 2 of 2 pages.",
    "Skipped 2 messages.",
  ])
}

test "skip from goes by the whole From address, and by whoever forwarded" with scenarios {
  (headers, is_skipped) = each(
    ("From: ZOË@example.COM", true),
    ("From: \"Ray, Zoë\" <zoë@example.com>", true),
    ("From: zoë@example.com (Zoë)", true),
    ("From: ann@example.com, zoë@example.com", true),
    ("From: mizoë@example.com", false),
    ("From: zoë@example.com.au", false),
    ("From: \"zoë@example.com\" <ann@example.com>", false),
    ("From: =?utf-8?Q?=3Czo=C3=AB=40example=2Ecom=3E=2C?= <ann@example.com>", false),
    ("From: ann@example.com\nSender: zoë@example.com\nTo: zoë@example.com", false),
  )

  forward = samples.forwarded("From: {each("zoë", "ann")}@example.com", [pasted("art")])
  message = samples.multipart("{headers}\nSubject: p1", [forward])
  with_mailbox(["From zoë@example.com Fri Jan  1 00:00:00 2027\n{message}"], () => {
    write_file("decisions", "skip from Zoë@Example.com")
    outcome = run_command("mail -p 1 -o art --decisions decisions")
    expect (read_file("art/page-01.png") is none) == is_skipped
    expect outcome.stdout.ends_with(
      if is_skipped { "Skipped 1 message.\n" } else { "matches nothing.\n" }
    )
  })
}

test "with no From header, skip from goes by the sender that's printed" with scenarios {
  entries = ["From ann@example.com\nSubject: p1\n{pasted("1")}"]
  decided: List<Text> = ["skip from ann@example.com"]
  expect_report(Run { entries, page_count: 1, decided }, 1, [
    "Wrote 0 of 1 page.",
    "Never received: 1",
    "Skipped 1 message.",
  ])
}

test "the lines of a message that I've checked are only counted" with scenarios {
  entries = [old_pages(), entry(2, "p1 rev", [image("image001.png")]), art(3, "Re: pages 2-3", [])]

  decided: List<Text> = [
    "\u{feff}# read on Friday\r",
    "\r",
    "  checked {label(2, "p1 rev")} \r",
    "checked {label(3, "Re: pages 2-3")}",
  ]

  expect_report(Run { entries, page_count: 2, decided }, 0, [
    "page-01.png  inline image001.png in {label(2, "p1 rev")}",
    "page-02.tif  attached NJ_02.tif in {label(1, "pages 1-2")}",
    "Wrote 2 of 2 pages.",
    "Hid 3 Check lines.",
  ])
}

test "a skip outweighs checked, and a missing page still gives exit code 1" with scenarios {
  other = "Nightjar #5 pages 1-2"
  entries = [art(1, "p1", ["NJ_01.tif"]), art(2, other, ["p1.tif", "p2.tif"]), art(3, "Re: p1", [])]
  decided: List<Text> = [
    "checked {label(2, other)}",
    "skip {label(2, other)}",
    "checked {label(3, "Re: p1")}",
  ]

  expect_report(Run { entries, page_count: 2, decided }, 1, [
    "page-01.tif  attached NJ_01.tif in {label(1, "p1")}",
    "Wrote 1 of 2 pages.",
    "Never received: 2",
    "Skipped 1 message.",
    "Hid 1 Check line.",
  ])
}

test "checking a message doesn't hide a later one's line about the same page" with scenarios {
  entries = [art(1, "p1", ["a.tif"]), art(2, "Re: p1", []), art(3, "Re: p1", [])]
  decided: List<Text> = ["checked {label(1, "p1")}", "checked {label(2, "Re: p1")}"]
  expect_report(Run { entries, page_count: 1, decided }, 1, [
    "page-01.tif  attached a.tif in {label(1, "p1")}",
    "Wrote 1 of 1 page.",
    "Hid 1 Check line.",
    "Check page 1: {label(3, "Re: p1")} has no page files.",
  ])
}

test "checked only hides its own message's lines, and every decision is accounted for" (
  sent: List<model.SmallSent>,
  drawn: List<model.Drawn>,
) with scenarios {
  decided = model.decisions_for(sent, drawn)
  checked = decided.filter(decision => decision.effect is :checked).map(decision => decision.label)
  with_mailbox([], () => {
    unchecked = decided.filter(decision => decision.effect is not :checked)
    before = run_drawn(sent, unchecked, "plain").stdout.lines().map(line => copy line)
    doubts =
      before.filter(line => line.starts_with("Check") and not line.starts_with("Check: line"))
    shown = doubts.filter(line => not checked.any(source => line.contains(source)))

    var lines =
      before.filter(line => not line.starts_with("Check") and not line.starts_with("Skipped"))
    skipped = sent.count(message => message.is_skipped(decided))
    hidden = doubts.size - shown.size
    if skipped > 0 {
      lines.push("Skipped {skipped} message{if skipped > 1 { "s" } else { "" }}.")
    }

    if hidden > 0 {
      lines.push("Hid {hidden} Check line{if hidden > 1 { "s" } else { "" }}.")
    }

    lines.extend(shown)
    for index, decision in decided {
      if sent.any(message => decision.fits(message)) { continue }
      lines.push("Check: line {index + 1} of the decisions matches nothing.")
    }

    is_ready = not lines.any(line => line.starts_with("Check") or line.starts_with("Never"))
    expect run_drawn(sent, decided, "art")
      == CommandResult { exit_code: if is_ready { 0 } else { 1 }, stdout: lines.join("\n") + "\n" }
    for page in 1..=model.page_count { expect saved_as(page) == saved_as(page, "plain") }
  })
}

test "a drop takes a file out of its own message, whose others are matched afresh" with scenarios {
  entries = [
    entry(1, "pages 1-2", images(["image001.png", "image002.png", "image003.png"])),
    art(2, "p3", ["p3 in pencil.tif", "p3 inked.tif"]),
    entry(3, "p4", images(["image003.png"])),
  ]

  decided: List<Text> = [
    "drop image003.png in {label(1, "pages 1-2")}",
    "drop p3 in pencil.tif in {label(2, "p3")}",
  ]

  expect_report(Run { entries, page_count: 4, decided }, 0, [
    "page-01.png  inline image001.png in {label(1, "pages 1-2")} [matched by order]",
    "page-02.png  inline image002.png in {label(1, "pages 1-2")} [matched by order]",
    "page-03.tif  attached p3 inked.tif in {label(2, "p3")}",
    "page-04.png  inline image003.png in {label(3, "p4")}",
    "Wrote 4 of 4 pages.",
  ])
}

test "a drop's name and its subject may each have the word in, and quotes" with scenarios {
  (sent, name) = each(
    (`typo in \"boom\" (2).tif`, `typo in "boom" (2).tif`),
    ("\u{200e}b.tif", each("\u{200e}b.tif", "\u{fffd}b.tif")),
  )

  subject = each("p1", `p1 typo in "boom" (again)`)
  decided: List<Text> = [
    "drop {name} in {label(1, subject)}",
    "drop {name}x in {label(1, subject)}",
  ]
  entries = [art(1, subject, [sent, "a.tif", sent])]
  expect_report(Run { entries, page_count: 1, decided }, 1, [
    "page-01.tif  attached a.tif in {label(1, subject)}",
    "Wrote 1 of 1 page.",
    "Check: line 2 of the decisions matches nothing.",
  ])
}

test "a drop only matches a file that may be a page, even in a skipped message" with scenarios {
  other_pages = samples.multipart("Subject: p2", images(["b.png"]), "inner")
  parts = [
    attached("a.tif", ""),
    attached("logo.png", "logo"),
    attached("notes.txt", "notes"),
    attached("c.eml", other_pages, "message/rfc822"),
    pasted("nameless"),
  ]

  names: List<Str> = ["a.tif", "b.png", "logo.png", "notes.txt", "c.eml", "file"]
  decided = names.map(name => "drop {name} in {label(1, "p1")}") + ["skip {label(1, "p1")}"]
  entries = [entry(1, "p1", parts), art(1, "p1", [])]
  expect_report(Run { entries, page_count: 1, decided }, 1, [
    "Wrote 0 of 1 page.",
    "Never received: 1",
    "Skipped 2 messages.",
    "Check: line 3 of the decisions matches nothing.",
    "Check: line 4 of the decisions matches nothing.",
    "Check: line 5 of the decisions matches nothing.",
    "Check: line 6 of the decisions matches nothing.",
  ])
}

test "decided pages stand in for a subject's, and a later revision still wins" with scenarios {
  entries = [
    art(1, "pages 1-4", ["NJ_01.tif", "NJ_02.tif", "NJ_03.tif", "NJ_04.tif"]),
    art(2, "Re: pages 1-4", ["fixed.tif"]),
    entry(3, "see below", [
      forward_of("p3 rev", ["new_03.tif"]),
      forward_of("p4 rev", ["new_04.tif"]),
    ]),
    art(4, "p4 again", ["newest_04.tif"]),
  ]

  decided: List<Text> = [
    "page 2: {label(2, "Re: pages 1-4")}",
    "pages 3-4: {label(3, "see below")}",
  ]
  expect_report(Run { entries, page_count: 4, decided }, 0, [
    "page-01.tif  attached NJ_01.tif in {label(1, "pages 1-4")}",
    "page-02.tif  attached fixed.tif in {label(2, "Re: pages 1-4")}",
    "page-03.tif  attached new_03.tif in {label(3, "see below")}",
    "page-04.tif  attached newest_04.tif in {label(4, "p4 again")}",
    "Wrote 4 of 4 pages.",
  ])
}

test "the rules for order, replies and lone pictures hold of decided pages" with scenarios {
  entries = [
    art(1, "pages 1-2", ["second.tif", "first.tif"]),
    entry(2, "Re: lunch", images(["image001.png", "image002.png"])),
    art(3, "art", ["art.tif"]),
  ]

  decided: List<Text> = [
    "pages 2, 1: {label(1, "pages 1-2")}",
    "drop image002.png in {label(2, "Re: lunch")}",
    "page 3: {label(2, "Re: lunch")}",
    "pages 4-6: {label(3, "art")}",
  ]

  expect_report(Run { entries, page_count: 6, decided }, 1, [
    "page-01.tif  attached first.tif in {label(1, "pages 1-2")} [matched by order]",
    "page-02.tif  attached second.tif in {label(1, "pages 1-2")} [matched by order]",
    "page-03.png  inline image001.png in {label(2, "Re: lunch")}",
    "Wrote 3 of 6 pages.",
    "Never received: 4-6",
    "Check page 3: {label(2, "Re: lunch")} is a reply, so its inline image may be a signature or an old version.",
    "Check pages 4-6: {label(3, "art")} has files, but none could be matched to the page.",
  ])
}

test "a name still outweighs a decided page, and the subject's own pages are gone" with scenarios {
  source = label(1, "pp. 1, 30")
  entries = [art(1, "pp. 1, 30", ["p1.tif"])]
  decided: List<Text> = ["page 2: {source}"]
  expect_report(Run { entries, page_count: 2, decided }, 1, [
    "Wrote 0 of 2 pages.",
    "Never received: 1-2",
    "Check page 1: {source} has a file named for the page, but its subject doesn't name it.",
    "Check page 2: {source} has files, but none could be matched to the page.",
  ])
}

// Returns the report's lines about the mail, without the subjects, which are in quotes.
fn lines_about_mail(stdout: Str) -> List<Text> {
  stdout.lines()
    .filter(line => not line.starts_with("Skipped") and not line.starts_with("Check: line"))
    .map(line => line.cut('"').0 + (line.cut_last('"').1 else ""))
}

test "decided mail gives the pages and the lines that it would if it were sent so" (
  sent: List<model.SmallSent>,
  drawn: List<model.Drawn>,
) with scenarios {
  decided = model.decisions_for(sent, drawn.filter(each => each.verdict is not :checked))
  rewritten = sent.map(message => message.as_decided(decided))
  with_mailbox([], () => {
    outcome = run_drawn(sent, decided, "art")
    expect outcome.stderr == ""
    expect lines_about_mail(outcome.stdout)
      == lines_about_mail(run_drawn(rewritten, [], "plain").stdout)
    for page in 1..=model.page_count {
      expected = model.current_file(rewritten, page)
      expect saved_as(page) == if expected is some(file) { [file] } else { [] }
    }
  })
}
