// Runs the real main on a simulated machine. The helpers for that come first, and are shared with
// the tests of each topic. The tests here are about the command and the report as a whole.
import server/scenarios { CommandResult, read_file, run_command, write_file }
import ./model
import ./samples {
  art, attached, entry, image, label, old_pages, pasted, pasted_as, pdf, shown_in_order,
  weeks_of_mail,
}

pub fn with_mailbox(entries: [Text], scene: fn()) {
  text = entries.join("")
  scenarios.run(main, autostart: false, files: [("mail", text.bytes)], scene)
}

// Returns the name and contents of each file in a folder, in order of name.
pub fn files_in(out: Str) -> List<(Text, Text)> {
  var files = List<(Text, Text)>()
  scenarios.main_host().edit_disk(disk => {
    for path, bytes in disk.files {
      if path.strip_prefix("{out}/") is some(name) { files.push((name, bytes.utf8_lossy())) }
    }
  })

  files.sorted()
}

pub fn reported(exit_code: u8, lines: [Text]) -> CommandResult {
  CommandResult { exit_code, stdout: lines.join("\n") + "\n" }
}

// What the tool is given. `entries` make up the mailbox, and `decided` the file of decisions.
pub data Run {
  entries: [Text],
  page_count: Int,
  decided: List<Text> = [],
  keeps_names: Bool = false,
}

// Runs the tool, and compares its exit code, its report and its whole folder. Unless `files` gives
// the folder, each page has to hold the name of the file that its line gives, as a `tiff` does.
pub fn expect_report(given: Run, exit_code: u8, lines: [Text], files: List<(Text, Text)>? = none) {
  with_mailbox(given.entries, () => {
    var command = "mail -p {given.page_count} -o art"
    if given.keeps_names { command += " --keep-names" }
    if not given.decided.is_empty() {
      write_file("decisions", given.decided.join("\n"))
      command += " --decisions decisions"
    }

    expect run_command(command) == reported(exit_code, lines)
    expect files_in("art") == (files else files_named_in(lines)).sorted()
  })
}

// Returns the name that each of a report's files was saved under, and the one that it was sent as.
fn files_named_in(lines: [Text]) -> List<(Text, Text)> {
  var files = List<(Text, Text)>()
  for line in lines {
    (start, some(source)) = line.cut_text("  ") else continue
    saved = start.cut_text(": ").1 else start
    sent = source.cut_text(" in \"").0.trim_prefix("attached ").trim_prefix("inline ")
    _ = files.push_unique((saved, sent))
  }

  files
}

// Returns the name and contents of each file in the folder that could be this page.
pub fn saved_as(page: Int, out: Str = "art") -> List<(Text, Text)> {
  model.Form.all.filter_map(form => {
    name = "page-0{page}.{form.extension}"
    (name, try read_file("{out}/{name}"))
  })
}

// Runs the tool on drawn mail, with the pages going to `out`.
pub fn run_drawn(sent: [model.Sent], decided: [model.Decision], out: Str) -> CommandResult {
  var text = ""
  for position, message in sent { text += message.entry(position) }
  write_file("{out}.mbox", text)
  write_file("{out}.txt", decided.map(decision => decision.line()).join("\n"))
  run_command("{out}.mbox -p {model.page_count} -o {out} --decisions {out}.txt")
}

test "the current pages are written, and the missing ones are listed" with scenarios {
  with_mailbox(weeks_of_mail(), () => {
    stdout = """
      page-01.tif  attached NJ_01.tif in "pp. 1, 9" (Ann, 2027-01-04 12:00 UTC)
      page-04.png  inline file in "pages 4-5" (Ann, 2027-01-02 12:00 UTC) [matched by order]
      page-05.tif  attached final.tif in "p5 rev" (Ann, 2027-01-09 12:00 UTC)
      page-09.tif  attached NJ_09.tif in "pp. 1, 9" (Ann, 2027-01-04 12:00 UTC)
      Wrote 4 of 10 pages.
      Never received: 2-3, 6-8, 10
      Check: "Lunch?" (Ann, 2027-01-03 12:00 UTC) has an attached file, but its subject names no page.

      """

    expect run_command("mail --pages 10 --out art") == CommandResult { exit_code: 1, stdout }
    expect read_file("art/page-01.tif") == "1"
    expect read_file("art/page-04.png") == "4 old"
    expect read_file("art/page-05.tif") == "5 new"
    expect read_file("art/page-05.png") is none
    expect read_file("art/page-09.tif") == "9"
  })
}

test "a complete issue exits with 0, and a subject can't control the terminal" with scenarios {
  with_mailbox([entry(1, "p1 =?utf-8?Q?=1B[2J=0A!?=", [pasted("1")])], () => {
    source = "\"p1 \u{fffd}[2J\u{fffd}!\" (Ann, 2027-01-01 12:00 UTC)"
    expect run_command("mail -p 1 -o art")
      == CommandResult { stdout: "page-01.png  inline file in {source}\nWrote 1 of 1 page.\n" }
  })
}

test "an empty mailbox has no pages" with scenarios {
  with_mailbox([], () => {
    expect run_command("mail -p 22 -o art")
      == CommandResult { exit_code: 1, stdout: "Wrote 0 of 22 pages.\nNever received: 1-22\n" }
  })
}

test "bad arguments and bad mailboxes exit with 2" with scenarios {
  (arguments, complaint) = each(
    ("mail -p 0 -o art", "must be at least 1"),
    ("mail -o art", "--pages"),
    ("absent -p 22 -o art", "no such file"),
    ("notes -p 22 -o art", "mbox"),
  )

  with_mailbox([], () => {
    write_file("notes", "Dear Ann,\n")
    outcome = run_command(arguments)
    expect outcome.exit_code == 2 and outcome.stdout == "" and outcome.stderr.contains(complaint)
  })
}

test "a complete issue that has something to check exits with 1" with scenarios {
  batch = attached("all.pdf", "art", "application/pdf")
  entries = [entry(1, "pages 1-5", [batch]), entry(2, "Re: pp. 1-2, 4", [])]
  with_mailbox(entries, () => {
    outcome = run_command("mail -p 4 -o art")
    expect outcome.exit_code == 1
    expect outcome.stdout.lines().last_items(4) == [
      "page-04.pdf  attached all.pdf in {label(1, "pages 1-5")} [one file for several pages]",
      "Wrote 4 of 4 pages.",
      "Check: {label(1, "pages 1-5")} names a page that's outside the issue.",
      "Check pages 1-2, 4: {label(2, "Re: pp. 1-2, 4")} has no page files.",
    ]
  })
}

test "one picture doesn't replace a batch" with scenarios {
  fix = each(attached("fixed.tif", "fix"), attached("NJ_05.tif", "fix"), pasted("fix"))
  batch = art(1, "pages 1-3", ["NJ_01.tif", "NJ_02.tif", "NJ_03.tif"])
  entries = [batch, entry(2, "Re: pages 1-3", [fix])]
  expect_report(Run { entries, page_count: 3 }, 1, [
    "page-01.tif  attached NJ_01.tif in {label(1, "pages 1-3")}",
    "page-02.tif  attached NJ_02.tif in {label(1, "pages 1-3")}",
    "page-03.tif  attached NJ_03.tif in {label(1, "pages 1-3")}",
    "Wrote 3 of 3 pages.",
    "Check pages 1-3: {label(2, "Re: pages 1-3")} has files, but none could be matched to the page.",
  ])
}

test "one picture isn't two pages that are apart" with scenarios {
  picture = attached("Art.TIFF", "art", "application/octet-stream")
  entries = [entry(1, "pp. 1, 3", [picture])]
  expect_report(Run { entries, page_count: 3 }, 1, [
    "Wrote 0 of 3 pages.",
    "Never received: 1-3",
    "Check pages 1, 3: {label(1, "pp. 1, 3")} has files, but none could be matched to the page.",
  ])
}

test "one picture for two neighboring pages is pointed out as a spread" with scenarios {
  entries = [art(1, "pp. 1-2 spread", ["spread.tif"])]
  expect_report(Run { entries, page_count: 2 }, 1, [
    "page-01.tif  attached spread.tif in {label(1, "pp. 1-2 spread")} [one file for several pages]",
    "page-02.tif  attached spread.tif in {label(1, "pp. 1-2 spread")} [one file for several pages]",
    "Wrote 2 of 2 pages.",
    "Check pages 1-2: {label(1, "pp. 1-2 spread")} has one picture for two pages, so it was taken as a spread.",
  ])
}

test "a lone PDF, or a picture that's named for its pages, leaves no doubt" with scenarios {
  batch = entry(1, "pages 1-3", [pdf("batch.pdf")])
  entries = [batch, art(2, "pp. 4-5", ["NJ_04-05.tif"])]
  expect_report(Run { entries, page_count: 5 }, 0, [
    "page-01.pdf  attached batch.pdf in {label(1, "pages 1-3")} [one file for several pages]",
    "page-02.pdf  attached batch.pdf in {label(1, "pages 1-3")} [one file for several pages]",
    "page-03.pdf  attached batch.pdf in {label(1, "pages 1-3")} [one file for several pages]",
    "page-04.tif  attached NJ_04-05.tif in {label(2, "pp. 4-5")}",
    "page-05.tif  attached NJ_04-05.tif in {label(2, "pp. 4-5")}",
    "Wrote 5 of 5 pages.",
  ])
}

test "a signature that replaces the art is pointed out, whatever its subject" with scenarios {
  subject = each("[EXT] RE: p1", "p1 rev")
  thanks = entry(2, subject, [image("image001.png")])
  entries = [art(1, "p1", ["NJ_01.tif"]), thanks]
  expect_report(Run { entries, page_count: 1 }, 1, [
    "page-01.png  inline image001.png in {label(2, subject)}",
    "Wrote 1 of 1 page.",
    "Check page 1: {label(2, subject)} has an inline image that replaced an attached file.",
  ])
}

test "a replaced attachment gets one line, even after another inline image" with scenarios {
  entries = [
    old_pages(),
    entry(2, "Re: p1", [image("image001.png")]),
    entry(3, "p2", [image("image001.png")]),
    entry(4, "p2 rev", [image("image002.png")]),
  ]

  expect_report(Run { entries, page_count: 2 }, 1, [
    "page-01.png  inline image001.png in {label(2, "Re: p1")}",
    "page-02.png  inline image002.png in {label(4, "p2 rev")}",
    "Wrote 2 of 2 pages.",
    "Check page 1: {label(2, "Re: p1")} is a reply, so its inline image may be a signature or an old version.",
    "Check page 2: {label(4, "p2 rev")} has an inline image that replaced an attached file.",
  ])
}

test "a picture with another page's number is used, and pointed out" with scenarios {
  entries = [old_pages(), art(2, "p2 rev", ["NJ_01.tif"])]
  expect_report(Run { entries, page_count: 2 }, 1, [
    "page-01.tif  attached NJ_01.tif in {label(1, "pages 1-2")}",
    "page-02.tif  attached NJ_01.tif in {label(2, "p2 rev")}",
    "Wrote 2 of 2 pages.",
    "Check page 2: {label(2, "p2 rev")} has a picture whose name may be for another page.",
  ])
}

test "counters and numbers outside the issue leave no doubt" with scenarios {
  entries = [
    entry(1, "p1", [image("image001.png")]),
    entry(2, "p1 rev", [image("image002.png")]),
    art(3, "p2", ["art_v1.tif"]),
    art(4, "p3", ["NJ_2027.tif"]),
  ]

  expect_report(Run { entries, page_count: 3 }, 0, [
    "page-01.png  inline image002.png in {label(2, "p1 rev")}",
    "page-02.tif  attached art_v1.tif in {label(3, "p2")}",
    "page-03.tif  attached NJ_2027.tif in {label(4, "p3")}",
    "Wrote 3 of 3 pages.",
  ])
}

type Day = Int where 1 <= it <= 4
type Page = Int where 1 <= it <= 7

// A message for the model. The issue has 6 pages, and a file may be for a page that isn't named.
data Sent { day: Day, named: List<Page>, attached: List<Page>, pasted: List<Page> }

fn Sent.entry(self, index: Int) -> Text {
  inline_parts = @pasted.map(page => pasted_as("p{page}.png", "{index}:{page}"))
  attached_parts = @attached.map(page => attached("p{page}.tif", "{index}:{page}"))
  subject = "pp. {@named.map(page => "{page}").join(", ")}"
  entry(@day, subject, inline_parts + attached_parts)
}

// Goes through the mail in the order it was sent. Returns the page's .tif and its .png.
fn expected_files(sent: [Sent], page: Page) -> (Text?, Text?) {
  var files: (Text?, Text?) = (none, none)
  for day in 1..=4 {
    for index, message in sent {
      if message.day != day or not message.named.has(page) or page > 6 { continue }
      if message.pasted.has(page) { files = (none, "{index}:{page}") }
      if message.attached.has(page) { files = ("{index}:{page}", none) }
    }
  }

  files
}

test "the folder matches a simple model" (sent: List<Sent>) with scenarios {
  var entries = List<Text>()
  for index, message in sent { entries.push(message.entry(index)) }
  with_mailbox(entries, () => {
    expect run_command("mail -p 6 -o art").stderr == ""
    for page in 1..=7 {
      expect (read_file("art/page-0{page}.tif"), read_file("art/page-0{page}.png"))
        == expected_files(sent, page)
    }
  })
}

// Returns the pages on the report's "Never received" line.
fn listed_as_missing(stdout: Str) -> List<Int> {
  list = stdout.lines().filter_map(line => line.strip_prefix("Never received: ")).join(", ")
  list.split(',').list().flat_map(item => {
    numbers = item.trim().split('-').filter_map(number => number.to_int())
    first = numbers.first() else return List<Int>()
    List.filled_by(numbers[numbers.size - 1] - first + 1, step => first + step)
  })
}

test "the folder and the missing pages match a model of all the rules" (
  sent: List<model.Sent>,
  uses_crlf: Bool,
) with scenarios {
  var text = ""
  for position, message in sent { text += message.entry(position) }
  with_mailbox([if uses_crlf { text.replace("\n", "\r\n") } else { text }], () => {
    outcome = run_command("mail -p {model.page_count} -o art")
    var missing = List<Int>()
    for page in 1..=model.page_count {
      expected = model.current_file(sent, page)
      expect saved_as(page) == if expected is some(file) { [file] } else { [] }
      if expected is none { missing.push(page) }
    }

    expect saved_as(0) == [] and saved_as(model.page_count + 1) == []
    expect listed_as_missing(outcome.stdout) == missing and outcome.stderr == ""
    has_check_line = outcome.stdout.lines().any(line => line.starts_with("Check"))
    expect outcome.exit_code == if missing.is_empty() and not has_check_line { 0 } else { 1 }
  })
}

test "a message with no date is used, and pointed out" with scenarios {
  entries = ["From ann@example.com\nSubject: p1\n{pasted("file")}"]
  expect_report(Run { entries, page_count: 1 }, 1, [
    `page-01.png  inline file in "p1" (ann@example.com, no date)`,
    "Wrote 1 of 1 page.",
    `Check: "p1" (ann@example.com, no date) has no date, so it counts as the oldest.`,
  ])
}

test "a signature doesn't stand in unnoticed for an attachment that was set aside" with scenarios {
  parts = [attached("P1010004.JPG", "art"), image("image001.png")]
  entries = [entry(1, "p1", parts)]
  expect_report(Run { entries, page_count: 1 }, 1, [
    "page-01.png  inline image001.png in {label(1, "p1")}",
    "Wrote 1 of 1 page.",
    "Check page 1: {label(1, "p1")} has an attachment that couldn't be matched to any page.",
  ])
}

test "art under a subject that names no page is pointed out, and isn't used" with scenarios {
  forward = samples.forwarded("Subject: p1 rev", [attached("NJ_01.tif", "newer")])
  entries = [
    old_pages(),
    art(2, "pages revised: 1-2", ["NJ_01.tif", "NJ_02.tif"]),
    entry(4, "see below", [forward]),
  ]

  expect_report(Run { entries, page_count: 2 }, 1, [
    "page-01.tif  attached NJ_01.tif in {label(1, "pages 1-2")}",
    "page-02.tif  attached NJ_02.tif in {label(1, "pages 1-2")}",
    "Wrote 2 of 2 pages.",
    "Check: {label(2, "pages revised: 1-2")} has an attached file, but its subject names no page.",
    "Check: {label(4, "see below")} has an attached file, but its subject names no page.",
  ])
}

test "a subject with no page gets its line whatever its date, unless it has another"
    with scenarios {
  entries = [
    art(1, "first look", ["p1.tif"]),
    art(2, "pages 1-2", ["NJ_01.tif", "NJ_02.tif"]),
    art(3, "fixes", ["p2.tif"]),
    art(4, "p9", ["art.tif"]),
  ]

  expect_report(Run { entries, page_count: 2 }, 1, [
    "page-01.tif  attached NJ_01.tif in {label(2, "pages 1-2")}",
    "page-02.tif  attached NJ_02.tif in {label(2, "pages 1-2")}",
    "Wrote 2 of 2 pages.",
    "Check: {label(1, "first look")} has an attached file, but its subject names no page.",
    "Check page 2: {label(3, "fixes")} has a file named for the page, but its subject doesn't name it.",
    "Check: {label(4, "p9")} names a page that's outside the issue.",
  ])
}

test "a PDF that replaces a picture is used, and pointed out" with scenarios {
  entries = [
    old_pages(),
    entry(2, "p3", [image("image001.png")]),
    entry(3, "Re: p1", [pdf("script.pdf")]),
    entry(4, "p2 - 4 Jan", [pdf("fix.pdf")]),
  ]

  expect_report(Run { entries, page_count: 4 }, 1, [
    "page-01.pdf  attached script.pdf in {label(3, "Re: p1")}",
    "page-02.pdf  attached fix.pdf in {label(4, "p2 - 4 Jan")} [one file for several pages]",
    "page-03.pdf  attached fix.pdf in {label(4, "p2 - 4 Jan")} [one file for several pages]",
    "page-04.pdf  attached fix.pdf in {label(4, "p2 - 4 Jan")} [one file for several pages]",
    "Wrote 4 of 4 pages.",
    "Check page 1: {label(3, "Re: p1")} has a file that isn't a picture, and it replaced a picture.",
    "Check pages 2-3: {label(4, "p2 - 4 Jan")} has a file that isn't a picture, and it replaced a picture.",
  ])
}

test "a revised PDF, a numbered icon and mail with no art leave no doubt" with scenarios {
  script = attached("script.docx", "words", "application/msword")
  entries = [
    entry(1, "p1", [pdf("first.pdf")]),
    entry(2, "p1 rev", [pdf("second.pdf")]),
    art(3, "p2", ["Icon_02.tif"]),
    entry(4, "lunch?", [image("image001.png")]),
    entry(5, "script", [script, attached("logo.png", "logo", "image/png")]),
  ]

  expect_report(Run { entries, page_count: 2 }, 0, [
    "page-01.pdf  attached second.pdf in {label(2, "p1 rev")}",
    "page-02.tif  attached Icon_02.tif in {label(3, "p2")}",
    "Wrote 2 of 2 pages.",
  ])
}

test "a name that Outlook made up doesn't beat the pasted art" with scenarios {
  parts = [image("image001.png"), pasted_as("Outlook-ab4cd.png", "signature")]
  entries = [art(1, "pages 1-3", ["NJ_01.tif", "NJ_02.tif", "NJ_03.tif"]), entry(2, "p4", parts)]
  expect_report(Run { entries, page_count: 4 }, 1, [
    "page-01.tif  attached NJ_01.tif in {label(1, "pages 1-3")}",
    "page-02.tif  attached NJ_02.tif in {label(1, "pages 1-3")}",
    "page-03.tif  attached NJ_03.tif in {label(1, "pages 1-3")}",
    "page-04.png  inline image001.png in {label(2, "p4")}",
    "Wrote 4 of 4 pages.",
    "Check page 4: {label(2, "p4")} has several files for the page, and the first was used.",
  ])
}

test "a resolution in a picture's name isn't the end of a range" with scenarios {
  batch = art(1, "pages 1-4", ["NJ_01.tif", "NJ_02.tif", "NJ_03.tif", "NJ_04.tif"])
  entries = [batch, art(2, "Re: pages 1-4", ["p02-600.tif"])]
  expect_report(Run { entries, page_count: 4 }, 1, [
    "page-01.tif  attached NJ_01.tif in {label(1, "pages 1-4")}",
    "page-02.tif  attached p02-600.tif in {label(2, "Re: pages 1-4")}",
    "page-03.tif  attached NJ_03.tif in {label(1, "pages 1-4")}",
    "page-04.tif  attached NJ_04.tif in {label(1, "pages 1-4")}",
    "Wrote 4 of 4 pages.",
    "Check pages 1, 3-4: {label(2, "Re: pages 1-4")} has files, but none could be matched to the page.",
  ])
}

test "art for an old page is still pointed out once its message's own page is revised"
    with scenarios {
  entries = [
    old_pages(),
    art(2, "Re: p1", ["NJ_01.tif", "NJ_02.tif"]),
    art(3, "p1 rev", ["NJ_01.tif"]),
  ]

  expect_report(Run { entries, page_count: 2 }, 1, [
    "page-01.tif  attached NJ_01.tif in {label(3, "p1 rev")}",
    "page-02.tif  attached NJ_02.tif in {label(1, "pages 1-2")}",
    "Wrote 2 of 2 pages.",
    "Check page 2: {label(2, "Re: p1")} has a file that may be for the page, but its subject doesn't name it.",
  ])
}

test "a later page settles art that's numbered for it, and checked hides the line" with scenarios {
  entries = [
    art(1, "pages 1-3", ["NJ_01.tif", "NJ_02.tif", "NJ_03.tif"]),
    art(2, "Re: p1", ["NJ_02.tif"]),
    art(3, "p2 rev", ["NJ_02.tif"]),
    entry(4, "Re: p1", [pdf("NJ_03.pdf")]),
    art(5, "p1 final", ["NJ_01.tif"]),
  ]

  decided: List<Text> = ["checked {label(4, "Re: p1")}"]
  expect_report(Run { entries, page_count: 3, decided }, 0, [
    "page-01.tif  attached NJ_01.tif in {label(5, "p1 final")}",
    "page-02.tif  attached NJ_02.tif in {label(3, "p2 rev")}",
    "page-03.tif  attached NJ_03.tif in {label(1, "pages 1-3")}",
    "Wrote 3 of 3 pages.",
    "Hid 1 Check line.",
  ])
}

test "pasted pages whose names give only some of the pages go by order" with scenarios {
  names: List<Str> = ["Pasted Graphic.png", "Pasted Graphic 1.png", "Pasted Graphic 2.png"]
  source = label(1, "pages 1-3")
  entries = [shown_in_order(1, "pages 1-3", names)]
  expect_report(Run { entries, page_count: 3 }, 1, [
    "page-01.png  inline Pasted Graphic.png in {source} [matched by order]",
    "page-02.png  inline Pasted Graphic 1.png in {source} [matched by order]",
    "page-03.png  inline Pasted Graphic 2.png in {source} [matched by order]",
    "Wrote 3 of 3 pages.",
    "Check pages 2-3: {source} has a picture whose name may be for another page.",
  ])
}

test "made-up names don't swap two pasted pages, and names for both are believed" with scenarios {
  screenshot = "Screenshot from 2027-01-01 10-15"
  (first, second, doubted): (Text, Text, Int) =
    each(("{screenshot}-02.png", "{screenshot}-40.png", 1), ("mceclip0.png", "mceclip1.png", 2))

  entries = [
    shown_in_order(1, "pages 1-2", [first, second]),
    shown_in_order(2, "pages 3-4", ["NJ_04.png", "NJ_03.png"]),
  ]

  expect_report(Run { entries, page_count: 4 }, 1, [
    "page-01.png  inline {first} in {label(1, "pages 1-2")} [matched by order]",
    "page-02.png  inline {second} in {label(1, "pages 1-2")} [matched by order]",
    "page-03.png  inline NJ_03.png in {label(2, "pages 3-4")}",
    "page-04.png  inline NJ_04.png in {label(2, "pages 3-4")}",
    "Wrote 4 of 4 pages.",
    "Check page {doubted}: {label(1, "pages 1-2")} has a picture whose name may be for another page.",
  ])
}
