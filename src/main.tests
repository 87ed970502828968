// Runs the real main on a simulated machine. The helpers for that come first, and are shared with
// the tests of each topic. The tests here are about the command and the report as a whole.
import server/scenarios { CommandResult, read_file, run_command, write_file }
import ./model { Form, Hours, Item, Number, Sent, SentFile, SmallSent }
import ./samples { attached, entry, label, pasted, weeks_of_mail }

pub fn with_mailbox(entries: [Text], scene: fn()) {
  text = entries.join("")
  scenarios.run(main, autostart: false, files: [("mail", text.bytes)], scene)
}

// Returns the name and contents of each file in a folder, in order of name.
pub fn files_in(out: Str) -> List<(Text, Text)> {
  var files = List<(Text, Text)>()
  scenarios.main_host().edit_disk(disk => {
    for path, bytes in disk.files {
      if path.strip_prefix("{out}/") is some(name) { files.push((name, bytes.utf8_lossy())) }
    }
  })

  files.sorted()
}

pub fn reported(exit_code: u8, lines: [Text]) -> CommandResult {
  CommandResult { exit_code, stdout: lines.join("\n") + "\n" }
}

// What the tool is given. `entries` make up the mailbox, and `decided` the file of decisions.
pub data Run {
  entries: [Text],
  page_count: Int,
  decided: List<Text> = [],
  keeps_names: Bool = false,
}

// Runs the tool, and compares its exit code, its report and its whole folder. Unless `files` gives
// the folder, each page has to hold the name of the file that its line gives, as a `tiff` does.
pub fn expect_report(given: Run, exit_code: u8, lines: [Text], files: List<(Text, Text)>? = none) {
  with_mailbox(given.entries, () => {
    var command = "mail -p {given.page_count} -o art"
    if given.keeps_names { command += " --keep-names" }
    if not given.decided.is_empty() {
      write_file("decisions", given.decided.join("\n"))
      command += " --decisions decisions"
    }

    expect run_command(command) == reported(exit_code, lines)
    expect files_in("art") == (files else files_named_in(lines)).sorted()
  })
}

// Returns the name that each of a report's files was saved under, and the one that it was sent as.
fn files_named_in(lines: [Text]) -> List<(Text, Text)> {
  var files = List<(Text, Text)>()
  for line in lines {
    (start, some(source)) = line.cut_text("  ") else continue
    saved = start.cut_text(": ").1 else start
    sent = source.cut_text(" in \"").0.trim_prefix("attached ").trim_prefix("inline ")
    _ = files.push_unique((saved, sent))
  }

  files
}

// Returns the name and contents of each file in the folder that could be this page.
pub fn saved_as(page: Int, out: Str = "art") -> List<(Text, Text)> {
  Form.all.filter_map(form => {
    name = "page-0{page}.{form.extension}"
    (name, try read_file("{out}/{name}"))
  })
}

// Runs the tool on drawn mail, with the pages going to `out`.
pub fn run_drawn(sent: [Sent], decided: [model.Decision], out: Str) -> CommandResult {
  write_file("{out}.mbox", model.mailbox_text(sent))
  write_file("{out}.txt", decided.map(decision => decision.line()).join("\n"))
  run_command("{out}.mbox -p {model.page_count} -o {out} --decisions {out}.txt")
}

test "the current pages are written, and the missing ones are listed" with scenarios {
  with_mailbox(weeks_of_mail(), () => {
    stdout = """
      page-01.tif  attached NJ_01.tif in "pp. 1, 9" (Ann, 2027-01-04 12:00 UTC)
      page-04.png  inline file in "pages 4-5" (Ann, 2027-01-02 12:00 UTC) [matched by order]
      page-05.tif  attached final.tif in "p5 rev" (Ann, 2027-01-09 12:00 UTC)
      page-09.tif  attached NJ_09.tif in "pp. 1, 9" (Ann, 2027-01-04 12:00 UTC)
      Wrote 4 of 10 pages.
      Never received: 2-3, 6-8, 10
      Check: "Lunch?" (Ann, 2027-01-03 12:00 UTC) has an attached file, but its subject names no page.

      """

    expect run_command("mail --pages 10 --out art") == CommandResult { exit_code: 1, stdout }
    expect read_file("art/page-01.tif") == "1"
    expect read_file("art/page-04.png") == "4 old"
    expect read_file("art/page-05.tif") == "5 new"
    expect read_file("art/page-05.png") is none
    expect read_file("art/page-09.tif") == "9"
  })
}

test "a complete issue exits with 0, and a subject can't control the terminal" with scenarios {
  with_mailbox([entry(1, "p1 =?utf-8?Q?=1B[2J=0A!?=", [pasted("1")])], () => {
    source = "\"p1 \u{fffd}[2J\u{fffd}!\" (Ann, 2027-01-01 12:00 UTC)"
    expect run_command("mail -p 1 -o art")
      == CommandResult { stdout: "page-01.png  inline file in {source}\nWrote 1 of 1 page.\n" }
  })
}

test "an empty mailbox has no pages" with scenarios {
  with_mailbox([], () => {
    expect run_command("mail -p 22 -o art")
      == CommandResult { exit_code: 1, stdout: "Wrote 0 of 22 pages.\nNever received: 1-22\n" }
  })
}

test "bad arguments and bad mailboxes exit with 2" with scenarios {
  (arguments, complaint) = each(
    ("mail -p 0 -o art", "must be at least 1"),
    ("mail -o art", "--pages"),
    ("absent -p 22 -o art", "no such file"),
    ("notes -p 22 -o art", "mbox"),
  )

  with_mailbox([], () => {
    write_file("notes", "Dear Ann,\n")
    outcome = run_command(arguments)
    expect outcome.exit_code == 2 and outcome.stdout == "" and outcome.stderr.contains(complaint)
  })
}

test "a complete issue that has something to check exits with 1" with scenarios {
  batch = attached("all.pdf", "art", "application/pdf")
  entries = [entry(1, "pages 1-5", [batch]), entry(2, "Re: pp. 1-2, 4", [])]
  with_mailbox(entries, () => {
    outcome = run_command("mail -p 4 -o art")
    expect outcome.exit_code == 1
    expect outcome.stdout.lines().last_items(4) == [
      "page-04.pdf  attached all.pdf in {label(1, "pages 1-5")} [one file for several pages]",
      "Wrote 4 of 4 pages.",
      "Check: {label(1, "pages 1-5")} names a page that's outside the issue.",
      "Check pages 1-2, 4: {label(2, "Re: pp. 1-2, 4")} has no page files.",
    ]
  })
}

fn named_for(page: Number, form: Form) -> SentFile {
  SentFile { name: :explicit(Item { first: page }), form }
}

// A model for files that are all named for their pages. It goes through the mail in the order that
// it was sent, and returns the page's .tif and its .png.
fn expected_files(sent: [Sent], page: Number) -> (Text?, Text?) {
  var files: (Text?, Text?) = (none, none)
  if not 1 <= page <= model.page_count { return files }
  for hours in 0..=3 {
    for position, message in sent {
      if message.hours != hours or not message.items.has(Item { first: page }) { continue }
      if message.files.find(named_for(page, :inline_png)) is some(index) {
        files = (none, model.art(position, index))
      }

      if message.files.find(named_for(page, :tiff)) is some(index) {
        files = (model.art(position, index), none)
      }
    }
  }

  files
}

// A message may have any number of pages and files, and files for pages that it doesn't name.
test "the folder matches a simple model" (
  drawn: List<(Hours, List<Number>, List<Number>, List<Number>)>,
) with scenarios {
  sent = drawn.map(((hours, named, pngs, tiffs)) => Sent {
    items: named.map(first => Item { first }),
    files: pngs.map(page => named_for(page, :inline_png))
      + tiffs.map(page => named_for(page, :tiff)),
    hours,
  })

  with_mailbox([model.mailbox_text(sent)], () => {
    expect run_command("mail -p {model.page_count} -o art").stderr == ""
    for page in 0..=7 {
      expect (read_file("art/page-0{page}.tif"), read_file("art/page-0{page}.png"))
        == expected_files(sent, page)
    }
  })
}

// Returns the pages on the report's "Never received" line.
fn listed_as_missing(stdout: Str) -> List<Int> {
  list = stdout.lines().filter_map(line => line.strip_prefix("Never received: ")).join(", ")
  list.split(',').list().flat_map(item => {
    numbers = item.trim().split('-').filter_map(number => number.to_int())
    first = numbers.first() else return List<Int>()
    List.filled_by(numbers[numbers.size - 1] - first + 1, step => first + step)
  })
}

test "the folder and the missing pages match a model of all the rules" (
  sent: List<SmallSent>,
  uses_crlf: Bool,
) with scenarios {
  text = model.mailbox_text(sent)
  with_mailbox([if uses_crlf { text.replace("\n", "\r\n") } else { text }], () => {
    outcome = run_command("mail -p {model.page_count} -o art")
    var missing = List<Int>()
    for page in 1..=model.page_count {
      expected = model.current_file(sent, page)
      expect saved_as(page) == if expected is some(file) { [file] } else { [] }
      if expected is none { missing.push(page) }
    }

    expect saved_as(0) == [] and saved_as(model.page_count + 1) == []
    expect listed_as_missing(outcome.stdout) == missing and outcome.stderr == ""
    has_check_line = outcome.stdout.lines().any(line => line.starts_with("Check"))
    expect outcome.exit_code == if missing.is_empty() and not has_check_line { 0 } else { 1 }
  })
}
