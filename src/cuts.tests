// Tests mail that was cut off: first what that does to a file, then to its message, and then to the
// mailbox.
import extra/mbox
import server/scenarios { run_command, write_file }
import ./choices
import ./doubts
import ./mail { files_of, read_text }
import ./main { Run, expect_report, with_mailbox }
import ./model
import ./samples {
  art, attached, entry, forward_of, forwarded, image, label, multipart, old_pages, pasted,
}

const message_cut = "was cut off, so a file may be missing"
const mailbox_cut = "Check: the mailbox was cut off, so later mail may be missing."

test "a file that's empty, garbled or cut off is damaged" {
  garbled = attached("a.tif", "art").replace("YXJ0", "YX!*0")
  expect files_of([attached("a.tif", ""), garbled, pasted("art")]).map(file => file.is_damaged)
    == [true, true, false]

  whole = multipart("Subject: p4", [pasted("art"), pasted("artart")])
  cut = whole.trim_suffix(each("YXJ0\n--outer--\n", "--outer--\n"))
  expect read_text(cut).message.files.map(file => file.is_damaged) == [false, true]
}

test "a file is damaged if it ends a forwarded message that was cut off" {
  whole = forwarded("Subject: p4", [pasted("art"), pasted("artart")])
  expect files_of([whole]).map(file => file.is_damaged) == [false, false]

  cut = whole.trim_suffix(each("YXJ0\n--inner--\n", "--inner--\n")) + "\n"
  expect files_of([cut, pasted("art")]).map(file => file.is_damaged) == [false, true, false]

  both_cut = multipart("Subject: p4", [cut]).trim_suffix("--outer--\n")
  expect read_text(both_cut).message.files.map(file => file.is_damaged) == [false, true]
}

test "a forward that's nothing but its file is only damaged if the cut is in it" {
  bare = "Content-Type: message/rfc822\n\n{attached("a.tif", "artart")}"
  cut = multipart("Subject: p4", [bare, bare]).trim_suffix("YXJ0\n--outer--\n")
  expect read_text(cut).message.files.map(file => file.is_damaged) == [false, true]
}

test "no part of a file passes for the whole, wherever the message is cut off" {
  art: List<Text> = ["first page", "second page", "third page"]
  inner = forwarded("Subject: p4", [attached("b.tif", art[1])])
  text = multipart("Subject: p4", [pasted(art[0]), inner, attached("c.tif", art[2])])
  whole = text.replace("\n", each("\n", "\r\n"))
  expect read_text(whole).message.files.map(file => file.is_damaged) == [false, false, false]
  for size in 0..whole.size {
    cut = read_text(whole[..size])
    for index, file in cut.message.files {
      expect file.is_damaged or cut.contents[index] == art[index].bytes
    }
  }
}

test "a cut is noticed in a file that has no boundary after it, unless it's at a line's end" {
  file = attached("a.tif", "the whole page")
  whole = "Subject: p4\n" + each(file, "Content-Type: message/rfc822\n\n{file}")
  expect read_text(whole).message.files.map(found => found.is_damaged) == [false]
  for size in 0..whole.size {
    expect read_text(whole[..size]).message.files.all(found => found.is_damaged)
  }
}

test "a cut is noticed at any depth, even if the mail around it is whole" {
  var text = attached("a.tif", "artart")
  cut_depth = each(0..3)
  for depth in 0..3 {
    text = multipart("Subject: p4", [text], "b{depth}")
    if depth == cut_depth { text = text[..text.find_bytes("YXJ0\n") else 0] + "\n" }
    if depth < 2 and each(false, true) { text = "Content-Type: message/rfc822\n\n{text}" }
  }

  expect read_text(text).message.files.map(file => file.is_damaged) == [true]
}

test "half a file isn't saved from a mailbox that was cut off" with scenarios {
  whole = "From ann@example.com\nDate: 1 Jan 2027 12:00\nSubject: p1\n{attached("a.tif", "artart")}"
  entries: List<Text> = [whole.trim_suffix("YXJ0\n")]
  expect_report(Run { entries, page_count: 1 }, 1, [
    "Wrote 0 of 1 page.",
    "Never received: 1",
    `Check page 1: "p1" (ann@example.com, 2027-01-01 12:00 UTC) has a damaged file, which wasn't used.`,
    mailbox_cut,
  ])
}

// Returns the lines about page 4, or none if it has no file.
fn lines_for_page(entries: [Text]) -> List<Text>? {
  mailbox = mbox.parse(entries.join("")).map(raw => mail.read(raw, 22).message)
  chosen = choices.plan(mailbox, 22).chosen
  if not chosen.any(choice => choice.page == 4) { return none }
  doubts.find(mailbox, chosen, 22)
    .filter(doubt => doubt.pages.has(4))
    .map(doubt => "{doubt.reason.text}")
}

test "a page gets one line wherever its message is cut off, at any depth" {
  newline = each("\n", "\r\n")
  parts = [pasted("preview"), attached("a.tif", "art")]
  whole = samples.multipart("Subject: p4", parts, "cut")
  place = each("last", "first", "inner", "forward", "encoded forward")
  var cut_lines = 0
  for size in 0..=whole.size {
    text = whole[..size]
    entries: List<Text> = match place {
      "last" => ["From ann@example.com\n{text}"]
      "first" => ["From ann@example.com\n{text}\n\n", entry(1, "Lunch?", [])]
      "inner" => [entry(1, "p4", ["{text}\n"])]
      "forward" => [entry(1, "p4", ["Content-Type: message/rfc822\n\n{text}\n"])]
      else => [entry(1, "p4", [samples.part("Content-Type: message/rfc822", text)])]
    }

    lines = lines_for_page(entries.map(each => each.replace("\n", newline))) else continue
    is_whole = size == whole.size or (place != "last" and text.ends_with("--cut--"))
    if is_whole {
      expect lines == []
    } else if lines == [message_cut] {
      cut_lines += 1
    } else {
      expect lines == ["has a damaged file, which wasn't used"]
    }
  }

  expect cut_lines > 0
}

test "a cut is only mentioned for the pages that it may have changed, and after other reasons" {
  batch = attached("a.pdf", "art", "application/pdf")
  forward = samples.forwarded("Subject: p4", [pasted("4")]).replace("--inner--", "--inner")
  (before, parts, is_cut, expected): (List<Text>, List<Text>, Bool, List<Text>) = each(
    ([], [batch], true, [message_cut]),
    ([pasted("4")], [batch], true, ["has a file that isn't a picture, and it replaced a picture"]),
    ([batch], [pasted("4")], true, ["has an inline image that replaced an attached file"]),
    ([], [batch, forward], false, [message_cut]),
    ([], [batch, forward.replace("p4", "p5")], false, []),
    ([], [batch, "Content-Type: multipart/mixed; boundary=empty\n\n"], false, [message_cut]),
    ([], [batch, "Content-Type: multipart/mixed; boundary=empty\n\n--empty--\n"], false, []),
  )

  latest = entry(2, "p4", parts).replace("--outer--", if is_cut { "--outer" } else { "--outer--" })
  entries = [entry(1, "p4", before), latest]
  expect lines_for_page(entries) == expected
  expect lines_for_page(entries + [entry(3, "p4", [attached("a.tif", "new")])]) == []
}

test "a preview from a message that was cut off is pointed out" with scenarios {
  whole = entry(1, "p1", [image("image001.png"), attached("a.tif", "art")])
  entries: List<Text> = [whole.cut_text("Content-Type: image/tiff").0]
  expect_report(Run { entries, page_count: 1 }, 1, [
    "page-01.png  inline image001.png in {label(1, "p1")}",
    "Wrote 1 of 1 page.",
    "Check page 1: {label(1, "p1")} was cut off, so a file may be missing.",
    mailbox_cut,
  ])
}

test "a mailbox that's cut in a message that gives no page doesn't pass as whole" with scenarios {
  notes = entry(3, "Script notes", [attached("notes.docx", "notesnotes", "application/msword")])
  cut = each(
    notes.cut_text("bm90ZXNub3").0 + "bm90",
    art(3, "p1 rev", ["NJ_01.tif"]).cut_text("1 rev").0,
    art(1, "p1", ["NJ_01.tif"])
      .replace("1 Jan 2027 12", "1 Jan 2027 11")
      .trim_suffix("--outer--\n\n"),
  )

  entries = [old_pages(), cut]
  expect_report(Run { entries, page_count: 2 }, 1, [
    "page-01.tif  attached NJ_01.tif in {label(1, "pages 1-2")}",
    "page-02.tif  attached NJ_02.tif in {label(1, "pages 1-2")}",
    "Wrote 2 of 2 pages.",
    mailbox_cut,
  ])
}

test "a mailbox that ends with a whole line of a header is cut off" with scenarios {
  entries = [old_pages(), "From ann@example.com Fri Jan  1 00:00:00 2027\nFrom: Ann\n"]
  expect_report(Run { entries, page_count: 2 }, 1, [
    "page-01.tif  attached NJ_01.tif in {label(1, "pages 1-2")}",
    "page-02.tif  attached NJ_02.tif in {label(1, "pages 1-2")}",
    "Wrote 2 of 2 pages.",
    mailbox_cut,
  ])
}

// A part of the first line, such as "From ann", may not be enough to make a file a mailbox.
fn is_mailbox(text: [u8]) -> Bool {
  _ = mbox.parse(text) catch mbox.FormatError(_) { return false }
  true
}

// Runs the tool on the first `size` bytes of a mailbox whose messages all end in --outer--. Unless
// that's between two messages, it has to say that the mailbox was cut off.
fn expect_cut_noticed(whole: Str, size: Int, options: Str) {
  text = whole.bytes[..size]
  write_file("cut", text)
  outcome = run_command("cut -o art{size} {options}")
  is_between = text.is_empty() or (text.ends_with("\n") and text.trim_end().ends_with("--outer--"))
  if not text.has('\n') and not is_mailbox(text) {
    expect outcome.exit_code == 2 and outcome.stderr.contains("isn't in mbox format")
  } else if is_between {
    expect outcome.stderr == "" and not outcome.stdout.contains(mailbox_cut)
  } else {
    expect outcome.exit_code == 1 and outcome.stdout.ends_with("\n{mailbox_cut}\n")
  }
}

test "a cut is noticed at each byte of the last message, even if that's skipped" with scenarios {
  set_time_limit(120s)
  newline = each("\n", "\r\n")
  first = art(2, "p1", ["a.tif"]).replace("\n", newline)
  whole =
    first + entry(1, "p1", [forward_of("p2", ["b.tif"])], "bo@example.com").replace("\n", newline)
  decided = each("", "skip from bo@example.com")
  with_mailbox([], () => {
    write_file("decisions", decided)
    for size in first.size..=whole.size {
      expect_cut_noticed(whole, size, "-p 1 --decisions decisions")
    }
  })
}

test "a cut in the very first line is noticed, or the file is refused" with scenarios {
  whole = art(1, "p1", ["a.tif"])
  with_mailbox([], () => {
    for size in 0..=whole.lines()[0].size + 1 { expect_cut_noticed(whole, size, "-p 1") }
  })
}

test "a cut anywhere in drawn mail is noticed, whatever was decided" (
  sent: List<model.SmallSent>,
  drawn: List<model.Drawn>,
  position: u16,
) with scenarios {
  whole = model.mailbox_text(sent)
  size = whole.size - Int(position) % (whole.size + 1)
  with_mailbox([], () => {
    write_file("decisions", model.decisions_for(sent, drawn).map(each => each.line()).join("\n"))
    expect_cut_noticed(whole, size, "-p {model.page_count} --decisions decisions")
  })
}

test "a whole mailbox isn't called cut off, whatever is wrong inside it" with scenarios {
  unclosed = samples.multipart("Subject: notes", [], "inner").replace("--inner--\n", "")
  rest = each(
    entry(2, "notes", [each(unclosed, "Content-Type: message/rfc822\n\n{unclosed}")]),
    entry(2, "notes", ["Content-Type: multipart/mixed; boundary=absent\n\n"]),
    "From ann@example.com\n{unclosed}\n" + entry(3, "notes", []),
    "From ann@example.com\nSubject: notes\n\n{each("", "Hello.\n", "Hello.\n\n")}",
    "From ann@example.com\nContent-Length: 6\n\nHello.\n",
  )

  newline = each("\n", "\r\n")
  entries = [art(1, "p1", ["a.tif"]), rest.replace("\n", newline)]
  expect_report(Run { entries, page_count: 1 }, 0, [
    "page-01.tif  attached a.tif in {label(1, "p1")}",
    "Wrote 1 of 1 page.",
  ])
}
