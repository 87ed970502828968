// Tests how pages are saved, with and without --keep-names.
import server/scenarios { CommandResult, check_concurrent, read_file, run_command, write_file }
import ./main { Run, expect_report, files_in, reported, run_drawn, with_mailbox }
import ./model
import ./samples { art, attached, entry, label, pasted, pasted_as, pdf, tiff, weeks_of_mail }

test "a folder that's in use is left alone" with scenarios {
  with_mailbox(weeks_of_mail(), () => {
    write_file("art/page-05.tif", "lettered")
    stderr = "latest-pages: --out must be a new or empty folder\n"
    expect run_command("mail -p 10 -o art") == CommandResult { exit_code: 2, stderr }
    expect read_file("art/page-05.tif") == "lettered"
    expect read_file("art/page-01.tif") is none

    write_file("fresh/.DS_Store", "")
    expect run_command("mail -p 10 -o fresh").exit_code == 1
  })
}

test "an odd extension doesn't stop the run or lose the file's format" with scenarios {
  (name, kind, saved) = each(
    ("a." + "x".repeat(260), "image/tiff", "art/page-01.tif"),
    ("batch.7z", "application/x-7z-compressed", "art/page-01.7z"),
  )

  with_mailbox([entry(1, "p1", [attached(name, "art", kind)])], () => {
    expect run_command("mail -p 1 -o art").exit_code == 0
    expect read_file(saved) == "art"
  })
}

test "two runs never mix their pages in one folder" with scenarios {
  with_mailbox(weeks_of_mail(), () => {
    write_file("other", entry(1, "p2", [pasted("2")]))
    check_concurrent("mail -p 10 -o art", "other -p 10 -o art")
  })
}

test "a full disk is reported, and leaves no part of a page" with scenarios {
  with_mailbox(weeks_of_mail(), () => {
    scenarios.set_disk_fault(:full)
    outcome = run_command("mail -p 10 -o art")
    expect outcome.exit_code == 2 and outcome.stdout == ""
    expect read_file("art/page-01.tif") is none
  })
}

const killed_code = 137

fn expect_whole_or_absent(outcome: CommandResult) {
  for (name, art) in [("01.tif", "1"), ("04.png", "4 old"), ("05.tif", "5 new"), ("09.tif", "9")] {
    saved = read_file("art/page-{name}")
    expect saved == art or (saved is none and outcome.stdout == "")
  }

  // A run can be killed before its report or after it.
  has_report = outcome.stdout.ends_with("but its subject names no page.\n")
  expect outcome.exit_code == killed_code or (outcome.exit_code == 1) == has_report
  expect outcome.exit_code != 0
}

test "a page is whole or absent whatever fails, and a report means they're all there"
    with scenarios {
  with_mailbox(weeks_of_mail(), () => {
    var outcome = CommandResult {}
    simulate(() => { outcome = run_command("mail -p 10 -o art") })
    expect_whole_or_absent(outcome)
  })
}

test "the pages survive a power cut just after the report" with scenarios {
  faults = "random_fault(step, 1), random_fault(step, 5), random_fault(step, 7), "
    + "order(3771883648), dice(406100)"
  with_mailbox(weeks_of_mail(), () => {
    var outcome = CommandResult {}
    simulate(replay: faults, () => { outcome = run_command("mail -p 10 -o art") })
    expect_whole_or_absent(outcome)
    expect outcome.exit_code == killed_code and outcome.stdout != ""
  })
}

test "pages keep their editor's names, and the folder still has to be empty" with scenarios {
  parts = [attached("NJ_02.tif", "2"), attached("NJ_01.tif", "1")]
  with_mailbox([entry(1, "pages 1-2", parts)], () => {
    expect run_command("mail -p 2 -o art --keep-names") == reported(0, [
      "Page 1: NJ_01.tif  attached NJ_01.tif in {label(1, "pages 1-2")}",
      "Page 2: NJ_02.tif  attached NJ_02.tif in {label(1, "pages 1-2")}",
      "Wrote 2 of 2 pages.",
    ])

    expect files_in("art") == [("NJ_01.tif", "1"), ("NJ_02.tif", "2")]

    stderr = "latest-pages: --out must be a new or empty folder\n"
    expect run_command("mail -p 2 -o art --keep-names") == CommandResult { exit_code: 2, stderr }
  })
}

test "a kept name has its spaces and capitals, and its page's number isn't padded" with scenarios {
  entries = [
    entry(1, "pages 9-10", [attached("NJ_09.tif", "9"), attached("NJ_10.tif", "10")]),
    entry(2, "p10 rev", [attached("Fixed Sky.PNG", "10 new", "application/octet-stream")]),
  ]

  lines: List<Text> = [
    "Page 9: NJ_09.tif  attached NJ_09.tif in {label(1, "pages 9-10")}",
    "Page 10: Fixed Sky.PNG  attached Fixed Sky.PNG in {label(2, "p10 rev")}",
    "Wrote 2 of 12 pages.",
    "Never received: 1-8, 11-12",
  ]

  files: List<(Text, Text)> = [("NJ_09.tif", "9"), ("Fixed Sky.PNG", "10 new")]
  expect_report(Run { entries, page_count: 12, keeps_names: true }, 1, lines, files)
}

test "an inline image keeps its name, and one with none is saved for each page" with scenarios {
  entries = [
    entry(1, "p1", [pasted_as("image001.png", "1")]),
    entry(2, "p2", [pasted("2")]),
    entry(3, "pp. 3-4", [samples.part("Content-Type: application/pdf", "3-4")]),
  ]

  lines: List<Text> = [
    "Page 1: image001.png  inline image001.png in {label(1, "p1")}",
    "Page 2: page-02.png  inline file in {label(2, "p2")}",
    "Page 3: page-03.pdf  attached file in {label(3, "pp. 3-4")} [one file for several pages]",
    "Page 4: page-04.pdf  attached file in {label(3, "pp. 3-4")} [one file for several pages]",
    "Wrote 4 of 4 pages.",
  ]

  files: List<(Text, Text)> = [
    ("image001.png", "1"),
    ("page-02.png", "2"),
    ("page-03.pdf", "3-4"),
    ("page-04.pdf", "3-4"),
  ]
  expect_report(Run { entries, page_count: 4, keeps_names: true }, 0, lines, files)
}

test "a named spread is saved once, and has a line for each page" with scenarios {
  parts = [attached("NJ_01.tif", "1"), attached("NJ_02-03.tif", "2-3")]
  entries = [entry(1, "pages 1-3", parts)]
  lines: List<Text> = [
    "Page 1: NJ_01.tif  attached NJ_01.tif in {label(1, "pages 1-3")}",
    "Page 2: NJ_02-03.tif  attached NJ_02-03.tif in {label(1, "pages 1-3")}",
    "Page 3: NJ_02-03.tif  attached NJ_02-03.tif in {label(1, "pages 1-3")}",
    "Wrote 3 of 3 pages.",
  ]

  files: List<(Text, Text)> = [("NJ_01.tif", "1"), ("NJ_02-03.tif", "2-3")]
  expect_report(Run { entries, page_count: 3, keeps_names: true }, 0, lines, files)
}

test "a lone PDF is saved once, even if a revision comes between its pages" with scenarios {
  entries = [
    entry(1, "pages 1-3", [attached("inks.pdf", "1-3", "application/pdf")]),
    entry(2, "p2 rev", [attached("NJ_02.tif", "2")]),
  ]

  batch = "inks.pdf  attached inks.pdf in {label(1, "pages 1-3")} [one file for several pages]"
  lines: List<Text> = [
    "Page 1: {batch}",
    "Page 2: NJ_02.tif  attached NJ_02.tif in {label(2, "p2 rev")}",
    "Page 3: {batch}",
    "Wrote 3 of 3 pages.",
  ]

  files: List<(Text, Text)> = [("inks.pdf", "1-3"), ("NJ_02.tif", "2")]
  expect_report(Run { entries, page_count: 3, keeps_names: true }, 0, lines, files)
}

test "a forwarded file keeps its name, with its accents" with scenarios {
  disposition = "Content-Disposition: attachment; filename*=utf-8''Caf%C3%A9%20p1.tif"
  file = samples.part("Content-Type: image/tiff\n{disposition}", "1")
  entries = [entry(2, "Fwd: p1", [samples.forwarded("Subject: p1", [file])], "Bob")]
  lines: List<Text> = [
    "Page 1: Café p1.tif  attached Café p1.tif in {label(2, "Fwd: p1", "Bob")}",
    "Wrote 1 of 1 page.",
  ]

  expect_report(Run { entries, page_count: 1, keeps_names: true }, 0, lines, [("Café p1.tif", "1")])
}

test "names are kept together with decisions" with scenarios {
  parts = [attached("p1_old.tif", "old"), attached("p1_new.tif", "new")]
  entries = [entry(1, "p1 rev", parts), entry(2, "Re: p1 rev", [])]
  decided: List<Text> = ["drop p1_old.tif in {label(1, "p1 rev")}\n"]
  lines: List<Text> = [
    "Page 1: p1_new.tif  attached p1_new.tif in {label(1, "p1 rev")}",
    "Wrote 1 of 1 page.",
    "Check page 1: {label(2, "Re: p1 rev")} has no page files.",
  ]

  expect_report(Run { entries, page_count: 1, decided, keeps_names: true }, 1, lines, [
    ("p1_new.tif", "new"),
  ])
}

test "a different file whose name is taken is saved under its page's number" with scenarios {
  entries = [
    entry(3, "p2", [pasted_as("image001.png", "2")]),
    entry(2, "p1", [pasted_as("image001.png", "1")]),
    entry(1, "pp. 3-4", [attached("art.tif", "3"), attached("art.tif", "4")]),
  ]

  lines: List<Text> = [
    "Page 1: image001.png  inline image001.png in {label(2, "p1")}",
    "Page 2: page-02.png  inline image001.png in {label(3, "p2")}",
    "Page 3: art.tif  attached art.tif in {label(1, "pp. 3-4")} [matched by order]",
    "Page 4: page-04.tif  attached art.tif in {label(1, "pp. 3-4")} [matched by order]",
    "Wrote 4 of 4 pages.",
  ]

  files: List<(Text, Text)> = [
    ("image001.png", "1"),
    ("page-02.png", "2"),
    ("art.tif", "3"),
    ("page-04.tif", "4"),
  ]
  expect_report(Run { entries, page_count: 4, keeps_names: true }, 0, lines, files)
}

test "the lower page keeps a name, and a PDF is saved once around a narrower file" with scenarios {
  entries = [
    entry(1, "pages 1-3", [pdf("pages1-3.pdf"), tiff("p2.tif")]),
    entry(2, "p5", [pasted_as("image001.png", "5")]),
    entry(3, "p4", [pasted_as("image001.png", "4")]),
  ]

  lines: List<Text> = [
    "Page 1: pages1-3.pdf  attached pages1-3.pdf in {label(1, "pages 1-3")}",
    "Page 2: p2.tif  attached p2.tif in {label(1, "pages 1-3")}",
    "Page 3: pages1-3.pdf  attached pages1-3.pdf in {label(1, "pages 1-3")}",
    "Page 4: image001.png  inline image001.png in {label(3, "p4")}",
    "Page 5: page-05.png  inline image001.png in {label(2, "p5")}",
    "Wrote 5 of 5 pages.",
  ]

  expect_report(Run { entries, page_count: 5, keeps_names: true }, 0, lines, [
    ("pages1-3.pdf", "pages1-3.pdf"),
    ("p2.tif", "p2.tif"),
    ("image001.png", "4"),
    ("page-05.png", "5"),
  ])
}

test "a revised PDF of the same name is saved once, unless it's the same file" with scenarios {
  (revision, name) = each(("new", "page-02.pdf"), ("old", "inks.pdf"))
  entries = [
    entry(1, "pages 1-3", [attached("inks.pdf", "old", "application/pdf")]),
    entry(2, "pp. 2-3", [attached("inks.pdf", revision, "application/pdf")]),
  ]

  lines: List<Text> = [
    "Page 1: inks.pdf  attached inks.pdf in {label(1, "pages 1-3")} [one file for several pages]",
    "Page 2: {name}  attached inks.pdf in {label(2, "pp. 2-3")} [one file for several pages]",
    "Page 3: {name}  attached inks.pdf in {label(2, "pp. 2-3")} [one file for several pages]",
    "Wrote 3 of 3 pages.",
  ]

  var files: List<(Text, Text)> = [("inks.pdf", "old")]
  _ = files.push_unique((name, revision))
  expect_report(Run { entries, page_count: 3, keeps_names: true }, 0, lines, files)
}

test "names that differ in case are both kept, unless the disk ignores case" with scenarios {
  (ignores_case, name) = each((false, "art.tif"), (true, "page-02.tif"))
  lines: List<Text> = [
    "Page 1: Art.TIF  attached Art.TIF in {label(1, "p1")}",
    "Page 2: {name}  attached art.tif in {label(2, "p2")}",
    "Wrote 2 of 2 pages.",
  ]

  with_mailbox([art(1, "p1", ["Art.TIF"]), art(2, "p2", ["art.tif"])], () => {
    scenarios.main_host().edit_disk(disk => { disk.ignores_case = ignores_case })
    expect run_command("mail -p 2 -o art --keep-names") == reported(0, lines)
    expect files_in("art") == [("Art.TIF", "Art.TIF"), (name, "art.tif")]
  })
}

test "an editor's page-02.png can't take the name that page 2 needs" with scenarios {
  name = each("page-02.png", "PAGE-02.PNG")
  entries = [entry(1, "p1", [pasted_as(name, "1")]), entry(2, "p2", [pasted("2")])]
  lines: List<Text> = [
    "Page 2: page-02.png  inline file in {label(2, "p2")}",
    "Wrote 1 of 2 pages.",
    "Never received: 1",
    "Check page 1: {label(1, "p1")} has files, but none could be matched to the page.",
  ]

  expect_report(Run { entries, page_count: 2, keeps_names: true }, 1, lines, [("page-02.png", "2")])
}

test "a name that's hidden, unprintable or too long gives way to the page's number" with scenarios {
  (sent, printed) = each(
    (".inks.pdf", ".inks.pdf"),
    ("inks\u{202e}.pdf", "inks\u{fffd}.pdf"),
    ("é".repeat(126) + ".pdf", "é".repeat(126) + ".pdf"),
  )

  source = "attached {printed} in {label(1, "pp. 1-2")} [one file for several pages]"
  lines: List<Text> = [
    "Page 1: page-01.pdf  {source}",
    "Page 2: page-01.pdf  {source}",
    "Wrote 2 of 2 pages.",
  ]
  entries = [entry(1, "pp. 1-2", [pdf(sent)])]
  expect_report(Run { entries, page_count: 2, keeps_names: true }, 0, lines, [
    ("page-01.pdf", sent),
  ])
}

test "an odd name is kept, but never leads out of the folder" with scenarios {
  longest = "a".repeat(251) + ".tif"
  (sent, name) = each(
    ("../mail", "mail"),
    ("/tmp/a.tif", "a.tif"),
    (`C:\\art\\a.tif`, "a.tif"),
    ("-a  b?.tif", "-a  b?.tif"),
    (longest, longest),
  )

  lines: List<Text> = ["Page 1: {name}  attached {name} in {label(1, "p1")}", "Wrote 1 of 1 page."]
  entries = [art(1, "p1", [sent])]
  expect_report(Run { entries, page_count: 1, keeps_names: true }, 0, lines, [(name, sent)])
}

test "an editor's name never replaces a hidden file of mine" with scenarios {
  lines: List<Text> = [
    "Page 1: page-01.tif  attached .a.tif in {label(1, "p1")}",
    "Wrote 1 of 1 page.",
  ]
  with_mailbox([art(1, "p1", [".a.tif"])], () => {
    write_file("art/.a.tif", "mine")
    expect run_command("mail -p 1 -o art --keep-names") == reported(0, lines)
    expect files_in("art") == [(".a.tif", "mine"), ("page-01.tif", ".a.tif")]
  })
}

test "keeping names changes only the names, and they match the model" (
  sent: List<model.SmallSent>,
  drawn: List<model.Drawn>,
) with scenarios {
  decided = model.decisions_for(sent, drawn)
  rewritten = sent.map(message => message.as_decided(decided))
  with_mailbox([], () => {
    plain = run_drawn(sent, decided, "plain")
    var lines = plain.stdout.lines().map(line => copy line), files = List<(Text, Text)>(), at = 0
    for page in 1..=model.page_count {
      (name, contents) = model.kept_file(rewritten, page) else continue
      (plain_name, some(source)) = lines[at].cut_text("  ") else panic("it has no source")
      expect read_file("plain/{plain_name}") == contents
      lines[at] = "Page {page}: {name}  {source}"
      _ = files.push_unique((name, contents))
      at += 1
    }

    expect run_command("plain.mbox -p {model.page_count} -o art --decisions plain.txt --keep-names")
      == CommandResult { exit_code: plain.exit_code, stdout: lines.join("\n") + "\n" }
    expect files_in("art") == files.sorted()
  })
}

// Every message calls its file art.tif, and there are few enough contents that some are the same.
test "each line names a file with that page's bytes, and the folder has no others" (
  contents: [model.Length; 5],
) with scenarios {
  var entries = List<Text>()
  for index, bytes in contents {
    entries.push(entry(1, "p{index + 1}", [attached("art.tif", "{bytes}")]))
  }

  with_mailbox(entries, () => {
    outcome = run_command("mail -p 5 -o art --keep-names")
    expect outcome.exit_code == 0
    var files = List<(Text, Text)>()
    for index, line in outcome.stdout.lines()[..5] {
      name = line.cut_text("  ").0.trim_prefix("Page {index + 1}: ")
      expect (name == "art.tif") == (contents[index] == contents[0])
      _ = files.push_unique((name, "{contents[index]}"))
    }

    expect files_in("art") == files.sorted()
  })
}

fn clashing_mail() -> List<Text> {
  [
    entry(1, "p1", [attached("art.tif", "1")]),
    entry(2, "p2", [attached("art.tif", "2")]),
    entry(3, "pp. 3-4", [attached("NJ_03-04.tif", "3-4")]),
  ]
}

test "a kept page is whole or absent whatever fails, and a failing disk renames none"
    with scenarios {
  with_mailbox(clashing_mail(), () => {
    var outcome = CommandResult {}
    simulate(() => { outcome = run_command("mail -p 4 -o art --keep-names") })
    all: List<(Text, Text)> = [("NJ_03-04.tif", "3-4"), ("art.tif", "1"), ("page-02.tif", "2")]

    // A save that's killed may leave a hidden file.
    saved = files_in("art").filter(((name, _)) => not name.starts_with("."))
    expect saved.all(file => all.has(file)) and (saved == all or outcome.stdout == "")
    has_report = outcome.stdout.ends_with("Wrote 4 of 4 pages.\n")
    expect outcome.exit_code == killed_code or (outcome.exit_code == 0) == has_report
  })
}

test "two runs that keep names never mix their pages in one folder" with scenarios {
  with_mailbox(clashing_mail(), () => {
    write_file("other", entry(1, "p1", [attached("art.tif", "other")]))
    check_concurrent("mail -p 4 -o art --keep-names", "other -p 4 -o art --keep-names")
  })
}
