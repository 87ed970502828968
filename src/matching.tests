import extra/mbox
import server/scenarios
import ./choices
import ./mail
import ./main { Run, expect_report }
import ./model { Item, Name, Sent, SentFile }
import ./samples { art, attached, entry, image, label, pasted, pasted_as, pdf, shown_in_order }

fn named_file(name: Str, placement: Placement) -> File {
  File { name, placement, is_picture: not name.ends_with(".pdf") }
}

// Returns the pages of each file, attached ones first. The names are separated by spaces.
fn matched(subject: Str, attached: Str, pasted: Str = "") -> List<List<Int>> {
  var files = attached.words().map(name => named_file(name, :attached))
    + pasted.words().map(name => named_file(name, :pasted))
  match_files(edit files, subjects.spans(subject), 22)
  files.map(file => file.pages)
}

test "names decide before order does" {
  expect matched("pages 4-6", "p6.tif page_04.tif NJ_012_05_v2.tif") == [[6], [4], [5]]
  expect matched("pages 4-7", "NJ_06-07.tif pp4-5.pdf") == [[6, 7], [4, 5]]
  expect matched("pages 4-7", "p5.tif") == [[5]]
  expect matched("p2 rev", "NJ_01.tif NJ_02.tif") == [[], [2]]
  expect matched("pages 4-6", "pages4-6.pdf p5.tif") == [[4, 6], [5]]
}

test "a file that's named for another page isn't passed off as the subject's" {
  expect matched("p12 rev", "p11.tif") == [[11]]
  expect matched("p12 rev", "p99.tif") == [[]]
}

test "a range that ends past the issue is one page in a picture's name, but not in a PDF's" {
  expect matched("pages 20-22", "p20-22.tif") == [[20, 21, 22]]
  name = "p20-{each(23, 600)}"
  expect matched("pages 20-22", "{name}.tif", "{name}.png") == [[20], [20]]
  expect matched("pages 20-22", "{name}.tif a.tif b.tif") == [[20], [21], [22]]
  expect matched("pages 4-22", "p4-6_{name}.tif") == [[4, 5, 6, 20]]
  expect matched("pages 20-22", "{name}.pdf") == [[20, 21, 22]]
}

test "a resolution in a picture's name isn't the end of a range" with scenarios {
  batch = art(1, "pages 1-4", ["NJ_01.tif", "NJ_02.tif", "NJ_03.tif", "NJ_04.tif"])
  entries = [batch, art(2, "Re: pages 1-4", ["p02-600.tif"])]
  expect_report(Run { entries, page_count: 4 }, 1, [
    "page-01.tif  attached NJ_01.tif in {label(1, "pages 1-4")}",
    "page-02.tif  attached p02-600.tif in {label(2, "Re: pages 1-4")}",
    "page-03.tif  attached NJ_03.tif in {label(1, "pages 1-4")}",
    "page-04.tif  attached NJ_04.tif in {label(1, "pages 1-4")}",
    "Wrote 4 of 4 pages.",
    "Check pages 1, 3-4: {label(2, "Re: pages 1-4")} has files, but none could be matched to the page.",
  ])
}

test "a file that's named for page 1 doesn't make the other names count files" {
  expect matched("pp. 2-3", "NJ_02-03.tif NJ_12_p1.tif") == [[2, 3], [1]]
  expect matched("pp. 2-3", "p1.tif NJ_03.tif") == [[1], [3]]
}

test "other files follow the subject's order" {
  expect matched("pp. 9, 3", "a.tif b.tif") == [[9], [3]]
  expect matched("pages 4-6", "a.tif p4.tif b.tif") == [[5], [4], [6]]
  expect matched("pages 2-3", "art1.tif art2.tif") == [[2], [3]]
  expect matched("pages 3-4", "", "image002.png image003.png") == [[3], [4]]
  expect matched("pp. 99, 22-23", "a.tif b.tif c.tif") == [[], [22], []]
}

test "a name that a phone made up doesn't swap two pages" {
  names = "3F2504E0-4F89-11D3-9A0C-0305E82C3301.jpeg 9B1DEB4D-3B7D-4BAD-9BDD-2B0D7B3DCB4D.jpeg"
  expect matched("pages 4-5", names) == [[4], [5]]
}

test "a name that Outlook made up doesn't beat the pasted art" with scenarios {
  parts = [image("image001.png"), pasted_as("Outlook-ab4cd.png", "signature")]
  entries = [art(1, "pages 1-3", ["NJ_01.tif", "NJ_02.tif", "NJ_03.tif"]), entry(2, "p4", parts)]
  expect_report(Run { entries, page_count: 4 }, 1, [
    "page-01.tif  attached NJ_01.tif in {label(1, "pages 1-3")}",
    "page-02.tif  attached NJ_02.tif in {label(1, "pages 1-3")}",
    "page-03.tif  attached NJ_03.tif in {label(1, "pages 1-3")}",
    "page-04.png  inline image001.png in {label(2, "p4")}",
    "Wrote 4 of 4 pages.",
    "Check page 4: {label(2, "p4")} has several files for the page, and the first was used.",
  ])
}

test "bare numbers are only ignored if every file is inline, and there's one for each page" {
  expect matched("pages 4-6", "", "a.png b5.png c4.png") == [[4], [5], [6]]
  expect matched("pages 4-6", "", "p6.png a5.png b.png") == [[6], [4], [5]]
  expect matched("pages 4-5", "", "a5.png b5.png") == [[4], [5]]
  expect matched("pages 4-6", "", "p6.png a5.png b4.png") == [[6], [5], [4]]
  expect matched("pages 22-23", "", "NJ_23.png NJ_22.png") == [[], [22]]
  expect matched("pages 4-6", "", "a5.png b4.png") == [[5], [4]]
  expect matched("pages 4-5", "", "a.png b5.png c4.png") == [[], [5], [4]]
  expect matched("pages 4-5", "a.tif b4.tif") == [[5], [4]]
  expect matched("pages 4-5", "p5.tif", "a.png b4.png") == [[5], [5], [4]]
}

test "pasted pages whose names give only some of the pages go by order" with scenarios {
  names: List<Str> = ["Pasted Graphic.png", "Pasted Graphic 1.png", "Pasted Graphic 2.png"]
  source = label(1, "pages 1-3")
  entries = [shown_in_order(1, "pages 1-3", names)]
  expect_report(Run { entries, page_count: 3 }, 1, [
    "page-01.png  inline Pasted Graphic.png in {source} [matched by order]",
    "page-02.png  inline Pasted Graphic 1.png in {source} [matched by order]",
    "page-03.png  inline Pasted Graphic 2.png in {source} [matched by order]",
    "Wrote 3 of 3 pages.",
    "Check pages 2-3: {source} has a picture whose name may be for another page.",
  ])
}

test "made-up names don't swap two pasted pages, and names for both are believed" with scenarios {
  screenshot = "Screenshot from 2027-01-01 10-15"
  (first, second, doubted): (Text, Text, Int) =
    each(("{screenshot}-02.png", "{screenshot}-40.png", 1), ("mceclip0.png", "mceclip1.png", 2))

  entries = [
    shown_in_order(1, "pages 1-2", [first, second]),
    shown_in_order(2, "pages 3-4", ["NJ_04.png", "NJ_03.png"]),
  ]

  expect_report(Run { entries, page_count: 4 }, 1, [
    "page-01.png  inline {first} in {label(1, "pages 1-2")} [matched by order]",
    "page-02.png  inline {second} in {label(1, "pages 1-2")} [matched by order]",
    "page-03.png  inline NJ_03.png in {label(2, "pages 3-4")}",
    "page-04.png  inline NJ_04.png in {label(2, "pages 3-4")}",
    "Wrote 4 of 4 pages.",
    "Check page {doubted}: {label(1, "pages 1-2")} has a picture whose name may be for another page.",
  ])
}

test "inline images may repeat the attached pages, or add to them" {
  expect matched("pages 4-5", "a.tif b.tif", "c.png d.png") == [[4], [5], [4], [5]]
  expect matched("pages 4-6", "p5.tif", "a.png b.png") == [[5], [4], [6]]
  expect matched("p12 rev", "final.tif", "p12.png") == [[12], [12]]
}

test "a lone PDF stands for all the pages" {
  expect matched("pages 4-7", "revised.pdf") == [[4, 5, 6, 7]]
  expect matched("pages 21-9223372036854775807", "revised.pdf") == [[21, 22]]
}

test "a lone picture only stands for two neighbors, counted as they're written" {
  (subject, expected): (Str, List<Int>) = each(
    ("pages 4-5", [4, 5]),
    ("pp. 5, 4", [4, 5]),
    ("p4, pages 4-5", [4, 5]),
    ("pages 0-1", [1]),
    ("pages 4-6", []),
    ("pp. 4, 6", []),
    ("pp. 4-5, 99", []),
    ("pages 21-9223372036854775807", []),
  )

  expect matched(subject, "art.tif") == [expected]
  expect matched(subject, "", "art.png") == [expected]
}

test "one picture doesn't replace a batch" with scenarios {
  fix = each(attached("fixed.tif", "fix"), attached("NJ_05.tif", "fix"), pasted("fix"))
  batch = art(1, "pages 1-3", ["NJ_01.tif", "NJ_02.tif", "NJ_03.tif"])
  entries = [batch, entry(2, "Re: pages 1-3", [fix])]
  expect_report(Run { entries, page_count: 3 }, 1, [
    "page-01.tif  attached NJ_01.tif in {label(1, "pages 1-3")}",
    "page-02.tif  attached NJ_02.tif in {label(1, "pages 1-3")}",
    "page-03.tif  attached NJ_03.tif in {label(1, "pages 1-3")}",
    "Wrote 3 of 3 pages.",
    "Check pages 1-3: {label(2, "Re: pages 1-3")} has files, but none could be matched to the page.",
  ])
}

test "one picture isn't two pages that are apart" with scenarios {
  picture = attached("Art.TIFF", "art", "application/octet-stream")
  entries = [entry(1, "pp. 1, 3", [picture])]
  expect_report(Run { entries, page_count: 3 }, 1, [
    "Wrote 0 of 3 pages.",
    "Never received: 1-3",
    "Check pages 1, 3: {label(1, "pp. 1, 3")} has files, but none could be matched to the page.",
  ])
}

test "one picture for two neighboring pages is pointed out as a spread" with scenarios {
  entries = [art(1, "pp. 1-2 spread", ["spread.tif"])]
  expect_report(Run { entries, page_count: 2 }, 1, [
    "page-01.tif  attached spread.tif in {label(1, "pp. 1-2 spread")} [one file for several pages]",
    "page-02.tif  attached spread.tif in {label(1, "pp. 1-2 spread")} [one file for several pages]",
    "Wrote 2 of 2 pages.",
    "Check pages 1-2: {label(1, "pp. 1-2 spread")} has one picture for two pages, so it was taken as a spread.",
  ])
}

test "a lone PDF, or a picture that's named for its pages, leaves no doubt" with scenarios {
  batch = entry(1, "pages 1-3", [pdf("batch.pdf")])
  entries = [batch, art(2, "pp. 4-5", ["NJ_04-05.tif"])]
  expect_report(Run { entries, page_count: 5 }, 0, [
    "page-01.pdf  attached batch.pdf in {label(1, "pages 1-3")} [one file for several pages]",
    "page-02.pdf  attached batch.pdf in {label(1, "pages 1-3")} [one file for several pages]",
    "page-03.pdf  attached batch.pdf in {label(1, "pages 1-3")} [one file for several pages]",
    "page-04.tif  attached NJ_04-05.tif in {label(2, "pp. 4-5")}",
    "page-05.tif  attached NJ_04-05.tif in {label(2, "pp. 4-5")}",
    "Wrote 5 of 5 pages.",
  ])
}

test "a lone page may be any of the files, unless one is named for it" {
  expect matched("p12 rev", "a.tif b.tif") == [[12], [12]]
  expect matched("p12 rev", "reference.jpg p12.tif") == [[], [12]]
}

test "nothing is guessed if the numbers don't fit" {
  expect matched("pages 4-7", "a.tif b.tif c.tif") == [[], [], []]
  expect matched("pages 4-7", "p4.tif reference.jpg") == [[4], []]
  expect matched("Lunch?", "menu.pdf") == [[]]
}

// Drawn mail seldom has just as many files as pages, so this tries every small case.
fn small_batches() -> List<List<SentFile>> {
  names: List<Name> = [
    :plain,
    :bare(1),
    :bare(2),
    :pair(2),
    :explicit(Item { first: 3 }),
    :explicit(Item { first: 2, length: 3 }),
  ]

  kinds = names.map(name => SentFile { name, form: :tiff })
    + names.map(name => SentFile { name, form: :inline_png })
    + [
      SentFile { name: :plain, form: :pdf },
      SentFile { name: :plain, form: :tiff, damage: :empty },
    ]

  var batches = List<List<SentFile>>()
  for first in kinds {
    batches.push([first])
    for second in kinds {
      batches.push([first, second])
      for third in kinds { batches.push([first, second, third]) }
    }
  }

  batches
}

test "every message with up to three files is matched as the model says" {
  set_time_limit(120s)
  written: List<Int> = each([2], [1, 2], [2, 3], [4, 2], [3, 2, 3], [2, 3, 4], [7, 6, 3], [6, 7])
  for files in small_batches() {
    sent = Sent { items: written.map(first => Item { first }), files }
    message = mail.read(mbox.parse(model.mailbox_text([sent]))[0], model.page_count).message
    chosen = choices.plan([message], model.page_count).chosen
    for page in 1..=model.page_count {
      expect chosen.first_where(choice => choice.page == page)?.file == sent.file_for(page)
    }
  }
}
