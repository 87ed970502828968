test "the spec's subjects" {
  expect parse("pages 4-7 revised", 22) == [4, 5, 6, 7]
  expect parse("p12 rev", 22) == [12]
  expect parse("pp. 3, 9", 22) == [3, 9]
}

test "other ways to write one page" {
  subject = each(
    "P4",
    "p.4",
    "Pg 04",
    "PAGE #4",
    "page no. 4",
    "page_04",
    "page-4",
    "p4rev",
    "nj12p04",
    "Re: Fwd: [Nightjar] page 4",
    "page\u{a0}4",
  )

  expect parse(subject, 22) == [4]
}

test "other ways to write several" {
  subject = each(
    "pp4-6",
    "pages 4 – 6",
    "pgs 4 to 6",
    "pages 4 thru 6",
    "p4-p6",
    "pp4-pp6",
    "page 4 through page 6",
    "pages 4, 5, and 6",
    "pages 4 & 5 + 6",
    "p4, p5; p6",
    "pages (4-6)",
    "pp. 4/5, 6",
    "3 pages: 4-6",
    "pages 4--6",
    "pp. 4/5/6",
    "pp4-pp6 - 2 fixes",
  )

  expect parse(subject, 22) == [4, 5, 6]
}

test "other numbers in a subject aren't pages" {
  subject = each(
    "Issue 3, page 12",
    "#3 p12 rev 2",
    "p12 v2",
    "p12, 2nd pass",
    "p12 - 2 fixes",
    "page 12 of 22",
    "page 12/13",
    "p12, 10:30",
    "p12, 5pm",
    "p12 - 2027-01-05",
    "p12-2027-01-05",
    "p12, 5/1/27",
    "p12 - 600dpi",
    "p12, 11x17",
    "p12-20270105",
    "p12 to Ann by 14",
  )

  expect parse(subject, 22) == [12]
}

test "a subject that names no pages gives none" {
  subject = each(
    "",
    "Lunch?",
    "pages",
    "pages attached",
    "4-7 revised",
    "22 pages",
    "step 4",
    "stép 4",
    "WIP 3",
    "homepage 2",
    "P.S. 4 to go",
    "1080p 12",
    "22pp - 3 covers",
    "pages 2nd pass",
  )

  expect parse(subject, 22) == []
}

expect parse("pp. 9, 3, 9, 2-4", 22) == [2, 3, 4, 9]
expect parse("pages 0-2, 21-30, 99", 22) == [1, 2, 21, 22]
expect parse("pages 7-4", 22) == [7]
expect parse("p1 - pages 3-4, 9", 22) == [1, 3, 4, 9]
expect parse("pages 21-9223372036854775807", 22) == [21, 22]
expect parse("p99999999999999999999", 22) == []
expect parse("p9223372036854775807", Int.max_value()) == [Int.max_value()]

type SmallNumber = Int where 0 <= it <= 30

test "a list gives the pages that were written" (
  items: List<(SmallNumber, SmallNumber)>,
  last_index: SmallNumber,
) {
  written =
    items.map(((first, more)) => if more == 0 { "{first}" } else { "{first}-{first + more}" })
  var expected = List<Int>()
  for page in 1..=last_index + 1 {
    if items.any(((first, more)) => first <= page <= first + more) { expected.push(page) }
  }

  expect parse("Issue 7 pp. {written.join(", ")} rev 2", last_index + 1) == expected
}

test "any text can be read" (before: Text, after: Text) {
  expect parse("{before} page 3 ! {after}", 22).has(3)
}

test "a date, time or size beside a page leaves just that page" (
  page: SmallNumber,
  number: SmallNumber,
) {
  other = each(
    "{number}x17",
    "{number}X17in",
    "{number}×17",
    "{number}bit",
    "{number}%",
    "{number}GB",
    "{number}.5MB",
    "{number}.30am",
    "{number}:30",
    "{number}mm",
    "202701{number.zero_pad(2)}",
  )

  expect parse("p{page + 1}{each(", ", " - ", "-", " & ", "_")}{other}", 40) == [page + 1]
}

expect parse(each("p4.600dpi", "p4.72dpi", "p4.16bit", "p4.11x17", "p4x2", "p4.5"), 22) == [4]

test "a run of pages is read whole, however it's written and whatever follows it" (
  before: SmallNumber,
  more: SmallNumber,
) {
  run = List.filled_by(more + 2, step => before + 3 + step)
  (first, last) = (run[0], run[run.size - 1])
  written = each(
    "pp. {run.map(page => "{page}").join(each("/", ", ", "+"))}",
    "pp{first}{each("-", " to ")}{each("", "p", "pp", "pages ")}{last}",
  )

  expect parse(written + each("", " rev 2", " - 2 fixes", ", 5/1/27"), 99) == run
}
