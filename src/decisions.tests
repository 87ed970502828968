const label = `"Re: p1" (Ann <ann@example.com>, 2027-01-01 02:00 UTC)`

test "blank lines, comments, outer spaces, CR LF and a byte order mark are ignored" {
  text = "{each("", "\u{feff}")}# skip this\n\n \t\n  # and this\n \tskip {label} {each("", "\n")}"
  expect parse(text.replace("\n", each("\n", "\r\n"))).all
    == [Decision { line: 5, target: :message(label), action: :skip }]
}

expect parse(each("", "\u{feff}", "\n")).all == []

test "the first line that has none of the forms is refused" {
  words = each(
    "forget it",
    "{label}",
    "skip",
    "skip from ",
    "skip ann@example.com",
    "Skip {label}",
    "skip Re: p1",
    "drop {label}",
    "drop in {label}",
    "drop  in {label}",
    "drop a.tif in p1",
    "checked from ann@example.com",
    "skip \"Re: p1\"",
    "skip {label} has no page files.",
  )

  expect parse("# Issue 4\nskip {label}\n{words}\nnonsense") fails BadLine {
    line: 3,
    problem: :no_form,
  }
}
