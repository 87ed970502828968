const label = `"Re: p1" (Ann <ann@example.com>, 2027-01-01 02:00 UTC)`

test "blank lines, comments, outer spaces, CR LF and a byte order mark are ignored" {
  text = "{each("", "\u{feff}")}# skip this\n\n \t\n  # and this\n \tskip {label} {each("", "\n")}"
  expect parse(text.replace("\n", each("\n", "\r\n")), 22).all
    == [Decision { line: 5, target: :message(label), action: :skip }]
}

expect parse(each("", "\u{feff}", "\n"), 22).all == []

test "the first line that has none of the forms is refused" {
  words = each(
    "forget it",
    "{label}",
    "skip",
    "skip from ",
    "skip ann@example.com",
    "Skip {label}",
    "skip Re: p1",
    "pages 4 {label}",
    "pages 4: p1",
    "pages {each("", "4,", "4 5", "7-4", "4-4", "4-", "-4", "+4", "1-2-3", "4 to 7", "p4")}: {label}",
    "drop {label}",
    "drop in {label}",
    "drop  in {label}",
    "drop a.tif in p1",
    "checked from ann@example.com",
    "skip \"Re: p1\"",
    "skip {label} has no page files.",
  )

  expect parse("# Issue 4\nskip {label}\n{words}\nnonsense", 22) fails BadLine {
    line: 3,
    problem: :no_form,
  }
}

test "a list keeps its order" {
  (list, expected): (Str, List<Span>) = each(
    ("5, 4", [Span.single(5), Span.single(4)]),
    ("1-3, 9", [Span { first: 1, last: 3 }, Span.single(9)]),
    ("22,01 - 2", [Span.single(22), Span { first: 1, last: 2 }]),
  )

  source = `"Re: p1" (Ann, no date)`
  expect parse("{each("page", "pages")} {list}: {source}", 22).all
    == [Decision { line: 1, target: :message(source), action: :pages(expected) }]
}

expect parse(
  "pages {each("0", "23", "0-2", "1, 21-23", "1-9223372036854775807")}: {label}",
  22,
) fails BadLine { line: 1, problem: :outside_issue }

test "a message only gets one list" {
  first = "pages 4: {label}\nchecked {label}\npages 4: {label.replace("02:00", "03:00")}"
  expect parse(first, 22).all.size == 3
  expect parse("{first}\npage {each(4, 5)}: {label}\nnonsense", 22) fails BadLine {
    line: 4,
    problem: :second_list,
  }
}

type Piece = Int where 0 <= it < 14

test "each line is a decision, a comment or blank, or stops the run" (drawn: List<Piece>) {
  pieces: List<Str> = [
    "\nskip ",
    "from ",
    "\ndrop ",
    " in ",
    "\npages ",
    "4",
    "-",
    ", ",
    ": ",
    "\nchecked ",
    label,
    "\n",
    "#",
    "é",
  ]

  text = drawn.map(piece => pieces[piece]).join("")
  lines = text.lines().map(line => line.trim())
  decided = parse(text, 22) catch bad {
    expect lines[bad.line - 1] != "" and not lines[bad.line - 1].starts_with("#")
    _ = parse(lines[..bad.line - 1].join("\n"), 22)
    return
  }

  expect decided.unmatched_lines([], []).map(line => lines[line - 1])
    == lines.filter(line => line != "" and not line.starts_with("#"))
}

table LineEnd         | text: Str  | is_for_any_line: Bool {
  unix                | "\n"       | true
  windows             | "\r\n"     | true
  old_mac             | "\r"       | true
  line_separator      | "\u{2028}" | false
  paragraph_separator | "\u{2029}" | false
  next_line           | "\u{85}"   | false
  vertical_tab        | "\u{b}"    | false
  form_feed           | "\u{c}"    | false
}

type Written = blank | comment | decision

test "each decision is read, and its line is counted, however the lines end" (
  drawn: List<(Written, LineEnd)>,
) {
  var text = "", line = 1, expected = List<Decision>()
  for index, (written, end) in drawn {
    text += match written {
      :blank => " "
      :comment => " # skip from {index}"
      :decision => "skip from {index}"
    }

    if written is :decision {
      expected.push(Decision { line, target: :sender("{index}"), action: :skip })
    }

    text += end.text
    if written is :decision and not end.is_for_any_line { text += "\n" }
    if written is :decision or end.is_for_any_line { line += 1 }
  }

  expect parse(text, 22).all == expected
}

test "a separator inside a decision is a part of it" {
  name = "a\u{2028}# b.tif"
  expect parse("{each("", "# c\u{2028}")}drop {name} in {label}", 22).all
    == [Decision { line: 1, target: :message(label), action: :drop(name) }]
}
