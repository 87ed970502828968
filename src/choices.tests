import ./messages { Placement }

// A message from that day, with one file of each given placement for all of its pages.
fn sent(day: Int?, named: List<Int>, placements: [Placement]) -> Message {
  Message {
    date: day.map(days => Moment.epoch() + 24h * days),
    pages: named,
    files: placements.map(placement => File { placement, pages: named }),
  }
}

fn source(mailbox: [Message], page: Int) -> (Int, Int)? {
  choice = try plan(mailbox, 22).chosen.first_where(each => each.page == page)
  (choice.message, choice.file)
}

test "the later date wins, whatever the placements and the mailbox's order" {
  earlier = sent(1, [4, 5], [each(Placement.all)])
  later = sent(each(2, 1_000_000), [5], [each(Placement.all)])
  expect source([earlier, later], 5) == (1, 0)
  expect source([later, earlier], 5) == (0, 0)
  expect source([later, earlier], 4) == (1, 0)
}

test "within a message, an attached file wins" {
  expect source([sent(1, [4], [:pasted, :attached])], 4) == (0, 1)
  expect source([sent(1, [4], [:attached, :pasted])], 4) == (0, 0)
}

test "a tie goes to the message that's further on in the mailbox" {
  day: Int? = each(some(1), none)
  expect source([sent(day, [4], [:attached]), sent(day, [4], [:pasted])], 4) == (1, 0)
}

test "a message with no date loses to any that has one" {
  expect source([sent(-9000, [4], [:pasted]), sent(none, [4], [:attached])], 4) == (0, 0)
}

test "a later message is passed over if it has no file, a damaged one or another subject" {
  var later = sent(2, [4], [:attached])
  match each(0..3) {
    0 => later.files.clear()
    1 => later.files[0].is_damaged = true
    else => later.pages = [5]
  }

  expect source([sent(1, [4], [:pasted]), later], 4) == (0, 0)
}

test "pages with no file are missing" {
  mailbox = [sent(1, [2, 3, 5], [:attached]), sent(2, [6], [])]
  expect plan(mailbox, 8).missing == [Span.single(1), Span.single(4), Span { first: 6, last: 8 }]
  expect plan([], 22) == Plan { chosen: [], missing: [Span { first: 1, last: 22 }] }
  expect plan([sent(1, [1], [:pasted])], 1).missing == []
}
