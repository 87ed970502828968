import server/scenarios
import ./main { Run, expect_report }
import ./messages { Placement }
import ./samples { art, entry, image, old_pages, tiff }

// A message from that day, with one file of each given placement for all of its pages.
fn sent(day: Int?, named: List<Int>, placements: [Placement]) -> Message {
  Message {
    date: day.map(days => Moment.epoch() + 24h * days),
    pages: named,
    files: placements.map(placement => File { placement, pages: named }),
  }
}

fn source(mailbox: [Message], page: Int) -> (Int, Int)? {
  choice = try plan(mailbox, 22).chosen.first_where(each => each.page == page)
  (choice.message, choice.file)
}

test "the later date wins, whatever the placements and the mailbox's order" {
  earlier = sent(1, [4, 5], [each(Placement.all)])
  later = sent(each(2, 1_000_000), [5], [each(Placement.all)])
  expect source([earlier, later], 5) == (1, 0)
  expect source([later, earlier], 5) == (0, 0)
  expect source([later, earlier], 4) == (1, 0)
}

test "within a message, an attached file wins" {
  expect source([sent(1, [4], [:pasted, :attached])], 4) == (0, 1)
  expect source([sent(1, [4], [:attached, :pasted])], 4) == (0, 0)
}

test "a tie goes to the message that's further on in the mailbox" {
  day: Int? = each(some(1), none)
  expect source([sent(day, [4], [:attached]), sent(day, [4], [:pasted])], 4) == (1, 0)
}

test "dates are compared in UTC, and a tie goes to the message that's further on" with scenarios {
  noon = "1 Jan 2027 12:00 +0000"
  entries = [
    art(1, "p1 rev", ["new.tif"]).replace(noon, "Thu, 31 Dec 2026 19:00:00 -0800"),
    old_pages().replace(noon, "Fri, 01 Jan 2027 10:00:00 +0900"),
    entry(1, "p2 rev", [image("image001.png"), tiff("final.tif")]).replace("12:00", "01:00"),
  ]

  expect_report(Run { entries, page_count: 2 }, 0, [
    `page-01.tif  attached new.tif in "p1 rev" (Ann, 2027-01-01 03:00 UTC)`,
    `page-02.tif  attached final.tif in "p2 rev" (Ann, 2027-01-01 01:00 UTC)`,
    "Wrote 2 of 2 pages.",
  ])
}

test "a message with no date loses to any that has one" {
  expect source([sent(-9000, [4], [:pasted]), sent(none, [4], [:attached])], 4) == (0, 0)
}

test "a later message is passed over if it has no file, a damaged one or another subject" {
  var later = sent(2, [4], [:attached])
  match each(0..3) {
    0 => later.files.clear()
    1 => later.files[0].is_damaged = true
    else => later.pages = [5]
  }

  expect source([sent(1, [4], [:pasted]), later], 4) == (0, 0)
}

test "pages with no file are missing" {
  mailbox = [sent(1, [2, 3, 5], [:attached]), sent(2, [6], [])]
  expect plan(mailbox, 8).missing == [Span.single(1), Span.single(4), Span { first: 6, last: 8 }]
  expect plan([], 22) == Plan { chosen: [], missing: [Span { first: 1, last: 22 }] }
  expect plan([sent(1, [1], [:pasted])], 1).missing == []
}
