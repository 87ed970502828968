import extra/mbox
import ./choices
import ./mail
import ./model { Item, Name, Sent, SentFile }

fn named_file(name: Str, placement: Placement) -> File {
  File { name, placement, is_picture: not name.ends_with(".pdf") }
}

// Returns the pages of each file, attached ones first. The names are separated by spaces.
fn matched(subject: Str, attached: Str, pasted: Str = "") -> List<List<Int>> {
  var files = attached.words().map(name => named_file(name, :attached))
    + pasted.words().map(name => named_file(name, :pasted))
  match_files(edit files, subjects.spans(subject), 22)
  files.map(file => file.pages)
}

test "names decide before order does" {
  expect matched("pages 4-6", "p6.tif page_04.tif NJ_012_05_v2.tif") == [[6], [4], [5]]
  expect matched("pages 4-7", "NJ_06-07.tif pp4-5.pdf") == [[6, 7], [4, 5]]
  expect matched("pages 4-7", "p5.tif") == [[5]]
  expect matched("p2 rev", "NJ_01.tif NJ_02.tif") == [[], [2]]
  expect matched("pages 4-6", "pages4-6.pdf p5.tif") == [[4, 6], [5]]
}

test "a file that's named for another page isn't passed off as the subject's" {
  expect matched("p12 rev", "p11.tif") == [[11]]
  expect matched("p12 rev", "p99.tif") == [[]]
}

test "a range that ends past the issue is one page in a picture's name, but not in a PDF's" {
  expect matched("pages 20-22", "p20-22.tif") == [[20, 21, 22]]
  name = "p20-{each(23, 600)}"
  expect matched("pages 20-22", "{name}.tif", "{name}.png") == [[20], [20]]
  expect matched("pages 20-22", "{name}.tif a.tif b.tif") == [[20], [21], [22]]
  expect matched("pages 4-22", "p4-6_{name}.tif") == [[4, 5, 6, 20]]
  expect matched("pages 20-22", "{name}.pdf") == [[20, 21, 22]]
}

test "a file that's named for page 1 doesn't make the other names count files" {
  expect matched("pp. 2-3", "NJ_02-03.tif NJ_12_p1.tif") == [[2, 3], [1]]
  expect matched("pp. 2-3", "p1.tif NJ_03.tif") == [[1], [3]]
}

test "other files follow the subject's order" {
  expect matched("pp. 9, 3", "a.tif b.tif") == [[9], [3]]
  expect matched("pages 4-6", "a.tif p4.tif b.tif") == [[5], [4], [6]]
  expect matched("pages 2-3", "art1.tif art2.tif") == [[2], [3]]
  expect matched("pages 3-4", "", "image002.png image003.png") == [[3], [4]]
  expect matched("pp. 99, 22-23", "a.tif b.tif c.tif") == [[], [22], []]
}

test "a name that a phone made up doesn't swap two pages" {
  names = "3F2504E0-4F89-11D3-9A0C-0305E82C3301.jpeg 9B1DEB4D-3B7D-4BAD-9BDD-2B0D7B3DCB4D.jpeg"
  expect matched("pages 4-5", names) == [[4], [5]]
}

test "bare numbers are only ignored if every file is inline, and there's one for each page" {
  expect matched("pages 4-6", "", "a.png b5.png c4.png") == [[4], [5], [6]]
  expect matched("pages 4-6", "", "p6.png a5.png b.png") == [[6], [4], [5]]
  expect matched("pages 4-5", "", "a5.png b5.png") == [[4], [5]]
  expect matched("pages 4-6", "", "p6.png a5.png b4.png") == [[6], [5], [4]]
  expect matched("pages 22-23", "", "NJ_23.png NJ_22.png") == [[], [22]]
  expect matched("pages 4-6", "", "a5.png b4.png") == [[5], [4]]
  expect matched("pages 4-5", "", "a.png b5.png c4.png") == [[], [5], [4]]
  expect matched("pages 4-5", "a.tif b4.tif") == [[5], [4]]
  expect matched("pages 4-5", "p5.tif", "a.png b4.png") == [[5], [5], [4]]
}

test "inline images may repeat the attached pages, or add to them" {
  expect matched("pages 4-5", "a.tif b.tif", "c.png d.png") == [[4], [5], [4], [5]]
  expect matched("pages 4-6", "p5.tif", "a.png b.png") == [[5], [4], [6]]
  expect matched("p12 rev", "final.tif", "p12.png") == [[12], [12]]
}

test "a lone PDF stands for all the pages" {
  expect matched("pages 4-7", "revised.pdf") == [[4, 5, 6, 7]]
  expect matched("pages 21-9223372036854775807", "revised.pdf") == [[21, 22]]
}

test "a lone picture only stands for two neighbors, counted as they're written" {
  (subject, expected): (Str, List<Int>) = each(
    ("pages 4-5", [4, 5]),
    ("pp. 5, 4", [4, 5]),
    ("p4, pages 4-5", [4, 5]),
    ("pages 0-1", [1]),
    ("pages 4-6", []),
    ("pp. 4, 6", []),
    ("pp. 4-5, 99", []),
    ("pages 21-9223372036854775807", []),
  )

  expect matched(subject, "art.tif") == [expected]
  expect matched(subject, "", "art.png") == [expected]
}

test "a lone page may be any of the files, unless one is named for it" {
  expect matched("p12 rev", "a.tif b.tif") == [[12], [12]]
  expect matched("p12 rev", "reference.jpg p12.tif") == [[], [12]]
}

test "nothing is guessed if the numbers don't fit" {
  expect matched("pages 4-7", "a.tif b.tif c.tif") == [[], [], []]
  expect matched("pages 4-7", "p4.tif reference.jpg") == [[4], []]
  expect matched("Lunch?", "menu.pdf") == [[]]
}

// Drawn mail seldom has just as many files as pages, so this tries every small case.
fn small_batches() -> List<List<SentFile>> {
  names: List<Name> = [
    :plain,
    :bare(1),
    :bare(2),
    :pair(2),
    :labeled(Item { first: 3 }),
    :labeled(Item { first: 2, length: 3 }),
  ]

  kinds = names.map(name => SentFile { name, form: :tiff })
    + names.map(name => SentFile { name, form: :inline_png })
    + [
      SentFile { name: :plain, form: :pdf },
      SentFile { name: :plain, form: :tiff, damage: :empty },
    ]

  var batches = List<List<SentFile>>()
  for first in kinds {
    batches.push([first])
    for second in kinds {
      batches.push([first, second])
      for third in kinds { batches.push([first, second, third]) }
    }
  }

  batches
}

test "every message with up to three files is matched as the model says" {
  set_time_limit(120s)
  written: List<Int> = each([2], [1, 2], [2, 3], [4, 2], [3, 2, 3], [2, 3, 4], [7, 6, 3], [6, 7])
  for files in small_batches() {
    sent = Sent { items: written.map(first => Item { first }), files }
    message = mail.read(mbox.parse(sent.entry(0))[0], model.page_count).message
    chosen = choices.plan([message], model.page_count).chosen
    for page in 1..=model.page_count {
      expect chosen.first_where(choice => choice.page == page)?.file == sent.file_for(page)
    }
  }
}
