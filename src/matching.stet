// Works out which of a message's files is which page.
part matching_lemmas

import ./file_names
import ./matching_rules as rules
import ./messages { Basis, File, Placement }
import ./pages { PageCount, Span }
import ./subjects

// Sets each file's `pages` and `basis`, in a message that names `spans`. Attached files and inline
// images are matched separately, since a message may have a page in both forms.
pub fn match_files(edit files: List<File>, spans: [Span], page_count: PageCount) {
  proved require every file in files { rules.is_unmatched(file) }
  claim if rules.are_possible(old files) { rules.are_possible(files) }
  claim rules.are_same_files(old files, files)
  claim rules.are_matched(files, :attached, spans, page_count)
  claim rules.are_matched(files, :pasted, spans, page_count)

  match_placement(edit files, :attached, spans, page_count)
  spec attached = files
  match_placement(edit files, :pasted, spans, page_count)
  proof names_are_unchanged(attached, files, :attached, spans, page_count)
}

// Takes files that were sent under one subject, and returns their positions in the order that
// they'd be sent under another that names the same pages of the issue.
pub fn reorder(
  take files: List<File>,
  sent_as: Str,
  subject: Str,
  page_count: PageCount,
) -> List<Int> {
  proved require every file in files { rules.is_unmatched(file) }

  spans = subjects.spans(subject)
  positions = List.filled_by(files.size, index => index)
  listed = subjects.parse(subject, page_count).size + files.size
  order = as_written(spans, Set(), listed)
  if order == as_written(subjects.spans(sent_as), Set(), listed) { return positions }

  // A file for a page outside the issue has no place in the new order.
  match_files(edit files, subjects.spans(sent_as), page_count)
  positions
    .filter(index => files[index].basis is :unmatched or not files[index].pages.is_empty())
    .sorted_by(index => {
      page = files[index].pages.first() else return (0, 0)
      (spans.find_where(span => span.has(page)) else 0, page)
    })
}

fn match_placement(
  edit files: List<File>,
  placement: Placement,
  spans: [Span],
  page_count: PageCount,
) {
  proved require every file in files {
    if file.placement is :pasted or placement is :attached { rules.is_unmatched(file) }
  }

  claim if rules.are_possible(old files) { rules.are_possible(files) }
  claim rules.only_matches(old files, files, placement)
  claim rules.are_matched(files, placement, spans, page_count)

  match_by_name(edit files, placement, spans, page_count)
  keep_narrowest(edit files, placement)
  spec named = files
  prove rules.names_decide(files, placement, page_count)
  match_rest(edit files, placement, spans, page_count)
  proof names_are_unchanged(named, files, placement, spans, page_count)
}

// A name like "p04" is always believed. One like "Nightjar_04" is if the subject agrees.
fn match_by_name(
  edit files: List<File>,
  placement: Placement,
  spans: [Span],
  page_count: PageCount,
) {
  proved require every file in files {
    if file.placement == placement { rules.is_unmatched(file) }
  }

  claim if rules.are_possible(old files) { rules.are_possible(files) }
  claim rules.only_matches(old files, files, placement)
  claim rules.right_names_are_believed(files, placement, spans, page_count)
  claim rules.names_decide(files, placement, page_count)
  claim every file in files {
    if file.placement == placement { file.basis is :file_name or rules.is_unmatched(file) }
  }

  ignores_numbers = are_numbers_suspect(files, placement, spans, page_count)
  for edit file in files {
    if file.placement != placement { continue }
    named = believed_pages(file, spans, page_count, ignores_numbers)
    if named.is_empty() { continue }
    file.pages = pages.in_issue(named, page_count)
    file.basis = :file_name
  }

  proof suspicions_are_unchanged(old files, files, placement, spans, page_count)
}

// Returns the pages in a file's name. A bare number only counts if the subject names it too.
fn believed_pages(
  file: File,
  subject: [Span],
  page_count: PageCount,
  ignores_numbers: Bool = false,
) -> List<Span> {
  spec is_explicit = not rules.explicit_pages(file.name).is_empty()
  claim result.is_empty()
    != (is_explicit or (rules.number_fits(file.name, subject) and not ignores_numbers))
  claim every page: Int {
    pages.covers(result, page)
      == (rules.gives(file, page, subject, page_count) and (is_explicit or not ignores_numbers))
  }

  numbering = file_names.numbering(file, page_count)
  is_doubted = numbering is :bare(number)
    and (ignores_numbers or not covers(subject, number.first) or not covers(subject, number.last))
  if is_doubted { [] } else { numbering.spans() }
}

// Whether the bare numbers in the names may not be pages. They're only doubted if there's one file
// for each page, so that the files can go by order instead.
fn are_numbers_suspect(
  files: [File],
  placement: Placement,
  spans: [Span],
  page_count: PageCount,
) -> Bool {
  claim result == rules.are_numbers_suspect(files, placement, spans, page_count)

  count = files.count(file => file.placement == placement)
  written = as_written(spans, Set(), count + 1)
  if written.size != count { return false }

  // They may count the files. In "pages 2-3" with art1.tif and art2.tif, the 2 isn't page 2.
  counts_from_one = not covers(spans, 1) and files.any(file => {
    file.placement == placement and file_names.numbering(file, page_count) == :bare(Span.single(1))
  })

  if counts_from_one { return true }

  // Or a mail program may have made them up. In "pages 1-2" with only mceclip0.png and mceclip1.png
  // pasted in, the 1 isn't page 1.
  if files.any(file => file.placement is :attached) { return false }
  given = files.flat_map(file => believed_pages(file, spans, page_count))
  prove written == rules.written(spans)
  prove every page: Int {
    pages.covers(given, page) == any file in files { rules.gives(file, page, spans, page_count) }
  }

  written.any(page => not covers(given, page))
}

// Beside pages4-7.pdf, p5.tif is the one for page 5.
fn keep_narrowest(edit files: List<File>, placement: Placement) {
  claim if rules.are_possible(old files) { rules.are_possible(files) }
  claim rules.only_matches(old files, files, placement)
  claim every index, file in files {
    file.basis == (old files)[index].basis
      and every page in file.pages { (old files)[index].pages.has(page) }
  }

  claim every before in old files {
    every page in before.pages {
      if before.placement == placement {
        any file in files { file.placement == placement and file.pages.has(page) }
      }
    }
  }

  var narrowest = Map<Int, Int>()
  for index, file in files {
    invariant are_widths(narrowest, files, placement)
    invariant every done in files[..index] {
      every page in done.pages {
        if done.placement == placement { narrowest.has(page) }
      }
    }

    if file.placement != placement { continue }
    for at, page in file.pages {
      invariant are_widths(narrowest, files, placement)
      invariant every done in files[..index] {
        every known in done.pages {
          if done.placement == placement { narrowest.has(known) }
        }
      }

      invariant every known in file.pages[..at] { narrowest.has(known) }

      edit width = narrowest.get_or_insert(page, file.pages.size)
      width = min(width, file.pages.size)
    }
  }

  for edit file in files {
    width = file.pages.size
    if file.placement == placement { file.pages.retain(page => narrowest.get(page) == width) }
  }

  prove every index, before in old files {
    every page in before.pages {
      if narrowest.get(page) == before.pages.size { files[index].pages.has(page) }
    }
  }
}

spec fn are_widths(widths: Map<Int, Int>, files: [File], placement: Placement) -> Bool {
  every page, width in widths {
    any file in files {
      file.placement == placement and file.pages.has(page) and file.pages.size == width
    }
  }
}

// Matches the files whose names don't help, by the first of three rules that applies:
// 1. If the subject names only one page, they're all matched to it, unless a name has taken it.
// 2. If there's one file for each page that's left, they follow the subject's order.
// 3. A lone file stands for all the subject's pages. A picture only does if they're a spread.
// If none applies, they stay unmatched.
fn match_rest(edit files: List<File>, placement: Placement, spans: [Span], page_count: PageCount) {
  proved require rules.is_rest_unmatched(files, placement)
  claim if rules.are_possible(old files) { rules.are_possible(files) }
  claim rules.only_matches(old files, files, placement)
  claim every index, file in files {
    if file.basis is :file_name or (old files)[index].basis is :file_name {
      file == (old files)[index]
    }
  }

  spec left = rules.left_over(old files, placement)
  spec untaken = rules.open_pages(old files, placement, spans)
  claim rules.order_decides(files, left, untaken, page_count)
  claim rules.misfits_are_handled(files, left, untaken, spans, page_count)

  rest = unmatched(files, placement)
  if names_one_page(spans) {
    [page] = pages_left(files, placement, spans, 1) else return
    assign_each(edit files, rest, List.filled(rest.size, page), :only_page, page_count)
  } else if pages_for_order(files, placement, spans, rest.size) is some(open) {
    assign_each(edit files, rest, open, :order, page_count)
  } else if lone_file(files, placement, rest) is some(index) {
    if files[index].is_picture and not is_spread(spans) { return }
    assign(edit files[index], spans, :only_file, page_count)
  }
}

fn names_one_page(spans: [Span]) -> Bool {
  claim result == (rules.written(spans).size == 1)

  prove kept(spans, Set()) == rules.written(spans)
  as_written(spans, Set(), 2).size == 1
}

// Returns up to `limit` of the subject's pages that no name has taken, in its order.
fn pages_left(files: [File], placement: Placement, spans: [Span], limit: Int) -> List<Int> {
  proved require limit >= 0 and rules.is_rest_unmatched(files, placement)
  spec untaken = rules.open_pages(files, placement, spans)
  claim result == untaken[..min(limit, untaken.size)]

  taken = Set.of(files.filter(file => file.placement == placement).flat_map(file => file.pages))
  prove every page: Int { taken.has(page) == rules.is_taken(files, placement, page) }
  prove kept(spans, taken) == untaken
  as_written(spans, taken, limit)
}

// Returns a page for each of `count` files, if there are just that many left.
fn pages_for_order(files: [File], placement: Placement, spans: [Span], count: Size) -> List<Int>? {
  proved require rules.is_rest_unmatched(files, placement)
  spec untaken = rules.open_pages(files, placement, spans)
  claim if count == untaken.size { result is some(open) and open == untaken }
  claim if result is some(open) {
    open.size == count
      and (placement is :pasted or count == untaken.size)
      and every page in open { untaken.has(page) }
  }

  left = pages_left(files, placement, spans, count + 1)
  if left.size == count { return left }
  if placement is :attached { return none }

  // Inline images may show all the pages, or only those that aren't attached.
  matched = Set.of(files.flat_map(file => file.pages))
  prove every page: Int { matched.has(page) == files.any(file => file.pages.has(page)) }
  unattached = as_written(spans, matched, count + 1)
  if unattached.size == count { unattached } else { none }
}

// Returns the position in `rest`, if its file is the only one that has this placement.
fn lone_file(files: [File], placement: Placement, rest: [Int]) -> Int? {
  proved require pages.is_ascending(rest)
  proved require every index in rest {
    0 <= index < files.size and files[index].placement == placement
  }

  claim (result is not none)
    == (not rest.is_empty() and files.count(file => file.placement == placement) == 1)
  claim if result is some(index) {
    rest == [index] and every other, file in files { other == index or file.placement != placement }
  }

  prove if rest.size > 1 { files.count(file => file.placement == placement) != 1 } by {
    count_of_two(files, placement, rest[0], rest[1])
  }

  [index] = rest else return none
  if files.count(file => file.placement == placement) == 1 { index } else { none }
}

// Returns the positions of the files that still have to be matched.
fn unmatched(files: [File], placement: Placement) -> List<Int> {
  proved require rules.is_rest_unmatched(files, placement)
  claim result == rules.left_over(files, placement) and pages.is_ascending(result)
  claim every index in result {
    0 <= index < files.size and rules.is_left_over(files[index], placement)
  }

  var rest = List<Int>()
  for index, file in files {
    invariant rest
      == range_list(0, index).filter(each => rules.is_left_over(files[each], placement))

    if file.placement == placement and file.basis is :unmatched { rest.push(index) }
  }

  rest
}

// Gives the file at each position in `rest` the page that's in the same place in `open`.
fn assign_each(
  edit files: List<File>,
  rest: [Int],
  open: [Int],
  basis: Basis,
  page_count: PageCount,
) {
  proved require open.size == rest.size and pages.is_ascending(rest)
  proved require every index in rest { 0 <= index < files.size }
  claim rules.are_same_files(old files, files)
  claim every index, file in files { rest.has(index) or file == (old files)[index] }
  claim every position, index in rest {
    files[index].basis == basis and rules.is_only(files[index], open[position], page_count)
  }

  for position, index in rest {
    assign(edit files[index], [Span.single(open[position])], basis, page_count)
  }
}

// Whether a subject names exactly two pages, which are neighbors.
fn is_spread(spans: [Span]) -> Bool {
  claim if result {
    every span in spans {
      every other in spans { span.last - other.first <= 1 }
    }
  }

  first = spans.map(span => span.first).min() else return false
  spans.map(span => span.last - first).max() == 1
}

fn assign(edit file: File, spans: [Span], basis: Basis, page_count: PageCount) {
  claim if spans is [span] and span.first == span.last {
    rules.is_only(file, span.first, page_count)
  }

  file.pages = pages.in_issue(spans, page_count)
  file.basis = basis
}

// Returns up to `limit` different pages in the subject's order. Pages outside the issue are kept,
// so that the files for the others still line up.
fn as_written(spans: [Span], skipped: Set<Int>, limit: Int) -> List<Int> {
  proved require limit >= 0
  spec all = kept(spans, skipped)
  claim result == all[..min(limit, all.size)]

  var found = Set<Int>()
  for at, span in spans {
    invariant found.size <= limit and found.keys() == kept(spans[..at], skipped)

    proof kept_grows(spans, at, skipped)
    for page in span.first..=span.last {
      invariant found.size <= limit
      invariant found.keys()
        == kept(spans[..at], skipped) + added(spans[..at], span.first, page, skipped)

      proof added_grows(spans[..at], span.first, page, span.last + 1, skipped)
      prove found.keys().is_prefix_of(kept(spans[..at + 1], skipped))
      if found.size == limit { return found.keys() }
      prove kept(spans[..at], skipped).has(page)
        == (pages.covers(spans[..at], page) and not skipped.has(page))
      prove found.has(page) == found.keys().has(page)
      prove skipped.has(page) or found.has(page) == pages.covers(spans[..at], page)
      if not skipped.has(page) { _ = found.add(page) }
      prove found.keys()
        == kept(spans[..at], skipped) + added(spans[..at], span.first, page + 1, skipped)
    }
  }

  found.keys()
}

fn covers(spans: [Span], page: Int) -> Bool { spans.any(span => span.has(page)) }
