// Works out which of a message's files is which page.
import ./file_names
import ./matching_rules as rules
import ./messages { Basis, File, Placement }
import ./pages { PageCount, Span }
import ./subjects

// Each picture is at most one page or two neighbors, unless its own name gives the pages.
pub spec fn are_possible(files: [File]) -> Bool {
  every file in files {
    not file.is_picture
      or are_neighbors(file.pages)
      or every page in file.pages { name_gives(file.name, page) }
  }
}

spec fn are_neighbors(matched: [Int]) -> Bool {
  every page in matched {
    every other in matched { other - page <= 1 }
  }
}

spec fn name_gives(name: Str, page: Int) -> Bool {
  stem = file_names.split(name).0
  subjects.spans(stem).any(span => span.has(page))
    or (file_names.last_number(stem) is some(number) and number.has(page))
}

// Sets each file's `pages` and `basis`. Attached files and inline images are matched separately,
// since a message may have a page in both forms.
pub fn match_files(edit files: List<File>, subject: Str, page_count: PageCount) {
  proved require every file in files { rules.is_unmatched(file) }
  claim if are_possible(old files) { are_possible(files) }
  claim rules.are_same_files(old files, files)
  claim every placement: Placement {
    rules.right_names_are_believed(files, placement, subjects.spans(subject))
      and rules.names_decide(files, placement, page_count)
  }

  spans = subjects.spans(subject)
  match_placement(edit files, :attached, spans, page_count)
  match_placement(edit files, :pasted, spans, page_count)
}

fn match_placement(
  edit files: List<File>,
  placement: Placement,
  spans: [Span],
  page_count: PageCount,
) {
  proved require every file in files {
    if file.placement == placement { rules.is_unmatched(file) }
  }

  claim if are_possible(old files) { are_possible(files) }
  claim rules.only_matches(old files, files, placement)
  claim rules.right_names_are_believed(files, placement, spans)
  claim rules.names_decide(files, placement, page_count)

  match_by_name(edit files, placement, spans, page_count)
  keep_narrowest(edit files, placement)
  match_rest(edit files, placement, spans, page_count)
}

// A name like "p04" is always believed. One like "Nightjar_04" is if the subject agrees.
fn match_by_name(
  edit files: List<File>,
  placement: Placement,
  spans: [Span],
  page_count: PageCount,
) {
  proved require every file in files {
    if file.placement == placement { rules.is_unmatched(file) }
  }

  claim if are_possible(old files) { are_possible(files) }
  claim rules.only_matches(old files, files, placement)
  claim rules.right_names_are_believed(files, placement, spans)
  claim rules.names_decide(files, placement, page_count)
  claim every file in files {
    if file.placement == placement { file.basis is :file_name or rules.is_unmatched(file) }
  }

  numbers_are_pages = not numbers_count_files(files, placement, spans)
  for edit file in files {
    if file.placement != placement { continue }
    (stem, _) = file_names.split(file.name)
    var named = subjects.spans(stem)
    if named.is_empty() and numbers_are_pages and file_names.last_number(stem) is some(number) {
      if covers(spans, number.first) and covers(spans, number.last) { named.push(number) }
    }

    if named.is_empty() { continue }
    file.pages = pages.in_issue(named, page_count)
    file.basis = :file_name
  }
}

// In "pages 2-3" with art1.tif and art2.tif, the 2 isn't page 2.
fn numbers_count_files(files: [File], placement: Placement, spans: [Span]) -> Bool {
  group = files.filter(file => file.placement == placement)
  not covers(spans, 1)
    and as_written(spans, Set(), group.size + 1).size == group.size
    and group.any(file => file_names.last_number(file_names.split(file.name).0) == Span.single(1))
}

// Beside pages4-7.pdf, p5.tif is the one for page 5.
fn keep_narrowest(edit files: List<File>, placement: Placement) {
  claim if are_possible(old files) { are_possible(files) }
  claim rules.only_matches(old files, files, placement)
  claim every index, file in files {
    file.basis == (old files)[index].basis
      and every page in file.pages { (old files)[index].pages.has(page) }
  }

  claim every before in old files {
    every page in before.pages {
      if before.placement == placement {
        any file in files { file.placement == placement and file.pages.has(page) }
      }
    }
  }

  var narrowest = Map<Int, Int>()
  for index, file in files {
    invariant are_widths(narrowest, files, placement)
    invariant every done in files[..index] {
      every page in done.pages {
        if done.placement == placement { narrowest.has(page) }
      }
    }

    if file.placement != placement { continue }
    for at, page in file.pages {
      invariant are_widths(narrowest, files, placement)
      invariant every done in files[..index] {
        every known in done.pages {
          if done.placement == placement { narrowest.has(known) }
        }
      }

      invariant every known in file.pages[..at] { narrowest.has(known) }

      edit width = narrowest.get_or_insert(page, file.pages.size)
      width = min(width, file.pages.size)
    }
  }

  for edit file in files {
    width = file.pages.size
    if file.placement == placement { file.pages.retain(page => narrowest.get(page) == width) }
  }

  prove every index, before in old files {
    every page in before.pages {
      if narrowest.get(page) == before.pages.size { files[index].pages.has(page) }
    }
  }
}

spec fn are_widths(widths: Map<Int, Int>, files: [File], placement: Placement) -> Bool {
  every page, width in widths {
    any file in files {
      file.placement == placement and file.pages.has(page) and file.pages.size == width
    }
  }
}

// Matches the files whose names don't help. If their number fits nothing, they stay unmatched.
fn match_rest(edit files: List<File>, placement: Placement, spans: [Span], page_count: PageCount) {
  claim if are_possible(old files) { are_possible(files) }
  claim rules.only_matches(old files, files, placement)
  claim every index, file in files {
    if file.basis is :file_name or (old files)[index].basis is :file_name {
      file == (old files)[index]
    }
  }

  var rest = List<Size>()
  for index, file in files {
    if file.placement == placement and file.basis is :unmatched { rest.push(index) }
  }

  taken = Set.of(files.filter(file => file.placement == placement).flat_map(file => file.pages))
  if as_written(spans, Set(), 2) is [page] {
    if taken.has(page) { return }
    for index in rest {
      assign(edit files[index], [Span.single(page)], :only_page, page_count)
    }

    return
  }

  // Inline images may show all the pages, or only those that aren't attached.
  for skipped in [taken, Set.of(files.flat_map(file => file.pages))] {
    open = as_written(spans, skipped, rest.size + 1)
    if open.size != rest.size { continue }
    for position, index in rest {
      assign(edit files[index], [Span.single(open[position])], :order, page_count)
    }

    return
  }

  if rest is [index] and files.count(file => file.placement == placement) == 1 {
    if files[index].is_picture and not is_spread(spans) { return }
    assign(edit files[index], spans, :only_file, page_count)
  }
}

// Whether a subject names exactly two pages, which are neighbors.
fn is_spread(spans: [Span]) -> Bool {
  first = spans.map(span => span.first).min() else return false
  spans.map(span => span.last - first).max() == 1
}

fn assign(edit file: File, spans: [Span], basis: Basis, page_count: PageCount) {
  file.pages = pages.in_issue(spans, page_count)
  file.basis = basis
}

// Returns up to `limit` different pages in the subject's order. Pages outside the issue are kept,
// so that the files for the others still line up.
fn as_written(spans: [Span], skipped: Set<Int>, limit: Int) -> List<Int> {
  var found = Set<Int>()
  for span in spans {
    for page in span.first..=span.last {
      if found.size == limit { return found.keys() }
      if not skipped.has(page) { _ = found.add(page) }
    }
  }

  found.keys()
}

fn covers(spans: [Span], page: Int) -> Bool { spans.any(span => span.has(page)) }
