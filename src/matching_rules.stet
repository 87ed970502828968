// What has to be true of a message's files once they're matched to pages. Only claims use this.
// `subject` is the pages and ranges that the message's subject names, and each rule is about the
// files that have one placement.
import ./file_names
import ./messages { File, Placement }
import ./pages { PageCount, Span }
import ./subjects

// The pages in a name like p04.tif or pages4-7.pdf.
pub spec fn explicit_pages(name: Str) -> List<Span> { subjects.spans(file_names.stem(name)) }

// The number in a name like NJ_04.tif.
pub spec fn bare_number(name: Str) -> Span? { file_names.last_number(file_names.stem(name)) }

pub spec fn number_fits(name: Str, subject: [Span]) -> Bool {
  bare_number(name) is some(number)
    and pages.covers(subject, number.first)
    and pages.covers(subject, number.last)
}

// A picture is only named for the rest of a range if that ends inside the issue.
pub spec fn is_named_for(file: File, page: Int, page_count: PageCount) -> Bool {
  if explicit_pages(file.name).is_empty() {
    bare_number(file.name) is some(number) and number.first <= page <= number.last
  } else {
    any span in explicit_pages(file.name) {
      page == span.first
        or (span.first < page <= span.last and (span.last <= page_count or not file.is_picture))
    }
  }
}

// Under "pages 2-3", art1.tif suggests that the numbers in the names aren't pages.
pub spec fn may_count_files(files: [File], placement: Placement, subject: [Span]) -> Bool {
  not pages.covers(subject, 1) and any file in files {
    file.placement == placement
      and explicit_pages(file.name).is_empty()
      and bare_number(file.name) is some(Span { first: 1, last: 1 })
  }
}

pub spec fn gives(file: File, page: Int, subject: [Span], page_count: PageCount) -> Bool {
  is_named_for(file, page, page_count)
    and (not explicit_pages(file.name).is_empty() or number_fits(file.name, subject))
}

// The files are all inline, one for each page, and there's a page that none of their names gives.
pub spec fn may_be_made_up(files: [File], subject: [Span], page_count: PageCount) -> Bool {
  opaque
  files.size == written(subject).size
    and (every file in files { file.placement is :pasted })
    and any page in written(subject) {
      every file in files { not gives(file, page, subject, page_count) }
    }
}

// The two ways in which bare numbers may not be pages. Each needs one file for each page.
pub spec fn are_numbers_suspect(
  files: [File],
  placement: Placement,
  subject: [Span],
  page_count: PageCount,
) -> Bool {
  (placement is :pasted and may_be_made_up(files, subject, page_count))
    or (may_count_files(files, placement, subject)
      and files.count(file => file.placement == placement) == written(subject).size)
}

// A name like p04.tif is believed, and so is NJ_04.tif if the subject agrees and a mail program
// isn't likely to have made it up. No other name is.
pub spec fn right_names_are_believed(
  files: [File],
  placement: Placement,
  subject: [Span],
  page_count: PageCount,
) -> Bool {
  is_made_up = may_be_made_up(files, subject, page_count)
  every file in files {
    if file.placement != placement {
      true
    } else if file.basis is :file_name {
      not explicit_pages(file.name).is_empty()
        or (number_fits(file.name, subject) and not is_made_up)
    } else {
      explicit_pages(file.name).is_empty()
        and (not number_fits(file.name, subject)
          or is_made_up
          or may_count_files(files, placement, subject))
    }
  }
}

pub spec fn goes_by_name(file: File, placement: Placement) -> Bool {
  file.placement == placement and file.basis is :file_name
}

pub spec fn is_taken(files: [File], placement: Placement, page: Int) -> Bool {
  any file in files { goes_by_name(file, placement) and file.pages.has(page) }
}

// A file whose name is believed gets no other page, and each page that it's named for gets a file.
pub spec fn names_decide(files: [File], placement: Placement, page_count: PageCount) -> Bool {
  every file in files {
    if goes_by_name(file, placement) {
      (every page in file.pages { is_named_for(file, page, page_count) })
        and every page in 1..=page_count {
          if is_named_for(file, page, page_count) { is_taken(files, placement, page) }
        }
    }
  }
}

// Each picture is at most one page or two neighbors, unless its own name gives the pages.
pub spec fn are_possible(files: [File]) -> Bool {
  every file in files {
    not file.is_picture
      or are_neighbors(file.pages)
      or every page in file.pages { name_gives(file.name, page) }
  }
}

pub spec fn may_be_both(file: File, page: Int, other: Int) -> Bool {
  not file.is_picture
    or -1 <= page - other <= 1
    or (name_gives(file.name, page) and name_gives(file.name, other))
}

pub spec fn are_neighbors(matched: [Int]) -> Bool {
  every page in matched {
    every other in matched { other - page <= 1 }
  }
}

spec fn name_gives(name: Str, page: Int) -> Bool {
  explicit_pages(name).any(span => span.has(page))
    or (bare_number(name) is some(number) and number.has(page))
}

pub spec fn is_unmatched(file: File) -> Bool { file.pages.is_empty() and file.basis is :unmatched }

// The files are the same ones in the same order, whatever they've been matched to.
pub spec fn are_same_files(before: [File], after: [File]) -> Bool {
  before.size == after.size and every index in 0..after.size {
    after[index] == File { ..before[index], pages: after[index].pages, basis: after[index].basis }
  }
}

pub spec fn only_matches(before: [File], after: [File], placement: Placement) -> Bool {
  are_same_files(before, after) and every index in 0..after.size {
    if before[index].placement != placement { after[index] == before[index] }
  }
}

// The subject's pages in the order that they're written, each once.
pub spec fn written(subject: [Span]) -> [Int] {
  claim every page: Int { result.has(page) == pages.covers(subject, page) }

  span = subject.last() else return []
  before = subject[..subject.size - 1]
  prove every page: Int {
    pages.covers(subject, page) == (pages.covers(before, page) or span.first <= page <= span.last)
  }

  prove every page in span.first..span.last + 1 {
    range_list(span.first, span.last + 1)[page - span.first] == page
  }

  written(before)
    + range_list(span.first, span.last + 1).filter(page => not pages.covers(before, page))
}

pub spec fn is_left_over(file: File, placement: Placement) -> Bool {
  file.placement == placement and file.basis is not :file_name
}

pub spec fn is_rest_unmatched(files: [File], placement: Placement) -> Bool {
  every file in files {
    if is_left_over(file, placement) { is_unmatched(file) }
  }
}

// The positions of the files whose names don't help.
pub spec fn left_over(files: [File], placement: Placement) -> [Int] {
  range_list(0, files.size).filter(index => is_left_over(files[index], placement))
}

pub spec fn open_pages(files: [File], placement: Placement, subject: [Span]) -> [Int] {
  written(subject).filter(page => not is_taken(files, placement, page))
}

pub spec fn is_only(file: File, page: Int, page_count: PageCount) -> Bool {
  if 1 <= page <= page_count { file.pages == [page] } else { file.pages.is_empty() }
}

// The files at the positions in `rest` only get pages that are `open`. If there's one for each of
// those, they follow the subject's order.
pub spec fn order_decides(files: [File], rest: [Int], open: [Int], page_count: PageCount) -> Bool {
  every position, index in rest {
    files.get(index) is some(file)
      and (every page in file.pages { open.has(page) })
      and (rest.size != open.size or is_only(file, open[position], page_count))
  }
}

// If their number doesn't fit, any of them may be a subject's only page, and a lone attachment
// that isn't a picture stands for all the pages. Several attachments aren't guessed at.
pub spec fn misfits_are_handled(
  files: [File],
  rest: [Int],
  open: [Int],
  subject: [Span],
  page_count: PageCount,
) -> Bool {
  rest.size == open.size or every index in rest {
    files.get(index) is some(file)
      and if written(subject).size == 1 {
        open.is_empty() or is_only(file, open[0], page_count)
      } else if file.placement is :pasted {
        true
      } else if has_one_attachment(files) {
        file.is_picture
          or every page in 1..=page_count { file.pages.has(page) == pages.covers(subject, page) }
      } else {
        is_unmatched(file)
      }
  }
}

pub spec fn has_one_attachment(files: [File]) -> Bool {
  files.count(file => file.placement == :attached) == 1
}

// All the rules for the files that have one placement.
pub spec fn are_matched(
  files: [File],
  placement: Placement,
  subject: [Span],
  page_count: PageCount,
) -> Bool {
  rest = left_over(files, placement)
  open = open_pages(files, placement, subject)
  right_names_are_believed(files, placement, subject, page_count)
    and names_decide(files, placement, page_count)
    and order_decides(files, rest, open, page_count)
    and misfits_are_handled(files, rest, open, subject, page_count)
}
