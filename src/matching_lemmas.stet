// Steps in the proofs of src/matching.stet.
part of matching

// The subject's pages in order, apart from those that are skipped.
spec fn kept(spans: [Span], skipped: Set<Int>) -> [Int] {
  rules.written(spans).filter(page => not skipped.has(page))
}

// The pages from `first` up to `end` that aren't skipped or in an earlier span.
spec fn added(earlier: [Span], first: Int, end: Int, skipped: Set<Int>) -> [Int] {
  range_list(first, end)
    .filter(page => not pages.covers(earlier, page))
    .filter(page => not skipped.has(page))
}

proof fn kept_grows(spans: [Span], at: Int, skipped: Set<Int>) {
  require 0 <= at < spans.size
  decreases spans.size - at
  claim kept(spans[..at + 1], skipped)
    == kept(spans[..at], skipped) + added(spans[..at], spans[at].first, spans[at].last + 1, skipped)
  claim kept(spans[..at + 1], skipped).is_prefix_of(kept(spans, skipped))

  if at + 1 < spans.size { kept_grows(spans, at + 1, skipped) }
}

proof fn added_grows(earlier: [Span], first: Int, page: Int, end: Int, skipped: Set<Int>) {
  require first <= page < end

  spec before = added(earlier, first, page, skipped)
  claim not before.has(page)
  claim added(earlier, first, page + 1, skipped)
    == if pages.covers(earlier, page) or skipped.has(page) { before } else { before + [page] }
  claim before.is_prefix_of(added(earlier, first, end, skipped))

  prove range_list(first, page + 1) == range_list(first, page) + [page]
  prove range_list(first, end) == range_list(first, page) + range_list(page, end)
}

// Whether bare numbers are suspect doesn't depend on what the files have been matched to.
proof fn suspicions_are_unchanged(
  before: [File],
  after: [File],
  placement: Placement,
  spans: [Span],
  page_count: PageCount,
) {
  require rules.are_same_files(before, after)
  claim rules.may_be_made_up(after, spans, page_count)
    == rules.may_be_made_up(before, spans, page_count)
  claim rules.may_count_files(after, placement, spans)
    == rules.may_count_files(before, placement, spans)
}

// Matching other files doesn't change what the names have settled.
proof fn names_are_unchanged(
  before: [File],
  after: [File],
  placement: Placement,
  spans: [Span],
  page_count: PageCount,
) {
  require rules.are_same_files(before, after)
  require every index, file in after {
    file == before[index]
      or not (rules.goes_by_name(file, placement) or rules.goes_by_name(before[index], placement))
  }

  require rules.right_names_are_believed(before, placement, spans, page_count)
  require rules.names_decide(before, placement, page_count)
  claim rules.left_over(after, placement) == rules.left_over(before, placement)
  claim rules.open_pages(after, placement, spans) == rules.open_pages(before, placement, spans)
  claim rules.has_one_attachment(after) == rules.has_one_attachment(before)
  claim rules.right_names_are_believed(after, placement, spans, page_count)
  claim rules.names_decide(after, placement, page_count)

  suspicions_are_unchanged(before, after, placement, spans, page_count)
  prove every page: Int {
    rules.is_taken(after, placement, page) == rules.is_taken(before, placement, page)
  }
}

proof fn count_of_two(files: [File], placement: Placement, first: Int, second: Int) {
  require 0 <= first < second < files.size
  require files[first].placement == placement and files[second].placement == placement
  claim files.count(file => file.placement == placement) >= 2
}
