// Page numbers, and runs of them.

pub type PageCount = Int where it >= 1, "must be at least 1"

// A run of pages that includes both ends, such as 4-7. It may reach outside the issue.
pub data Span { first: Int, last: Int } where 0 <= first <= last

pub fn Span.single(page: Int) -> Span {
  require page >= 0

  Span { first: page, last: page }
}

pub fn Span.has(self, page: Int) -> Bool { @first <= page <= @last }

pub spec fn covers(spans: [Span], page: Int) -> Bool {
  any span in spans { span.first <= page <= span.last }
}

pub spec fn is_ascending(pages: [Int]) -> Bool {
  every i in 0..pages.size {
    every j in i + 1..pages.size { pages[i] < pages[j] }
  }
}

// Returns the pages of the issue that the spans cover.
pub fn in_issue(spans: [Span], page_count: PageCount) -> List<Int> {
  claim is_ascending(result)
  claim every page in result { 1 <= page <= page_count }
  claim every page in result {
    any span in spans { span.first <= page <= span.last }
  }

  claim every span in spans {
    every page in 1..=page_count {
      if span.first <= page <= span.last { result.has(page) }
    }
  }

  var pages = List<Int>()
  for span in spans {
    for before in max(span.first, 1) - 1..min(span.last, page_count) { pages.push(before + 1) }
  }

  pages.sort()
  pages.dedup()
  pages
}

// Returns the runs of the issue's pages that aren't in `present`.
pub fn gaps(present: [Int], page_count: PageCount) -> List<Span> {
  proved require is_ascending(present), every page in present { 1 <= page <= page_count }
  claim every span in result { 1 <= span.first and span.last <= page_count }
  claim every page in 1..=page_count {
    result.any(span => span.first <= page <= span.last) != present.has(page)
  }

  var spans = List<Span>(), previous = 0
  for page in present {
    if page - 1 > previous { spans.push(Span { first: previous + 1, last: page - 1 }) }
    previous = page
  }

  if previous < page_count { spans.push(Span { first: previous + 1, last: page_count }) }
  spans
}

// Joins neighboring pages, so that 4, 5, 6, 9 becomes 4-6, 9.
pub fn runs(pages: [Int]) -> List<Span> {
  var spans = List<Span>()
  for page in pages {
    if spans.last() is some(run) and run.last == page - 1 {
      spans[spans.size - 1] = Span { first: run.first, last: page }
    } else {
      spans.push(Span.single(page))
    }
  }

  spans
}
