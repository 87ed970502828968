// Finds the pages that a subject names, as in "pages 4-7 revised", "p12 rev" or "pp. 3, 9".
import ./pages { PageCount, Span }
import ./tokens { Kind, Token }

// Returns the pages of the issue that the subject names.
pub fn parse(subject: Str, page_count: PageCount) -> List<Int> {
  claim pages.is_ascending(result)
  claim every page in result { 1 <= page <= page_count }
  claim if spans(subject).is_empty() { result.is_empty() }

  pages.in_issue(spans(subject), page_count)
}

// Returns the pages and ranges in the order that they're written. A number only counts if a word
// for "page" introduces it, or a list that it's in.
pub fn spans(text: Str) -> List<Span> {
  all = tokens.split(text)
  var found = List<Span>(), at = 0
  while at < all.size {
    (marker, start) = read_marker(all, at) else {
      at += 1
      continue
    }

    at = read_list(all, start, marker, edit found)
  }

  found
}

table Marker | is_plural: Bool {
  p          | false
  pg         | false
  page       | false
  pp         | true
  pgs        | true
  pages      | true
}

// If a marker at `at` introduces a number, returns the marker and that number's position.
fn read_marker(all: [Token], at: Int) -> (Marker, Int)? {
  :word(word) = (try all.get(at)).kind else return none
  marker = try Marker.from_name(word)
  start = skip_while(all, at + 1, is_filler)
  if number_at(all, start) is none { return none }

  // "nj12p04" names a page, but "1080p 12" and "22pp - 3 covers" don't.
  is_unit = all[at].is_joined and number_at(all, at - 1) is not none
  if is_unit and not all[at + 1].is_joined { return none }
  (marker, start)
}

// Adds the list's items to `found`, and returns the position after the last.
fn read_list(all: [Token], start: Int, marker: Marker, edit found: List<Span>) -> Int {
  var end = start, next = start
  while read_span(all, next) is some((span, after)) {
    found.push(span)
    end = after
    next = skip_while(all, end, is_separator)
    if next > end { continue }

    // "pp. 4/5" is a spread, but "page 4/22" is one page out of 22.
    is_slash = all.get(end)?.kind is some(:mark('/'))
    is_following = number_at(all, end + 1) is some(page) and page - 1 == span.last
    if not (marker.is_plural and is_slash and is_following) { break }
    next = end + 1
  }

  end
}

// Reads "4", "4-7" or "4 to p7", and returns it with the position after it.
fn read_span(all: [Token], at: Int) -> (Span, Int)? {
  first = try number_at(all, at)
  after_link = skip_while(all, at + 1, is_range_link)
  var end = after_link
  if read_marker(all, after_link) is some((marker, start)) {
    // In "p1 - pages 3-4", the 3 begins a range of its own.
    if marker.is_plural and begins_range(all, start) { return (Span.single(first), at + 1) }
    end = start
  }

  // A number that goes backward, as in "p12 - 2 fixes", isn't the end of a range.
  if after_link > at + 1 and number_at(all, end) is some(last) and last >= first {
    return (Span { first, last }, end + 1)
  }

  (Span.single(first), at + 1)
}

fn begins_range(all: [Token], at: Int) -> Bool {
  after_link = skip_while(all, at + 1, is_range_link)
  after_link > at + 1 and number_at(all, after_link) is not none
}

// Whether this may come between a marker and its number, as in "pp. 3" or "page no. 4".
fn is_filler(kind: Kind) -> Bool {
  kind is :dash | :mark('.' | ':' | '#' | '(' | '[') | :word("no" | "nos" | "number" | "numbers")
}

fn is_separator(kind: Kind) -> Bool { kind is :mark(',' | ';' | '&' | '+') | :word("and") }

fn is_range_link(kind: Kind) -> Bool { kind is :dash | :word("to" | "through" | "thru") }

fn number_at(all: [Token], at: Int) -> Int? {
  if (try all.get(at)).kind is :number(number) { number } else { none }
}

fn skip_while(all: [Token], start: Int, is_skipped: fn(Kind) -> Bool) -> Int {
  var at = start
  while all.get(at) is some(token) and is_skipped(token.kind) { at += 1 }
  at
}
