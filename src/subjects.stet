// Finds the pages that a subject names, as in "pages 4-7 revised", "p12 rev" or "pp. 3, 9".
part usual_subjects

import ./page_lists
import ./pages { PageCount, Span }
import ./tokens { Kind, Token }

// Returns the pages of the issue that the subject names.
pub fn parse(subject: Str, page_count: PageCount) -> List<Int> {
  claim pages.is_ascending(result)
  claim every page in result { 1 <= page <= page_count }
  claim if spans(subject).is_empty() { result.is_empty() }
  claim every page in 1..=page_count { result.has(page) == pages.covers(spans(subject), page) }

  // Each page that's listed is found, and no other number in the subject is taken for a page.
  claim every page in 1..=page_count {
    if page_lists.names(tokens.split(subject), page) { result.has(page) }
  }

  claim every page in result {
    any span in spans(subject) {
      span.has(page) and page_lists.is_written(tokens.split(subject), span)
    }
  }

  pages.in_issue(spans(subject), page_count)
}

// Returns the pages and ranges in the order that they're written. A number only counts if a word
// for "page" introduces it, or a list that it's in.
pub fn spans(text: Str) -> List<Span> {
  claim every page: Int {
    if page_lists.names(tokens.split(text), page) { pages.covers(result, page) }
  }

  claim every span in result { page_lists.is_written(tokens.split(text), span) }

  all = tokens.split(text)
  var found = List<Span>(), at = 0
  while at < all.size {
    // Every list that starts before `at` has been read in full.
    invariant every word in 0..at {
      every page: Int {
        if page_lists.introduces(all, word, page) { pages.covers(found, page) }
      }
    }

    (marker, start) = read_marker(all, at) else {
      at += 1
      continue
    }

    at = read_list(all, start, marker, edit found)
  }

  found
}

table Marker | is_plural: Bool {
  p          | false
  pg         | false
  page       | false
  pp         | true
  pgs        | true
  pages      | true
}

// If a marker at `at` introduces a number, returns the marker and that number's position.
fn read_marker(all: [Token], at: Int) -> (Marker, Int)? {
  claim if result is some((_, start)) {
    0 <= at < start
      and page_lists.is_page_word(all, at)
      and page_lists.number(all, start) is not none
      and every between in at + 1..start { is_filler(all[between].kind) }
  }

  claim every page: Int {
    if page_lists.introduces(all, at, page) {
      result is some((_, start)) and page_lists.lists(all, start, page)
    }
  }

  :word(word) = (try all.get(at)).kind else return none
  marker = try Marker.from_name(word)
  start = skip_while(all, at + 1, is_filler)
  if number_at(all, start) is none { return none }

  // "nj12p04" names a page, but "1080p 12" and "22pp - 3 covers" don't.
  is_unit = all[at].is_joined and number_at(all, at - 1) is not none
  if is_unit and not all[at + 1].is_joined { return none }
  (marker, start)
}

// Adds the list's items to `found`, and returns the position after the last.
fn read_list(all: [Token], start: Int, marker: Marker, edit found: List<Span>) -> Int {
  proved require page_lists.follows_page_word(all, start)
  claim result >= start
  claim every page: Int {
    if pages.covers(old found, page) or page_lists.lists(all, start, page) {
      pages.covers(found, page)
    }
  }

  claim every span in found { (old found).has(span) or page_lists.is_written(all, span) }
  claim every at in start..result { not page_lists.opens_list(all, at) }

  var end = start, next = start
  while read_span(all, next) is some((span, after)) {
    invariant start <= end <= next
    invariant every at in start..next {
      page_lists.may_be_in_list(all, at) and not page_lists.opens_list(all, at)
    }

    invariant every done in found { (old found).has(done) or page_lists.is_written(all, done) }
    invariant every page: Int {
      if pages.covers(old found, page) or page_lists.lists(all, start, page) {
        pages.covers(found, page) or page_lists.lists(all, next, page)
      }
    }

    found.push(span)
    end = after
    next = skip_while(all, end, is_separator)
    if next > end { continue }

    // "pp. 4/5" is a spread, but "page 4/22" is one page out of 22.
    is_slash = all.get(end)?.kind is some(:mark('/'))
    is_following = number_at(all, end + 1) is some(page) and page - 1 == span.last
    if not (marker.is_plural and is_slash and is_following) { break }
    next = end + 1
  }

  end
}

// Reads "4", "4-7" or "4 to p7", and returns it with the position after it.
fn read_span(all: [Token], at: Int) -> (Span, Int)? {
  claim (result is none) == (page_lists.number(all, at) is none)
  claim if result is some((span, after)) {
    at < after <= all.size and page_lists.is_written_at(all, at, span)
  }

  claim if result is some((_, after)) {
    every between in at..after {
      page_lists.may_be_in_list(all, between)
        and if page_lists.is_page_word(all, between) { page_lists.is_link(all, between - 1) }
    }
  }

  claim if result is some((span, after)) {
    every page: Int {
      if page_lists.lists(all, at, page) {
        span.has(page)
          or (page_lists.is_comma(all, after) and page_lists.lists(all, after + 1, page))
      }
    }
  }

  first = try number_at(all, at)
  after_link = skip_while(all, at + 1, is_range_link)
  var end = after_link
  if read_marker(all, after_link) is some((marker, start)) {
    // In "p1 - pages 3-4", the 3 begins a range of its own.
    if marker.is_plural and begins_range(all, start) { return (Span.single(first), at + 1) }
    end = start
  }

  // A number that goes backward, as in "p12 - 2 fixes", isn't the end of a range.
  if after_link > at + 1 and number_at(all, end) is some(last) and last >= first {
    return (Span { first, last }, end + 1)
  }

  (Span.single(first), at + 1)
}

fn begins_range(all: [Token], at: Int) -> Bool {
  after_link = skip_while(all, at + 1, is_range_link)
  after_link > at + 1
    and number_at(all, at) is some(first)
    and number_at(all, after_link) is some(last)
    and last >= first
}

// Whether this may come between a marker and its number, as in "pp. 3" or "page no. 4".
fn is_filler(kind: Kind) -> Bool {
  kind is :dash | :mark('.' | ':' | '#' | '(' | '[') | :word("no" | "nos" | "number" | "numbers")
}

fn is_separator(kind: Kind) -> Bool { kind is :mark(',' | ';' | '&' | '+') | :word("and") }

fn is_range_link(kind: Kind) -> Bool { kind is :dash | :word("to" | "through" | "thru") }

fn number_at(all: [Token], at: Int) -> Int? {
  if (try all.get(at)).kind is :number(number) { number } else { none }
}

fn skip_while(all: [Token], start: Int, is_skipped: fn(Kind) -> Bool) -> Int {
  var at = start
  while all.get(at) is some(token) and is_skipped(token.kind) { at += 1 }
  at
}
