// What a subject's words and numbers say about its pages. Only claims use this, and it shares no
// code with src/subjects.stet, which has to agree with it.
import ./pages { Span }
import ./tokens { Token }

// A word for "page" introduces a plain list that has this page, as in "pp. 3, 5-7 & 9".
pub spec fn names(all: [Token], page: Int) -> Bool {
  any word in 0..all.size { introduces(all, word, page) }
}

pub spec fn introduces(all: [Token], word: Int, page: Int) -> Bool {
  opens_list(all, word)
    and lists(all, if is_mark(all, word + 1, '.') { word + 2 } else { word + 1 }, page)
}

// The p of "1080p" is a unit, and the second of "p4-p6" ends a range.
pub spec fn opens_list(all: [Token], at: Int) -> Bool {
  is_page_word(all, at)
    and not (all[at].is_joined and number(all, at - 1) is not none)
    and not (is_link(all, at - 1) and any earlier in 0..at { is_page_word(all, earlier) })
}

// Whether the list that starts at `at` has this page.
pub spec fn lists(all: [Token], at: Int, page: Int) -> Bool {
  decreases all.size - at

  first = number(all, at) else return false
  if is_link(all, at + 1) and number(all, at + 2) is some(last) and last >= first {
    return first <= page <= last or (is_comma(all, at + 3) and lists(all, at + 4, page))
  }

  page == first or (is_comma(all, at + 1) and lists(all, at + 2, page))
}

// The span is a number in a list of pages, or a range that starts at one.
pub spec fn is_written(all: [Token], span: Span) -> Bool {
  any at in 0..all.size { follows_page_word(all, at) and is_written_at(all, at, span) }
}

pub spec fn is_written_at(all: [Token], at: Int, span: Span) -> Bool {
  number(all, at) == span.first
    and (span.last == span.first
      or is_link(all, at + 1) and any end in at + 2..all.size {
        number(all, end) == span.last
          and every between in at + 1..end { number(all, between) is none }
      })
}

// No other word has ended the list, as "rev" does in "p12 rev 2".
pub spec fn follows_page_word(all: [Token], at: Int) -> Bool {
  any word in 0..at {
    is_page_word(all, word) and every between in word..at { may_be_in_list(all, between) }
  }
}

pub spec fn may_be_in_list(all: [Token], at: Int) -> Bool {
  all.get(at)?.kind is not some(:word(_))
    or all[at].kind is :word("no" | "nos" | "number" | "numbers")
    or is_page_word(all, at)
    or is_link(all, at)
    or is_comma(all, at)
}

pub spec fn is_page_word(all: [Token], at: Int) -> Bool {
  all.get(at)?.kind is some(:word("p" | "pg" | "page" | "pp" | "pgs" | "pages"))
}

pub spec fn is_link(all: [Token], at: Int) -> Bool {
  all.get(at)?.kind is some(:dash | :word("to" | "through" | "thru"))
}

pub spec fn is_comma(all: [Token], at: Int) -> Bool {
  all.get(at)?.kind is some(:mark(',' | ';' | '&' | '+') | :word("and"))
}

spec fn is_mark(all: [Token], at: Int, mark: Char) -> Bool { all.get(at)?.kind == :mark(mark) }

pub spec fn number(all: [Token], at: Int) -> Int? {
  if all.get(at)?.kind is some(:number(value)) { value } else { none }
}
