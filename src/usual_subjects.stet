// The claims on `parse` start from a subject's words and numbers. These start from its text, for
// the three forms in SPEC.md, with any numbers up to 999.
part of subjects

pub proof fn page_is_found(subject: Str, page: Int, page_count: PageCount) {
  require 1 <= page <= min(page_count, 999)
  require subject.bytes == "p" + signed_decimal(page) + " rev"
  claim if tokens.split(subject) returns _ and parse(subject, page_count) returns found {
    found.has(page)
  }

  // Each of these proofs finds the subject's pieces, and then the list that they make.
  prove tokens.plain_pieces(subject.bytes)[..2] == ["p".bytes, signed_decimal(page)]
  prove if tokens.split(subject) returns all { page_lists.introduces(all, 0, page) }
}

pub proof fn range_is_found(subject: Str, first: Int, last: Int, page_count: PageCount) {
  require 1 <= first <= last <= min(page_count, 999)
  require subject.bytes
    == "pages " + signed_decimal(first) + "-" + signed_decimal(last) + " revised"
  claim if tokens.split(subject) returns _ and parse(subject, page_count) returns found {
    every page in first..=last { found.has(page) }
  }

  low = signed_decimal(first)
  high = signed_decimal(last)
  number_is_plain(last, " revised")
  mark_is_plain('-', high + " revised")
  number_is_plain(first, "-" + high + " revised")
  word_is_plain("pages", " " + low + "-" + high + " revised")
  prove every byte in subject.bytes { tokens.is_lower_ascii(byte) }
  prove tokens.plain_pieces(subject.bytes)[..4] == ["pages".bytes, low, "-".bytes, high]
  prove if tokens.split(subject) returns all {
    every page in first..=last { page_lists.introduces(all, 0, page) }
  }
}

pub proof fn list_is_found(subject: Str, first: Int, second: Int, page_count: PageCount) {
  require 1 <= first <= min(page_count, 999) and 1 <= second <= min(page_count, 999)
  require subject.bytes == "pp. " + signed_decimal(first) + ", " + signed_decimal(second)
  claim if tokens.split(subject) returns _ and parse(subject, page_count) returns found {
    found.has(first) and found.has(second)
  }

  one = signed_decimal(first)
  other = signed_decimal(second)
  number_is_plain(second, "")
  mark_is_plain(',', " " + other)
  number_is_plain(first, ", " + other)
  mark_is_plain('.', " " + one + ", " + other)
  word_is_plain("pp", ". " + one + ", " + other)
  prove every byte in subject.bytes { tokens.is_lower_ascii(byte) }
  prove tokens.plain_pieces(subject.bytes)[..5] == ["pp".bytes, ".".bytes, one, ",".bytes, other]
  prove if tokens.split(subject) returns all {
    page_lists.introduces(all, 0, first) and page_lists.introduces(all, 0, second)
  }
}

proof fn word_is_plain(word: [u8], rest: [u8]) {
  require word.size > 0 and every byte in word { byte is 'a'..='z' }
  require rest.first() is some(' ' | '.' | '0'..='9')
  claim tokens.plain_pieces(word + rest) == [word] + tokens.plain_pieces(rest)
}

proof fn mark_is_plain(mark: u8, rest: [u8]) {
  require mark is ',' | '.' | '-'
  claim tokens.plain_pieces([mark] + rest) == [[mark]] + tokens.plain_pieces(rest)
}

proof fn number_is_plain(number: Int, rest: [u8]) {
  require 1 <= number <= 999 and rest.first() is none | some(' ' | ',' | '-')

  spec digits = signed_decimal(number)
  claim 1 <= digits.size <= 3 and every byte in digits { byte is '0'..='9' }
  claim parsed_int(digits) == number
  claim tokens.plain_pieces(digits + rest) == [digits] + tokens.plain_pieces(rest)
  claim tokens.plain_pieces(" " + digits + rest) == [digits] + tokens.plain_pieces(rest)
}
