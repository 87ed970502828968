// Splits a subject or a file name into words, numbers and punctuation.
import unicode

pub type Kind = word(Text) | number(Int) | dash | mark(Char)

// `is_joined` means that no space separates this token from the one before it.
pub data Token { kind: Kind, is_joined: Bool }

// A number with one of these straight after it measures something other than pages.
const units: List<Text> = [
  "st", "nd", "rd", "th", "am", "pm", "dpi", "ppi", "px", "kb", "mb", "gb", "bit", "mm",
]

// Cuts lower-case text into words, numbers and punctuation, as far as it's plainly written.
pub spec fn plain_pieces(text: [u8]) -> [[u8]] {
  decreases text.size

  if text.first() == ' ' { return plain_pieces(text[1..]) }
  size = plain_size(text)
  if size == 0 { [] } else { [text[..size]] + plain_pieces(text[size..]) }
}

// A plain piece is an ASCII word, one of a list's marks, or up to three digits that don't begin a
// date, a time or a size. This is 0 if the text starts with anything else.
pub spec fn plain_size(text: [u8]) -> Int {
  claim 0 <= result <= text.size

  letters = text.find_where(byte => byte is not 'a'..='z') else text.size
  digits = text.find_where(byte => byte is not '0'..='9') else text.size
  if letters > 0 and is_lower_ascii(text.get(letters) else ' ') { return letters }
  if 1 <= digits <= 3 and text.get(digits) is none | some(' ' | ',' | '-') { return digits }
  if text.first() is some(',' | '.' | '-' | '&') { 1 } else { 0 }
}

pub spec fn spells(piece: [u8], kind: Kind) -> Bool {
  match piece.first() {
    some('a'..='z') => kind is :word(word) and word.bytes == piece
    some('0'..='9') => kind is :number(number) and parsed_int(piece) == number
    some('-') => kind is :dash
    some(byte) => kind == :mark(Char(byte))
    none => false
  }
}

pub spec fn starts_with_pieces(all: [Token], text: [u8]) -> Bool {
  every at, piece in plain_pieces(text) { at < all.size and spells(piece, all[at].kind) }
}

pub spec fn is_lower_ascii(byte: u8) -> Bool { byte < 128 and byte is not 'A'..='Z' }

// Words are in lower case, and an underscore counts as a space. Digits that can't be a page, as in
// "2nd", "10:30" or "2027-01-05", make a word.
pub fn split(text: Str) -> List<Token> {
  claim starts_with_pieces(result, unicode.lowered(text))
  claim if every byte in text.bytes { is_lower_ascii(byte) } {
    starts_with_pieces(result, text.bytes)
  }

  lower = unicode.lower(text)
  prove if every byte in text.bytes { is_lower_ascii(byte) } { lower.bytes == text.bytes }
  spec pieces = plain_pieces(lower.bytes)
  var tokens = List<Token>(), rest: Str = lower, is_joined = false
  loop {
    invariant tokens.size >= pieces.size or pieces[tokens.size..] == plain_pieces(rest.bytes)
    invariant every at, piece in pieces {
      if at < tokens.size { spells(piece, tokens[at].kind) }
    }

    var after = rest
    first = after.next_char() else return tokens
    if first.is_space() or first == '_' {
      is_joined = false
      rest = after
      continue
    }

    (kind, size) = read_token(first, rest)
    tokens.push(Token { kind, is_joined })
    is_joined = true
    rest = rest[size..]
  }
}

// Returns the token at the start of `text`, whose first character is `first`, and its size.
fn read_token(first: Char, text: Str) -> (Kind, Int) {
  claim if plain_size(text.bytes) > 0 and Int(first) == text[0] {
    result.1 == plain_size(text.bytes) and spells(text.bytes[..result.1], result.0)
  }

  if first is '0'..='9' { return read_number(text) }
  if unicode.is_letter(first) {
    word = leading_letters(text)
    return (:word(word), word.size)
  }

  is_dash = first is '-' | '\u{2010}'..='\u{2015}' | '\u{2212}'
  (if is_dash { :dash } else { :mark(first) }, first.utf8_size())
}

fn read_number(text: Str) -> (Kind, Int) {
  if date_or_time_size(text) is some(size) { return (:word(text[..size]), size) }

  digits = leading_digits(text)
  if measure_size(text[digits.size..]) is some(more) {
    size = digits.size + more
    return (:word(text[..size]), size)
  }

  number = digits.to_int() else return (:word(digits), digits.size)
  (:number(number), digits.size)
}

// Recognizes what follows the first digits in 600dpi, 5.5mb, 50% and 11x17.
fn measure_size(rest: Str) -> Int? {
  if rest.starts_with("%") { return 1 }

  // "p4x2" is more likely a count than a size.
  if (rest.strip_prefix("x") else rest.strip_prefix("×")) is some(after) {
    height = leading_digits(after).size
    return if height >= 2 { rest.size - after.size + height } else { none }
  }

  suffix = leading_letters(rest)
  if units.any(unit => unit == suffix) { return suffix.size }

  // Only a time or a file's size has a fraction, so "p4.72dpi" is page 4.
  places = leading_digits(try rest.strip_prefix(".")).size
  unit = leading_letters(rest[1 + places..])
  has_fraction = 1 <= places <= 2 and unit is "am" | "pm" | "mb" | "gb"
  if has_fraction { 1 + places + unit.size } else { none }
}

// Recognizes 10:30, 2027-01-05, 20270105, 5/1/27 and 10.03.12 at the start of `text`.
fn date_or_time_size(text: Str) -> Int? {
  first = leading_digits(text).size
  if first == 8 and text.starts_with("20") { return first }
  separator = try text.get(first)
  if separator is not ':' | '-' | '/' | '.' { return none }

  second = leading_digits(text[first + 1..]).size
  end = first + 1 + second
  if separator == ':' {
    return if second == 2 { end } else { none }
  }

  if second == 0 or text.get(end) != separator { return none }

  // A dash also makes ranges, so it only makes a date after a year.
  third = leading_digits(text[end + 1..]).size
  if third == 0 or (separator == '-' and first != 4) { return none }

  size = end + 1 + third
  if counts_up(text[..size]) { none } else { size }
}

// "4/5/6" is three pages, and not a date.
fn counts_up(text: Str) -> Bool {
  text.split('/').filter_map(digits => digits.to_int()) is [first, second, third]
    and second - 1 == first
    and third - 1 == second
}

fn leading_digits(text: Str) -> Str {
  claim result.size <= text.size and result.bytes == text.bytes[..result.size]
  claim every byte in result.bytes { byte is '0'..='9' }
  claim text.get(result.size) is not some('0'..='9')

  unicode.split_prefix_where(text, c => c is '0'..='9').0
}

fn leading_letters(text: Str) -> Str {
  spec size = text.bytes.find_where(byte => byte is not 'a'..='z') else text.size
  claim if is_lower_ascii(text.get(size) else ' ') { result.bytes == text.bytes[..size] }

  unicode.split_prefix_where(text, c => unicode.is_letter(c)).0
}
