// Splits a subject or a file name into words, numbers and punctuation.
import unicode

pub type Kind = word(Text) | number(Int) | dash | mark(Char)

// `is_joined` means that no space separates this token from the one before it.
pub data Token { kind: Kind, is_joined: Bool }

// A number with one of these straight after it measures something other than pages.
const units: List<Text> = ["st", "nd", "rd", "th", "am", "pm", "dpi", "ppi", "px", "kb", "mb"]

// Words are in lower case, and an underscore counts as a space. Digits that can't be a page, as in
// "2nd", "10:30" or "2027-01-05", make a word.
pub fn split(text: Str) -> List<Token> {
  lower = unicode.lower(text)
  var tokens = List<Token>(), rest: Str = lower, is_joined = false
  loop {
    var after = rest
    first = after.next_char() else return tokens
    if first.is_space() or first == '_' {
      is_joined = false
      rest = after
      continue
    }

    (kind, size) = read_token(first, rest)
    tokens.push(Token { kind, is_joined })
    is_joined = true
    rest = rest[size..]
  }
}

// Returns the token at the start of `text`, whose first character is `first`, and its size.
fn read_token(first: Char, text: Str) -> (Kind, Int) {
  if first is '0'..='9' { return read_number(text) }
  if unicode.is_letter(first) {
    word = leading_letters(text)
    return (:word(word), word.size)
  }

  is_dash = first is '-' | '\u{2010}'..='\u{2015}' | '\u{2212}'
  (if is_dash { :dash } else { :mark(first) }, first.utf8_size())
}

fn read_number(text: Str) -> (Kind, Int) {
  if date_or_time_size(text) is some(size) { return (:word(text[..size]), size) }

  digits = leading_digits(text)
  suffix = leading_letters(text[digits.size..])
  if units.any(unit => unit == suffix) {
    size = digits.size + suffix.size
    return (:word(text[..size]), size)
  }

  number = digits.to_int() else return (:word(digits), digits.size)
  (:number(number), digits.size)
}

// Recognizes 10:30, 2027-01-05, 5/1/27 and 10.03.12 at the start of `text`.
fn date_or_time_size(text: Str) -> Int? {
  first = leading_digits(text).size
  separator = try text.get(first)
  if separator is not ':' | '-' | '/' | '.' { return none }

  second = leading_digits(text[first + 1..]).size
  end = first + 1 + second
  if separator == ':' {
    return if second == 2 { end } else { none }
  }

  if second == 0 or text.get(end) != separator { return none }

  // A dash also makes ranges, so it only makes a date after a year.
  third = leading_digits(text[end + 1..]).size
  if third == 0 or (separator == '-' and first != 4) { none } else { end + 1 + third }
}

fn leading_digits(text: Str) -> Str { unicode.split_prefix_where(text, c => c is '0'..='9').0 }

fn leading_letters(text: Str) -> Str {
  unicode.split_prefix_where(text, c => unicode.is_letter(c)).0
}
