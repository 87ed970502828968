// Reads what a file's name says about it. Other code asks for a name's Numbering. `stem` and
// `last_number` are only public so that src/matching_rules.stet can say what that has to be.
import uuid
import ./matching_rules
import ./messages { File, Placement }
import ./pages { PageCount, Span }
import ./subjects
import ./tokens

// This is longer than any format's, and leaves a page's name far below what a disk allows.
const max_extension_size = 20

// Returns the name without its extension, and the extension in lower case. The 4 of "p.4" isn't
// one.
pub fn split(name: Str) -> (Str, Text?) {
  claim if result.1 is some(extension) { 1 <= extension.size <= max_extension_size }

  (stem, some(extension)) = name.cut_last('.') else return (name, none)
  lower = extension.lower_ascii()
  is_extension = 1 <= lower.size <= max_extension_size
    and lower.bytes.all(byte => byte.is_letter() or byte.is_digit())
    and (lower[0].is_letter() or lower == "7z")
  if is_extension { (stem, lower) } else { (name, none) }
}

// Returns the part of a name that may give pages. One that Outlook made up has none.
pub fn stem(name: Str) -> Str {
  if name.lower_ascii().starts_with("outlook-") { "" } else { split(name).0 }
}

// What a name says about pages.
pub type Numbering =
  | explicit(List<Span>)  // it has a word for "page", as p04.tif and pages4-7.pdf do
  | bare(Span)            // it only has a number, as NJ_04.tif does, and that may not be a page
  | unnumbered

// A picture's range that ends past the issue, as in p02-600.tif, is more likely a page and a
// resolution.
pub fn numbering(file: File, page_count: PageCount) -> Numbering {
  claim every page: Int {
    pages.covers(result.spans(), page) == matching_rules.is_named_for(file, page, page_count)
  }

  written = numbering_as_written(file.name)
  :explicit(spans) = written else return written
  :explicit(spans.map(span => {
    if file.is_picture and span.last > page_count { Span.single(span.first) } else { span }
  }))
}

fn numbering_as_written(name: Str) -> Numbering {
  text = stem(name)
  spans = subjects.spans(text)
  if not spans.is_empty() { return :explicit(spans) }
  if last_number(text) is some(number) { :bare(number) } else { :unnumbered }
}

// Returns the pages that the name gives, if it's believed.
pub fn Numbering.spans(self) -> List<Span> {
  match self {
    :explicit(spans) => spans
    :bare(number) => [number]
    :unnumbered => []
  }
}

// Whether a picture's name says that it's a logo or the like. A comic may have one of these words
// in its title, so an attached Icon_04.tif is art.
pub fn is_decoration(name: Str, placement: Placement) -> Bool {
  tokens.split(name).any(token => token.kind is :word("logo" | "signature" | "icon"))
    and match numbering_as_written(name) {
      :explicit(_) => false
      :bare(_) => placement is :pasted
      :unnumbered => true
    }
}

// The number after one of these counts versions, issues or the images that a program has made.
const counters: List<Text> = [
  "v", "ver", "version", "r", "rev", "revision", "issue", "copy", "image", "img", "dsc", "photo",
  "scan", "screenshot", "pastedgraphic", "untitled", "unnamed", "attachment",
]

const uuid_size = 36

// Returns the last number that could be a page, as in "Nightjar_012_04_v2", or the last two if
// they're a spread, as in "Nightjar_04-05".
pub fn last_number(stem: Str) -> Span? {
  if uuid.parse(stem.last_bytes(uuid_size)) is not none { return none }

  var found: Span? = none, is_counter = false, is_after_dash = false
  for token in tokens.split(stem) {
    match token.kind {
      :word(word) => {
        is_counter = counters.has(word)
        is_after_dash = false
      }
      :mark(mark) => {
        if mark == '(' { is_counter = true }  // A second download is saved as "name (1)".
        is_after_dash = false
      }
      :dash => is_after_dash = token.is_joined
      :number(number) => {
        if not is_counter {
          is_spread = is_after_dash and found?.last == number - 1
          found = Span { first: if is_spread { number - 1 } else { number }, last: number }
        }

        is_counter = false
        is_after_dash = false
      }
    }
  }

  found
}
