// Reads the letterer's file of decisions, and finds the ones that are about a message.
import printf
import unicode
import ./decision_rules as rules
import ./messages { Message }
import ./pages { PageCount, Span }

pub type Target =
  | message(Text)  // as the report prints it
  | sender(Text)   // an address, with its case folded

pub type Action = skip | drop(Text) | pages(List<Span>) | checked
pub data Decision { line: Int, target: Target, action: Action }

pub table Problem | text: LogLine {
  no_form         | "isn't a skip, skip from, drop, pages or checked line"
  outside_issue   | "has a page that's outside the issue"
  second_list     | "is a second pages line for its message"
}

pub data BadLine { line: Int, problem: Problem }

pub type Decisions { pub readonly all: List<Decision>, by_target: Map<Target, List<Decision>> }
  claim every decision in @all {
    @by_target.get(decision.target) is some(group) and group.has(decision)
  }
  claim every target, group in @by_target {
    every decision in group { decision.target == target and @all.has(decision) }
  }

pub fn Decisions.new(take all: List<Decision> = []) -> Decisions {
  claim result.all == old all

  Decisions { by_target: all.group_by(decision => decision.target), all }
}

fn Decisions.about(self, message: Message) -> List<Decision> {
  claim every decision in result { @all.has(decision) and rules.names(decision, message) }
  claim every decision in @all {
    if rules.names(decision, message) { result.has(decision) }
  }

  if @all.is_empty() { return [] }
  targets(message).flat_map(target => @by_target.get(target) else [])
}

fn targets(message: Message) -> List<Target> {
  [Target.message(message.label())] + message.addresses.map(sender)
}

fn sender(address: Str) -> Target { :sender(unicode.fold_simple(address)) }

pub fn Decisions.skips(self, message: Message) -> Bool {
  claim result == rules.is_skipped(@all, message)

  @about(message).any(decision => decision.action is :skip)
}

// Returns the names of the message's files that aren't pages.
pub fn Decisions.drops(self, message: Message) -> List<Text> {
  @about(message).filter_map(decision => if decision.action is :drop(name) { name } else { none })
}

pub fn Decisions.pages_of(self, message: Message) -> List<Span>? {
  claim rules.has_its_pages(@all, Message { ..message, decided_pages: result })

  for decision in @about(message) {
    if decision.action is :pages(spans) { return spans }
  }

  none
}

// A file may be named as it was sent, or as the report prints it.
pub fn is_name_of(name: Str, file_name: Str) -> Bool {
  name == file_name or name == printf.replace_control_chars(file_name)
}

pub fn Decisions.has_checked(self, message: Message) -> Bool {
  claim result == rules.is_checked(@all, message)

  @about(message).any(decision => decision.action is :checked)
}

pub fn Decisions.without_checked(self) -> Decisions {
  claim result.all == @all.filter(decision => decision.action is not :checked)

  Decisions.new(@all.filter(decision => decision.action is not :checked))
}

// Returns the lines of the file that fit none of these messages, in order.
pub fn Decisions.unmatched_lines(self, kept: [Message], skipped: [Message]) -> List<Int> {
  claim rules.are_unmatched(result, @all, kept, skipped)

  matched = @matched_lines(kept).union(@matched_lines(skipped))
  var lines = @all.map(decision => decision.line).filter(line => not matched.has(line))
  lines.dedup()
  lines
}

fn Decisions.matched_lines(self, mailbox: [Message]) -> Set<Int> {
  claim every line: Int { result.has(line) == rules.is_matched(@all, line, mailbox) }

  var matched = Set<Int>()
  for at, message in mailbox {
    invariant every line: Int {
      matched.has(line) == rules.is_matched(@all, line, mailbox[..at])
    }

    matched.extend(@lines_that_fit(message))
  }

  matched
}

fn Decisions.lines_that_fit(self, message: Message) -> List<Int> {
  claim every line: Int {
    result.has(line)
      == any decision in @all { decision.line == line and rules.fits(decision, message) }
  }

  @about(message).filter(decision => has_effect(decision.action, message)).map(each => each.line)
}

// A drop needs a file to drop.
fn has_effect(action: Action, message: Message) -> Bool {
  :drop(name) = action else return true
  message.dropped.any(file_name => is_name_of(name, file_name))
}

// Fails at the first line that's wrong.
pub fn parse(text: Str, page_count: PageCount) -> Decisions {
  claim if succeeds { rules.has_every_line(result.all, rules.lines_of(text)) }
  claim if succeeds { rules.are_lists_usable(result.all, page_count) }

  var all = List<Decision>(), given_pages = Set<Target>()
  unified = text.replace("\r\n", "\n").replace("\r", "\n")
  lines = unified.lines()
  for index, written in lines {
    line = index + 1
    words = after_comments(written)
    if words.is_empty() { continue }
    readings = parse_line(words)
    if readings.is_empty() { fail BadLine { line, problem: :no_form } }
    for at, (target, action) in readings {
      invariant rules.has_every_line(all, lines[..index])
        and rules.are_lists_usable(all, page_count)
      invariant every done in all { done.action is not :pages(_) or given_pages.has(done.target) }
      invariant at == 0 or any done in all { done.line == line }

      if action is :pages(spans) {
        if spans.any(span => span.first < 1 or span.last > page_count) {
          fail BadLine { line, problem: :outside_issue }
        }

        if not given_pages.add(target) { fail BadLine { line, problem: :second_list } }
      }

      all.push(Decision { line, target, action })
    }
  }

  Decisions.new(all)
}

// A comment also ends at any of Unicode's other line breaks. A decision doesn't, since a file's
// name may have one.
fn after_comments(line: Str) -> Str {
  claim unicode.trim(line).starts_with("#") or result == unicode.trim(line)

  var rest = unicode.trim(line)
  while rest.starts_with("#") {
    rest = unicode.trim(unicode.split_prefix_where(rest, c => not is_line_break(c)).1)
  }

  rest
}

fn is_line_break(c: Char) -> Bool { c is '\u{b}' | '\u{c}' | '\u{85}' | '\u{2028}' | '\u{2029}' }

// Returns each way to read the line. Only a drop can have more than one.
fn parse_line(words: Str) -> List<(Target, Action)> {
  if words.strip_prefix("skip from ") is some(address) { return [(sender(address), :skip)] }
  (verb, some(rest)) = words.cut(' ') else return []
  match verb {
    "skip" => reading(rest, :skip)
    "drop" => parse_drop(rest)
    "pages" | "page" => parse_pages(rest)
    "checked" => reading(rest, :checked)
    else => []
  }
}

// Both a name and a subject may have ` in "` in them, so only the mail can say where the name ends.
fn parse_drop(text: Str) -> List<(Target, Action)> {
  var readings = List<(Target, Action)>()
  for end in 1..text.size {
    if text.bytes[end..].starts_with(" in ") {
      readings.append(reading(text[end + " in ".size..], :drop(text[..end])))
    }
  }

  readings
}

fn parse_pages(text: Str) -> List<(Target, Action)> {
  (list, some(message)) = text.cut_text(": ") else return []
  var spans = List<Span>()
  for item in list.split(',') { spans.push(parse_span(item) else return []) }
  reading(message, :pages(spans))
}

// Reads "4" or "4-7".
fn parse_span(item: Str) -> Span? {
  (start, end) = item.cut('-')
  first = try start.trim().parse_digits(10)
  digits = end else return Span.single(first)
  last = try digits.trim().parse_digits(10)
  if first < last { Span { first, last } } else { none }
}

// Returns nothing if the message isn't in the form that the report prints.
fn reading(message: Str, take action: Action) -> List<(Target, Action)> {
  is_label = message.starts_with("\"") and message[1..].contains("\" (") and message.ends_with(")")
  if is_label { [(:message(message), action)] } else { [] }
}
