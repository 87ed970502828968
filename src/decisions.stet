// Reads the letterer's file of decisions, and finds the ones that are about a message.
import unicode
import ./messages { Message }

pub type Target =
  | message(Text)  // as the report prints it
  | sender(Text)   // an address, with its case folded

pub type Action = skip | checked
pub data Decision { line: Int, target: Target, action: Action }

pub table Problem | text: LogLine {
  no_form         | "isn't a skip, skip from, drop, pages or checked line"
}

pub data BadLine { line: Int, problem: Problem }

pub type Decisions { pub readonly all: List<Decision>, by_target: Map<Target, List<Decision>> }

pub fn Decisions.new(take all: List<Decision> = []) -> Decisions {
  Decisions { by_target: all.group_by(decision => decision.target), all }
}

pub fn Decisions.about(self, message: Message) -> List<Decision> {
  if @all.is_empty() { return [] }
  targets(message).flat_map(target => @by_target.get(target) else [])
}

fn targets(message: Message) -> List<Target> {
  [Target.message(message.label())] + message.addresses.map(sender)
}

fn sender(address: Str) -> Target { :sender(unicode.fold_simple(address)) }

pub fn Decisions.skips(self, message: Message) -> Bool {
  @about(message).any(decision => decision.action is :skip)
}

pub fn Decisions.has_checked(self, message: Message) -> Bool {
  @about(message).any(decision => decision.action is :checked)
}

pub fn Decisions.without_checked(self) -> Decisions {
  Decisions.new(@all.filter(decision => decision.action is not :checked))
}

// Returns the lines of the file that fit none of these messages, in order.
pub fn Decisions.unmatched_lines(self, kept: [Message], skipped: [Message]) -> List<Int> {
  var matched = Set<Int>()
  for message in kept { matched.extend(@lines_that_fit(message)) }
  for message in skipped { matched.extend(@lines_that_fit(message)) }
  @all.map(decision => decision.line).filter(line => not matched.has(line))
}

fn Decisions.lines_that_fit(self, message: Message) -> List<Int> {
  @about(message).map(decision => decision.line)
}

// Fails at the first line that's wrong.
pub fn parse(text: Str) -> Decisions {
  var all = List<Decision>()
  for index, written in text.lines() {
    line = index + 1
    words = unicode.trim(written)
    if words.is_empty() or words.starts_with("#") { continue }
    all.push(parse_line(words, line) else fail BadLine { line, problem: :no_form })
  }

  Decisions.new(all)
}

fn parse_line(words: Str, line: Int) -> Decision? {
  (verb, some(rest)) = words.cut(' ') else return none
  match verb {
    "skip" => {
      target = rest.strip_prefix("from ").map(sender) else try parse_message(rest)
      Decision { line, target, action: :skip }
    }
    "checked" => Decision { line, target: try parse_message(rest), action: :checked }
    else => none
  }
}

fn parse_message(text: Str) -> Target? {
  inside = try (try text.strip_prefix("\"")).strip_suffix(")")
  if inside.contains("\" (") { :message(text) } else { none }
}
