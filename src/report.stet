// Tells the letterer where each page came from, which pages are missing and what to check.
import printf
import ./choices { Choice, Plan }
import ./doubts { Doubt }
import ./folder { Saved }
import ./mailbox { Mailbox }
import ./messages { File, Message }
import ./pages { Span }

// What a run made of its mailbox.
pub data Outcome {
  plan: Plan,
  saved: Saved,
  to_check: List<Doubt>,
  hidden: Size,  // how many other doubts there were, about messages that the letterer has checked
  unmatched_lines: List<Int>,  // the decisions that fit no message
}

pub fn text(source: Mailbox, outcome: Outcome) -> Text {
  plan = outcome.plan
  var lines = plan.chosen.map(choice => source_line(source.messages, choice, outcome.saved))
  lines.push("Wrote {plan.chosen.size} of {source.page_count.with_noun("page", "pages")}.")
  if not plan.missing.is_empty() { lines.push("Never received: {span_list(plan.missing)}") }
  if not source.skipped.is_empty() {
    lines.push("Skipped {counted(source.skipped.size, "message")}.")
  }

  if outcome.hidden > 0 { lines.push("Hid {counted(outcome.hidden, "Check line")}.") }

  for doubt in outcome.to_check { lines.push(doubt_line(source.messages, doubt)) }
  for line in outcome.unmatched_lines {
    lines.push("Check: line {line} of the decisions matches nothing.")
  }

  if source.may_lack_mail {
    lines.push("Check: the mailbox was cut off, so later mail may be missing.")
  }

  // Subjects and names are whatever their senders chose, which may include terminal escapes.
  lines.map(line => printf.replace_control_chars(line) + "\n").join("")
}

fn counted(count: Size, noun: Str) -> Text {
  if count == 1 { "1 {noun}" } else { "{count} {noun}s" }
}

expect counted(1000, "message") == "1000 messages"

fn source_line(mailbox: [Message], choice: Choice, saved: Saved) -> Text {
  message = mailbox[choice.message]
  file = message.files[choice.file]
  page: Text = if saved.keeps_names { "Page {choice.page}: " } else { "" }
  name = saved.names[choice.page]
  caveat = if file.basis.caveat.is_empty() { "" } else { " [{file.basis.caveat}]" }
  "{page}{name}  {describe_file(file)} in {message.label()}{caveat}"
}

fn doubt_line(mailbox: [Message], doubt: Doubt) -> Text {
  noun = if doubt.pages.size == 1 { "page" } else { "pages" }
  topic = if doubt.pages.is_empty() { "" } else { " {noun} {span_list(pages.runs(doubt.pages))}" }
  "Check{topic}: {mailbox[doubt.message].label()} {doubt.reason.text}."
}

fn describe_file(file: File) -> Text {
  name = if file.name.is_empty() { "file" } else { file.name }
  "{file.placement.word} {name}"
}

fn span_list(spans: [Span]) -> Text {
  spans
    .map(span => if span.first == span.last { "{span.first}" } else { "{span.first}-{span.last}" })
    .join(", ")
}
