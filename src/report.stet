// Tells the letterer where each page came from, which pages are missing and what to check.
import printf
import ./choices { Choice, Plan }
import ./doubts { Doubt }
import ./folder { Saved }
import ./messages { File, Message }
import ./pages { PageCount, Span }

// What the letterer's decisions came to.
pub data Overruled { skipped: Size, hidden: Size, unmatched_lines: List<Int> }

pub fn text(
  mailbox: [Message],
  plan: Plan,
  saved: Saved,
  to_check: [Doubt],
  overruled: Overruled,
  page_count: PageCount,
  may_lack_mail: Bool,
) -> Text {
  var lines = plan.chosen.map(choice => source_line(mailbox, choice, saved))
  lines.push("Wrote {plan.chosen.size} of {page_count.with_noun("page", "pages")}.")
  if not plan.missing.is_empty() { lines.push("Never received: {span_list(plan.missing)}") }
  if overruled.skipped > 0 {
    lines.push("Skipped {counted(overruled.skipped, "message")}.")
  }

  if overruled.hidden > 0 { lines.push("Hid {counted(overruled.hidden, "Check line")}.") }

  for doubt in to_check { lines.push(doubt_line(mailbox, doubt)) }
  for line in overruled.unmatched_lines {
    lines.push("Check: line {line} of the decisions matches nothing.")
  }

  if may_lack_mail {
    lines.push("Check: the mailbox was cut off, so later mail may be missing.")
  }

  // Subjects and names are whatever their senders chose, which may include terminal escapes.
  lines.map(line => printf.replace_control_chars(line) + "\n").join("")
}

fn counted(count: Size, noun: Str) -> Text {
  if count == 1 { "1 {noun}" } else { "{count} {noun}s" }
}

expect counted(1000, "message") == "1000 messages"

fn source_line(mailbox: [Message], choice: Choice, saved: Saved) -> Text {
  message = mailbox[choice.message]
  file = message.files[choice.file]
  page: Text = if saved.keeps_names { "Page {choice.page}: " } else { "" }
  name = saved.names[choice.page]
  caveat = if file.basis.caveat.is_empty() { "" } else { " [{file.basis.caveat}]" }
  "{page}{name}  {describe_file(file)} in {message.label()}{caveat}"
}

fn doubt_line(mailbox: [Message], doubt: Doubt) -> Text {
  noun = if doubt.pages.size == 1 { "page" } else { "pages" }
  topic = if doubt.pages.is_empty() { "" } else { " {noun} {span_list(pages.runs(doubt.pages))}" }
  "Check{topic}: {mailbox[doubt.message].label()} {doubt.reason.text}."
}

fn describe_file(file: File) -> Text {
  name = if file.name.is_empty() { "file" } else { file.name }
  "{file.placement.label} {name}"
}

fn span_list(spans: [Span]) -> Text {
  spans
    .map(span => if span.first == span.last { "{span.first}" } else { "{span.first}-{span.last}" })
    .join(", ")
}
