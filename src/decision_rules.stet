// What the letterer's decisions say about a message. Only claims use this, and it looks through the
// whole list, where src/decisions.stet has an index.
import printf
import unicode
import ./decisions { Decision }
import ./messages { Message }

pub spec fn names(decision: Decision, message: Message) -> Bool {
  match decision.target {
    :message(label) => label == message.label()
    :sender(folded) => any address in message.addresses { folded == unicode.fold_simple(address) }
  }
}

pub spec fn is_skipped(all: [Decision], message: Message) -> Bool {
  any decision in all { decision.action is :skip and names(decision, message) }
}

pub spec fn is_checked(all: [Decision], message: Message) -> Bool {
  any decision in all { decision.action is :checked and names(decision, message) }
}

// A message's subject is overruled exactly if a pages line names it, and then by that line's list.
pub spec fn has_its_pages(all: [Decision], message: Message) -> Bool {
  if message.decided_pages is some(spans) {
    any decision in all {
      decision.action == :pages(spans) and names(decision, message)
    }
  } else {
    every decision in all {
      decision.action is not :pages(_) or not names(decision, message)
    }
  }
}

pub spec fn fits(decision: Decision, message: Message) -> Bool {
  names(decision, message)
    and if decision.action is :drop(name) {
      any sent in message.dropped { name == sent or name == printf.replace_control_chars(sent) }
    } else {
      true
    }
}

// Some reading of the line fits one of these messages.
pub spec fn is_matched(all: [Decision], line: Int, mailbox: [Message]) -> Bool {
  any decision in all {
    decision.line == line and any message in mailbox { fits(decision, message) }
  }
}

// A line is listed exactly if it fits no message, skipped or not.
pub spec fn are_unmatched(
  lines: [Int],
  all: [Decision],
  kept: [Message],
  skipped: [Message],
) -> Bool {
  every decision in all {
    lines.has(decision.line)
      != (is_matched(all, decision.line, kept) or is_matched(all, decision.line, skipped))
  }
}

// A line ends in LF, CR LF or a lone CR.
pub spec fn lines_of(text: Str) -> [Str] { text.replace("\r\n", "\n").replace("\r", "\n").lines() }

// No line is passed over, unless it's blank or starts with a comment.
pub spec fn has_every_line(all: [Decision], lines: [Str]) -> Bool {
  every index, written in lines {
    unicode.trim(written).is_empty()
      or unicode.trim(written).starts_with("#")
      or any decision in all { decision.line == index + 1 }
  }
}

// Each list of pages is inside the issue, and is the only one for its message.
pub spec fn are_lists_usable(all: [Decision], page_count: Int) -> Bool {
  every decision in all {
    if decision.action is :pages(spans) {
      (every span in spans { 1 <= span.first and span.last <= page_count }) and every other in all {
        if other.action is :pages(_) and other.target == decision.target { other == decision }
      }
    }
  }
}
