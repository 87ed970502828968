// Reads an exported mailbox. Weeks of art may not fit in memory, so the first pass only keeps a
// description of each message, and a message is read again if its files are needed.
import io
import system
import extra/mbox
import ./cuts
import ./decision_rules
import ./decisions { Decision, Decisions }
import ./mail
import ./messages { Message }
import ./pages { PageCount }

pub type Mailbox {
  pub readonly messages: List<Message>,
  pub readonly skipped: List<Message>,  // these aren't in `messages`
  places: List<(Size, Size)>,           // where each of `messages` starts and ends in the file
  pub readonly may_lack_mail: Bool,     // the file was cut off
  file: io.File,
  pub readonly page_count: PageCount,
  pub readonly decided: Decisions,
}
  claim every message in @messages { mail.is_sound(message, @page_count) }

// Just the messages that a decision skips are set aside, and the others name the decided pages.
pub spec fn is_as_decided(source: Mailbox, all: [Decision]) -> Bool {
  (every message in source.skipped { decision_rules.is_skipped(all, message) })
    and every message in source.messages {
      not decision_rules.is_skipped(all, message) and decision_rules.has_its_pages(all, message)
    }
}

pub fn open(path: Path, page_count: PageCount, take decided: Decisions = Decisions()) -> Mailbox {
  claim if succeeds {
    result.page_count == page_count and is_as_decided(result, old decided.all)
  }

  // It reads to the end of the mailbox, and leaves out no message but the skipped ones.
  claim if succeeds { last mbox.Reader.next returned none }
  claim if succeeds {
    result.messages.size + result.skipped.size == mbox.Reader.next.calls.size - 1
  }

  claim if succeeds {
    every mail.read(_, _, _) returned each {
      result.messages.has(each.message) or result.skipped.has(each.message)
    }
  }

  file = io.open(path)
  var reader = mbox.Reader.new(), at: Size = 0
  reader.max_message_bytes = system.no_limit
  var found = List<Message>(), skipped = List<Message>()
  var places = List<(Size, Size)>(), start: Size = 0
  var ending = cuts.Ending.body  // This is about the last message, skipped or not.
  while reader.next(() => file.next_at(edit at)) is some(raw) {
    invariant found.size + skipped.size == mbox.Reader.next.calls.size

    latest = mail.read(raw, page_count, decided)
    ending = latest.ending
    message = take latest.message
    if decided.skips(message) {
      skipped.push(message)
    } else {
      found.push(message)
      places.push((start, reader.offset()))
    }

    start = reader.offset()
  }

  may_lack_mail = cuts.may_lack_mail(file, at, ending)
  Mailbox { messages: found, skipped, places, may_lack_mail, file, page_count, decided }
}

// Returns the bytes of each of a message's files. Fails if it's no longer the same message.
pub fn Mailbox.contents(self, index: Size) -> List<List<u8>> {
  claim if succeeds { mail.are_contents(@messages[index].files, result) }
  claim if succeeds {
    any mail.read(_, _, _) returned again {
      again.message == @messages[index] and again.contents == result
    }
  }

  (start, end) = @places[index]
  bytes = @file.read_exact(start, end - start) else fail @file.error(:changed)
  parsed = mbox.parse(bytes) catch _ { fail @file.error(:changed) }
  [raw] = parsed else fail @file.error(:changed)
  again = mail.read(raw, @page_count, @decided)
  if again.message != @messages[index] { fail @file.error(:changed) }
  again.contents
}
