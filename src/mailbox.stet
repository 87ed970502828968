// Reads an exported mailbox. Weeks of art may not fit in memory, so the first pass only keeps a
// description of each message, and a message is read again if its files are needed.
import io
import system
import extra/mbox
import ./decisions { Decisions }
import ./mail
import ./messages { Message }
import ./pages { PageCount }

pub type Mailbox {
  pub readonly messages: List<Message>,
  pub readonly skipped: List<Message>,  // these aren't in `messages`
  places: List<(Size, Size)>,           // where each of `messages` starts and ends in the file
  file: io.File,
  pub readonly page_count: PageCount,
  pub readonly decided: Decisions,
}
  claim every message in @messages { mail.is_sound(message, @page_count) }

pub fn open(path: Path, page_count: PageCount, take decided: Decisions = Decisions()) -> Mailbox {
  claim if succeeds { result.page_count == page_count }

  // It reads to the end of the mailbox, and leaves out no message but the skipped ones.
  claim if succeeds { last mbox.Reader.next returned none }
  claim if succeeds {
    result.messages.size + result.skipped.size == mbox.Reader.next.calls.size - 1
  }

  file = io.open(path)
  var reader = mbox.Reader.new(), at: Size = 0
  reader.max_message_bytes = system.no_limit
  var found = List<Message>(), skipped = List<Message>()
  var places = List<(Size, Size)>(), start: Size = 0
  while reader.next(() => file.next_at(edit at)) is some(raw) {
    message = mail.read(raw, page_count, decided).message
    if decided.skips(message) {
      skipped.push(message)
    } else {
      found.push(message)
      places.push((start, reader.offset()))
    }

    start = reader.offset()
  }

  Mailbox { messages: found, skipped, places, file, page_count, decided }
}

// Returns the bytes of each of a message's files. Fails if it's no longer the same message.
pub fn Mailbox.contents(self, index: Size) -> List<List<u8>> {
  claim if succeeds { mail.are_contents(@messages[index].files, result) }
  claim if succeeds {
    any mail.read(_, _, _) returned again {
      again.message == @messages[index] and again.contents == result
    }
  }

  (start, end) = @places[index]
  bytes = @file.read_exact(start, end - start) else fail @file.error(:changed)
  parsed = mbox.parse(bytes) catch _ { fail @file.error(:changed) }
  [raw] = parsed else fail @file.error(:changed)
  again = mail.read(raw, @page_count, @decided)
  if again.message != @messages[index] { fail @file.error(:changed) }
  again.contents
}
