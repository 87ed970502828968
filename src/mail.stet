// Reads one message: its subject, its date and the files that may be pages.
import zone
import extra/mbox
import extra/mime
import ./art_files
import ./cuts
import ./decision_rules
import ./decisions { Decisions }
import ./forwards
import ./matching
import ./matching_rules
import ./messages { File, Message }
import ./pages { PageCount }
import ./subjects

// `contents` has the decoded bytes of each of the message's files.
pub data Mail { message: Message, contents: List<List<u8>>, ending: cuts.Ending }

// A message's pages are the ones that it names, and its files are matched to them by the rules.
pub spec fn is_sound(message: Message, page_count: PageCount) -> Bool {
  spans = message.spans()
  (every page: Int {
    message.pages.has(page) == (1 <= page <= page_count and pages.covers(spans, page))
  })
    and matching_rules.are_possible(message.files)
    and matching_rules.are_matched(message.files, :attached, spans, page_count)
    and matching_rules.are_matched(message.files, :pasted, spans, page_count)
}

// Each file has contents of its own size, and one that isn't damaged isn't empty.
pub spec fn are_contents(files: [File], contents: [List<u8>]) -> Bool {
  contents.size == files.size
    and every index, file in files { art_files.holds(file, contents[index]) }
}

pub fn read(raw: mbox.Message, page_count: PageCount, decided: Decisions = Decisions()) -> Mail {
  claim if result.message.decided_pages is none {
    result.message.pages == subjects.parse(result.message.subject, page_count)
  }

  claim decision_rules.has_its_pages(decided.all, result.message)
  claim is_sound(result.message, page_count)
  claim are_contents(result.message.files, result.contents)

  (root, problems) = mime.parse(raw.bytes, forwards.limits)
  subject = root.headers.get_text("subject") else ""
  var message = Message {
    subject,
    sender: root.headers.get_text("from") else raw.sender,
    addresses: if decided.all.is_empty() {
      []
    } else {
      from_addresses(root.headers) else [raw.sender]
    },
    date: sent_at(root.headers) else raw.received_at,
    pages: subjects.parse(subject, page_count),
    files: [],
  }

  message.decided_pages = decided.pages_of(message)
  if message.decided_pages is some(spans) { message.pages = pages.in_issue(spans, page_count) }
  ruling = forwards.Ruling {
    drops: decided.drops(message),
    takes_every_forward: message.decided_pages is not none,
  }

  // A mailbox ends each of its messages with a line ending.
  place = forwards.Place { subject, may_lack_bytes: not raw.bytes.ends_with("\n") }
  found = forwards.search(root, place, ruling, page_count)
  var files = List<File>(), contents = List<List<u8>>()
  for (file, bytes) in take found.files {
    files.push(file)
    contents.push(bytes)
  }

  matching.match_files(edit files, message.spans(), page_count)
  message.files = files
  message.may_lack_files = found.may_lack_files
  message.forwarded = take found.forwarded
  message.dropped = take found.dropped
  Mail { message, contents, ending: cuts.ending_of(root, problems) }
}

// The header isn't decoded first, or a sender's name could pass for an address.
fn from_addresses(headers: mime.Headers) -> List<Text>? {
  mime.parse_mailboxes_lossy(try headers.get("from")).map(from => from.address)
}

// RFC 5322 says to take an unknown time zone as UTC.
fn sent_at(headers: mime.Headers) -> Moment? {
  date = try zone.parse_email_date(try headers.get_text("date"))
  if date.moment() is some(moment) { return moment }
  if date.moment_in(zone.Zone.new_utc()) is :unique(moment) { moment } else { none }
}
