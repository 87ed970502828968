// Reads one message: its subject, its date and the files that may be pages.
import zone
import extra/mbox
import extra/mime
import ./art_files
import ./decision_rules
import ./decisions { Decisions }
import ./inline_images
import ./matching
import ./matching_rules
import ./messages { File, Message }
import ./pages { PageCount }
import ./subjects

const limits = mime.Limits {}

// `contents` has the decoded bytes of each of the message's files.
pub data Mail {
  message: Message,
  contents: List<List<u8>>,
  lacks_boundary: Bool,  // its own closing boundary is missing, and not just that of a part inside
  has_body: Bool,
}

// A message's files with their bytes, and whether a cut may have hidden others.
data Found { files: List<(File, List<u8>)> = [], is_cut_off: Bool = false }

fn Found.add(edit self, take other: Found) {
  @is_cut_off = @is_cut_off or other.is_cut_off
  @files.append(other.files)
}

// What's been decided about a message's files, including those in its forwards.
data Ruling { drops: List<Text>, takes_every_forward: Bool }

fn Ruling.is_dropped(self, headers: mime.Headers) -> Bool {
  @drops.any(name => headers.file_name() is some(sent) and decisions.is_name_of(name, sent))
}

// A message's pages are the ones that it names, and its files are matched to them by the rules.
pub spec fn is_sound(message: Message, page_count: PageCount) -> Bool {
  spans = message.spans()
  (every page: Int {
    message.pages.has(page) == (1 <= page <= page_count and pages.covers(spans, page))
  })
    and matching.are_possible(message.files)
    and matching_rules.are_matched(message.files, :attached, spans, page_count)
    and matching_rules.are_matched(message.files, :pasted, spans, page_count)
}

// Each file has contents of its own size, and one that isn't damaged isn't empty.
pub spec fn are_contents(files: [File], contents: [List<u8>]) -> Bool {
  contents.size == files.size and every index, file in files { holds(file, contents[index]) }
}

spec fn holds(file: File, bytes: [u8]) -> Bool {
  bytes.size == file.size and (file.is_damaged or not bytes.is_empty())
}

// The files have their contents, and haven't been matched yet.
spec fn are_fresh(files: [(File, List<u8>)]) -> Bool {
  every found in files {
    matching_rules.is_unmatched(found.0) and holds(found.0, found.1)
  }
}

pub fn read(raw: mbox.Message, page_count: PageCount, decided: Decisions = Decisions()) -> Mail {
  claim if result.message.decided_pages is none {
    result.message.pages == subjects.parse(result.message.subject, page_count)
  }

  claim decision_rules.has_its_pages(decided.all, result.message)
  claim is_sound(result.message, page_count)
  claim are_contents(result.message.files, result.contents)

  (root, problems) = mime.parse(raw.bytes, limits)
  subject = root.headers.get_text("subject") else ""
  var message = Message {
    subject,
    sender: root.headers.get_text("from") else raw.sender,
    addresses: if decided.all.is_empty() {
      []
    } else {
      from_addresses(root.headers) else [raw.sender]
    },
    date: sent_at(root.headers) else raw.received_at,
    pages: subjects.parse(subject, page_count),
    files: [],
  }

  message.decided_pages = decided.pages_of(message)
  if message.decided_pages is some(spans) { message.pages = pages.in_issue(spans, page_count) }
  ruling = Ruling {
    drops: decided.drops(message),
    takes_every_forward: message.decided_pages is not none,
  }

  // A mailbox ends each of its messages with a line ending.
  found = page_files(root, not raw.bytes.ends_with("\n"), subject, ruling, page_count, 0)
  var files = List<File>(), contents = List<List<u8>>()
  for (file, bytes) in take found.files {
    files.push(file)
    contents.push(bytes)
  }

  matching.match_files(edit files, message.spans(), page_count)
  message.files = files
  message.is_cut_off = found.is_cut_off
  message.forwarded = forwarded_attachments(root, ruling, 0)
  if not ruling.drops.is_empty() { message.dropped = dropped_names(root, ruling, 0) }
  lacks_boundary =
    problems.has(:missing_final_boundary) or (root.parts.is_empty() and is_unclosed(root))
  Mail { message, contents, lacks_boundary, has_body: not root.body.is_empty() }
}

// The header isn't decoded first, or a sender's name could pass for an address.
fn from_addresses(headers: mime.Headers) -> List<Text>? {
  mime.parse_mailboxes_lossy(try headers.get("from")).map(from => from.address)
}

// RFC 5322 says to take an unknown time zone as UTC.
fn sent_at(headers: mime.Headers) -> Moment? {
  date = try zone.parse_email_date(try headers.get_text("date"))
  if date.moment() is some(moment) { return moment }
  if date.moment_in(zone.Zone.new_utc()) is :unique(moment) { moment } else { none }
}

// Returns the files of a message that was sent under this subject, and those of its forwards.
// `depth` is how many forwards it's inside.
fn page_files(
  message: mime.Part,
  is_cut_off: Bool,
  subject: Str,
  ruling: Ruling,
  page_count: PageCount,
  depth: Int,
) -> Found {
  claim are_fresh(result.files)

  // A part that runs to one of these ends has no boundary after it, and may be half a file.
  var ends = multipart_ends(message)
  if is_cut_off { ends.push(message.end) }

  shown = inline_images.shown_ids(message)
  parts = message.attachments()
    .sorted_by(part => inline_images.position_in(shown, part.headers) else shown.size)
  var found = Found { is_cut_off: is_cut_off or is_unclosed(message) }
  for part in parts {
    is_part_cut_off = ends.any(end => part.start <= end <= part.end)
    if part.parts is [forwarded] {
      found.add(forwarded_files(forwarded, is_part_cut_off, subject, ruling, page_count, depth + 1))
    } else if is_mail(part.headers) {
      bytes = part.decoded_body_strict() catch _ { continue }
      (forwarded, _) = mime.parse(bytes, limits)
      found.add(forwarded_files(forwarded, is_part_cut_off, subject, ruling, page_count, depth + 1))
    } else {
      placement = inline_images.placement_of(part.headers, shown)
      if art_files.may_be_page(part.headers, placement) and not ruling.is_dropped(part.headers) {
        found.files.push(art_files.decode(part, placement, is_part_cut_off))
      }
    }
  }

  found
}

// Returns a forward's files in the order that `subject` lists their pages, or none of them if its
// own subject names other pages. If the pages were decided, subjects make no difference.
fn forwarded_files(
  forward: mime.Part,
  is_cut_off: Bool,
  subject: Str,
  ruling: Ruling,
  page_count: PageCount,
  depth: Int,
) -> Found {
  claim are_fresh(result.files)

  if depth > limits.max_depth { return Found {} }
  its_subject = forward.headers.get_text("subject") else ""
  if ruling.takes_every_forward or subjects.spans(its_subject).is_empty() {
    return page_files(forward, is_cut_off, subject, ruling, page_count, depth)
  }

  if subjects.parse(its_subject, page_count) != subjects.parse(subject, page_count) {
    return Found {}
  }

  found = page_files(forward, is_cut_off, its_subject, ruling, page_count, depth)
  order = matching.reorder(found.files.map(((file, _)) => file), its_subject, subject, page_count)
  Found { files: order.map(index => found.files[index]), is_cut_off: found.is_cut_off }
}

// Returns the attached files that may be pages in each of a message's forwards, whatever its
// subject and however damaged it is.
fn forwarded_attachments(message: mime.Part, ruling: Ruling, depth: Int) -> List<File> {
  message.attachments().flat_map(part => {
    if part.parts is [forward] { return attachments_in(forward, ruling, depth + 1) }
    if not is_mail(part.headers) { return [] }
    bytes = part.decoded_body_lossy()
    attachments_in(mime.parse(bytes, limits).0, ruling, depth + 1)
  })
}

// A forward that's too deep to open is taken to have one file, with no name.
fn attachments_in(forward: mime.Part, ruling: Ruling, depth: Int) -> List<File> {
  if depth > limits.max_depth { return [File { placement: :attached }] }
  shown = inline_images.shown_ids(forward)
  own = forward.attachments().filter(part => {
    not is_mail(part.headers)
      and inline_images.placement_of(part.headers, shown) is :attached
      and art_files.may_be_page(part.headers, :attached)
      and not ruling.is_dropped(part.headers)
  })

  own.map(part => art_files.describe(part.headers, :attached))
    + forwarded_attachments(forward, ruling, depth)
}

// Returns the name of each file that's dropped and might otherwise be a page. It looks in every
// forward, whatever its subject and however damaged it is.
fn dropped_names(message: mime.Part, ruling: Ruling, depth: Int) -> List<Text> {
  if depth > limits.max_depth { return [] }
  shown = inline_images.shown_ids(message)
  var names = List<Text>()
  for part in message.attachments() {
    if part.parts is [forward] {
      names.append(dropped_names(forward, ruling, depth + 1))
    } else if is_mail(part.headers) {
      bytes = part.decoded_body_lossy()
      names.append(dropped_names(mime.parse(bytes, limits).0, ruling, depth + 1))
    } else if ruling.is_dropped(part.headers) and part.headers.file_name() is some(name) {
      if art_files.may_be_page(part.headers, inline_images.placement_of(part.headers, shown)) {
        names.push(name)
      }
    }
  }

  names
}

// Returns where each multipart ends, apart from those in a forwarded message.
fn multipart_ends(part: mime.Part) -> List<Int> {
  if not part.is_multipart { return [] }
  [part.body_start + part.body.trim_end().size] + part.parts.flat_map(multipart_ends)
}

// Whether a multipart lacks its closing boundary, apart from those in a forwarded message. The
// parser doesn't report that if the mail around it is whole.
fn is_unclosed(part: mime.Part) -> Bool {
  if not part.is_multipart { return false }
  last = part.parts.last() else {
    boundary = part.headers.param_lossy("content-type", "boundary") else ""
    return not part.body.contains("--{boundary}--")
  }

  last.end == part.end or part.parts.any(is_unclosed)
}

fn is_mail(headers: mime.Headers) -> Bool {
  headers.content_type() is "message/rfc822" | "message/global"
    or art_files.extension(headers) == "eml"
}
