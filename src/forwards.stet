// Finds the files that may be pages, in one walk through a message and all its forwards.
//
// A forward's files only count as the message's own if it's intact and isn't about other pages.
// But every forward is searched, so that its art can still be pointed out or dropped.
import extra/mime
import ./art_files
import ./cuts
import ./decisions
import ./inline_images
import ./matching
import ./matching_rules
import ./messages { File }
import ./pages { PageCount }
import ./subjects

pub const limits = mime.Limits {}

// What's been decided about a message's files, including those in its forwards.
pub data Ruling { drops: List<Text>, takes_every_forward: Bool }

// Returns the file's name, if a decision drops it.
fn Ruling.dropped_name(self, headers: mime.Headers) -> Text? {
  if @drops.is_empty() { return none }
  sent = try headers.file_name()
  if @drops.any(name => decisions.is_name_of(name, sent)) { sent } else { none }
}

// Apart from `files`, these become the Message's fields of the same names.
pub data Found {
  files: List<(File, List<u8>)> = [],  // those that count as the message's own, with their bytes
  forwarded: List<File> = [],
  dropped: List<Text> = [],
  may_lack_files: Bool = false,
}

fn Found.add(edit self, take other: Found) {
  @may_lack_files = @may_lack_files or other.may_lack_files
  @files.append(other.files)
  @forwarded.append(other.forwarded)
  @dropped.append(other.dropped)
}

// The files have their contents, and haven't been matched yet.
spec fn are_fresh(files: [(File, List<u8>)]) -> Bool {
  every found in files {
    matching_rules.is_unmatched(found.0) and art_files.holds(found.0, found.1)
  }
}

// Where a message stands in the walk.
pub data Place {
  subject: Str?,         // the subject that its files go by, or none if they don't count
  may_lack_bytes: Bool,  // its own text may stop short
  depth: Int = 0,        // how many forwards it's inside
}

pub fn search(message: mime.Part, place: Place, ruling: Ruling, page_count: PageCount) -> Found {
  claim are_fresh(result.files)

  // A cut only matters where the files count.
  do_files_count = place.subject is not none
  ends = if do_files_count { cuts.open_ends(message, place.may_lack_bytes) } else { [] }
  var found = Found {
    may_lack_files: do_files_count and (place.may_lack_bytes or cuts.is_unclosed(message)),
  }

  shown = inline_images.shown_ids(message)
  for part in inline_images.in_order(message.attachments(), shown) {
    may_lack_bytes = ends.any(end => part.start <= end <= part.end)
    if is_forward(part) {
      inside = Place { subject: place.subject, may_lack_bytes, depth: place.depth + 1 }
      found.add(unwrap(part, inside, ruling, page_count))
      continue
    }

    placement = inline_images.placement_of(part.headers, shown)
    if not art_files.may_be_page(part.headers, placement) { continue }
    if ruling.dropped_name(part.headers) is some(name) {
      found.dropped.push(name)
      continue
    }

    if do_files_count {
      found.files.push(art_files.decode(part, placement, may_lack_bytes))
    }

    if place.depth > 0 and placement is :attached {
      found.forwarded.push(art_files.describe(part.headers, placement))
    }
  }

  found
}

fn is_forward(part: mime.Part) -> Bool {
  part.headers.content_type() is "message/rfc822" | "message/global"
    or art_files.extension(part.headers) == "eml"
}

// Searches the forward that a part holds.
fn unwrap(part: mime.Part, place: Place, ruling: Ruling, page_count: PageCount) -> Found {
  claim are_fresh(result.files)

  // One that's too deep to open is taken to have an attached file, with no name.
  if place.depth > limits.max_depth { return Found { forwarded: [File { placement: :attached }] } }

  // The parser has already opened one that needs no decoding.
  if part.parts is [forward] { return search_forward(forward, place, ruling, page_count) }
  if place.subject is not none and intact_body(part) is some(bytes) {
    return search_forward(mime.parse(bytes, limits).0, place, ruling, page_count)
  }

  // Its files don't count, so whatever can be decoded will do.
  bytes = part.decoded_body_lossy()
  search(mime.parse(bytes, limits).0, Place { ..place, subject: none }, ruling, page_count)
}

fn intact_body(part: mime.Part) -> List<u8>? {
  part.decoded_body_strict() catch _ { return none }
}

// A forward's files don't count if its own subject names other pages. If it names the same ones,
// they're put in the order of the subject that it was forwarded under. If the pages were decided,
// subjects make no difference.
fn search_forward(
  forward: mime.Part,
  place: Place,
  ruling: Ruling,
  page_count: PageCount,
) -> Found {
  claim are_fresh(result.files)

  subject = place.subject else return search(forward, place, ruling, page_count)
  its_subject = forward.headers.get_text("subject") else ""
  if ruling.takes_every_forward or subjects.spans(its_subject).is_empty() {
    return search(forward, place, ruling, page_count)
  }

  if subjects.parse(its_subject, page_count) != subjects.parse(subject, page_count) {
    return search(forward, Place { ..place, subject: none }, ruling, page_count)
  }

  var found = search(forward, Place { ..place, subject: its_subject }, ruling, page_count)
  order = matching.reorder(found.files.map(((file, _)) => file), its_subject, subject, page_count)
  found.files = order.map(index => found.files[index])
  found
}
