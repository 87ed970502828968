// Notices where mail was cut off. A cut can lose three things, and each has its own name:
// - `may_lack_bytes`: a part may be half a file, so it counts as damaged.
// - `may_lack_files`: a message is unclosed, so the pages that come from it get a Check line.
// - `may_lack_mail`: the mailbox stops short, so the run can't exit with 0.
import io
import extra/mime

// What a message ends with.
pub type Ending =
  | open_multipart  // its own closing boundary is missing, and not just that of a part inside
  | headers         // it has no body
  | body

pub fn ending_of(message: mime.Part, problems: [mime.RecoverableError]) -> Ending {
  // The parser has another name for the problem if the boundary never appears at all.
  if problems.has(:missing_final_boundary) or (message.parts.is_empty() and is_unclosed(message)) {
    return :open_multipart
  }

  if message.body.is_empty() { :headers } else { :body }
}

// The end of a line and then a blank one, in a file that uses LF and in one that uses CR LF.
const blank_line = "\n\n"
const crlf_blank_line = "\n\r\n"

// Whether a mailbox of `size` bytes stops short, given how its last message ends.
pub fn may_lack_mail(mailbox: io.File, size: Size, last: Ending) -> Bool {
  if size == 0 { return false }
  match last {
    :open_multipart => true
    :body => not ends_with(mailbox, size, "\n")
    // Only the file shows whether the blank line after the headers is there, since the reader drops
    // a message's last blank line.
    :headers =>
      not (ends_with(mailbox, size, blank_line) or ends_with(mailbox, size, crlf_blank_line))
  }
}

fn ends_with(file: io.File, size: Size, end: Str) -> Bool {
  if end.size > size { return false }
  found = file.read_exact(size - end.size, end.size) else fail file.error(:changed)
  found == end.bytes
}

// Returns the places in a message where a part would end with no boundary after it. A part that
// runs to one of them may lack bytes.
pub fn open_ends(message: mime.Part, may_lack_bytes: Bool) -> List<Int> {
  var ends = multipart_ends(message)
  if may_lack_bytes { ends.push(message.end) }
  ends
}

// Returns where each multipart ends, apart from those in a forwarded message.
fn multipart_ends(part: mime.Part) -> List<Int> {
  if not part.is_multipart { return [] }
  [part.body_start + part.body.trim_end().size] + part.parts.flat_map(multipart_ends)
}

// Whether a multipart lacks its closing boundary, apart from those in a forwarded message. The
// parser doesn't report that if the mail around it is whole.
pub fn is_unclosed(part: mime.Part) -> Bool {
  if not part.is_multipart { return false }
  last = part.parts.last() else {
    boundary = part.headers.param_lossy("content-type", "boundary") else ""
    return not part.body.contains("--{boundary}--")
  }

  last.end == part.end or part.parts.any(is_unclosed)
}
