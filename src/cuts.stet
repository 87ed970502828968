// Notices where mail was cut off.
import extra/mime

// Returns the places in a message where a part would end with no boundary after it.
pub fn open_ends(message: mime.Part, is_cut_off: Bool) -> List<Int> {
  var ends = multipart_ends(message)
  if is_cut_off { ends.push(message.end) }
  ends
}

// Returns where each multipart ends, apart from those in a forwarded message.
fn multipart_ends(part: mime.Part) -> List<Int> {
  if not part.is_multipart { return [] }
  [part.body_start + part.body.trim_end().size] + part.parts.flat_map(multipart_ends)
}

// Whether a multipart lacks its closing boundary, apart from those in a forwarded message. The
// parser doesn't report that if the mail around it is whole.
pub fn is_unclosed(part: mime.Part) -> Bool {
  if not part.is_multipart { return false }
  last = part.parts.last() else {
    boundary = part.headers.param_lossy("content-type", "boundary") else ""
    return not part.body.contains("--{boundary}--")
  }

  last.end == part.end or part.parts.any(is_unclosed)
}
