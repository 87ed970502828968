// What's known about an editor's message, apart from the contents of its files.

pub table Placement | label: Str {
  attached          | "attached"
  pasted            | "inline"
}

// A file that may be the art for a page.
pub data File {
  name: Text = "",  // empty if the sender gave it none
  placement: Placement,
  is_damaged: Bool = false,
  pages: List<Int> = [],  // the pages that it was matched to
}

pub data Message {
  date: Moment?,
  pages: List<Int>,  // the pages that the subject names
  files: List<File>,
}
