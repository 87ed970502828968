// What's known about an editor's message, apart from the contents of its files.
import printf
import zone
import ./pages { Span }
import ./subjects

pub table Placement | word: Str {
  attached          | "attached"
  pasted            | "inline"
}

// How a file was matched to its pages. `caveat` tells the letterer that it was a guess.
pub table Basis | caveat: Str {
  unmatched     | ""
  file_name     | ""
  only_page     | ""
  order         | "matched by order"
  only_file     | "one file for several pages"
}

// A file that may be the art for a page.
pub data File {
  name: Text = "",  // empty if the sender gave it none
  extension: Text = "",
  size: Size = 0,
  placement: Placement,
  is_picture: Bool = false,  // a PDF or an archive isn't one, and may hold many pages
  is_damaged: Bool = false,
  pages: List<Int> = [],  // the pages that it was matched to, which the subject may not name
  basis: Basis = :unmatched,
}

pub data Message {
  subject: Text = "",
  sender: Text = "",
  addresses: List<Text> = [],  // those in `sender`, but only read if there are decisions
  date: Moment?,
  decided_pages: List<Span>? = none,  // these stand in for the ones in the subject
  pages: List<Int>,                   // the pages of the issue that it names
  files: List<File>,
  // the names of the files that a decision took out, here or in any forward
  dropped: List<Text> = [],
  // the attached files in any forward, whether or not they're in `files`, but not read or matched
  forwarded: List<File> = [],
  may_lack_files: Bool = false,  // it was cut off, or a forward whose files count as its own was
}

// The pages and ranges that its subject names, or is taken to name, in order.
pub fn Message.spans(self) -> List<Span> {
  // Other claims rely on this to say which pages a message names.
  claim if @decided_pages is some(listed) { result == listed }
  claim if @decided_pages is none { result == subjects.spans(@subject) }

  @decided_pages else subjects.spans(@subject)
}

// How the report prints the message, and so how a decision names it.
pub fn Message.label(self) -> Text {
  date = @date.map(moment => zone.format("%Y-%m-%d %H:%M UTC", moment)) else "no date"
  printf.replace_control_chars("\"{@subject}\" ({@sender}, {date})")
}
