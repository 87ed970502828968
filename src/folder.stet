// Writes the chosen files to the letterer's folder.
import io
import ./choices { Choice }
import ./mailbox { Mailbox }
import ./messages { File }
import ./pages { PageCount }

pub data NotEmpty {}

// The number is padded so that the names sort in page order.
pub fn page_name(page: Int, file: File, page_count: PageCount) -> Text {
  "page-{page.zero_pad(max("{page_count}".size, 2))}.{file.extension}"
}

// Refuses a folder that's in use, where an old page-04.png could pass for the new page-04.tif.
pub fn write_pages(folder: Path, source: Mailbox, chosen: [Choice], page_count: PageCount) {
  io.make_folders(folder)
  _lock = io.lock("{folder}/")

  // A file manager leaves hidden files in a folder that looks empty.
  if io.list_names(folder).any(name => not name.starts_with(".")) { fail NotEmpty {} }

  for index, group in chosen.group_by(choice => choice.message) {
    contents = source.contents(index)
    for choice in group {
      name = page_name(choice.page, source.messages[index].files[choice.file], page_count)
      io.save_new("{folder}/{name}", contents[choice.file])
    }
  }
}
