// Writes the chosen files to the letterer's folder.
import io
import printf
import ./choices { Choice }
import ./mailbox { Mailbox }
import ./matching_rules
import ./messages { File }
import ./pages { PageCount }

pub data NotEmpty {}

// The name that each page was saved under, and whether the editors' names were asked for.
pub data Saved { names: Map<Int, Text>, keeps_names: Bool }

// How a page is to be saved. `shared` has the name that an earlier page saved the same file under.
pub type Naming = by_page | as_sent | shared(Text)

// The number is padded so that the names sort in page order.
fn page_name(page: Int, file: File, page_count: PageCount) -> Text {
  "page-{page.zero_pad(max("{page_count}".size, 2))}.{file.extension}"
}

// Refuses a folder that's in use, where an old page-04.png could pass for the new page-04.tif.
pub fn write_pages(folder: Path, source: Mailbox, chosen: [Choice], keeps_names: Bool) -> Saved {
  proved require every choice in chosen { choices.is_current(source.messages, choice) }

  // Each page gets the bytes of its own file, from a fresh reading of its own message.
  claim before save_page(into, from, choice, bytes, _) {
    into == folder
      and from.messages == source.messages
      and chosen.has(choice)
      and last Mailbox.contents(_, index) returned contents
      and index == choice.message
      and contents.get(choice.file) == bytes
  }

  claim before save_page(_, from, choice, bytes, _) { is_whole(from, choice, bytes) }
  claim before save_page(_, from, choice, _, _) { fits_its_name(from, choice) }
  claim before save_page(_, from, choice, _, _) { fits_earlier_pages(from, choice) }
  claim every save_page(_, _, choice, _, _) returned _ { chosen.has(choice) }
  claim if succeeds {
    every choice in chosen { is_saved_from(source, choice) }
  }

  claim if succeeds {
    result.keeps_names == keeps_names
      and every page, name in result.names { is_saved_as(page, name) }
  }

  claim if succeeds {
    every save_page(_, _, choice, _, _) returned _ { result.names.has(choice.page) }
  }

  claim before save_page(_, _, _, bytes, naming) {
    if naming is :shared(name) { may_share(name, bytes) }
  }

  claim before save_page(_, from, choice, _, naming) {
    if not keeps_names or from.messages[choice.message].files[choice.file].name.is_empty() {
      naming is :by_page
    }
  }

  io.make_folders(folder)
  _lock = io.lock("{folder}/")

  // A file manager leaves hidden files in a folder that looks empty.
  if io.list_names(folder).any(name => not is_hidden(name)) { fail NotEmpty {} }

  groups = chosen.group_by(choice => choice.message)
  prove every choice in chosen {
    groups.get(choice.message) is some(group) and group.has(choice)
  }

  var names = Map<Int, Text>()
  for index, group in groups {
    invariant every choice in chosen { _rest.has(choice.message) or is_saved_from(source, choice) }
    invariant every page, name in names { is_saved_as(page, name) }
    invariant every save_page(_, _, done, _, _) returned _ { names.has(done.page) }

    spec later = _rest
    contents = source.contents(index)
    var by_file = Map<Size, Text>()
    for at, choice in group {
      invariant every other in chosen {
        other.message == index or later.has(other.message) or is_saved_from(source, other)
      }

      invariant every done in group[..at] { is_saved_from(source, done) }
      invariant every page, name in names { is_saved_as(page, name) }
      invariant every save_page(_, _, done, _, _) returned _ { names.has(done.page) }
      invariant every file, name in by_file {
        contents.get(file) is some(bytes) and may_share(name, bytes)
      }

      prove chosen.has(choice) and choices.is_current(source.messages, choice)
      prove matching_rules.are_possible(source.messages[choice.message].files)
      prove every other in chosen {
        if other.message == choice.message and other.file == choice.file {
          matching_rules.may_be_both(
            source.messages[choice.message].files[choice.file],
            other.page,
            choice.page,
          )
        }
      }

      proof names_are_kept(source, choice)
      file = source.messages[index].files[choice.file]
      naming = naming_of(file, by_file.get(choice.file), keeps_names)
      name = save_page(folder, source, choice, contents[choice.file], naming)
      by_file[choice.file] = name
      names[choice.page] = name
    }
  }

  Saved { names, keeps_names }
}

fn naming_of(file: File, saved_as: Text?, keeps_names: Bool) -> Naming {
  if not keeps_names or file.name.is_empty() { return :by_page }
  if saved_as is some(name) { return :shared(name) }

  // The letterer has to be able to see the page in the folder, and its name in the report.
  is_printable = printf.replace_control_chars(file.name) == file.name
  if is_printable and not is_hidden(file.name) { :as_sent } else { :by_page }
}

fn is_hidden(name: Str) -> Bool { name.starts_with(".") }

// The file isn't damaged, and there are as many bytes as it had when the mailbox was opened.
pub spec fn is_whole(source: Mailbox, choice: Choice, bytes: [u8]) -> Bool {
  source.messages.get(choice.message)?.files.get(choice.file) is some(file)
    and not file.is_damaged
    and bytes.size == file.size > 0
}

pub spec fn fits_its_name(source: Mailbox, choice: Choice) -> Bool {
  source.messages.get(choice.message)?.files.get(choice.file) is some(file)
    and (matching_rules.explicit_pages(file.name).is_empty()
      or matching_rules.is_named_for(file, choice.page, source.page_count))
}

proof fn names_are_kept(source: Mailbox, choice: Choice) {
  require choices.is_current(source.messages, choice)
  claim fits_its_name(source, choice)
}

pub spec fn fits_earlier_pages(source: Mailbox, choice: Choice) -> Bool {
  source.messages.get(choice.message)?.files.get(choice.file) is some(file)
    and every save_page(_, _, earlier, _, _) returned _ {
      if earlier.message == choice.message and earlier.file == choice.file {
        matching_rules.may_be_both(file, earlier.page, choice.page)
      }
    }
}

pub spec fn is_saved_from(source: Mailbox, choice: Choice) -> Bool {
  any save_page(_, from, saved, _, _) returned _ {
    saved == choice and from.messages == source.messages
  }
}

pub spec fn is_saved(page: Int) -> Bool {
  any save_page(_, _, choice, _, _) returned _ { choice.page == page }
}

// These bytes were saved under that name, or were read back from it.
spec fn holds(folder: Path, name: Str, bytes: [u8]) -> Bool {
  (any io.save_new(path, saved, _) returned _ { path == path_in(folder, name) and saved == bytes })
    or any io.read(path, _) returned found { path == path_in(folder, name) and found == bytes }
}

pub spec fn is_saved_as(page: Int, name: Str) -> Bool {
  any save_page(_, _, choice, _, _) returned given { choice.page == page and given == name }
}

// An earlier page has these bytes under that name.
pub spec fn may_share(name: Str, bytes: [u8]) -> Bool {
  any save_page(_, _, _, saved, _) returned given { given == name and saved == bytes }
}

// This is the only place that saves a file, so the claims in src/main.stet are about its calls.
// It's called for every page, and returns the name that the page's file has in the folder.
pub fn save_page(
  folder: Path,
  source: Mailbox,
  choice: Choice,
  bytes: [u8],
  naming: Naming,
) -> Text {
  spec file = source.messages[choice.message].files[choice.file]
  proved require choices.is_current(source.messages, choice)
  claim before io.save_new(path, saved, _) {
    saved == bytes
      and (path == path_in(folder, page_name(choice.page, file, source.page_count))
        or (naming is :as_sent and path == path_in(folder, file.name)))
  }

  claim if succeeds and naming is not :shared(_) { holds(folder, result, bytes) }
  claim if succeeds and naming is :by_page {
    result == page_name(choice.page, file, source.page_count) and io.save_new returned _
  }

  claim if succeeds and naming is :as_sent { result == file.name or io.save_new failed _ }
  claim if naming is :shared(name) { succeeds and result == name and io.save_new never called }

  if naming is :shared(name) { return name }
  used = source.messages[choice.message].files[choice.file]
  if naming is :as_sent and try_to_save(path_in(folder, used.name), bytes) { return used.name }

  // No editor's file has taken this name, since one that's named for a page is never another page.
  name = page_name(choice.page, used, source.page_count)
  io.save_new(path_in(folder, name), bytes)
  name
}

// Returns false if a different file has the name, or no file can. Only the disk knows whether
// Art.tif is art.tif, and how long a name may be.
fn try_to_save(path: Path, bytes: [u8]) -> Bool {
  io.save_new(path, bytes) catch e {
    if e.reason is :exists { return io.read(path) == bytes }
    if e.reason is :invalid { return false }
    fail e
  }

  true
}

fn path_in(folder: Path, name: Str) -> Path { "{folder}/{name}" }
