// Drawn mail, and a plain model of the pages that it should give. The model follows README.md and
// NOTES.md, and goes by how the mail was made, so it shares no code with the program.
import ./samples

pub const page_count = 6

pub type Number = Int where 0 <= it <= 7  // 0 and 7 are outside the issue.
pub type Length = Int where 1 <= it <= 3

// One item in a subject's list, such as "4" or "4-6".
pub data Item { first: Number, length: Length = 1 }

fn Item.pages(self) -> List<Int> { List.filled_by(@length, step => @first + step) }

fn Item.text(self, link: Str) -> Text {
  if @length == 1 { "{@first}" } else { "{@first}{link}{@first + @length - 1}" }
}

pub table Wording | before: Str        | link: Str | separator: Str | after: Str {
  listed          | "pp. "             | "-"       | ", "           | ""
  revised         | "Issue 3 - pages " | " to "    | " and "        | " revised"
  repeated        | "Re: p"            | "-p"      | ", p"          | " rev 2"
  dated           | "[NJ] PGS #"       | " – "     | " & "          | ", 2027-01-05"
}

pub type Name =
  | plain
  | counter(Number)
  | bare(Number)
  | pair(Number)
  | explicit(Item)
  | from_outlook(Number)
  | logo
  | icon(Number)

pub table Form | extension: Str {
  tiff         | "tif"
  inline_png   | "png"
  pdf          | "pdf"
  script       | "docx"
}

pub type Damage = empty | garbled
pub data SentFile { name: Name, form: Form, damage: Damage? = none }

fn SentFile.file_name(self) -> Text {
  stem: Text = match @name {
    :plain => "art"
    :counter(number) => "art_v{number}"
    :bare(number) => "NJ_0{number}"
    :pair(number) => "NJ_0{number}-0{number + 1}"
    :explicit(item) => "NJ_12_p{item.text("-")}"
    :from_outlook(number) => "Outlook-ab{number}cd"
    :logo => "Studio-Logo"
    :icon(number) => "Icon_0{number}"
  }

  "{stem}.{@form.extension}"
}

pub fn SentFile.part(self, contents: Str) -> Text {
  name = @file_name()
  body = if @damage == :empty { "" } else { contents }
  part = match @form {
    :tiff => samples.attached(name, body)
    :inline_png => samples.pasted_as(name, body)
    :pdf | :script => samples.attached(name, body, "application/octet-stream")
  }

  if @damage == :garbled { part.replace("\n\n", "\n\n!*") } else { part }
}

pub fn SentFile.bare_numbers(self) -> List<Int> {
  match @name {
    :bare(number) | :icon(number) => [number]
    :pair(number) => [number, number + 1]
    :plain | :counter(_) | :explicit(_) | :from_outlook(_) | :logo => []
  }
}

pub fn SentFile.may_be_page(self) -> Bool {
  match @form {
    :tiff => @name is not :logo
    :inline_png => @name is not :logo | :icon(_)
    :pdf => true
    :script => false
  }
}

// Where a message's date is given. Each gives 22:00 UTC on 9 January, plus the message's hours.
pub type Dating = utc | new_york | tokyo | no_zone | unknown_zone | separator_only | undated
pub type Hours = Int where 0 <= it <= 3

pub data Sent {
  items: List<Item>,
  files: List<SentFile>,
  wording: Wording = :listed,
  hours: Hours = 0,
  dating: Dating = :utc,
  is_forward: Bool = false,
  is_mine: Bool = false,
}

// In a small message, the files are likelier to fit the subject.
pub type SmallSent = Sent where it.items.size <= 3 and it.files.size <= 4

// The contents of a file say which it is.
pub fn art(message: Int, file: Int) -> Text { "message {message}, file {file}" }

pub fn Sent.subject(self) -> Text {
  list = @items.map(item => item.text(@wording.link)).join(@wording.separator)
  "{@wording.before}{list}{@wording.after}"
}

fn Sent.sender(self) -> Text {
  if @is_mine { "Me <Me@Example.com>" } else { "home@example.com" }
}

// Returns the mailbox's entry for the message that's at this position.
fn Sent.entry(self, position: Int) -> Text {
  subject = "Subject: {@subject()}"
  var parts = List<Text>()
  for index, file in @files { parts.push(file.part(art(position, index))) }
  if @is_forward { parts = [samples.forwarded(subject, parts)] }

  (day, time) = @local_time(0)
  received = match @dating {
    :separator_only => " Sun Jan {day} {time}:00 2027"
    :undated => ""
    else => " Sun Jan 31 00:00:00 2027"
  }

  headers = "From: {@sender()}\n{@date_header()}\n{subject}"
  "From ann@example.com{received}\n{samples.multipart(headers, parts)}\n"
}

pub fn mailbox_text(mailbox: [Sent]) -> Text {
  var text = ""
  for position, message in mailbox { text += message.entry(position) }
  text
}

fn Sent.local_time(self, offset: Int) -> (Int, Text) {
  hour = 22 + @hours + offset
  (9 + hour / 24, "{(hour % 24).zero_pad(2)}:00")
}

fn Sent.date_header(self) -> Text {
  (offset, zone) = match @dating {
    :utc => (0, " +0000")
    :new_york => (-5, " EST")
    :tokyo => (9, " +0900")
    :no_zone => (0, "")
    :unknown_zone => (0, " XYZ")
    :separator_only | :undated => return "Date: soon"
  }

  (day, time) = @local_time(offset)
  "Date: {day} Jan 2027 {time}{zone}"
}

// The subject's pages in the order that they're written, including any outside the issue.
pub fn Sent.written(self) -> List<Int> {
  var pages = List<Int>()
  for page in @items.flat_map(item => item.pages()) { _ = pages.push_unique(page) }
  pages
}

fn in_issue(pages: [Int]) -> List<Int> { pages.filter(page => 1 <= page <= page_count) }

// Returns the pages that each file's name gives, or none if its name doesn't help.
fn pages_by_name(group: [SentFile], written: [Int], is_all_inline: Bool) -> List<List<Int>?> {
  numbers_count_files = not written.has(1)
    and written.size == group.size
    and group.any(file => file.bare_numbers() == [1])

  given = group.flat_map(file => file.pages_in_name(written) else [])
  numbers_are_made_up =
    is_all_inline and written.size == group.size and not written.all(page => given.has(page))

  group.map(file => {
    if file.name is not :explicit(_) and (numbers_count_files or numbers_are_made_up) {
      return none
    }

    in_issue(try file.pages_in_name(written))
  })
}

fn SentFile.pages_in_name(self, written: [Int]) -> List<Int>? {
  if @name is :explicit(item) {
    is_resolution = @form is not :pdf and item.pages().any(page => page > page_count)
    return if is_resolution { [item.first] } else { item.pages() }
  }

  numbers = @bare_numbers()
  if not numbers.is_empty() and numbers.all(number => written.has(number)) { numbers } else { none }
}

// Returns the pages of each of a message's attachments, or each of its inline images.
fn pages_of_each(
  group: [SentFile],
  written: [Int],
  attached: [Int],
  is_all_inline: Bool,
) -> List<List<Int>> {
  named = pages_by_name(group, written, is_all_inline)
  widths = named.filter_map(pages => pages)
  var matched = List<List<Int>>(), rest = List<Int>()
  for index, by_name in named {
    pages: List<Int> = by_name else []
    if by_name is none { rest.push(index) }
    matched.push(
      pages.filter(page => not widths.any(other => other.has(page) and other.size < pages.size))
    )
  }

  open = written.filter(page => not matched.any(pages => pages.has(page)))
  unattached = open.filter(page => not attached.has(page))
  is_spread = written is [left, right] and (left - right).abs() == 1
  for position, index in rest {
    if written.size == 1 {
      matched[index] = in_issue(open)
    } else if open.size == rest.size {
      matched[index] = in_issue([open[position]])
    } else if unattached.size == rest.size {
      matched[index] = in_issue([unattached[position]])
    } else if group.size == 1 and (is_spread or group[0].form is :pdf) {
      matched[index] = in_issue(written)
    }
  }

  matched
}

// Returns the position of the file that the message gives for a page.
pub fn Sent.file_for(self, page: Int) -> Int? {
  written = @written()
  if not written.has(page) { return none }

  is_all_inline = @files.all(file => file.form is :inline_png or not file.may_be_page())
  var attached = List<Int>()
  for is_inline in [false, true] {
    var group = List<Int>()
    for index, file in @files {
      if file.may_be_page() and (file.form is :inline_png) == is_inline { group.push(index) }
    }

    matched = pages_of_each(group.map(index => @files[index]), written, attached, is_all_inline)
    for position, index in group {
      if matched[position].has(page) and @files[index].damage is none { return index }
    }

    attached = matched.flat_map(pages => pages)
  }

  none
}

// Goes through the mail in the order that it was sent. Returns the positions of the page's message
// and of its file.
fn source_of(mailbox: [Sent], page: Int) -> (Int, Int)? {
  var current: (Int, Int)? = none
  for hours in -1..=3 {
    for position, message in mailbox {
      if hours != if message.dating is :undated { -1 } else { message.hours } { continue }
      index = message.file_for(page) else continue
      current = (position, index)
    }
  }

  current
}

// Returns the page's file name and contents.
pub fn current_file(mailbox: [Sent], page: Int) -> (Text, Text)? {
  (position, index) = try source_of(mailbox, page)
  ("page-0{page}.{mailbox[position].files[index].form.extension}", art(position, index))
}

// Returns the page's file name and contents under --keep-names.
pub fn kept_file(mailbox: [Sent], page: Int) -> (Text, Text)? {
  (position, index) = try source_of(mailbox, page)
  name = mailbox[position].files[index].file_name()
  sources = List.filled_by(page_count, before => source_of(mailbox, before + 1))
  first_to_be_saved = sources
    .filter_map(source => source)
    .filter(((message, file)) => mailbox[message].files[file].file_name() == name)
    .min_by(
      ((message, _)) => sources.find_where(source => source?.0 == message) else panic("unused")
    )
  if first_to_be_saved == (position, index) { return (name, art(position, index)) }
  current_file(mailbox, 1 + try sources.find((position, index)))
}

// How the report prints the message.
pub fn Sent.label(self) -> Text {
  (day, time) = @local_time(0)
  date: Text = if @dating is :undated { "no date" } else { "2027-01-{day.zero_pad(2)} {time} UTC" }
  "\"{@subject().trim_end()}\" ({@sender()}, {date})"
}

pub type FirstPage = Int where 1 <= it <= page_count
pub data Listed { first: FirstPage, length: Length }

// The item stops at the issue's end, since a list that goes past it is refused.
fn Listed.item(self) -> Item {
  Item { first: @first, length: min(@length, page_count - @first + 1) }
}

pub type Verdict = skip | skip_mine | drop(u8) | pages(Listed, Listed?) | checked

// `about` picks one of the mailbox's messages, or one that isn't there.
pub data Drawn { about: u8, verdict: Verdict }

pub type Effect = skip | skip_mine | drop(Text) | pages(List<Item>) | checked
pub data Decision { label: Text, effect: Effect }

// Leaves out a second list for a message, which is refused.
pub fn decisions_for(mailbox: [Sent], drawn: [Drawn]) -> List<Decision> {
  absent = Sent { items: [], files: [], wording: :revised }
  var decided = List<Decision>(), given_pages = Set<Text>()
  for choice in drawn {
    message = mailbox.get(Int(choice.about) % (mailbox.size + 1)) else absent
    names = message.files.map(file => file.file_name()) + ["art.tif"]
    effect: Effect = match choice.verdict {
      :skip => :skip
      :skip_mine => :skip_mine
      :drop(file) => :drop(names[Int(file) % names.size])
      :pages(first, none) => :pages([first.item()])
      :pages(first, some(second)) => :pages([first.item(), second.item()])
      :checked => :checked
    }

    if effect is :pages(_) and not given_pages.add(message.label()) { continue }
    decided.push(Decision { label: message.label(), effect })
  }

  decided
}

pub fn Decision.line(self) -> Text {
  match @effect {
    :skip => "skip {@label}"
    :skip_mine => "skip from me@example.com"
    :drop(name) => "drop {name} in {@label}"
    :pages(items) => "pages {items.map(item => item.text("-")).join(", ")}: {@label}"
    :checked => "checked {@label}"
  }
}

pub fn Decision.fits(self, message: Sent) -> Bool {
  if @effect is :skip_mine { return message.is_mine }
  if @label != message.label() { return false }
  :drop(name) = @effect else return true
  message.files.any(file => file.file_name() == name and file.may_be_page())
}

pub fn Sent.is_skipped(self, decided: [Decision]) -> Bool {
  decided.any(decision => decision.effect is :skip | :skip_mine and decision.fits(self))
}

// Returns what would have been sent if no decision were needed. A file's contents give its
// position, so a skipped message is left with nothing in it, and a dropped file becomes a script.
pub fn Sent.as_decided(self, decided: [Decision]) -> Sent {
  if @is_skipped(decided) { return Sent { items: [], files: [] } }
  var items = copy @items, files = copy @files
  for decision in decided.filter(each => each.fits(self)) {
    if decision.effect is :pages(listed) { items = listed }
    for edit file in files {
      if decision.effect == :drop(file.file_name()) { file.form = :script }
    }
  }

  Sent { ..self, items, files }
}
