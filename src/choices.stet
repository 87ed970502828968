// Chooses the current file for each page.
import ./messages { File, Message }
import ./pages { PageCount, Span }

// `message` is a position in the mailbox, and `file` is a position in that message's files.
pub data Choice { page: Int, message: Size, file: Size }

pub data Plan { chosen: List<Choice>, missing: List<Span> }

pub spec fn shows(file: File, page: Int) -> Bool { not file.is_damaged and file.pages.has(page) }

pub spec fn delivers(message: Message, page: Int) -> Bool {
  message.pages.has(page) and any file in message.files { shows(file, page) }
}

spec fn is_preferred(files: [File], index: Int, page: Int) -> Bool {
  0 <= index < files.size and shows(files[index], page) and every other in files {
    if shows(other, page) and other.placement is :attached { files[index].placement is :attached }
  }
}

// A message with no date is older than any that has one. Mailbox order settles a tie.
pub spec fn is_no_older(mailbox: [Message], index: Int, other: Int) -> Bool {
  match (mailbox[index].date, mailbox[other].date) {
    (some(date), some(other_date)) => date > other_date or (date == other_date and index >= other)
    (some(_), none) => true
    (none, some(_)) => false
    (none, none) => index >= other
  }
}

// The message names the page, no later message delivers it, and no file in the message is better.
pub spec fn is_current(mailbox: [Message], choice: Choice) -> Bool {
  choice.message < mailbox.size
    and mailbox[choice.message].pages.has(choice.page)
    and is_preferred(mailbox[choice.message].files, choice.file, choice.page)
    and every other in 0..mailbox.size {
      if delivers(mailbox[other], choice.page) { is_no_older(mailbox, choice.message, other) }
    }
}

pub fn plan(mailbox: [Message], page_count: PageCount) -> Plan {
  claim every choice in result.chosen {
    1 <= choice.page <= page_count and is_current(mailbox, choice)
  }

  claim pages.is_ascending(result.chosen.map(choice => choice.page))

  // A page is listed as missing exactly when it has no file, and then no message delivered it.
  claim every page in 1..=page_count {
    result.missing.any(span => span.first <= page <= span.last)
      != result.chosen.any(choice => choice.page == page)
  }

  claim every page in 1..=page_count {
    every message in mailbox {
      if delivers(message, page) { result.chosen.any(choice => choice.page == page) }
    }
  }

  chosen = choose_each(mailbox, named_pages(mailbox, page_count))
  Plan { chosen, missing: pages.gaps(chosen.map(choice => choice.page), page_count) }
}

fn named_pages(mailbox: [Message], page_count: PageCount) -> List<Int> {
  claim pages.is_ascending(result)
  claim every page in result { 1 <= page <= page_count }
  claim every message in mailbox {
    every page in message.pages {
      if 1 <= page <= page_count { result.has(page) }
    }
  }

  var named = List<Int>()
  for message in mailbox {
    for page in message.pages {
      if 1 <= page <= page_count { named.push(page) }
    }
  }

  named.sort()
  named.dedup()
  named
}

fn choose_each(mailbox: [Message], named: [Int]) -> List<Choice> {
  proved require pages.is_ascending(named)
  claim pages.is_ascending(result.map(choice => choice.page))
  claim every choice in result { named.has(choice.page) and is_current(mailbox, choice) }
  claim every page in named {
    every message in mailbox {
      if delivers(message, page) { result.any(choice => choice.page == page) }
    }
  }

  var chosen = List<Choice>()
  for at, page in named {
    invariant every choice in chosen { named[..at].has(choice.page) }

    if choose(mailbox, page) is some(choice) { chosen.push(choice) }
  }

  chosen
}

fn choose(mailbox: [Message], page: Int) -> Choice? {
  claim if result is some(choice) { choice.page == page and is_current(mailbox, choice) }
  claim if result is none {
    every message in mailbox { not delivers(message, page) }
  }

  var best: Choice? = none
  for index, message in mailbox {
    file = best_file(message, page) else continue
    if best is some(choice) and is_later(mailbox, choice.message, index) { continue }
    best = Choice { page, message: index, file }
  }

  best
}

pub fn is_later(mailbox: [Message], index: Size, other: Size) -> Bool {
  date = mailbox[index].date
  other_date = mailbox[other].date
  if date == other_date { return index > other }
  moment = date else return false
  other_moment = other_date else return true
  moment > other_moment
}

fn best_file(message: Message, page: Int) -> Size? {
  claim (result is not none) == delivers(message, page)
  claim if result is some(index) { is_preferred(message.files, index, page) }

  if not message.pages.has(page) { return none }
  message.files.find_where(file => is_usable(file, page) and file.placement is :attached)
    else message.files.find_where(file => is_usable(file, page))
}

// Whether the message names the page, and has an undamaged attachment for it.
pub fn attaches(message: Message, page: Int) -> Bool {
  best_file(message, page) is some(index) and message.files[index].placement is :attached
}

// Whether the message names the page, and has an undamaged picture for it, attached or inline.
pub fn has_picture(message: Message, page: Int) -> Bool {
  message.pages.has(page) and message.files.any(file => file.is_picture and is_usable(file, page))
}

fn is_usable(file: File, page: Int) -> Bool { file.pages.has(page) and not file.is_damaged }
