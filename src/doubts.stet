// Finds the messages that the letterer should look at before trusting the chosen pages.
import ./choices { Choice }
import ./decisions { Decisions }
import ./doubt_rules as rules
import ./file_names
import ./matching_rules
import ./messages { File, Message }
import ./pages { PageCount }

pub table Reason          | text: Str {
  no_file                 | "has no page files"
  unmatched               | "has files, but none could be matched to the page"
  damaged                 | "has a damaged file, which wasn't used"
  named_for_unlisted_page | "has a file named for the page, but its subject doesn't name it"
  numbered_for_old_page   | "has a file that may be for the page, but its subject doesn't name it"
  several_files           | "has several files for the page, and the first was used"
  unused_attachment       | "has an attachment that couldn't be matched to any page"
  reply_image             | "is a reply, so its inline image may be a signature or an old version"
  spread                  | "has one picture for two pages, so it was taken as a spread"
  replaced_file           | "has an inline image that replaced an attached file"
  used_despite_number     | "has a picture whose name may be for another page"
  replaced_picture        | "has a file that isn't a picture, and it replaced a picture"
  cut_off                 | "was cut off, so a file may be missing"
  no_date                 | "has no date, so it counts as the oldest"
  outside_issue           | "names a page that's outside the issue"
  no_page                 | "has an attached file, but its subject names no page"
}

// `pages` is empty if the doubt is about the whole message.
pub data Doubt { message: Size, reason: Reason, pages: List<Int> = [] }

pub fn unchecked(doubts: [Doubt], mailbox: [Message], decided: Decisions) -> List<Doubt> {
  claim rules.are_shown(result, doubts, mailbox, decided.all)

  doubts.filter(doubt => not decided.has_checked(mailbox[doubt.message]))
}

pub fn find(mailbox: [Message], chosen: [Choice], page_count: PageCount) -> List<Doubt> {
  proved require pages.is_ascending(chosen.map(choice => choice.page))
  proved require every choice in chosen { choices.is_current(mailbox, choice) }
  claim rules.are_complete(result, mailbox, chosen, page_count)

  by_page = Map.of(chosen, choice => (choice.page, choice))
  var doubts = List<Doubt>()
  for index in 0..mailbox.size {
    invariant every choice in chosen {
      if choice.message < index and rules.may_hide_art(mailbox, choice) {
        rules.points_out(doubts, choice.message, choice.page)
      }
    }

    invariant every done in 0..index {
      every page in mailbox[done].pages {
        rules.points_out(doubts, done, page) or rules.is_settled(mailbox, chosen, done, page)
      }
    }

    invariant every done in 0..index {
      if rules.has_stray_art(mailbox[done]) { doubts.any(doubt => doubt.message == done) }
    }

    invariant every done in 0..index {
      doubts.any(doubt => doubt.message == done) or every page in 1..=page_count {
        if rules.has_art_for(mailbox[done], page, page_count) {
          rules.is_settled(mailbox, chosen, done, page)
        }
      }
    }

    prove every choice in chosen { by_page.get(choice.page) == choice }
    doubts.extend(message_doubts(mailbox, index, by_page, page_count))
  }

  doubts
}

fn message_doubts(
  mailbox: [Message],
  index: Size,
  by_page: Map<Int, Choice>,
  page_count: PageCount,
) -> List<Doubt> {
  claim every doubt in result { doubt.message == index }
  claim not result.is_empty() or every page in 1..=page_count {
    if rules.has_art_for(mailbox[index], page, page_count) {
      by_page.get(page) is some(choice) and choices.is_no_older(mailbox, choice.message, index)
    }
  }

  message = mailbox[index]
  var doubts = page_doubts(mailbox, index, by_page, page_count)
  if message.date is none and not message.pages.is_empty() {
    doubts.push(Doubt { message: index, reason: :no_date })
  }

  spans = message.spans()
  if spans.any(span => span.first < 1 or span.last > page_count) {
    doubts.push(Doubt { message: index, reason: :outside_issue })
  }

  // The rest are only for a message that nothing else points out.
  if not doubts.is_empty() { return doubts }
  attached = message.files.filter(file => file.placement is :attached) + message.forwarded
  if spans.is_empty() and not attached.is_empty() {
    return [Doubt { message: index, reason: :no_page }]
  }

  outdated = numbered_pages(attached, page_count)
    .filter(page => is_missing_or_older(mailbox, index, by_page.get(page)))
  if outdated.is_empty() { return [] }
  [Doubt { message: index, reason: :numbered_for_old_page, pages: outdated }]
}

// Returns the pages of the issue that these files' names give.
fn numbered_pages(files: [File], page_count: PageCount) -> List<Int> {
  claim every file in files {
    every page in 1..=page_count {
      if matching_rules.is_named_for(file, page, page_count) { result.has(page) }
    }
  }

  spans = files.flat_map(file => file_names.numbering(file, page_count).spans())
  pages.in_issue(spans, page_count)
}

fn is_missing_or_older(mailbox: [Message], index: Size, current: Choice?) -> Bool {
  choice = current else return true
  choices.is_later(mailbox, index, choice.message)
}

// Returns the doubts about a message's pages, with one for each reason.
fn page_doubts(
  mailbox: [Message],
  index: Size,
  by_page: Map<Int, Choice>,
  page_count: PageCount,
) -> List<Doubt> {
  claim every doubt in result { doubt.message == index }
  claim every page in mailbox[index].pages {
    if rules.needs_check(mailbox, index, by_page.get(page)) {
      rules.points_out(result, index, page)
    }
  }

  var pages_by_reason = Map<Reason, List<Int>>()
  mentioned = mentioned_pages(mailbox[index])
  for at, page in mentioned {
    invariant every done in mentioned[..at] {
      if rules.needs_check(mailbox, index, by_page.get(done)) {
        any _, affected in pages_by_reason { affected.has(done) }
      }
    }

    reason = page_doubt(mailbox, index, page, by_page.get(page), page_count) else continue
    pages_by_reason.get_or_insert(reason, []).push(page)
  }

  var doubts = List<Doubt>()
  for reason, affected in pages_by_reason {
    invariant every done, its_pages in pages_by_reason {
      every page in its_pages { _rest.has(done) or rules.points_out(doubts, index, page) }
    }

    doubts.push(Doubt { message: index, reason, pages: affected })
  }

  doubts
}

fn mentioned_pages(message: Message) -> List<Int> {
  claim every page in message.pages { result.has(page) }

  var mentioned = message.pages + message.files.flat_map(file => file.pages)
  mentioned.sort()
  mentioned.dedup()
  mentioned
}

// A message that a later one has replaced leaves no doubt about the page.
fn page_doubt(
  mailbox: [Message],
  index: Size,
  page: Int,
  current: Choice?,
  page_count: PageCount,
) -> Reason? {
  claim if rules.needs_check(mailbox, index, current) { result is not none }

  if current is some(choice) {
    if choice.message == index { return doubt_about(choice, mailbox, page_count) }
    if choices.is_later(mailbox, choice.message, index) { return none }
  }

  why_passed_over(mailbox[index], page)
}

fn why_passed_over(message: Message, page: Int) -> Reason {
  if not message.pages.has(page) { return :named_for_unlisted_page }
  if message.files.is_empty() { return :no_file }
  if message.files.any(file => file.is_damaged and file.pages.has(page)) { return :damaged }
  :unmatched
}

// Returns the doubt about a page's own file. The order of these tests is a rule, which NOTES.md
// gives: a page only gets one Check line from its message, for the first reason that applies.
fn doubt_about(choice: Choice, mailbox: [Message], page_count: PageCount) -> Reason? {
  message = mailbox[choice.message]
  used = message.files[choice.file]
  candidates = message.files.filter(file => file.pages.has(choice.page))
  if candidates.any(file => file.is_damaged) { return :damaged }
  if candidates.count(file => file.placement == used.placement) > 1 { return :several_files }

  if message.files.any(file => is_spare(file, used, message, page_count)) {
    return :unused_attachment
  }

  is_reply = message.subject.lower_ascii().starts_with("re:")
  if is_reply and used.placement is :pasted { return :reply_image }
  if used.is_picture and used.basis is :only_file { return :spread }

  // The chosen message is the latest to deliver the page, so any that attaches it is older.
  if used.placement is :pasted and mailbox.any(other => choices.attaches(other, choice.page)) {
    return :replaced_file
  }

  if may_be_another_page(used, choice.page, page_count) { return :used_despite_number }
  if replaces_picture(mailbox, choice) { return :replaced_picture }
  if message.may_lack_files { :cut_off } else { none }
}

fn replaces_picture(mailbox: [Message], choice: Choice) -> Bool {
  claim result == rules.hides_picture(mailbox, choice)

  if mailbox[choice.message].files[choice.file].is_picture { return false }
  for index, message in mailbox {
    if index != choice.message and choices.has_picture(message, choice.page) { return true }
  }

  false
}

// An attachment that went to none of the message's pages may be the real art. A name like p11.tif
// only settles that if the file that was used has a name to go by too.
fn is_spare(file: File, used: File, message: Message, page_count: PageCount) -> Bool {
  if file.placement is :pasted { return false }
  if file.basis is :unmatched { return true }
  used.basis is not :file_name
    and file.basis is :file_name
    and file_names.numbering(file, page_count) is :explicit(spans)
    and not message.pages.any(page => spans.any(span => span.has(page)))
}

// The number in a name like NJ_01.tif might be the issue's, so it doesn't stop a file being used.
fn may_be_another_page(file: File, page: Int, page_count: PageCount) -> Bool {
  if not file.is_picture or file.basis is :file_name { return false }
  :bare(number) = file_names.numbering(file, page_count) else return false
  pages.in_issue([number], page_count).any(other => other != page)
}
