// What has to be true of the doubts about a mailbox. Only claims use this.
import ./choices { Choice }
import ./decision_rules
import ./decisions { Decision }
import ./doubts { Doubt }
import ./mail
import ./matching_rules
import ./messages { Message }
import ./pages { PageCount }

// All the rules for which messages have to be pointed out.
pub spec fn are_complete(
  doubts: [Doubt],
  mailbox: [Message],
  chosen: [Choice],
  page_count: PageCount,
) -> Bool {
  are_later_messages_noticed(doubts, mailbox, chosen)
    and is_numbered_art_noticed(doubts, mailbox, chosen, page_count)
    and is_stray_art_noticed(doubts, mailbox)
    and is_hidden_art_noticed(doubts, mailbox, chosen)
}

// No newer version goes unnoticed, however its files were matched: a message that names a page is
// pointed out, unless the page comes from that message or a later one.
spec fn are_later_messages_noticed(doubts: [Doubt], mailbox: [Message], chosen: [Choice]) -> Bool {
  every index, message in mailbox {
    every page in message.pages {
      points_out(doubts, index, page) or is_settled(mailbox, chosen, index, page)
    }
  }
}

// A message is pointed out if it has attached art that's numbered for a missing or older page,
// whatever its subject says and whatever the file was matched to.
spec fn is_numbered_art_noticed(
  doubts: [Doubt],
  mailbox: [Message],
  chosen: [Choice],
  page_count: PageCount,
) -> Bool {
  every index, message in mailbox {
    doubts.any(doubt => doubt.message == index) or every page in 1..=page_count {
      if has_art_for(message, page, page_count) { is_settled(mailbox, chosen, index, page) }
    }
  }
}

// A message is pointed out if it has attached art and names no page.
spec fn is_stray_art_noticed(doubts: [Doubt], mailbox: [Message]) -> Bool {
  every index, message in mailbox {
    if has_stray_art(message) { doubts.any(doubt => doubt.message == index) }
  }
}

// A page is pointed out if its chosen file may hide the real art.
spec fn is_hidden_art_noticed(doubts: [Doubt], mailbox: [Message], chosen: [Choice]) -> Bool {
  every choice in chosen {
    if may_hide_art(mailbox, choice) { points_out(doubts, choice.message, choice.page) }
  }
}

pub spec fn points_out(doubts: [Doubt], message: Int, page: Int) -> Bool {
  any doubt in doubts { doubt.message == message and doubt.pages.has(page) }
}

// An inline image was chosen, although the page was also delivered as an attachment.
spec fn hides_attachment(mailbox: [Message], choice: Choice) -> Bool {
  mailbox[choice.message].files[choice.file].placement is :pasted and any message in mailbox {
    message.pages.has(choice.page) and any file in message.files {
      file.placement is :attached and choices.shows(file, choice.page)
    }
  }
}

// The chosen file isn't a picture, although another message delivered the page as one.
pub spec fn hides_picture(mailbox: [Message], choice: Choice) -> Bool {
  not mailbox[choice.message].files[choice.file].is_picture and any index, message in mailbox {
    index != choice.message
      and message.pages.has(choice.page)
      and any file in message.files { file.is_picture and choices.shows(file, choice.page) }
  }
}

pub spec fn may_hide_art(mailbox: [Message], choice: Choice) -> Bool {
  hides_attachment(mailbox, choice)
    or hides_picture(mailbox, choice)
    or mailbox[choice.message].may_lack_files
}

// The message has attached art, but its subject doesn't say what to do with it.
pub spec fn has_stray_art(message: Message) -> Bool {
  message.spans().is_empty()
    and (not message.forwarded.is_empty()
      or any file in message.files { file.placement is :attached })
}

// Whether a message that names a page has to be pointed out, given the page's chosen file.
pub spec fn needs_check(mailbox: [Message], index: Int, current: Choice?) -> Bool {
  choice = current else return true
  if choice.message == index { return may_hide_art(mailbox, choice) }
  not choices.is_no_older(mailbox, choice.message, index)
}

pub spec fn is_settled(mailbox: [Message], chosen: [Choice], index: Int, page: Int) -> Bool {
  any choice in chosen {
    choice.page == page and choices.is_no_older(mailbox, choice.message, index)
  }
}

pub spec fn has_art_for(message: Message, page: Int, page_count: PageCount) -> Bool {
  (any file in message.forwarded { matching_rules.is_named_for(file, page, page_count) })
    or any file in message.files {
      file.placement is :attached and matching_rules.is_named_for(file, page, page_count)
    }
}

// No later message's subject names the page, whether or not it has a file for it, unless the
// letterer has checked that message.
pub spec fn is_latest(mailbox: [Message], choice: Choice, decided: [Decision]) -> Bool {
  choice.message < mailbox.size and every index, message in mailbox {
    if pages.covers(message.spans(), choice.page) {
      choices.is_no_older(mailbox, choice.message, index)
        or decision_rules.is_checked(decided, message)
    }
  }
}

spec fn is_checked(doubt: Doubt, mailbox: [Message], decided: [Decision]) -> Bool {
  mailbox.get(doubt.message) is some(message) and decision_rules.is_checked(decided, message)
}

// A doubt is shown exactly if its own message hasn't been checked.
pub spec fn are_shown(
  shown: [Doubt],
  doubts: [Doubt],
  mailbox: [Message],
  decided: [Decision],
) -> Bool {
  every doubt in doubts { shown.has(doubt) != is_checked(doubt, mailbox, decided) }
}

pub proof fn latest_if_no_doubt(
  mailbox: [Message],
  chosen: [Choice],
  doubts: [Doubt],
  decided: [Decision],
  page_count: PageCount,
) {
  require every message in mailbox { mail.is_sound(message, page_count) }
  require pages.is_ascending(chosen.map(choice => choice.page))
  require every choice in chosen {
    1 <= choice.page <= page_count and choices.is_current(mailbox, choice)
  }

  require are_shown([], doubts, mailbox, decided)
    and are_later_messages_noticed(doubts, mailbox, chosen)
  claim every choice in chosen { is_latest(mailbox, choice, decided) }

  prove every message in mailbox {
    every page in 1..=page_count {
      message.pages.has(page) == pages.covers(message.spans(), page)
    }
  }
}
