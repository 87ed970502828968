import cli
import io
import extra/mbox
import ./choices
import ./decision_rules
import ./decisions { Decisions }
import ./doubt_rules
import ./doubts
import ./folder
import ./mailbox
import ./pages { PageCount }
import ./report

// Nothing is ever replaced or removed: files are only created under names that are free.
claim never uses files except [files.read, io.make_folders, io.lock, io.save_new]
claim never uses io.save_new except [folder.save_page]

// Each page that's saved is from the mailbox that was opened, for the page count that was given.
claim before folder.save_page(_, source, _, _, _) {
  any cli.read<Options>(_, _, _, _, _) returned options {
    any mailbox.open(path, _, _) returned opened {
      path == options.mailbox.path()
        and opened.messages == source.messages
        and source.page_count == options.pages
    }
  }
}

// The mail is read as the letterer decided. The checked lines play no part in that, nor in choosing
// the files.
claim before mailbox.open(_, _, given) {
  any read_decisions(_) returned decided {
    given.all == decided.all.filter(decision => decision.action is not :checked)
  }
}

claim before folder.write_pages(_, source, chosen, _) {
  (any mailbox.open(_, _, given) returned _ { mailbox.is_as_decided(source, given.all) })
    and any choices.plan(messages, _) returned plan {
      messages == source.messages and plan.chosen == chosen
    }
}

// It's in the issue, its message names it, and no later message has a file for it.
claim before folder.save_page(_, source, choice, _, _) {
  1 <= choice.page <= source.page_count
    and choices.is_current(source.messages, choice)
    and pages.covers(source.messages[choice.message].spans(), choice.page)
}

// It's all of an undamaged file.
claim before folder.save_page(_, source, choice, bytes, _) {
  folder.is_whole(source, choice, bytes)
}

// A file with a name like p11.tif or p11-600.tif is never saved as another page.
claim before folder.save_page(_, source, choice, _, _) { folder.fits_its_name(source, choice) }

// One picture is only saved as two pages if they're neighbors, or its own name gives them.
claim before folder.save_page(_, source, choice, _, _) inside run {
  folder.fits_earlier_pages(source, choice)
}

// An editor's name is only used if that was asked for.
claim before folder.save_page(_, _, _, _, naming) {
  any cli.read<Options>(_, _, _, _, _) returned options { options.keep_names or naming is :by_page }
}

// A page only shares a name with one that has the same bytes.
claim before folder.save_page(_, _, _, bytes, naming) {
  if naming is :shared(name) { folder.may_share(name, bytes) }
}

// The report is about the whole mailbox, and is told of a cut in it, whatever was decided.
claim before report.text(source, _) {
  any mailbox.open(_, _, _) returned opened {
    source.messages == opened.messages
      and source.skipped == opened.skipped
      and source.page_count == opened.page_count
      and source.may_lack_mail == opened.may_lack_mail
  }
}

// It has the name that each page was saved under.
claim before report.text(_, outcome) {
  every choice in outcome.plan.chosen {
    outcome.saved.names.get(choice.page) is some(name) and folder.is_saved_as(choice.page, name)
  }
}

// It doesn't call a page missing if any message has it.
claim before report.text(source, outcome) {
  every page in 1..=source.page_count {
    every message in source.messages {
      not (choices.delivers(message, page) and pages.covers(outcome.plan.missing, page))
    }
  }
}

// It lists a page as never received exactly if it wasn't saved.
claim before report.text(source, outcome) {
  every page in 1..=source.page_count {
    pages.covers(outcome.plan.missing, page) != folder.is_saved(page)
  }
}

// It has every message that may hold a newer version, by its subject or by an attachment's name,
// every one that has attached art and names no page, and every chosen file that may hide the art.
// Only those that were checked are left out.
claim before report.text(source, outcome) {
  any read_decisions(_) returned decided {
    any doubts.find(_, _, _) returned found {
      doubt_rules.are_complete(found, source.messages, outcome.plan.chosen, source.page_count)
        and doubt_rules.are_shown(outcome.to_check, found, source.messages, decided.all)
        and outcome.hidden == found.size - outcome.to_check.size
    }
  }
}

// It has each decision that fits no message, and no other.
claim before report.text(source, outcome) {
  any read_decisions(_) returned decided {
    decision_rules.are_unmatched(
      outcome.unmatched_lines, decided.all, source.messages, source.skipped,
    )
  }
}

// Writes out the latest version of each comic page in a mailbox, and lists the missing pages.
data Options {
  mailbox: cli.File,     // the exported mailbox, in mbox format
  pages: PageCount,      // how many pages the issue has
  out: cli.File,         // a new or empty folder for the pages
  decisions: cli.File?,  // a text file of decisions that overrule the mail
  keep_names: Bool,      // save each page under the name that the editor gave its file
}

Options is cli.Cli {
  mailbox as "MAILBOX",
  pages as "-p --pages COUNT",
  out as "-o --out FOLDER",
  decisions as "--decisions FILE",
  keep_names as "--keep-names"
}

fn read_decisions(options: Options) -> Decisions {
  claim if succeeds and options.decisions is not none {
    any decisions.parse(_, page_count) returned parsed {
      parsed.all == result.all and page_count == options.pages
    }
  }

  file = options.decisions else return Decisions()
  decisions.parse(io.read_text(file.path()), options.pages)
}

// Returns whether the issue is ready to letter.
fn run(options: Options) -> Bool {
  // If it is, every page was saved from the very latest message that names it, apart from any that
  // were checked.
  claim if succeeds and result {
    any read_decisions(_) returned decided {
      every page in 1..=options.pages {
        any folder.save_page(_, source, choice, _, _) returned _ {
          choice.page == page and doubt_rules.is_latest(source.messages, choice, decided.all)
        }
      }
    }
  }

  // Every decision matched, too.
  claim if succeeds and result {
    any report.text(_, outcome) returned _ { outcome.unmatched_lines.is_empty() }
  }

  // And the mailbox wasn't found to be cut off.
  claim if succeeds and result {
    every mailbox.open(_, _, _) returned source { not source.may_lack_mail }
  }

  decided = read_decisions(options)
  source = mailbox.open(options.mailbox.path(), options.pages, decided.without_checked())
  plan = choices.plan(source.messages, options.pages)
  saved = folder.write_pages(options.out.path(), source, plan.chosen, options.keep_names)
  found = doubts.find(source.messages, plan.chosen, options.pages)
  to_check = doubts.unchecked(found, source.messages, decided)
  prove if to_check.is_empty() {
    every choice in plan.chosen { doubt_rules.is_latest(source.messages, choice, decided.all) }
  } by {
    doubt_rules.latest_if_no_doubt(source.messages, plan.chosen, found, decided.all, options.pages)
  }

  prove if plan.missing.is_empty() {
    every page in 1..=options.pages { plan.chosen.any(choice => choice.page == page) }
  }

  prove if plan.missing.is_empty() and to_check.is_empty() {
    every page in 1..=options.pages {
      any folder.save_page(_, from, choice, _, _) returned _ {
        choice.page == page and doubt_rules.is_latest(from.messages, choice, decided.all)
      }
    }
  }

  hidden = found.size - to_check.size
  unmatched_lines = decided.unmatched_lines(source.messages, source.skipped)
  outcome = report.Outcome { plan, saved, to_check, hidden, unmatched_lines }
  io.write_stdout(report.text(source, outcome))
  outcome.plan.missing.is_empty()
    and outcome.to_check.is_empty()
    and outcome.unmatched_lines.is_empty()
    and not source.may_lack_mail
}

// cli keeps an option's last value, and can only refuse repeats of every option or of none.
fn times_given(option: Str) -> Int {
  words = Env.args().map(word => "{word}")
  words[..words.find("--") else words.size].count(word => word.cut('=').0 == option)
}

fn main() -> u8 {
  // Apart from asking for help, only an issue that's ready exits with 0.
  claim result != 0 or cli.read<Options> failed _ or run returned true

  options = cli.read<Options>("latest-pages") catch e { return cli.report(e) }
  if times_given("--decisions") > 1 {
    return io.report(2, "latest-pages: --decisions can only be given once")
  }

  is_ready = run(options) catch e {
    return match e {
      io.Error(problem) => io.report(2, "latest-pages: {problem}")
      mbox.FormatError(_) => io.report(2, "latest-pages: the mailbox isn't in mbox format")
      mbox.TooLargeError(problem) => io.report(2, "latest-pages: {problem}")
      decisions.BadLine(bad) =>
        io.report(2, "latest-pages: line {bad.line} of the decisions {bad.problem.text}")
      folder.NotEmpty(_) => io.report(2, "latest-pages: --out must be a new or empty folder")
    }
  }

  if is_ready { 0 } else { 1 }
}
