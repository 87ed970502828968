import cli
import io
import extra/mbox
import ./choices
import ./decisions { Decisions }
import ./doubts
import ./folder
import ./mailbox
import ./matching_rules
import ./pages { PageCount }
import ./report

// Nothing is ever replaced or removed: files are only created under names that are free.
claim never uses files except [files.read, io.make_folders, io.lock, io.save_new]
claim never uses io.save_new except [folder.save_page]

// Each page that's saved is from the mailbox that was opened, for the page count that was given.
claim before folder.save_page(_, source, _, _) {
  any cli.read<Options>(_, _, _, _, _) returned options {
    any mailbox.open(path, _, _) returned opened {
      path == options.mailbox.path()
        and opened.messages == source.messages
        and source.page_count == options.pages
    }
  }
}

// It's in the issue, its message's subject names it, and no later message has a file for it.
claim before folder.save_page(_, source, choice, _) {
  1 <= choice.page <= source.page_count
    and choices.is_current(source.messages, choice)
    and pages.covers(source.messages[choice.message].spans(), choice.page)
}

// It's all of an undamaged file.
claim before folder.save_page(_, source, choice, bytes) { folder.is_whole(source, choice, bytes) }

// A file with a name like p11.tif or p11-600.tif is never saved as another page.
claim before folder.save_page(_, source, choice, _) {
  source.messages.get(choice.message)?.files.get(choice.file) is some(file)
    and (matching_rules.label(file.name).is_empty()
      or matching_rules.is_named_for(file, choice.page, source.page_count))
}

// One picture is only saved as two pages if they're neighbors, or its own name gives them.
claim before folder.save_page(_, source, choice, _) inside run {
  folder.fits_earlier_pages(source, choice)
}

// The report is about the whole mailbox, and doesn't call a page missing if any message has it.
claim before report.text(messages, plan, _, _, page_count) {
  (any mailbox.open(_, _, _) returned opened {
    opened.messages == messages and opened.page_count == page_count
  })
    and every page in 1..=page_count {
      every message in messages {
        not (choices.delivers(message, page) and pages.covers(plan.missing, page))
      }
    }
}

// It lists a page as never received exactly if it wasn't saved.
claim before report.text(_, plan, _, _, page_count) {
  every page in 1..=page_count { pages.covers(plan.missing, page) != folder.is_saved(page) }
}

// It has every message that may hold a newer version, every one that has attached art and names no
// page, and every chosen file that may hide the art.
claim before report.text(messages, plan, to_check, _, _) {
  doubts.are_complete(to_check, messages, plan.chosen)
}

// Writes out the latest version of each comic page in a mailbox, and lists the missing pages.
data Options {
  mailbox: cli.File,     // the exported mailbox, in mbox format
  pages: PageCount,      // how many pages the issue has
  out: cli.File,         // a new or empty folder for the pages
  decisions: cli.File?,  // a text file of decisions that overrule the mail
}

Options is cli.Cli {
  mailbox as "MAILBOX",
  pages as "-p --pages COUNT",
  out as "-o --out FOLDER",
  decisions as "--decisions FILE"
}

fn read_decisions(options: Options) -> Decisions {
  file = options.decisions else return Decisions()
  decisions.parse(io.read_text(file.path()), options.pages)
}

// Returns whether the issue is ready to letter.
fn run(options: Options) -> Bool {
  // If it is, every page was saved from the very latest message that names it.
  claim if succeeds and result {
    every page in 1..=options.pages {
      any folder.save_page(_, source, choice, _) returned _ {
        choice.page == page and doubts.is_latest(source.messages, choice)
      }
    }
  }

  decided = read_decisions(options)
  source = mailbox.open(options.mailbox.path(), options.pages, decided.without_checked())
  plan = choices.plan(source.messages, options.pages)
  folder.write_pages(options.out.path(), source, plan.chosen)
  found = doubts.find(source.messages, plan.chosen, options.pages)
  to_check = found.filter(doubt => not decided.has_checked(source.messages[doubt.message]))
  prove if to_check.is_empty() {
    every choice in plan.chosen { doubts.is_latest(source.messages, choice) }
  } by {
    doubts.latest_if_no_doubt(source.messages, plan.chosen, to_check, options.pages)
  }

  overruled = report.Overruled {
    skipped: source.skipped.size,
    hidden: found.size - to_check.size,
    unmatched_lines: decided.unmatched_lines(source.messages, source.skipped),
  }

  io.write_stdout(report.text(source.messages, plan, to_check, overruled, options.pages))
  plan.missing.is_empty() and to_check.is_empty() and overruled.unmatched_lines.is_empty()
}

fn main() -> u8 {
  // Apart from asking for help, only an issue that's ready exits with 0.
  claim result != 0 or cli.read<Options> failed _ or run returned true

  options = cli.read<Options>("latest-pages") catch e { return cli.report(e) }
  is_ready = run(options) catch e {
    return match e {
      io.Error(problem) => io.report(2, "latest-pages: {problem}")
      mbox.FormatError(_) => io.report(2, "latest-pages: the mailbox isn't in mbox format")
      mbox.TooLargeError(problem) => io.report(2, "latest-pages: {problem}")
      decisions.BadLine(bad) =>
        io.report(2, "latest-pages: line {bad.line} of the decisions {bad.problem.text}")
      folder.NotEmpty(_) => io.report(2, "latest-pages: --out must be a new or empty folder")
    }
  }

  if is_ready { 0 } else { 1 }
}
