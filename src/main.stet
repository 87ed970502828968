import cli
import io
import extra/mbox
import ./choices
import ./doubts
import ./folder
import ./mailbox
import ./pages { PageCount }
import ./report

// Nothing is ever replaced or removed: files are only created under names that are free.
claim never uses files except [files.read, io.make_folders, io.lock, io.save_new]

// Writes out the latest version of each comic page in a mailbox, and lists the missing pages.
data Options {
  mailbox: cli.File,  // the exported mailbox, in mbox format
  pages: PageCount,   // how many pages the issue has
  out: cli.File,      // a new or empty folder for the pages
}

Options is cli.Cli {
  mailbox as "MAILBOX", pages as "-p --pages COUNT", out as "-o --out FOLDER"
}

// Returns whether the issue is ready to letter.
fn run(options: Options) -> Bool {
  source = mailbox.open(options.mailbox.path(), options.pages)
  plan = choices.plan(source.messages, options.pages)
  folder.write_pages(options.out.path(), source, plan.chosen, options.pages)
  to_check = doubts.find(source.messages, plan.chosen, options.pages)
  io.write_stdout(report.text(source.messages, plan, to_check, options.pages))
  plan.missing.is_empty() and to_check.is_empty()
}

fn main() -> u8 {
  options = cli.read<Options>("latest-pages") catch e { return cli.report(e) }
  is_ready = run(options) catch e {
    return match e {
      io.Error(problem) => io.report(2, "latest-pages: {problem}")
      mbox.FormatError(_) => io.report(2, "latest-pages: the mailbox isn't in mbox format")
      mbox.TooLargeError(problem) => io.report(2, "latest-pages: {problem}")
      folder.NotEmpty(_) => io.report(2, "latest-pages: --out must be a new or empty folder")
    }
  }

  if is_ready { 0 } else { 1 }
}
