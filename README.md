# latest-pages

A comic letterer gets pages from several editors over weeks, under subjects like "pages 4-7 revised". This command reads the exported mailbox, saves the latest version of each page to a folder, and lists the pages that never arrived.

## Running it
Build it once, which takes a few minutes:

    stet release -o out/latest-pages

Then give it an mbox file, the issue's page count, and a new or empty folder. This example runs from the top of the project:

    $ out/latest-pages example/editors.mbox --pages 6 --out tmp/pages
    page-01.png  inline image001.png in "pages 1-3" (Ann <ann@example.com>, 2027-01-02 12:00 UTC) [matched by order]
    page-02.png  inline image002.png in "pages 1-3" (Ann <ann@example.com>, 2027-01-02 12:00 UTC) [matched by order]
    page-03.png  attached NJ_03.png in "p3 rev" (Ann <ann@example.com>, 2027-01-05 12:00 UTC)
    Wrote 3 of 6 pages.
    Never received: 4-6
    Check page 3: "Re: p3 rev" (Ann <ann@example.com>, 2027-01-06 12:00 UTC) has no page files.

Each page's line says where it came from, and marks a guess in square brackets. A `Check` line points to a message that you should read before you letter. If it says that the mailbox was cut off, export it again.

Export one issue's mail at a time, since the tool can't tell one issue's page 4 from another's. Apple Mail exports a folder, so name the file `mbox` that's inside it.

The exit code is 0 if every page was saved and there's nothing to check, 1 if a page is missing or a `Check` line is printed, and 2 if the run couldn't finish. After a 2, the folder may hold only some of the pages.

To save each page under the name that the editor gave its file, add `--keep-names`. Each line then starts like `Page 3: NJ_03.png`, and a named file that stands for several pages is saved once. A file is still saved as page-NN if it has no name, or if its name is taken by a different file, starts with a dot, can't be printed or is too long. That gets no `Check` line.

## How a page is chosen
A subject names pages after `p`, `pg`, `page` or their plurals, as in "p12 rev", "pp. 3, 9" or "pgs 4 to 6 & 9". Other wordings, such as "pages revised: 4-6", name none, and the tool doesn't guess.

Each page comes from the latest message that names it and has a file for it. Within that message, an attached file beats an image that's pasted inline.

A file's name says which page it is, either explicitly, as in `p04.tif`, or by a bare number that the subject agrees with, as in `NJ_04.tif`. Other files follow the subject's order, if there are as many files as pages. A lone PDF or archive is used whole for each page. A lone picture is only used for several pages if they're two neighbors, and then it gets a `Check` line as a spread.

[NOTES.md](NOTES.md) has the finer rules.

## Overruling it
You can keep your own decisions in a text file, and use it again with each export. Say that you've read Ann's reply, and it's only a thank-you. Paste the message from the report, from its opening quote to its closing bracket:

    $ cat example/decisions.txt
    # Only a thank-you.
    checked "Re: p3 rev" (Ann <ann@example.com>, 2027-01-06 12:00 UTC)
    $ out/latest-pages example/editors.mbox --pages 3 --out tmp/decided --decisions example/decisions.txt
    page-01.png  inline image001.png in "pages 1-3" (Ann <ann@example.com>, 2027-01-02 12:00 UTC) [matched by order]
    page-02.png  inline image002.png in "pages 1-3" (Ann <ann@example.com>, 2027-01-02 12:00 UTC) [matched by order]
    page-03.png  attached NJ_03.png in "p3 rev" (Ann <ann@example.com>, 2027-01-05 12:00 UTC)
    Wrote 3 of 3 pages.
    Hid 1 Check line.

Write one decision on each line, in any order, and start a comment with #. MESSAGE stands for every message that the report would print exactly so.

| Decision | What it does |
|-|-|
| `checked MESSAGE` | Its `Check` lines aren't printed, and don't count toward the exit code. |
| `skip MESSAGE` | It's treated as if it weren't in the mailbox, whatever else you decide about it. |
| `skip from ADDRESS` | Every message from that whole address is skipped, in upper or lower case. A forward goes by whoever forwarded it. |
| `drop NAME in MESSAGE` | Its files of exactly that name aren't pages, and its others are matched afresh. A file with no name can't be dropped, although the report calls it "file". |
| `pages LIST: MESSAGE` | Its subject is taken to name just these pages, in this order, as in `pages 5, 4`, `pages 1-3, 9` or `page 2`. |

A decision that matches nothing gets a `Check` line, and one that can't be used stops the run before the folder is touched.

## Limits
The tool doesn't look inside pictures, so it can't tell a signature or a spread from a single page. Unless it says otherwise, each limit below can give you old or wrong art with no `Check` line. The likeliest come first.

These can happen in ordinary mail:
- Deleted mail, drafts and your own replies count. A proof that you send back under "Re: p4" becomes page 4, unless you `skip from` your own address.
- An inline signature may replace inline art, or fill a page that never came. An attached one may replace any art, unless it's known by its name. Even `logo_2027.png` or `logo@2x.png` can become a page, since its name has a bare number.
- Old art wins if it comes round again: in a forward, in a bounce, or quoted inline under "AW: p1" when the revision was inline too.
- Pasted art is passed over under a subject with no page, or if it's an extra like `NJ_02.png` under "p1 rev". An attached picture that's marked inline, as Apple Mail marks them, counts as pasted.
- Other numbers in a subject can be taken for pages. "page 3, 2 fixes" names pages 2 and 3, and "pages 4-7 except p5" names page 5. A count or a date after "page" is a page too, as in "Revised pages (1)" or "Revised page - 2 Jan".
- "p4 - 12 Jan" is the range 4-12. A lone PDF under it becomes all nine pages, and only gets a `Check` line for those where it replaces a picture.
- A subject may be read only in part. "pages 4 5 6" names just page 4, so a lone PDF under it doesn't replace pages 5 and 6.
- An attached script, or Outlook's `oledata.mso` or `image001.wmz`, beats the pasted art beside it. It's only pointed out if an older message has a picture for the page.
- Only a name's last number is read. `NJ_02_600.tif` goes by order, and `NJ_01_fix2.tif` is page 2 under "pages 1-2".
- Names like `scan_05.tif`, `NJ_rev_02.tif` and `NJ (02).tif` have no page numbers, so they go by the subject and its order. They may be swapped, or replace another page.
- A lone `NJ_01-03.pdf` under "pages 1-3" is only page 3. This does get a `Check` line.

These need a less usual forward, name or date:
- A forward that names other pages, or more of them, isn't used. Its art may go unnoticed unless it's attached and numbered, and the forwarder's signature may become the page.
- Old art in a forward beats new art beside it that's pasted, or that's a spread.
- A forward's files follow the order of its own subject, and not of the one that it was forwarded under.
- A script that's a PDF replaces art that was sent as PDFs, and so may a PDF that's numbered for another page. A lone `fixed.psb` with no image type becomes all its subject's pages.
- A stand-in counts as art, such as a `Dropbox.url`, or an `NJ_01.tif` that only says that the attachment was removed.
- Art in a .msg file or a winmail.dat isn't seen, and a preview beats an .eml file that can't be decoded.
- Art that's called `title_with_logo.tif` is taken for a logo, and isn't used.
- A slash in a file's name is taken for a folder, so `NJ_p02 b/w.tif` is read as w.tif.
- Beside the spread `NJ_01-02.tif`, a close-up called `panel_2.jpg` becomes page 2.
- Made-up numbers are believed if they give all the pages. Under "pages 1-2", a pasted `mceclip2.png` and then `mceclip1.png` are pages 2 and 1.
- With `--keep-names`, an older `all.pdf` may keep that name, while its revision is `page-02.pdf`.
- Dates are believed, so a message that's dated 2037 beats every revision. An unreadable date gives way to the mailbox's own, which may be the day of the export. In a tie, the message that's further on in the mailbox wins.
- A `skip` also skips a correction that was sent in the same minute under the same subject. The only sign is the report's count of skipped messages.
- Some mail could be read either way. "p1 - pages 3-4" names pages 1, 3 and 4. `NJ_04-05.tif` under "p4" is used for page 4, with a `Check` line. A PDF that's sent as an image is a picture, so alone it doesn't stand for a batch, and its message is pointed out.

These need odd or broken mail:
- The HTML isn't known to show a picture if its Content-ID has no angle brackets, or it's referred to by `CID:` or Content-Location. A signature may then count as attached, and pasted pages may be swapped.
- A mailbox that's cut exactly between two messages passes as whole. So does one that's cut at a line's end in the body of a single-part message, which may give half a page.
- Where two exports are joined, the second's first message is lost if the first ends in mid-line or the second starts with a byte order mark. So is any message whose separator is just `From MAILER-DAEMON`.
- Under a subject with no page, art is passed over if its boundary never appears, if it comes after the closing boundary, or if it's in a piece of a split message.

## What's proved, and what's only tested
The proofs start from each message's subject, date and files as they were read, and leave out the messages that you skip. A forward goes by the subject and date of the message that carries it. So they don't show that a file is the right art, or say anything about mail that's missing from the export.

These are proved:
- **Subjects.** A subject's pages are ascending, without duplicates, and inside the issue. Once it's split into words and numbers, every page in a plain list like "pp. 3, 5-7 & 9" is found, and a number is only a page, or the start of a range, if a word for "page" comes before it with no unrelated word between. From the text itself, "p12 rev", "pages 4-7 revised" and "pp. 3, 9" give at least their pages, with any numbers up to 999.
- **Matching.** Among a message's attachments, and separately among its inline images, a file with an explicit page goes by its name. So does one with a bare number that the subject names, unless the numbers may count the files or be made up. Such a file is never given another page. The rest only get pages that the subject names and no name has taken, in the subject's order if there's one for each. A lone attachment that isn't a picture gets them all, and several attachments that don't fit several pages aren't guessed at.
- **The latest version.** Each saved page comes from a message that names it, and no later message names it and has an undamaged file matched to it. It's only an inline image if that message has no undamaged attachment matched to it. One picture is only saved as several pages if they're two neighbors, or its own name gives them.
- **Saving.** With or without `--keep-names`, a page has all the bytes that were read for its file, which isn't empty or known to be damaged, and the report is given the name that it was saved under. Nothing is overwritten or removed.
- **Missing pages.** Every page is either saved or listed as never received, and never both. It's only listed if no message names it and has an undamaged file matched to it.
- **Check lines.** Unless you've checked it, a message gets one if it names a page that's missing or comes from an older message. It gets one if attached art was found in it or in a forward, and either the art is numbered for such a page or the subject names no page. A message that supplies a page gets one if it was found to be cut off, if its inline image replaced an undamaged attachment, or if its file isn't a picture and replaced an undamaged one that is.
- **Exit code 0.** A run only gives it if every page was saved from the very latest message that names it, apart from those that you've checked. Every decision must have matched too, and no cut may have been found in the mailbox.
- **Decisions.** If the file is accepted, each line that isn't blank and doesn't start with # gave a decision, each LIST is inside the issue, and no MESSAGE has two. A `skip`, `pages` or `checked` line applies to exactly the messages that it names, and `checked` plays no part in choosing files. A decision is listed as matching nothing exactly if it names no message, or is a drop that found no file.

Every run also checks that the folder is empty, and that a message hasn't changed its subject, date, file names or sizes when it's read again for its files.

Everything else is only tested. That includes:
- splitting the mailbox, decoding mail, opening forwards, and noticing damage and cuts
- deciding which files may be pages, which are pictures, which are inline and what order they're in
- other wordings of subjects, telling dates and sizes from pages, and finding the number in a file's name
- which of two named files wins, that a spread is accepted, and when an editor's name is kept
- the other `Check` lines, which reason a line gives, and that a run on good mail finishes and prints its report correctly
- reading a decision's words, how MESSAGE is spelled, finding a From address, which files a drop takes out, and refusing a second `--decisions`

The tests compare the whole program with a model on randomly drawn mail and decisions. They also try every small batch of up to three files, mail that's cut at each byte, failing disks, two runs at once, mail that Python's library wrote, and the examples above. Run them with `stet test --scripts`, and the proofs with `stet prove`.
