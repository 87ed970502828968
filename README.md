# latest-pages

Finds the latest version of each comic page in a letterer's exported mailbox, writes those files to a folder, and lists the pages that never arrived.

Build it with `stet release -o out/latest-pages`. Then give it the mailbox as an mbox file, the issue's page count, and a new or empty folder:

    $ out/latest-pages editors.mbox --pages 6 --out pages
    page-01.tif  inline file in "pages 1-2" (Ann <ann@example.com>, 2027-01-02 12:00 UTC) [matched by order]
    page-02.tif  inline file in "pages 1-2" (Ann <ann@example.com>, 2027-01-02 12:00 UTC) [matched by order]
    page-03.tif  attached NJ_03.tif in "p3 rev" (Ann <ann@example.com>, 2027-01-05 12:00 UTC)
    Wrote 3 of 6 pages.
    Never received: 4-6
    Check page 3: "Re: p3 rev" (Ann <ann@example.com>, 2027-01-06 12:00 UTC) has no page files.

The tool doesn't look inside pictures, so it can't tell a signature or a spread from a single page. It goes by subjects, file names and how the files were sent, and has the limits that are listed below.

A subject in a wording that the tool doesn't know, such as "pages revised: 4-6", names no pages, and they aren't guessed. If that message, or one that it forwards, has an attached file that may be a page, it gets a `Check` line, whatever its date.

Export one issue's mail at a time, since the tool can't tell one issue's page 4 from another's. Apple Mail exports a folder, so name the file `mbox` that's inside it.

It exits with 0 if every page was written and there's nothing to check, with 1 if a page is missing or a `Check` line is printed, and with 2 if it couldn't finish. After a 2, the folder may hold only some of the pages.

If the mailbox ends in the middle of a line or of a message's headers, or its last message lacks its own closing boundary, export it again. The pages are still saved, but the run exits with 1, and no decision hides the report's last line:

    Check: the mailbox was cut off, so later mail may be missing.

## Keeping the editors' names
Add `--keep-names` to save each page under the name that the editor gave its file. The same files are chosen, and it works together with `--decisions`. Each line then starts with the page's number and the name that it was saved under:

    $ out/latest-pages editors.mbox --pages 6 --out named --keep-names
    Page 1: page-01.tif  inline file in "pages 1-2" (Ann <ann@example.com>, 2027-01-02 12:00 UTC) [matched by order]
    Page 2: page-02.tif  inline file in "pages 1-2" (Ann <ann@example.com>, 2027-01-02 12:00 UTC) [matched by order]
    Page 3: NJ_03.tif  attached NJ_03.tif in "p3 rev" (Ann <ann@example.com>, 2027-01-05 12:00 UTC)
    Wrote 3 of 6 pages.
    Never received: 4-6
    Check page 3: "Re: p3 rev" (Ann <ann@example.com>, 2027-01-06 12:00 UTC) has no page files.

A file that has no name is saved as it is without the option. A named file that stands for several pages, such as a spread or a lone PDF, is saved once, and each of its pages has a line.

If different files have the same name, as pasted images often do, the first to be saved keeps it, and the others are saved as page-NN. So is a file whose name starts with a dot, can't be printed or is too long for the disk. That gets no `Check` line, but the page's own line shows both names:

    Page 5: page-05.png  inline image001.png in "p5" (Ann <ann@example.com>, 2027-01-07 12:00 UTC)

## Overruling it
Add `--decisions FILE` to give it a text file of your own decisions, which you can keep from one export to the next. Say that you've read Ann's reply above, and it's only a thank-you. Paste it from the report, from its opening quote to its closing bracket, and its `Check` line is settled:

    $ cat decisions.txt
    # Only a thank-you.
    checked "Re: p3 rev" (Ann <ann@example.com>, 2027-01-06 12:00 UTC)
    $ out/latest-pages editors.mbox --pages 6 --out pages-2 --decisions decisions.txt
    page-01.tif  inline file in "pages 1-2" (Ann <ann@example.com>, 2027-01-02 12:00 UTC) [matched by order]
    page-02.tif  inline file in "pages 1-2" (Ann <ann@example.com>, 2027-01-02 12:00 UTC) [matched by order]
    page-03.tif  attached NJ_03.tif in "p3 rev" (Ann <ann@example.com>, 2027-01-05 12:00 UTC)
    Wrote 3 of 6 pages.
    Never received: 4-6
    Hid 1 Check line.

The file has one decision on each line, in any order. A line may end in LF, CR LF or a lone CR. Blank lines, comments, spaces at either end and a byte order mark are ignored. A comment is a line that starts with #, and it also ends at U+2028. MESSAGE means every message that the report would print exactly so, and a message may have several decisions.

| Decision | What it does |
|-|-|
| `skip MESSAGE` | Treats the message as if it weren't in the mailbox, whatever else you decide about it. |
| `skip from ADDRESS` | Skips every message with that whole From address, in any case. A forward goes by whoever forwarded it. |
| `drop NAME in MESSAGE` | Its files of exactly that name aren't pages, including those in its forwards. Its other files are matched afresh. |
| `pages LIST: MESSAGE` | Takes its subject to name just these pages, in this order, as in `pages 5, 4`, `pages 1-3, 9` or `page 2`. Its forwards' files all count, in the order they come. A reply is still a reply. |
| `checked MESSAGE` | Its `Check` lines aren't printed, and don't count toward the exit code. No file changes. |

All the rules below hold of the mail as you've decided it. So a later revision still wins, and `p11.tif` never becomes page 12. The report counts the messages that were skipped and the lines that were hidden.

A file with no name can't be dropped, although the report calls it "file". You can only skip its message.

A decision that fits no message, or a drop that fits no file that may be a page, gets a line such as `Check: line 4 of the decisions matches nothing.` The run stops with 2, before it touches the folder, if `--decisions` is given more than once, the file can't be read, a line has none of the five forms, a LIST has a page outside the issue, or a MESSAGE has a second `pages` line.

## How a page is chosen
- A subject names pages after `p`, `pg`, `page` or their plurals: "pages 4-7 revised", "p12 rev", "pp. 3, 9", "pgs 4 to 6 & 9".
- Each page comes from the latest message that names it and has a file for it. Within that message, an attached file beats an inline image, even if the text links to the file or mentions it. A later inline image beats an older attachment, and then gets a `Check` line.
- A file's name says which page it is, as in `p04.tif` or `Nightjar_04.tif`. Other files follow the subject's order, if there are as many files as pages. A lone PDF or archive is used whole for each page. The report marks those two guesses in brackets.
- If a message's page files are all inline, one for each page that its subject names, and their names give only some of those pages, the bare numbers are ignored and they go by order. So `mceclip0.png` and `mceclip1.png` under "pages 1-2" are pages 1 and 2. Names like `p04.png` are still believed.
- In a picture's name, a range that ends past the issue's last page gives only its first page, so `p02-600.tif` is page 2.
- A lone picture whose name doesn't give its pages isn't used for several. The exception is a subject that names exactly two neighboring pages: the picture is then used for both as a spread, with a `Check` line. A picture is a file that's sent as an image, or whose name ends in .tif, .tiff, .png, .jpg, .jpeg or .psd.
- If a picture was matched by something other than its name, and the name has the bare number of a different page, as with NJ_01.tif under "p2 rev", it's still used. The number might be the issue's, so it gets a `Check` line.
- An attachment may have the bare number of a page that its subject doesn't name, as with NJ_02.tif under "Re: p1". If that page is missing or comes from an older message, the attachment's message gets a `Check` line about it, unless it already has another. That goes for an attachment in any forward too, even one that's about other pages.
- A file that isn't a picture, such as a PDF, is used like any other. But if an older message has an undamaged picture for the page, attached or inline, it gets a `Check` line.
- Each page that comes from a message that was cut off gets a `Check` line, since a better file may be missing.
- A picture with the word logo, signature or icon in its name isn't a page, unless the name has a page like p4, or it's attached and has a bare number, like `Icon_04.tif`. A name that starts with "Outlook-" gives no page or number.
- A `Check` line points to a message that you should read. For example, it's later than the one that was used, but its file is damaged or only linked to.

NOTES.md has the finer rules.

## Limits
Each of these can give you old or wrong art with no `Check` line.

Subjects and dates:
- A subject may be read only in part. "pages 4 5 6" names just page 4, so a lone PDF under it doesn't replace pages 5 and 6.
- "p4 - 12 Jan" is the range 4-12. A lone PDF under it becomes all nine pages, and only gets a `Check` line for those where it replaces a picture.
- A count or a date after "page" is a page, as in "Revised pages (1)" or "Revised page - 2 Jan".
- Dates are believed, so a message that's dated 2037 beats every revision. An unreadable date gives way to the mailbox's own, which may be the day of the export. In a tie, the message that's further on in the mailbox wins.

Mail that shouldn't count, or isn't seen:
- Deleted mail, drafts and your own replies count. A proof that you send back under "Re: p4" becomes page 4, unless you `skip from` your own address.
- Old art wins if it comes round again: in a forward, in a bounce, or quoted inline under "AW: p1" when the revision was inline too.
- A `skip` also skips a correction that was sent in the same minute under the same subject. The only sign is the count of skipped messages.
- Pasted art is passed over under a subject with no page, or if it's an extra like `NJ_02.png` under "p1 rev". An attached picture that's marked inline, as Apple Mail marks them, counts as pasted.
- Art in a .msg file or a winmail.dat isn't seen, and a preview beats an .eml file that can't be decoded.
- Broken mail under a subject with no page is passed over: a boundary that never appears, a file after the closing boundary, or a piece of a split message.
- A mailbox that's cut exactly between two messages passes as whole. So does one that's cut at a line's end in the body of a single-part message, which may give half a page.
- Where two exports are joined, the second's first message is lost if the first ends in mid-line or the second starts with a byte order mark. So is any message whose separator is just `From MAILER-DAEMON`.

Forwards:
- A forward's files follow the order of the forwarded subject, and not of the one that it was forwarded under.
- A forward that names other pages, or more of them, isn't used. Its art may go unnoticed unless it's attached and numbered, and the forwarder's signature may become the page.
- Old art in a forward beats new art beside it that's pasted, or that's a spread.

Names:
- Names like `scan_05.tif`, `NJ_rev_02.tif` and `NJ (02).tif` have no page numbers, so they go by the subject and its order. They may be swapped, or replace another page.
- Only a name's last number is read. `NJ_02_600.tif` goes by order, and `NJ_01_fix2.tif` is page 2 under "pages 1-2".
- Made-up numbers are believed if they give all the pages. Under "pages 1-2", a pasted `mceclip2.png` and then `mceclip1.png` are pages 2 and 1.
- Beside the spread `NJ_01-02.tif`, a close-up called `panel_2.jpg` becomes page 2.
- Art that's called `title_with_logo.tif` is taken for a logo, and isn't used.
- With `--keep-names`, an older `all.pdf` may keep that name, while its revision is `page-02.pdf`.

Files that aren't the art:
- An inline signature may replace inline art, or fill a page that never came. An attached one may replace any art, unless it's known by its name.
- An attached `logo_2027.png` or `logo@2x.png` can still become a page, since its name has a bare number. You can `drop` it.
- The HTML isn't known to show a picture if its Content-ID has no angle brackets, or it's referred to by `CID:` or Content-Location. A signature may then count as attached, and pasted pages may be swapped.
- An attached script, or Outlook's `oledata.mso` or `image001.wmz`, beats the pasted art beside it. It's only pointed out if an older message has a picture for the page.
- A script that's a PDF replaces art that was sent as PDFs, and so may a PDF that's numbered for another page. A lone `fixed.psb` with no image type becomes all its subject's pages.
- A stand-in counts as art, such as a `Dropbox.url`, or an `NJ_01.tif` that only says that the attachment was removed.

This one does get a `Check` line: a lone `NJ_01-03.pdf` under "pages 1-3" is only page 3.

These could be read either way:
- `NJ_04-05.tif` under "p4" is used for page 4, with a `Check` line, since it's probably a spread.
- A PDF that's sent as an image is a picture. So alone it doesn't stand for a batch, and its message is pointed out.
- "p1 - pages 3-4" names pages 1, 3 and 4.

## What's proved, and what's tested
The proofs start from each message's subject, date and files as they were read. Reading them is only tested:
- splitting the mailbox into messages, decoding headers and files, and opening forwards
- noticing damage and cuts
- deciding which files may be pages, which are pictures, which are inline and what order they're in
- finding the page or the number in a file's name, and knowing the "Outlook-" names that have none

It's also only tested that a run on good mail finishes, and that the report is printed correctly.

The rules about pages leave out the messages that you skip. A message "names" the pages that the tool reads in its own subject, or those that you decided. A forward is part of the message that carries it, and goes by that message's subject and date. So nothing is proved about mail that's missing from a mailbox that was cut short, or about a page that only a forward's subject names.

### Subjects
Proved:
- A subject's pages are in ascending order, without duplicates, and between 1 and the page count.
- Every page of the issue in a plain list is found, as in "pp. 3, 5-7 & 9". Such a list follows a word for "page", and has one separator between its numbers. The p of "1080p" doesn't start one, nor does the second p of "p4-p6".
- A number is only a page, or the start of a range, if a word for "page" comes before it with no unrelated word between. So the 3 and the 2 in "Issue 3, p12 rev 2" aren't pages, and a subject with no such word has none.

The last two rules start from a subject that's been split into words and numbers, and that splitting is only proved for simple text. From the text itself, it's proved that "p12 rev", "pages 4-7 revised" and "pp. 3, 9" give their pages, with any numbers up to 999.

Only tested: that those three give no other pages, other wordings, and telling dates and sizes from pages.

### Matching files to pages
A message's attachments and its inline images are matched separately. Proved of each:
- A file like p04.tif goes by its name. So does NJ_04.tif if the subject names page 4. One exception is when the numbers may just count the files: one has a bare 1, like art1.tif, and the subject doesn't name page 1.
- The other is when the message's files are all inline, one for each page, and their names leave a page out. Then no file goes by its bare number.
- A file that goes by its name gets no other page. Each page of the issue in its name gets that file, or another that's named for it. In a picture's name, a range that ends past the issue counts as its first page.
- The other files only get pages that the subject names and no name has taken. If there's one file for each, they follow the subject's order. If the subject names only one page, and no name has taken it, they're all matched to it.
- A lone attachment that isn't a picture, and doesn't go by its name, gets all the subject's pages. If several attachments don't fit several pages, none is guessed at.
- A picture is never matched to more than two pages, or to two that aren't neighbors, unless its own name gives them.

Only tested: what happens in the first exception, which of two named files wins, that a spread is accepted, and inline images that only show the pages that aren't attached.

### The files that are saved
Proved of each page that's saved:
- It's a page of the issue, and comes from a message in your mailbox whose subject names it. No later message names the page and has an undamaged file matched to it.
- It's only an inline image if that message has no undamaged attachment matched to the page.
- It has all the bytes that were read for the chosen file, and that file isn't empty or known to be damaged.
- A file with a name like p11.tif is never saved as another page, and nor is a picture like p11-600.tif, whose range ends past the issue.
- One picture is only saved as two pages if they're neighbors, or its own name gives them.
- Nothing is overwritten. The page gets a new file, or with `--keep-names` it may share one that has the same bytes. The only other changes to the disk are to make and lock the folder.
- The report is given that file's name. The file has the page's own bytes, even if editors gave several files one name.
- Without `--keep-names`, or if its file has no name, it gets a file of its own, under its page's number.

All of this is proved with and without `--keep-names`, which plays no part in choosing the files.

Only tested: how page-NN is spelled, when an editor's name is kept, and that a file for several pages is then saved once.

Checked on every run: the folder is empty, and a message still has the same subject, date, file names and sizes when it's read again for its files.

### The report
It's proved that every page is either saved or listed as never received, and never both. It's only listed if no message names it and has an undamaged file matched to it.

It's proved that a message gets a `Check` line in each of these cases, unless you've checked it:
- It names a page, and the page is missing or comes from an older message.
- Its subject names no page, even outside the issue, and an attached file that may be a page was found in it or in a forward. A picture that's marked inline doesn't count as attached.
- An attachment that was found in it or in a forward is numbered for a page, like NJ_02.tif or p2.tif, and the page is missing or comes from an older message. The line may be about something else in that message.
- A page comes from its inline image, and an older message names the page and has an undamaged attachment matched to it.
- A page comes from its file that isn't a picture, and an older message names the page and has an undamaged picture matched to it.
- A page comes from it, and it was found to be cut off.

It's also proved that a run only exits with 0 if every page was saved from the very latest message that names it, apart from messages that you've checked. That doesn't prove that the file is the right art: see "Limits".

It's proved that a run never exits with 0 if the mailbox was found to be cut off. Finding that is only tested.

Only tested: the other `Check` lines, and which reason a line gives.

### Decisions
Proved of the file:
- If it's accepted, each line that isn't blank and doesn't start with # gave a decision, each LIST is inside the issue, and no MESSAGE has two LISTs.

Proved from the decisions as they were read:
- A message is left out exactly if a skip names it or its address. Its subject is overruled exactly if a `pages` line names it, and then by that line's list.
- A `Check` line about a message is hidden exactly if a `checked` line names that message.
- The `checked` lines play no part in reading the mail or choosing the files.
- A decision is listed as matching nothing exactly if it names no message, not even a skipped one, or is a drop that found no file. A run that lists one doesn't exit with 0.

Only tested: finding a decision after a comment that ends in U+2028, reading a line's words and its list, that good lines are accepted, which error is given, refusing a second `--decisions`, that the folder is then left alone, how MESSAGE is spelled, finding a From address, which files a drop takes out, and taking every forward under a `pages` line.

### The tests
They compare the whole program with a model, on drawn mail that has ranges, eight kinds of file name, damaged files, forwards, time zones and missing dates, with and without drawn decisions and `--keep-names`. They also try every small batch of up to three files, a message and a mailbox that are cut off at each byte, the ways of labeling a file, of showing or linking to a picture and of wrapping a forward, failing disks, a disk that ignores case, two runs at once, and mail that Python's library wrote.
