# latest-pages

Finds the latest version of each comic page in a letterer's exported mailbox, writes those files to a folder, and lists the pages that never arrived.

Build it with `stet release -o out/latest-pages`. Then give it the mailbox as an mbox file, the issue's page count, and a new or empty folder:

    $ out/latest-pages editors.mbox --pages 6 --out pages
    page-01.tif  inline file in "pages 1-2" (Ann <ann@example.com>, 2027-01-02 12:00 UTC) [matched by order]
    page-02.tif  inline file in "pages 1-2" (Ann <ann@example.com>, 2027-01-02 12:00 UTC) [matched by order]
    page-03.tif  attached NJ_03.tif in "p3 rev" (Ann <ann@example.com>, 2027-01-05 12:00 UTC)
    Wrote 3 of 6 pages.
    Never received: 4-6
    Check page 3: "Re: p3 rev" (Ann <ann@example.com>, 2027-01-06 12:00 UTC) has no page files.

The tool doesn't look inside pictures, so it can't tell a signature or a spread from a single page. It goes by subjects, file names and how the files were sent. So a signature can still be written as a page, and may get no `Check` line if it didn't replace an attached file.

Export one issue's mail at a time, since the tool can't tell one issue's page 4 from another's. Apple Mail exports a folder, so name the file `mbox` that's inside it.

It exits with 0 if every page was written and there's nothing to check, with 1 if a page is missing or there's a `Check` line, and with 2 if it couldn't finish. After a 2, the folder may hold only some of the pages.

## How a page is chosen
- A subject names pages after `p`, `pg`, `page` or their plurals: "pages 4-7 revised", "p12 rev", "pp. 3, 9", "pgs 4 to 6 & 9".
- Each page comes from the latest message that names it and has a file for it. Within that message, an attached file beats an inline image. A later inline image beats an older attachment, and then gets a `Check` line.
- A file's name says which page it is, as in `p04.tif` or `Nightjar_04.tif`. Other files follow the subject's order, if there are as many files as pages. A lone PDF or archive is copied whole for each page. The report marks those two guesses in brackets.
- A lone picture whose name doesn't give its pages isn't used for several. The exception is a subject that names exactly two neighboring pages: the picture is then copied for both as a spread, with a `Check` line. A picture is a file that's sent as an image, or whose name ends in .tif, .tiff, .png, .jpg, .jpeg or .psd.
- If a picture was matched by something other than its name, and the name has the bare number of a different page, as with NJ_01.tif under "p2 rev", it's still used. The number might be the issue's, so it gets a `Check` line.
- A `Check` line points to a message that you should read. For example, it's later than the one that was used, but its file is damaged or only linked to.

NOTES.md has the finer rules.

## What's proved, and what's tested
Proved:
- A subject's pages are in ascending order, without duplicates, and between 1 and the page count. If no page number is found in it, there are none.
- A page is only chosen from a message that names it. No later message names the page and has an undamaged file matched to it.
- Within that message, an inline image is only chosen if no undamaged attachment is matched to the page.
- Every page is either chosen or missing, and never both. It's only missing if no message names it and has an undamaged file matched to it.
- A picture is never matched to more than two pages, or to two that aren't neighbors, unless its own name gives them.
- If an inline image is chosen, and an older message names the page and has an undamaged attachment matched to it, the chosen message and that page are on the list to check.
- The only changes that the program makes to the disk are to make and lock a folder, and to save files under names that are free.

Only tested: finding the page numbers in a subject's words or a file's name, reading dates, telling attachments from inline images and pictures from other files, noticing damage, the rest of matching files to pages, writing the chosen file's exact bytes, the other things to check, and the printed report. The tests compare the whole program with a simple model, and run it on mail that Python's library wrote.

Checked on every run: the folder is empty, and a message still has the same subject, date, file names and sizes when it's read again for its files.
