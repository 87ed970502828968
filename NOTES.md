# Notes

## Open questions about the spec
- **Does art in a forward that's about other pages count for rule 17?** The ticket doesn't mention forwards, but says "always", so it does, as it does for rule 11. If "p1 rev" forwards a "p2 rev" that attaches NJ_02.tif or p2.tif, it gets a Check line while page 2 is older, even if the forward is old mail.
- **Is a mailbox cut off if it ends exactly at the end of a header line?** That has neither of the ticket's two signs, but the ticket also names a cut in the headers. So it is, unless the blank line that ends the headers is there.

## Rules that must always hold
Rules 1 to 12 and 17 hold of the mail as I've decided it: without the messages that I skipped and the files that I dropped, and with the pages that I gave in place of a subject's. A Check line that they call for is counted and not printed if I checked its message.

1. A subject gives me its pages in ascending order, each once, and all between 1 and the page count. One that names no pages gives none.
2. I never letter an old version: each page comes from the latest message, by date, that names it and has a file for it.
3. If one message has a page both attached and pasted inline, I get the attached file.
4. A page never comes from a message that doesn't name it.
5. Every page of the issue is either written out or listed as never received, and never both.
6. The file I get is the one that the editor sent, byte for byte.
7. None of my own files is overwritten or removed.
8. One picture is never written as more than two pages, or as two that aren't neighbors, unless its own name gives those pages.
9. An inline image never replaces an older attachment without a Check line for that page.
10. If a message names a page, and the page is missing or comes from an older message, I get a Check line for it.
11. A message that has attached art, and whose subject names no page, always gets a Check line.
12. A file that isn't a picture never replaces an older picture without a Check line for that page.
13. A decision never hides mail that it doesn't name. A later revision still wins, and a Check line is only hidden if I checked its own message.
14. Marking a message as checked never changes a file that I get.
15. No decision is silently ignored: it matches, gets a Check line, or stops the run.
16. `--keep-names` never changes which of the editors' files is chosen for a page.
17. Attached art that's numbered for a missing or older page is always pointed out.
18. A mailbox that's plainly cut short never gives exit code 0, whatever I've decided.

## Other rules
Subjects
- A range that reaches outside the issue gives the pages that are inside it.
- A backward range, such as "pages 7-4" or "p12 - 2 fixes", names only its first number.
- Commas, semicolons, `&`, `+` and "and" continue a list. A space alone doesn't. "pp. 4/5" is two pages, "pp. 4/5/6" is three, and "page 4/22" is one.
- After a dash or "to", a plural word for "page" starts a new list if it has a range of its own. Otherwise it ends the range, so "pp4-pp6" is 4-6, and "p1 - pages 3, 5" is 1-3 and 5. A singular word always ends it, so "p1 - p3-4" is 1-3.
- Dates, times, ordinals and sizes, such as "2027-01-05", "10:30", "2nd", "600dpi" and "11x17", aren't pages. One that has a space in it or names a month isn't recognized, nor is "1/5" or "05-01-2027".

Messages
- If the latest message that names a page has no usable file for it, the page comes from the latest that has one, and the later message is pointed out.
- Under a subject that names no page, an attached file counts as art even if it's damaged, or is in a forward that names other pages or can't all be decoded. A forward that's more than 100 deep isn't opened, and is taken to have one.
- For rule 17, a damaged file or a PDF counts as art. A name like p1_04.tif is numbered for page 1 alone.
- An inline image that's chosen from a message whose subject starts with "Re:" is always pointed out.
- The message that supplies a page gets at most one Check line about that page. It's the first of these that applies: a damaged file, several files for the page, an unmatched attachment, an inline image in a reply, a spread, a replaced attachment, a name that may be for another page, a replaced picture, and a cut.

Dates
- A message's date is its Date header, in UTC if the zone is missing or unknown.
- With no readable Date header, and no date in the mailbox either, the message is the oldest.

Files
- Only a picture can be inline. It is if the message's HTML shows it, if it's marked inline, or if it's unmarked and has a Content-ID or no name.
- HTML shows a picture as an image, an object or a background, even in one of Outlook's conditional comments. A link, a mention, an `alt` text or another comment doesn't show it, and nor does plain text. Such a picture goes by how it's marked.
- Inline images are in the order that the message's HTML shows them, and any that it doesn't show come last.
- Text, Word and spreadsheet files, contact cards, invitations, digital signatures, encrypted mail and Outlook's .msg and .dat files aren't pages. They're known by their extension, or by their type unless the extension is a usual one for art.
- Files in a forwarded message or an attached .eml file count as the forwarding message's own, unless the forwarded subject names different pages of the issue, or only pages outside it. Under a `pages` decision they all count, at any depth that's opened.
- A bare number in a file's name only matches it to a page if the subject names that page. Only the last number is read, or the last two of a spread like NJ_04-05.tif, and a name like image004.png or art_v4.tif has none. Nor has one that ends in a UUID.
- To tell whether inline images' names give all their subject's pages, those are counted as written, including any outside the issue. A name like p04.png gives its page too, and a bare spread gives none unless the subject names both.
- A bare spread is only believed if the subject names both pages, even if it ends past the issue. So in a 22-page issue, NJ_22-23.tif alone under "pp. 21-22" is written as those two, with a Check line.
- A name like p11.tif is always believed, unless it starts with "Outlook-". Under "p12 rev" that file is used for neither page, and the message is pointed out. It isn't if another file is named for page 12, and page 11 comes from a later message.
- If the number of files doesn't fit the subject's pages, nothing is guessed: the pages keep their earlier versions, and the message is pointed out.
- To tell whether a lone picture is a spread, its subject's pages are counted as written, including any outside the issue.
- If two files are named for a page, the one that covers fewer of the issue's pages wins, even if it's damaged, and the page then isn't taken from the wider file. Of two that cover as many, the first undamaged one wins.
- A file that's empty, can't be decoded, was detached by Thunderbird or ends a message that was cut off is damaged, and is never used. That includes a forwarded message. A cut is known by a missing closing boundary, or by a mailbox that ends in the middle of a line, even straight after a closing boundary.
- A message also counts as cut off if a part of it lacks its closing boundary, or a forward whose files count as its own does. A cut in a forward that's about other pages doesn't count.
- The mailbox doesn't count as cut off if its last message is closed, and only a part or a forward inside it isn't. It does if that message's boundary never appears, or if the message is nothing but a forward that isn't closed. A file that's cut in its very first line may be refused with 2, as not being in mbox format.
- Archives and PDFs aren't opened, links aren't followed, and a picture that's written into the HTML itself, as a data: URL, isn't found.

Decisions
- Only `--decisions` can't be repeated. If another option is, its last value counts.
- The file has to be in UTF-8, or it can't be read. A decision's words are in lower case, with one space after each.
- U+2029, U+0085, a vertical tab and a form feed end a comment, as U+2028 does. None of the five ends a decision, or counts toward the line numbers that are reported.
- A MESSAGE has to look like `"…" (…)`, with nothing after it, or its line has none of the five forms.
- In a LIST, spaces around a number don't matter, a page that's repeated keeps its first place, and 3-3 isn't a rising range.
- A second `pages` line for a MESSAGE stops the run even if it gives the same pages, or fits no message.
- A drop matches a file that may be a page in any forward, even one that's about other pages, and in a message that's skipped. The name of an attached .eml file isn't such a file's.
- The report calls a file with no name "file", but `drop file in …` matches nothing.
- `skip from` takes any of several From addresses. With no From header, it takes the sender that the report prints, which is the mailbox's own.
- If ` in "` comes more than once in a drop, each is tried as the end of NAME. A name with a character that the report can't print may be given as the report prints it.
- Dropping the file that a cut damaged doesn't stop its message counting as cut off.
- A `checked` line matches its message even if that has no Check lines. It never hides a line that says a decision matches nothing.

The folder
- Unless its name is kept, a page is saved as page-NN, with the sender's extension, or else the usual one for its type, or else .bin. An extension has up to 20 letters and digits, and starts with a letter unless it's 7z.
- Under `--keep-names`, a file's name is the one that the report gives it, without any folders that the sender put before it. No extension is added.
- If different files want one name, the first to be saved keeps it. Messages are saved in the order of the lowest page that each supplies, and a message's files in page order.
- Files that have the same name and the same bytes count as one for that, even from different messages, and share the name.
- The disk decides which names are the same. So Art.tif and art.tif are both kept, unless it ignores case, as a Mac's usually does.
- A named file is saved as page-NN if its name is taken, starts with a dot, has a character that the report can't print, or is one that the disk calls invalid, such as one that's too long. It's still saved once, under the first of its pages.
- Hidden files, such as .DS_Store, don't stop a folder from counting as empty.
- The mailbox has to be a file and not a pipe, because it's read twice.
