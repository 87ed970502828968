# Notes

There are no open questions about the spec.

## Rules that must always hold
Rules 1 to 9 hold of the mail as I've decided it: without the messages that I skipped and the files that I dropped, and with the pages that I gave in place of a subject's. A Check line that they call for is counted and not printed if I checked its message.

1. A subject gives me its pages in ascending order, each once, and all between 1 and the page count. One that names no pages gives none.
2. I never letter an old version: each page comes from the latest message, by date, that names it and has a file for it. It never comes from a message that doesn't name it.
3. If one message has a page both attached and pasted inline, I get the attached file.
4. Every page of the issue is either written out or listed as never received, and never both.
5. The file I get is the one that the editor sent, byte for byte.
6. None of my own files is overwritten or removed.
7. One picture is never written as more than two pages, or as two that aren't neighbors, unless its own name gives those pages.
8. An inline image never replaces an older attachment, and a file that isn't a picture never replaces an older picture, without a Check line for that page.
9. Art that may be newer is always pointed out. If a page is missing or comes from an older message, a message that names it gets a Check line for that page, and one that has attached art that's numbered for it gets a Check line. So does any message that has attached art and whose subject names no page.
10. A decision never hides mail that it doesn't name. A later revision still wins, and a Check line is only hidden if I checked its own message.
11. No decision is silently ignored: it matches, gets a Check line, or stops the run.
12. Neither marking a message as checked nor `--keep-names` ever changes which of the editors' files I get for a page.
13. A mailbox that's plainly cut short never gives exit code 0, whatever I've decided.

## Other rules
Subjects and dates
- A range that reaches outside the issue gives the pages that are inside it. But wherever a subject's pages are counted against its files, as for a spread or for pasted pages, those outside the issue count too.
- A backward range, such as "pages 7-4" or "p12 - 2 fixes", names only its first number.
- Commas, semicolons, `&`, `+` and "and" continue a list. "pp. 4/5" is two pages, "pp. 4/5/6" is three, and "page 4/22" is one.
- After a dash or "to", a plural word for "page" starts a new list if it has a range of its own. Otherwise it ends the range, so "pp4-pp6" is 4-6, and "p1 - pages 3, 5" is 1-3 and 5. A singular word always ends it, so "p1 - p3-4" is 1-3.
- Dates, times, ordinals and sizes, such as "2027-01-05", "10:30", "2nd", "600dpi" and "11x17", aren't pages. One that has a space in it or names a month isn't recognized, nor is "1/5" or "05-01-2027".
- A message's date is its Date header, in UTC if the zone is missing or unknown. If that can't be read and the mailbox gives no date either, the message is the oldest.

Which files may be pages
- Text, Word and spreadsheet files, contact cards, invitations, digital signatures, encrypted mail and Outlook's .msg and .dat files aren't pages. They're known by their extension, or by their type unless the extension is a usual one for art.
- A picture is a file that's sent as an image, or whose name ends in .tif, .tiff, .png, .jpg, .jpeg or .psd.
- A picture with the word logo, signature or icon in its name isn't a page, unless the name has a page like p4, or it's attached and has a bare number, like Icon_04.tif.
- Only a picture can be inline. It is if the message's HTML shows it, if it's marked inline, or if it's unmarked and has a Content-ID or no name. Inline images are in the order that the HTML shows them, and any that it doesn't show come last.
- HTML shows a picture as an image, an object or a background, even in one of Outlook's conditional comments. A link, a mention, an `alt` text or another comment doesn't show it, and nor does plain text.
- Archives and PDFs aren't opened, links aren't followed, and a picture that's written into the HTML itself, as a data: URL, isn't found.

Names and matching
- A name that starts with "Outlook-" gives no page or number.
- In a picture's name, a range that ends past the issue's last page gives only its first page, so p02-600.tif is page 2.
- An explicit page is always believed, whatever I've decided, and p1_04.tif is for page 1 alone. Under "p12 rev", p11.tif is used for neither page, and the message is pointed out. It isn't if another file is named for page 12, and page 11 comes from a later message.
- A name like NJ_04-05.tif has a bare spread. One like image004.png or art_v4.tif has no bare number, and nor has one that ends in a UUID.
- A bare spread gives no page unless the subject names both, even if it ends past the issue. So in a 22-page issue, NJ_22-23.tif alone under "pp. 21-22" is written as those two, with a Check line.
- If there's one file for each page, bare numbers are ignored in two cases, and those files go by order. They may count the files: one is 1 and the subject doesn't name page 1, as with art1.tif and art2.tif under "pages 2-3". Or they may be made up: the files are all inline and their names give only some of the pages, as with mceclip0.png and mceclip1.png under "pages 1-2".
- Attachments and inline images are matched separately. Inline images may show all the pages, or only those that aren't attached.
- If a subject names only one page, and no file is named for it, any of the other files may be it. The first is used.
- If two files are named for a page, the one that covers fewer of the issue's pages wins, even if it's damaged, and the page then isn't taken from the wider file. Of two that cover as many, the first undamaged one wins.
- If several files don't fit several pages, nothing is guessed: the pages keep their earlier versions, and the message is pointed out.

Forwards
- The files in a forwarded message or an attached .eml file count as the forwarding message's own, unless the forward can't all be decoded, or its subject names different pages of the issue, or only pages outside it. Under a `pages` decision, its subject makes no difference, at any depth, and the files count in the order they come.
- Rule 9 and a `drop` look in every forward, even one whose files don't count or that's old mail. So if "p1 rev" forwards a "p2 rev" that attaches NJ_02.tif or p2.tif, it gets a Check line while page 2 is older.
- A forward that's more than 100 deep isn't opened, and is taken to have an attached file.

Damage and cuts
- A file is damaged, and is never used, if it's empty, can't be decoded, was detached by Thunderbird, or is where its message or forward was cut off.
- A message is cut off if the mailbox ends in the middle of one of its lines, even straight after its closing boundary. It's also cut off if a closing boundary is missing from it, from a part of it, or from a forward whose files count as its own. Dropping the damaged file doesn't change that.
- The mailbox is cut off if it ends in the middle of a line, before the blank line that ends a message's headers, or without its last message's own closing boundary. That includes a message whose boundary never appears, or that's nothing but an unclosed forward, but not a closed message with an unclosed part or forward inside it. A file that's cut in its very first line may be refused with 2, as not being in mbox format.

Check lines
- For rule 9, a damaged file or a PDF counts as art. The line about numbered art, or about a subject with no page, is only given if the message has no other.
- For rule 8, the older file has to be undamaged, and an older picture may be attached or inline.
- An inline image that's chosen from a message whose subject starts with "Re:" is always pointed out, even if I gave its pages.
- A picture that wasn't matched by its name, and has the bare number of a different page, is used and pointed out, as NJ_01.tif is under "p2 rev".
- Each page that comes from a message that was cut off is pointed out. If the mailbox was, the pages are still saved, and the report's last line says so.
- The message that supplies a page gets at most one Check line about that page. It's the first of these that applies: a damaged file, several files for the page, an unmatched attachment, an inline image in a reply, a spread, a replaced attachment, a name that may be for another page, a replaced picture, and a cut.

Decisions
- The file has to be in UTF-8. A decision's words are in lower case, with one space after each.
- A line may end in LF, CR LF or a lone CR. Blank lines, spaces at either end and a byte order mark are ignored.
- U+2028, U+2029, U+0085, a vertical tab and a form feed also end a comment. None of the five ends a decision, or counts toward the line numbers that are reported.
- A MESSAGE has to look like `"…" (…)`, with nothing after it, or its line has none of the five forms.
- In a LIST, spaces around a number don't matter, a page that's repeated keeps its first place, and 3-3 isn't a rising range.
- The run stops with 2 if the file can't be read, a line has none of the five forms, or a LIST has a page outside the issue. A message may have several decisions, but a second `pages` line stops the run too, even if it gives the same pages or fits no message.
- A drop matches any file that may be a page, even in a message that's skipped. An attached .eml file isn't one.
- If ` in "` comes more than once in a drop, each is tried as the end of NAME. A name with a character that the report can't print may be given as the report prints it.
- `skip from` takes any of several From addresses. With no From header, it takes the sender that the report prints, which is the mailbox's own.
- A `checked` line matches its message even if that has no Check lines. It never hides a line that says a decision matches nothing.

The command and the folder
- A second `--decisions` stops the run with 2. If another option is repeated, its last value counts.
- The mailbox has to be a file and not a pipe, because it's read twice.
- Hidden files, such as .DS_Store, don't stop a folder from counting as empty.
- Unless its name is kept, a page is saved as page-NN, with the sender's extension, or else the usual one for its type, or else .bin. An extension has up to 20 letters and digits, and starts with a letter unless it's 7z.
- A kept name is the one that the report gives the file, without any folders that the sender put before it. No extension is added.
- Messages are saved in the order of the lowest page that each supplies, and a message's files in page order. That decides which file keeps a name that several want. Files with the same name and the same bytes share it, even from different messages.
- The disk decides which names are the same, and which are invalid. So Art.tif and art.tif are both kept, unless it ignores case, as a Mac's usually does. A named file that can't keep its name is still saved once, under the first of its pages.
