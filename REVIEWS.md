# Reviews

## 2027-01-07, after `--keep-names`
I ran the built program on handmade mail: odd names, encodings and dates, forwards up to 120 deep, decisions, a mailbox cut at each byte, doubled, linked, replaced and emptied in use, two runs at once, a 300 MB file, 30,000 messages and 3,000 pages. Nothing panicked or took over 3 s. On 1,500 random mailboxes, `--keep-names` gave every page the same bytes as a run without it. I found no bug in that option or in the decisions. No real mail program's export, or disk that ignores case, was tried.

Below, messages are in date order, and "old" is a first message, "pages 1-2", that attaches NJ_01.tif and NJ_02.tif.

### Bugs
**1. Pasted pages are put in the wrong order, with no Check line.**
- Input: `--pages 3`, and one message, "pages 1-3", whose HTML shows three inline images in this order: `Pasted Graphic.png`, `Pasted Graphic 1.png`, `Pasted Graphic 2.png`.
- Right: pages 1, 2 and 3 in that order, or at least a Check line. A mail program made up those names, and NOTES.md says that a name like image004.png has no number. `PastedGraphic.png`, `PastedGraphic-1.png` and `PastedGraphic-2.png` do come out right.
- Got: the first image is page 3, the second is page 1 and the third is page 2, with exit code 0. The lines for pages 1 and 2 aren't even marked as guesses.
- Under "pages 1-2", these pairs are swapped too, with exit code 0:
  - `mceclip0.png`, `mceclip1.png`
  - `Screenshot from 2027-01-01 10-15-02.png`, `Screenshot from 2027-01-01 10-15-40.png`
  - random names, as in `kQzXw2LmNbVcRtYa.png`, `HgFdSa7JkLoIuYtr.png`

**2. A mailbox that's plainly cut short gives old art, with no Check line.**
- Input: `--pages 2`, and old, then "Script notes" with notes.docx attached, then "p1 rev" with a new NJ_01.tif. Cut the file in the middle of a line of notes.docx, as an export or a copy that stopped would.
- Right: a warning, and an exit code other than 0. The mailbox ends in mid-line with no closing boundary, which are both of the signs of a cut in NOTES.md, and any revision after that is lost. README.md's limits only allow for a single-part message that's cut at a line's end.
- Got: the old page 1, "Wrote 2 of 2 pages." and exit code 0. It's the same if the cut is in the art of a message that a later-dated one has replaced, or in the headers of "p1 rev" before its page number.

**3. A part of the mail's own formatting is saved in place of the pasted page.**
- Input: `--pages 1`, and one multipart/related message, "p1". Its HTML shows the art, image001.png. Beside that is `oledata.mso`, as Outlook may add: application/octet-stream, marked inline, with a Content-ID.
- Right: image001.png, or at least a Check line. The editor attached nothing, so SPEC.md's preference for an attached file doesn't apply. The result follows "Only a picture can be inline" in NOTES.md, but nobody could letter it.
- Got: `page-01.mso  attached oledata.mso`, no picture, and exit code 0. It's the same with an inline image001.wmz (application/x-ms-wmz) that the HTML refers to. There's only a Check line if an older message has a picture for the page.

### For the owner to decide
Each of these follows the rules as they're written, and gave old or wrong art with no Check line and exit code 0. README.md's limits don't spell them out.
- **A forward about another page.** After old, "p1 rev" attaches page 1 and forwards a "p2 rev" that has new art. Page 2 stays old, even if the file is named p2.tif.
- **Old art that comes round again.** After "p1" and "p1 rev", the first message is forwarded as "Fwd: p1", and its art wins. So does old art in a bounce, or quoted inline under "AW: p1" when the revision was inline too. So does an old forward's attachment beside newly pasted art.
- **Files that are attached but marked inline,** as Apple Mail marks pictures. After old, "new art" with such an NJ_01.tif is passed over as pasted.
- **Wrappers that aren't opened.** After old, "see below" with only a .msg file and a winmail.dat is passed over. An .eml that can't be decoded, beside an inline preview, gives the preview.
- **An attached script beside pasted art.** If "p1" has both, and is the first message for the page, script.pdf becomes page 1.
- **A signature in place of a page that never came.** "pages 1-2" attaches only NJ_01.tif, and its inline signature, image001.png, becomes page 2.
- **Art that's sent as PDFs.** NJ_01.pdf under "p2 rev" replaces NJ_02.pdf. A script.pdf under "Re: pages 1-2" replaces both pages' PDFs. A lone fixed.psb with no image type becomes all of "pages 1-3".
- **A number after the page's.** Under "pages 1-2", NJ_02_600.tif and NJ_01_600.tif go by order, and are swapped. NJ_01_fix2.tif and NJ_02_fix1.tif are swapped by name.
- **A count or a date after "page".** After old, art.tif under "Revised pages (1)" replaces page 1, and under "Revised page - 2 Jan" it replaces page 2.

One more bears on the first open question in NOTES.md. With `--keep-names`, if all.pdf under "pages 1-3" is followed by a new all.pdf under "p2", the older file keeps the name, and the revision is page-02.pdf. The exit code is 0.

## 2027-01-07, a second look
I ran the built program where the review above didn't: the forms of the command line, the ways that HTML refers to a part, signed, digest, AppleDouble and uuencoded mail, broken boundaries, joined exports, names of up to 256 bytes, and each of README.md's limits. Also 1,500 random mailboxes with right and wrong Content-Length fields, a 4.4 GB mailbox (8 s), and a run that was killed in mid-save and run again. Those three came out right, and nothing panicked. All the mail was handmade, so I can't say how often a real mail program writes what bugs 4 and 5 need.

The code hasn't changed, so bugs 1 to 3 stand. "Old" means the same as above.

### Bugs
**4. An attached picture that the text only links to is taken as inline, so a preview beats it.**
- Input: `--pages 1`, and one message, "p1". It has art.tif, marked `attachment`, with `Content-ID: <a>`, and a preview, p1.png, marked `inline`, with `Content-ID: <b>`. Its HTML is `<img src="cid:b"> Full size: <a href="cid:a">art.tif</a>`.
- Right: art.tif, by SPEC.md and rule 3. It's marked as attached and the HTML doesn't show it, so NOTES.md doesn't make it inline. Without the link, art.tif is chosen.
- Got: `page-01.png  inline p1.png`, no Check line, and exit code 0.
- It breaks rule 11 too. After old, "new art" with such a linked NJ_01.tif gets no Check line: page 1 stays old, with exit code 0. It's the same if there's no HTML, and the plain text has `NJ_01.tif<cid:a>`.

**5. A picture that the HTML does show can be taken as attached, so a signature replaces the art.**
- Input: `--pages 2`, and old, then a multipart/related "Re: p1". Its HTML is `<img src="cid:a">`, and its one file is the signature, banner.png, marked `attachment`, with `Content-ID: a`, without angle brackets.
- Right: it's inline, since NOTES.md says that a picture is "if the message's HTML shows it". So it needs a Check line, as a reply's image and by rule 9. With `Content-ID: <a>` it gets one.
- Got: `page-01.png  attached banner.png`, no Check line, and exit code 0.
- It's the same in two forms that the standards allow: `src="CID:a"` with `Content-ID: <a>`, and `src="banner.png"` with `Content-Location: banner.png` on a named part that has no disposition.
- In all three forms, two inline images under "pages 1-2" are swapped, with exit code 0, if they're stored in the other order than they're shown. So are they with `src="cid:a&#64;x"` for `<a@x>`. NOTES.md says that they go in the HTML's order.

**6. If `--decisions` is given twice, the first file is silently ignored.**
- Input: old, then my own proof, NJ_01.tif, under "Re: p1" from me@example.com. mine.txt has `skip from me@example.com`, and issue.txt has only a comment. Run with `--pages 2 --decisions mine.txt --decisions issue.txt`.
- Right: both files apply, or the run stops with 2. Rule 15 says that no decision is silently ignored. Many commands do take the last of a repeated option, but neither README.md nor `--help` says that this one does.
- Got: my proof is page 1, with no Check line and exit code 0. The first file needn't even exist.
- A decision is lost in the same way if it follows a comment whose line ends in CR alone or in U+2028, as in `# mine\rskip from me@example.com\r`.

### For the owner to decide
These follow the rules as they're written. Each gave old or wrong art with no Check line and exit code 0, and neither README.md's limits nor the review above spells it out.
- **A warning that goes away.** After old, "Re: p1" attaches new NJ_01.tif and NJ_02.tif, and gets a Check line for the second. Once a later "p1 rev" comes, that line is gone, and page 2 is still old. If the art is all pasted, an extra NJ_02.png under "p1 rev" gets no line in the first place.
- **A narrower file beside a spread.** After old, "pages 1-2 rev" attaches the spread NJ_01-02.tif and a close-up, panel_2.jpg, and the close-up becomes page 2. If it attaches the new spread and forwards old, both pages stay old.
- **A forward that names more pages.** "Fwd: p1" forwards "pages 1-2" with both files, and has an inline signature. If page 1 hasn't come before, the signature becomes page 1.
- **Art with "logo" in its name.** Under "p1", an attached title_with_logo.tif loses to its pasted preview. After old, NJ_logo_fixed.tif under "title fixed" is passed over.
- **A page's number after "rev" or in brackets.** After old, NJ_rev_02.tif or `NJ (02).tif` under "Re: p1" replaces page 1.
- **A message that's lost where two exports are joined.** If the first is cut in mid-line in an unrelated message, or the second starts with a byte order mark, the second's first message isn't seen. Nor is one whose separator is just `From MAILER-DAEMON`.
- **Broken mail under a subject with no page.** After old, "new art" is passed over if its boundary never appears, or if its attachment comes after the closing boundary. So is a piece of a split message (message/partial).
- **A stand-in for the art.** After old, a text/plain NJ_01.tif that says "This attachment was removed." replaces page 1 under "p1 rev". A lone Dropbox.url under a first "pages 1-2" becomes both pages.
- **A correction in the same minute.** If "p1 rev" is sent again 45 seconds later with the right file, skipping the first can skip both, and page 1 goes back to old. The only sign is "Skipped 2 messages."

One does get a Check line, but is likely to be common: a lone NJ_01-03.pdf under "pages 1-3" is only page 3, and pages 1-2 are listed as never received.

README.md's limits are real. These each gave old or wrong art with exit code 0: pasted art under "new art", a PDF under "pages 1 2" or "p1 - 2 Jan", deleted mail, a draft, a date in 2037, an unreadable date, scan_02.tif before scan_01.tif, an attached banner.png, logo_2027.png or logo@2x.png, and a single-part message that's cut at a line's end. Deleted mail and drafts seem the most worth a Check line, since they counted even with Thunderbird's and Gmail's marks on them.
