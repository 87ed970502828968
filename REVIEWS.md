# Reviews

## 2027-01-07, after `--keep-names`
I ran the built program on handmade mail: odd names, encodings and dates, forwards up to 120 deep, decisions, a mailbox cut at each byte, doubled, linked, replaced and emptied in use, two runs at once, a 300 MB file, 30,000 messages and 3,000 pages. Nothing panicked or took over 3 s. On 1,500 random mailboxes, `--keep-names` gave every page the same bytes as a run without it. I found no bug in that option or in the decisions. No real mail program's export, or disk that ignores case, was tried.

Below, messages are in date order, and "old" is a first message, "pages 1-2", that attaches NJ_01.tif and NJ_02.tif.

### Bugs
**1. Pasted pages are put in the wrong order, with no Check line.**
- Input: `--pages 3`, and one message, "pages 1-3", whose HTML shows three inline images in this order: `Pasted Graphic.png`, `Pasted Graphic 1.png`, `Pasted Graphic 2.png`.
- Right: pages 1, 2 and 3 in that order, or at least a Check line. A mail program made up those names, and NOTES.md says that a name like image004.png has no number. `PastedGraphic.png`, `PastedGraphic-1.png` and `PastedGraphic-2.png` do come out right.
- Got: the first image is page 3, the second is page 1 and the third is page 2, with exit code 0. The lines for pages 1 and 2 aren't even marked as guesses.
- Under "pages 1-2", these pairs are swapped too, with exit code 0:
  - `mceclip0.png`, `mceclip1.png`
  - `Screenshot from 2027-01-01 10-15-02.png`, `Screenshot from 2027-01-01 10-15-40.png`
  - random names, as in `kQzXw2LmNbVcRtYa.png`, `HgFdSa7JkLoIuYtr.png`

**2. A mailbox that's plainly cut short gives old art, with no Check line.**
- Input: `--pages 2`, and old, then "Script notes" with notes.docx attached, then "p1 rev" with a new NJ_01.tif. Cut the file in the middle of a line of notes.docx, as an export or a copy that stopped would.
- Right: a warning, and an exit code other than 0. The mailbox ends in mid-line with no closing boundary, which are both of the signs of a cut in NOTES.md, and any revision after that is lost. README.md's limits only allow for a single-part message that's cut at a line's end.
- Got: the old page 1, "Wrote 2 of 2 pages." and exit code 0. It's the same if the cut is in the art of a message that a later-dated one has replaced, or in the headers of "p1 rev" before its page number.

**3. A part of the mail's own formatting is saved in place of the pasted page.**
- Input: `--pages 1`, and one multipart/related message, "p1". Its HTML shows the art, image001.png. Beside that is `oledata.mso`, as Outlook may add: application/octet-stream, marked inline, with a Content-ID.
- Right: image001.png, or at least a Check line. The editor attached nothing, so SPEC.md's preference for an attached file doesn't apply. The result follows "Only a picture can be inline" in NOTES.md, but nobody could letter it.
- Got: `page-01.mso  attached oledata.mso`, no picture, and exit code 0. It's the same with an inline image001.wmz (application/x-ms-wmz) that the HTML refers to. There's only a Check line if an older message has a picture for the page.

### For the owner to decide
Each of these follows the rules as they're written, and gave old or wrong art with no Check line and exit code 0. README.md's limits don't spell them out.
- **A forward about another page.** After old, "p1 rev" attaches page 1 and forwards a "p2 rev" that has new art. Page 2 stays old, even if the file is named p2.tif.
- **Old art that comes round again.** After "p1" and "p1 rev", the first message is forwarded as "Fwd: p1", and its art wins. So does old art in a bounce, or quoted inline under "AW: p1" when the revision was inline too. So does an old forward's attachment beside newly pasted art.
- **Files that are attached but marked inline,** as Apple Mail marks pictures. After old, "new art" with such an NJ_01.tif is passed over as pasted.
- **Wrappers that aren't opened.** After old, "see below" with only a .msg file and a winmail.dat is passed over. An .eml that can't be decoded, beside an inline preview, gives the preview.
- **An attached script beside pasted art.** If "p1" has both, and is the first message for the page, script.pdf becomes page 1.
- **A signature in place of a page that never came.** "pages 1-2" attaches only NJ_01.tif, and its inline signature, image001.png, becomes page 2.
- **Art that's sent as PDFs.** NJ_01.pdf under "p2 rev" replaces NJ_02.pdf. A script.pdf under "Re: pages 1-2" replaces both pages' PDFs. A lone fixed.psb with no image type becomes all of "pages 1-3".
- **A number after the page's.** Under "pages 1-2", NJ_02_600.tif and NJ_01_600.tif go by order, and are swapped. NJ_01_fix2.tif and NJ_02_fix1.tif are swapped by name.
- **A count or a date after "page".** After old, art.tif under "Revised pages (1)" replaces page 1, and under "Revised page - 2 Jan" it replaces page 2.

One more bears on the first open question in NOTES.md. With `--keep-names`, if all.pdf under "pages 1-3" is followed by a new all.pdf under "p2", the older file keeps the name, and the revision is page-02.pdf. The exit code is 0.
