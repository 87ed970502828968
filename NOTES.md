# Notes

## Open questions about the spec
- **What if the latest message that names a page has no file for it?** A reply such as "Re: p12 rev" that only says thanks is one. The spec takes the page from the latest message that names it, and that one has nothing to give. So the page comes from the latest message that does have a file for it, and the later message is pointed out.
- **Which file is which page, when a subject names several?** The spec doesn't say. File names decide where they can, and otherwise the order of the files does.

## Rules that must always hold
1. A subject gives me its pages in ascending order, each once, and all between 1 and the page count. One that names no pages gives none.
2. I never letter an old version: each page comes from the latest message, by date, that names it and has a file for it.
3. If one message has a page both attached and pasted inline, I get the attached file.
4. A page never comes from a message that doesn't name it.
5. Every page of the issue is either written out or listed as never received, and never both.
6. The file I get is the one that the editor sent, byte for byte.
7. None of my own files is overwritten or removed.
