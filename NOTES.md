# Notes

## Open questions for the owner
- **How near is "nearby"?** A correction is contained on its own page if it can be. If not, prose may
  cross page breaks up to two pages either side of it. Otherwise it waits. Only exercises are tied to
  a page, so prose can drift a little further with each printing.
- **Is a plate worth more than a full last line?** It's taken to be. Where a paragraph runs over to
  the next page, its last line on this one may be left short, so that the next page needn't change.
- **Which pages share a plate?** Each edition says: consecutive pages, or one side of a folded sheet.
- **Who is a teacher?** Anyone who signs up. They see only what has been released.
- **What about a book that's already in print?** The service sets the first printing itself. It can't
  take over page breaks that were made elsewhere.

## What must always hold
1. Within an edition, every exercise stays on the page where it was first printed, and the book keeps
   its number of pages.
2. No line is wider, and no page has more lines, than the edition allows.
3. The replacement list names exactly the plates that carry a changed page.
4. A reprint has the last printing's words, with the corrections that fit and no other change. Every
   other open correction is on the teachers' list of those that had to wait.
5. A released printing never changes.
6. Only the chair releases a printing, and it's the one that the chair saw. Only the committee drafts
   corrections, and teachers don't see a draft until a printing is released.
