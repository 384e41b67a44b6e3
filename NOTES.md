# Notes

## Open questions for the owner
- **May a withdrawn draft lose its text, or a member's drafts be limited in bytes?** Rule 10 fails if
  memory runs out, since withdrawn drafts are kept whole and listed. 20,000 short ones take under 20 MB,
  but one of 1,000 words takes 67 KB. With `STET_MEMORY=1G`, a member drafted and withdrew 11,382 of
  those in 18 s, and other members' drafts then got 507. The chair could still draft and change roles,
  but only more memory ends it. Either cure changes what members see or may do, so neither is built.

## What must always hold
1. Within an edition, every exercise stays on the page where it was first printed, and the book keeps
   its number of pages.
2. No line is wider, by its characters' widths, and no page has more lines, than the edition allows.
3. The replacement list names exactly the plates that carry a changed page, with the pages on each.
4. A reprint has the last printing's words, with the corrections that fit and no other change. Every
   other open correction is on the teachers' list of those that had to wait, and the reprint has no
   room for it.
5. A released printing never changes.
6. Only the chair releases a printing, and it's the one that the chair saw. Only the committee drafts
   corrections, and teachers don't see a draft until a printing is released.
7. After a handover, or a start with a new chair, exactly one account is the chair, even across a
   crash or two handovers at once.
8. Only the chair of the moment releases a printing, appoints or dismisses a member, or hands over the
   office.
9. A token stops working once it's logged out, or its account's password is changed.
10. Nothing that a member drafted and withdrew can keep anyone else from drafting.

## Other rules
- The service sets every first printing itself. It can't take over page breaks that were made elsewhere.
- Each edition says which pages share a plate: consecutive pages, or one side of a folded sheet.
- Anyone may join as a teacher, and teachers see only what has been released.
- An exercise is one paragraph, and is never split. A book with one that's longer than a page is refused.
- Words are never hyphenated. Text with a word wider than a line, or a character with no width, is refused.
- A word ends at ASCII white space, or at an Ethiopic wordspace or stop (፡ to ፨) that a letter follows. The mark is kept, and an adjustable space is set after it.
- A word doesn't end before a quotation mark or an Ethiopic numeral, unless a space is typed there. A stop with a space before it is a word too, and may begin a line.
- A correction changes words within one paragraph. It can't add or remove a paragraph, and to delete words it has to quote one that stays.
- Two open corrections can't share a word. The second is refused until the first is printed or withdrawn.
- Corrections that shorten the text are fitted first, and then the rest, oldest first. Those that are left are tried again in that order, until no more fit.
- "Nearby" is two pages. A correction is contained on its own page if it can be. If not, prose may cross page breaks up to two pages either side of it, and otherwise it waits. Only exercises are tied to a page, so prose can drift a little further with each printing.
- A correction that its own page can't hold takes the run of nearby pages that adds the fewest plates. Each chooses in its turn, so the whole list may not be the shortest possible.
- A plate is worth more than a full last line. Where a paragraph runs over to the next page, its last line on this one may be left short, so that the next page needn't change. Words added at a page's head or foot that it can't hold all go on its neighbor, if that saves a plate.
- A waiting correction's obstacle is `exercise_would_move` if pushing the text on would push an exercise off its page, and otherwise `no_room`, even if an exercise is all that keeps it from room on an earlier page.
- A page that loses words is left short, or even blank, and the pages after it don't move up.
- A report gives a correction's page as the one on which its quoted words begin in that printing.
- The chair may release a printing that changes nothing, which still gives teachers the waiting list.
- The last folded sheet is taken to be a whole one, filled out with blank pages.
- Stored data with several chairs keeps them until a handover, or a start with a new chair. A chair who names themselves is then the only one.
- A handover with a wrong password gets 403 whatever its id, one with no password 400, and one with no token 401. The new chair isn't asked first.
- A password has at least 8 characters and at most 4,096 bytes, and can't be a well-known one. A new one that breaks this rule gets 400 even if the old one is wrong. One that's forgotten can't be reset.
- If a new `CHAIR_NAME` can't be added, as when its password is too short, the service logs a warning and starts with the chair that it had.
- A dismissed member's open corrections stay open, and so do a former chair's. Editions and accounts are never deleted.
- A new edition may have 8 MiB of JSON, 250,000 words, 2,000 pages, 10,000 words in a paragraph, 5,000 words and 100 lines on a page, and 65,536 character widths. A line may be 500 times the tightest space.
- Corrections aren't held to a new edition's limits on words. If a book grows past about a million words, its plan is refused for want of memory until drafts are withdrawn.
- An edition may have 500 open corrections. Each author may draft 20,000 in an edition, counting those that were printed or withdrawn, or drafted before a dismissal.
- `find` and `replace` may have 2,000 characters, a reason 500 and a title 200.
