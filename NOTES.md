# Notes

## What must always hold
1. Within an edition, every exercise stays on the page where it was first printed, and the book keeps
   its number of pages.
2. No line is wider, by its characters' widths, than the edition allows, and no page of any printing
   has more lines than its `max_lines`.
3. The replacement list names exactly the plates that carry a changed page, with the pages on each,
   counting the front matter.
4. A reprint has the last printing's words, with the corrections that fit and no other change. Every
   other open correction is on the teachers' list of those that had to wait, and the reprint has no
   room for it within the pages' `max_lines`.
5. A released printing never changes.
6. Only the chair of the moment releases a printing, appoints or dismisses a member, or hands over the
   office. The printing that's released is the one that the chair saw.
7. Only the committee drafts corrections, and teachers don't see a draft until a printing is released.
8. After a handover, or a start with a new chair, exactly one account is the chair, even across a
   crash or two handovers at once.
9. A token stops working once it's logged out, or its account's password is changed.
10. Nothing that a member drafted and withdrew can keep anyone else from drafting. This needn't hold
    once memory runs out, since withdrawn drafts keep their text, with no limit in bytes.
11. A book that's taken over has, as printing 1, exactly the words that were sent, on the same lines
    and pages, with any spaces that were given.
12. If a printing's only correction is a typo fix whose new word is no wider than the old, every other
    word of the book stays on its line, and every other line is exactly as it was.
13. A printing's only correction, however much it quotes, changes just one page if its edits are all
    there and that page has room. If it needs its neighbors, it takes the run of nearby pages with the
    fewest plates.
14. If every page can hold its own words with the corrections that fit, no word changes pages, in
    whatever order they were drafted.
15. A paragraph whose words on a page are unchanged never loses its line breaks if that page is left
    with enough empty lines to have kept them. Nor does one with only typo fixes that its lines can hold.

## Other rules
These are the ones that neither SPEC.md nor README.md gives.

### Books
- An exercise is one paragraph, and is never split. A book with one that's longer than a page is refused.
- Words are never hyphenated. Text with a word wider than a line, or a character with no width, is refused.
- A stop with a space before it is a word of its own, and may begin a line.
- A book that's sent as `pages` is held to the size limits, and each `max_lines` to its range, before its lines are looked at. So a book that breaks one of those gets that 400, with no `problems`. A page of over 100 lines gets `too_many_lines`.
- A sent page may leave out `lines` if it has none. A `max_lines` of null gets 400, and a `space` of null counts as not given.
- A sent line is compared with the line before it as that was sent, even if that one is faulty.
- Plates are numbered from the first page of the front matter, so one that carries only front matter is never listed.
- The last folded sheet is taken to be a whole one, filled out with blank pages.

### Drafts and releases
- A correction changes words within one paragraph. It can't add or remove a paragraph, and to delete words it has to quote one that stays.
- Two open corrections can't share a word. The second is refused until the first is printed or withdrawn.
- The chair may release a printing that changes nothing, which still gives teachers the waiting list.

### Which page words go on
- Corrections that shorten the text are fitted first, and then the rest, oldest first. Those that are left are tried again in that order, until no more fit.
- Once no more fit, as many page breaks as can go back to where they were printed do, and those that wait are tried again. A break goes all the way back, or stays.
- If a quoted word could be matched in two places, the match that's followed by the same word wins. Pages that a correction quotes before its first edit or after its last are left as they were.
- Words that could go on either of two pages take the later one's room in their turn. They move to the earlier to make room for another correction, unless that's too far away, and then it waits.
- One run takes in every page that a correction overflows, and any between them. Crossing a page with a `max_lines` of 0 adds no plate. Each correction chooses its run in its turn, so the whole list of plates may not be the shortest possible.
- A plate is worth more than a full last line. Where a paragraph runs over to the next page, its last line on this one may be left short, so that the next page needn't change. Words added at a page's head or foot that it can't hold all go on its neighbor, if that saves a plate, and pass a blank one only to save another.
- Prose may flow onto a blank page, unless its `max_lines` is 0. Only exercises are tied to a page, so prose can drift a little further with each printing.
- A page that loses words is left short, or even blank, and the pages after it don't move up.
- A waiting correction's obstacle is `exercise_would_move` if pushing the text on would push an exercise off its page, and otherwise `no_room`, even if an exercise is all that keeps it from room on an earlier page.

### Which paragraphs keep their lines
- When a page has to close up some of its paragraphs with only typo fixes, or some of its unchanged ones, those nearest to one that grew give up lines first. An unchanged one that gives up none is still kept. Lines that are then left empty go back to those that they can restore whole, furthest first.
- A paragraph still has only typo fixes on a page if another correction to it waits, or only quotes that page. If any of its words flow on or off the page, it's set again there as prose.
- Whether a line was full goes by the last printing. If it has since become its paragraph's last, it's spaced as a last line.

### Accounts
- A password has at least 8 characters and at most 4,096 bytes, and can't be a well-known one. A new one that breaks this rule gets 400 even if the old one is wrong. One that's forgotten can't be reset.
- A handover with a wrong password gets 403 whatever its id, one with no password 400, and one with no token 401. The new chair isn't asked first.
- If a new `CHAIR_NAME` can't be added, as when its password is too short, the service logs a warning and starts with the chair that it had.
- Stored data with several chairs keeps them until a handover, or a start with a new chair. A chair who names themselves is then the only one.
- A dismissed member's open corrections stay open, and so do a former chair's. Editions and accounts are never deleted.

### Sizes
- A new edition may have 8 MiB of JSON, 250,000 words, 2,000 pages, 10,000 words in a paragraph, 5,000 words and 100 lines on a page, and 65,536 character widths. A line may be 500 times the tightest space.
- Corrections aren't held to a new edition's limits on words. If a book grows past about a million words, its plan is refused for want of memory until drafts are withdrawn.
- An author's 20,000 drafts in an edition include those that were printed or withdrawn, and those from before a dismissal.
- `find` and `replace` may have 2,000 characters, a reason 500 and a title 200.
