# Reviews

## 2027-01-09, after typo fixes (24e5875)
Below, "/" separates lines. A line is 100 wide, each letter 10, and the spaces are 2, 5 and 10, as in
example/verse.json.

### Bug: untouched exercises lose their line breaks to make room that's then left empty
Take over this book of one page, with `lines_per_page` 7 and every `space` 5:

| Paragraph | Its lines |
|-|-|
| 1 | aaa |
| 2 | b / c |
| 3, an exercise | d / e |
| 4 | fffffffff / ggg |

Draft "aaa" to "aaa jjjjjjjjj kkkkkkkkk" in paragraph 1, and "fffffffff ggg" to "ggg" in paragraph 4.
Release both in one printing.

- **The right answer** is "aaa / jjjjjjjjj / kkkkkkkkk / b c / d / e / ggg". One correction adds two lines
  and the other frees one, so the page is one line short. By NOTES.md the paragraph nearest to the one
  that grew gives up lines first. That's paragraph 2, and its line is enough. The service itself gives
  this answer if the cut is released one printing earlier.
- **The program** releases "aaa / jjjjjjjjj / kkkkkkkkk / b c / d e / ggg". The exercise's choices are run
  together, and the page's seventh line is empty. The report doesn't mention it.

It grows with the cut. A page of 31 lines had ten untouched exercises, each "a b / c d", between a
paragraph that gained ten lines and one that lost nine. One exercise had to be closed up. All ten were,
and nine lines were left empty. No word is lost, and the page numbers and plates are right.

### For the owner to decide
I saw each of these. README.md or NOTES.md allows or names them, but they could hurt a user.
1. **Should the chair be told when verse or an exercise loses its line breaks?** The report only says
   `fitted`, so it takes reading each page's proof to find out. It happens in ways that are easy to miss:
   - A typo fix that its line can't hold. In the exercise "aaa bbb ccc / d / e / f", "ccc" to "cccc" gives
     "aaa bbb / cccc d e f", on a page with two lines to spare. Breaking just that line would fit.
   - A correction to another paragraph. One word added to prose at the foot of a full page turned the
     exercise "pp qq / a rr / b ss" into "pp qq a rr b / ss", though the next page had five free lines.
     That saves a plate, but the choices no longer read as choices.
   - The nearest paragraph goes first even if a further one has to go anyway. On a full page of
     "aaa", the exercise "b / c" and the poem "d / e / f / g", adding two lines to "aaa" closes up both, and
     leaves two lines empty. The poem alone would have done.
2. **A word that the printer broke across lines stays broken wherever it lands.** In
   "aaa bbb cc- / dd eee fff / ggg", deleting "aaa" prints "bbb cc- dd" as one line, with no warning.
3. **A book that's printed with wordspaces (፡) and no spaces may be refused.** "ሀለመ፡ሰሀ፡ለመ።" is exactly a
   line wide, and gets `too_wide`, since a space is added after each ፡. Lines that do fit come back with
   those spaces, so a new plate would differ from the old ones in lines that nobody corrected.
4. **A report's `page` can be one that didn't change.** "bbb ggg" to "bbb gxg", across a page break, is
   reported on page 1, and the typo is on page 2.
5. **One member can still stop all drafting by filling memory.** With a limit of 512 MB, it took 12
   seconds and 5,710 withdrawn drafts, well under the 20,000 allowed. Another member's draft then got
   507. The chair could still release. Rule 10 allows this.

### What else I tried, and found right
- About 90,000 releases of random books that were taken over, through the built server, against a model
  of my own: the text, exercises, sizes, changed pages, proofs against released pages, and each typo
  fix's lines and spaces. No paragraph with only typo fixes lost lines that its page had room for.
- The largest inputs: 250,000 words, 200,000 exercises, 65,000 widths, 500 drafts of 2,000 characters,
  and over 60 large editions in one store. No request took over 1.3 s. A book that was grown past a million
  words had its plan refused, as NOTES.md says, and was released once those drafts were withdrawn.
- Extreme numbers, odd white space and characters, and strangers, teachers and members on routes that
  aren't theirs.
- Repeats with an `Idempotency-Key`, also across a restart, and drafts, releases and handovers at once.
- Kills during a release, a second server on the same data, data behind a link, a journal cut short
  (it refuses to start), and data that was saved by the first version.

## 2027-01-09, a second look (e992d7f)
The measurements are as above. Each book is taken over with no `space` given and one page to a plate,
unless it says otherwise. "|" separates pages. In all three bugs the words are right, and so is the list
of plates for the pages that came out.

### Bug 1: a cut on one page replaces the next page's plate too
With `lines_per_page` 3, paragraph 1 is "we saw it / the cat ran | the dog / sat / up". To delete "the cat
ran", quote the word that stays after it: draft "the cat ran the" to "the", and release.

- **The right answer** is "we saw it | the dog / sat / up", with page 1 and plate 1 changed. All of the cut
  is on page 1, and by NOTES.md a correction is contained on its own page if it can be. The service gives
  this answer for the same cut drafted as "it the cat ran" to "it".
- **The program** releases "we saw it / the | dog sat up", and lists plates 1 and 2. The school pays for
  a plate that it didn't need, a word changes pages, and page 2 loses its line breaks.

It happens when the cut words begin with the same word as the text overleaf, as two sentences often do.
Quoting more words on either side as well doesn't help. With a vocabulary of ten words, about one in 40
random cuts that quoted across a page break cost a plate too many.

### Bug 2: one correction with an edit on each side of a page break moves words off a page with room
With `lines_per_page` 3, paragraph 1 is "aaa bbb ccc | ddd", and the exercise "p q / r s" fills page 2.
Draft "aaa bbb ccc ddd" to "xxx yyy zzz aaa bbb ccc dxd", as a member would who quotes a whole sentence.

- **The right answer** is "xxx yyy zzz / aaa bbb ccc | dxd / p q / r s". Page 1 has two free lines, and by
  README.md prose moves to a neighboring page only if it must. The service gives this answer if the two
  edits are drafted separately.
- **The program** releases "xxx yyy zzz | aaa bbb ccc / dxd / p q r s". Three words that were only quoted
  move to page 2, and the untouched exercise's choices are run together to make room for them. Page 1
  still has its two free lines. The report doesn't mention any of it.

A cut does the same the other way: quoted words are pulled back from page 2.

### Bug 3: words leave a page that can hold both of its corrections
With `lines_per_page` 2, paragraph 1 is "aaa bbbbb / ccccc ddd", and paragraph 2, "eee", is on page 2.
Draft "aaa" to "aaaaa", and then "bbbbb" to "bbbb b", as for a missing space. Release both in one printing.

- **The right answer** is "aaaaa bbbb / b ccccc ddd | eee", with plate 1 alone, since prose moves only if
  it must. The service gives this answer if the two are drafted in the other order.
- **The program** releases "aaaaa bbbb / b | ccccc ddd / eee", and lists plates 1 and 2.

It's rare: 9 of 63,000 random releases moved words although every page had room for its own. NOTES.md says
that each correction chooses its pages in its turn, so the owner may accept this. If so, README.md
shouldn't say that words stay on a page that has room for them.

### For the owner to decide
I saw each of these, and none breaks a written rule.
1. **Should a heading be tied to its page?** At two pages to a plate and 3 lines to a page, take
   "the end | unit two / aaa bbb ccc / ddd eee fff | ggg", where "the end" and "unit two" are paragraphs of
   their own. "ccc" to "ccc xxx" moves "unit two" to the foot of page 1 to save a plate, though page 3 has
   room. A unit's last page is usually short, so this will be common. The contents then give the wrong
   page, and the report doesn't say so.
2. **Should the chair be able to list the committee?** No route lists its members, or gives the name for
   an id. So a new chair can't find or dismiss a member who has drafted nothing, and that member can still
   read every draft.
3. **Should the chair be able to add a character's width?** A correction that needs one that wasn't sent
   at first, such as a missing "?", gets `no_width` for the life of the edition. The only way out is to
   send the book again, and teachers then see both editions for good.
4. **Should words added between two pages go on the one that changes anyway?** In "ddd eee | ggg", with a
   typo fix in "ddd" and room on page 1, "eee ggg" to "eee xxx ggg" puts "xxx" on page 2, and costs its plate.

### What else I tried, and found right
- 63,000 releases of random books, set by the service or taken over with pictures, four reprints each,
  with folded plates and front matter. For the 26,000 with one correction within a page, a search of every
  page break agreed on whether it fits and on the fewest plates, and a model agreed on its `obstacle`.
  Earlier printings never changed. With several corrections, I saw one change a page three from where any of
  them was printed, a gap that README.md names.
- 150,000 plans with one correction that quotes across a page break. No insertion cost a plate too many.
- Long histories: 40 printings of a 2,000-page book with 19,500 corrections, and 4,000 printings of a
  small one, then a restart. Also 500 corrections that all wait on the densest pages, and pages of one
  repeated word. No plan took a second.
- Ethiopic names and passwords, a role sent on joining, a chair who dismisses themselves, an
  `Idempotency-Key` used by another caller, on another edition or after a dismissal, misspelled and
  repeated JSON fields, and odd cursors. A retried `POST /join` gets 409 and a retried `POST /password` 401,
  not the first reply as README.md says, but logging in then works.
- A data file that can't grow (507, and nothing is lost), and a data folder that's removed or replaced
  while in use (writes get 503).
