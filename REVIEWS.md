# Reviews

## 2027-01-09, after typo fixes (24e5875)
Below, "/" separates lines. A line is 100 wide, each letter 10, and the spaces are 2, 5 and 10, as in
example/verse.json.

### Bug: untouched exercises lose their line breaks to make room that's then left empty
Take over this book of one page, with `lines_per_page` 7 and every `space` 5:

| Paragraph | Its lines |
|-|-|
| 1 | aaa |
| 2 | b / c |
| 3, an exercise | d / e |
| 4 | fffffffff / ggg |

Draft "aaa" to "aaa jjjjjjjjj kkkkkkkkk" in paragraph 1, and "fffffffff ggg" to "ggg" in paragraph 4.
Release both in one printing.

- **The right answer** is "aaa / jjjjjjjjj / kkkkkkkkk / b c / d / e / ggg". One correction adds two lines
  and the other frees one, so the page is one line short. By NOTES.md the paragraph nearest to the one
  that grew gives up lines first. That's paragraph 2, and its line is enough. The service itself gives
  this answer if the cut is released one printing earlier.
- **The program** releases "aaa / jjjjjjjjj / kkkkkkkkk / b c / d e / ggg". The exercise's choices are run
  together, and the page's seventh line is empty. The report doesn't mention it.

It grows with the cut. A page of 31 lines had ten untouched exercises, each "a b / c d", between a
paragraph that gained ten lines and one that lost nine. One exercise had to be closed up. All ten were,
and nine lines were left empty. No word is lost, and the page numbers and plates are right.

### For the owner to decide
I saw each of these. README.md or NOTES.md allows or names them, but they could hurt a user.
1. **Should the chair be told when verse or an exercise loses its line breaks?** The report only says
   `fitted`, so it takes reading each page's proof to find out. It happens in ways that are easy to miss:
   - A typo fix that its line can't hold. In the exercise "aaa bbb ccc / d / e / f", "ccc" to "cccc" gives
     "aaa bbb / cccc d e f", on a page with two lines to spare. Breaking just that line would fit.
   - A correction to another paragraph. One word added to prose at the foot of a full page turned the
     exercise "pp qq / a rr / b ss" into "pp qq a rr b / ss", though the next page had five free lines.
     That saves a plate, but the choices no longer read as choices.
   - The nearest paragraph goes first even if a further one has to go anyway. On a full page of
     "aaa", the exercise "b / c" and the poem "d / e / f / g", adding two lines to "aaa" closes up both, and
     leaves two lines empty. The poem alone would have done.
2. **A word that the printer broke across lines stays broken wherever it lands.** In
   "aaa bbb cc- / dd eee fff / ggg", deleting "aaa" prints "bbb cc- dd" as one line, with no warning.
3. **A book that's printed with wordspaces (፡) and no spaces may be refused.** "ሀለመ፡ሰሀ፡ለመ።" is exactly a
   line wide, and gets `too_wide`, since a space is added after each ፡. Lines that do fit come back with
   those spaces, so a new plate would differ from the old ones in lines that nobody corrected.
4. **A report's `page` can be one that didn't change.** "bbb ggg" to "bbb gxg", across a page break, is
   reported on page 1, and the typo is on page 2.
5. **One member can still stop all drafting by filling memory.** With a limit of 512 MB, it took 12
   seconds and 5,710 withdrawn drafts, well under the 20,000 allowed. Another member's draft then got
   507. The chair could still release. Rule 10 allows this.

### What else I tried, and found right
- About 90,000 releases of random books that were taken over, through the built server, against a model
  of my own: the text, exercises, sizes, changed pages, proofs against released pages, and each typo
  fix's lines and spaces. No paragraph with only typo fixes lost lines that its page had room for.
- The largest inputs: 250,000 words, 200,000 exercises, 65,000 widths, 500 drafts of 2,000 characters,
  and over 60 large editions in one store. No request took over 1.3 s. A book that was grown past a million
  words had its plan refused, as NOTES.md says, and was released once those drafts were withdrawn.
- Extreme numbers, odd white space and characters, and strangers, teachers and members on routes that
  aren't theirs.
- Repeats with an `Idempotency-Key`, also across a restart, and drafts, releases and handovers at once.
- Kills during a release, a second server on the same data, data behind a link, a journal cut short
  (it refuses to start), and data that was saved by the first version.
