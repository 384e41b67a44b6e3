# Reprints That Keep Their Pages

An HTTP service that fits textbook corrections into a new printing, so that page forty means the same
thing in old and new copies. Committee members draft corrections. The service tightens or loosens
nearby lines to contain each one, and moves prose to a neighboring page only if it must. The chair
sees which corrections fit and which plates to replace, and releases the printing. Teachers get its
pages, and the corrections that had to wait. The service can set a book's first printing itself, or
take over one that's already in classrooms.

## Running it

    stet build
    CHAIR_NAME=almaz CHAIR_PASSWORD='a long password' tmp/main

It listens on `HOST` and `PORT` (127.0.0.1:8080), and keeps its data in the folder `DATA` (data/).
In another shell, this adds a two-page book, drafts one correction that fits and one that doesn't,
and releases the second printing:

    field() { python3 -c "import json, sys; print(json.load(sys.stdin)['$1'])"; }
    api() { curl -s "127.0.0.1:8080$1" ${TOKEN:+-H "Authorization: Bearer $TOKEN"} ${2:+--json "$2"}; echo; }

    TOKEN=$(api /login '{"name": "almaz", "password": "a long password"}' | field token)
    BOOK=/editions/$(api /editions @example/edition.json | field id)
    api $BOOK/corrections '{"paragraph": 1, "find": "ሦስት", "replace": "አምስት", "reason": "The picture has five"}'
    api $BOOK/corrections '{"paragraph": 4, "find": "ይሆናሉ?", "replace": "ይሆናሉ? ሁለት እና ሦስት ሲደመሩ ስንት ይሆናሉ? አንድ እና አራት ሲደመሩ ስንት ይሆናሉ?"}'
    api $BOOK/plan
    api $BOOK/printings '{"revision": 3}'
    api $BOOK/printings/2/pages/1

## Taking over a book

To bring in a book as it was printed, send `POST /editions` its `pages` in place of `paragraphs`, as in
[example/printed.json](example/printed.json). They become printing 1, and are corrected like any other.
- Each page has its `lines`, perhaps none. Each line has `paragraph`, `text`, and perhaps `kind` (prose
  by default) and `space`. A line without `space` is spaced as the service spaces its own.
- A line's end ends a word, so a word that's broken across lines counts as two. An exercise that runs
  over a page has to be sent as two paragraphs.
- A page with pictures has `max_lines`, from 0 to `lines_per_page`, which is the default. No reprint puts
  more lines there. Prose may cross a page whose `max_lines` is 0, which still counts as a nearby page.
- A page's `number` and a line's `width` are ignored, so pages read from the service can be sent back.

A book with mistakes gets 400 `bad_pages`, and nothing is saved. Its `problems` are the first 100 faulty
lines, each with its `page`, its `line` on that page and the first `error` here that applies.

| `error` | The line |
|-|-|
| `blank` | Has no words |
| `no_width` | Has a character with no width |
| `bad_space` | Has a space outside the edition's tightest and loosest |
| `too_wide` | Doesn't fit at its space, or at the tightest if it has none |
| `out_of_order` | Has neither the paragraph number and kind of the line before, nor the next number. The first line must be paragraph 1 |
| `exercise_split` | Continues an exercise, and is first on its page |
| `too_many_lines` | Is beyond its page's `max_lines` |

## Fixing a typo

A correction is a typo fix if it swaps one word for one other. It may quote unchanged words on either
side, even from another line or page, and is drafted and reported like any correction. Where typo fixes
are all that changes a paragraph's words on a page, in prose or an exercise of any edition:
- The paragraph keeps its line breaks there, and each new word stands where the old one stood.
- Each line keeps its space, except a full line with a fix, which is spaced again like one that's sent
  without `space`. A full line has several words, couldn't have taken a space one unit wider, and isn't
  its paragraph's last.

Any other correction still sets its paragraph again as prose on that page, even if it's verse, as in
[example/verse.json](example/verse.json). So to mend two words of a poem, draft two corrections.

No line or page may be too large, so a typo fix has to give in at times:
- A line that a wider word would overflow takes the widest space that fits. If none does, the paragraph
  is set again as prose on that page.
- So is a paragraph whose lines another correction needs, if closing up the page's paragraphs that have
  no such fixes wouldn't make room. That comes before words pass to a neighboring page.

## Quoting across a page break

A correction may quote words from several pages, and edit any of them. The words that it only quotes
stay on their page, if that has room. If the new text can be had by changing just one of those pages,
and that one has room, no other changes. If several could take it alone, the last does.

Otherwise one rule says which words are only quoted: as many as `find` and `replace` have in common, in
the same order. Between two of them, the new words take the old ones' places one for one, and any more go
with the last. Words that are only added at a page break go on the later page.

The rule's limit is that it goes by spelling alone. A word that's moved past others counts as new, and
a "the" that a rewording happens to reuse counts as quoted, which can take the new words around it to
its page. To say exactly what goes on which page, draft a correction for each.

If a page hasn't room, the correction takes the run of pages that adds the fewest plates, within two of
any page that it quotes.

## The chair

There's one chair, who leaves by handing the office to another account. If the chair is lost, start
the service with a `CHAIR_NAME` that has never been used, and that new account is the chair. Either
way, every other chair becomes a teacher at that moment, even if signed in, and can be appointed like
anyone else. Starting with a name that's in use changes nobody's role or password, so a restart never
undoes a handover, and the chair changes their password by `POST /password` like everyone else.

## Routes

Anyone who joins is a teacher, until the chair appoints them to the committee. Each role may also do
what's listed above it.

| Who | Route | |
|-|-|-|
| Anyone | `POST /join`, `POST /login` | Send `name` and `password`, and get an `id` and a bearer `token` |
| | `GET /healthz` | |
| Teacher | `POST /logout` | Ends the token that it's sent with |
| | `POST /password` | Send `old_password` and `new_password`, and get a new `token`, as from logging in. The account's earlier tokens stop working |
| | `GET /editions`, `GET /editions/:id` | The editions, or one with its measurements and each exercise's page |
| | `GET /editions/:id/printings/:n` | A printing's report, which has the corrections that had to wait |
| | `GET /editions/:id/printings/:n/pages`, `…/pages/:page` | Each page's `max_lines` and its lines, each with its `paragraph`, `kind`, `text`, `width` and the `space` between its words |
| Committee | `POST /editions/:id/corrections` | Send `paragraph`, `find`, `replace` and perhaps a `reason`. `find` is whole words, with their punctuation, that the paragraph has once in the latest printing |
| | `GET /editions/:id/corrections` | Each is `open`, `printed` or `withdrawn` |
| | `DELETE /editions/:id/corrections/:correction` | Withdraws your own. The chair may withdraw any |
| | `GET /editions/:id/plan`, `…/plan/pages/:page` | The next printing's report and `revision`, or a proof of one page |
| Chair | `POST /editions` | Sets `paragraphs`, as in [example/edition.json](example/edition.json), or takes over `pages`, and releases printing 1 |
| | `POST /editions/:id/printings` | Send the plan's `revision` to release it. If the plan has changed since, that gets 409 |
| | `PUT /committee/:id`, `DELETE /committee/:id` | Appoints or dismisses a member |
| | `PUT /chair/:id` | Send your own `password` to hand the office to that account. Retrying one that worked gets 403, since you're a teacher by then |

A report has `fitted`, `waiting`, `changed_pages` and `plates`. A waiting correction's `obstacle` is
`exercise_would_move` or `no_room`, and it's tried again for the next printing. Lists take `limit`, and
`from`, which is the `next` of the reply before. A refusal has an `error` code and a `message`. To
retry a write safely, send an `Idempotency-Key`. The retry gets the first reply, or 409 with
`already_done` if that was too large to keep.

Widths are whole numbers in any one unit. Paragraphs, pages, plates and printings are numbered from 1.
A plate carries `consecutive` pages, or one side of a `folded` sheet: at four pages to a plate, plate 1
then has pages 1, 4, 5 and 8, and plate 2 has 2, 3, 6 and 7. A `plating` may have `pages_before`, from
0 (the default) to 1,000. That many pages, such as the title and contents, come before page 1 on the
plates. They aren't sent, numbered or listed, but they shift which plate carries each page.

A word ends at a space, or at any mark from ፡ to ፨ that a letter follows. It doesn't end before a
quotation mark or an Ethiopic numeral, so `አለ፡«ና` and `፩፣፪፣፫` are each one word, which can't be broken
across lines or quoted in part. Type a space there to end it.

## What's proved, and what isn't

The proofs take Stet's store and sign-in at their word, and don't cover running out of time or memory.

**Proved of the typesetting,** for the first printing and for every plan. Here a page has *room* for words
if they fit its `max_lines` when *closed up*: set as prose at the tightest space, even if they were
verse or an exercise's choices.
- No line is too wide or spaced beyond the edition's limits, and no page has more lines than its
  `max_lines`. Each word's width is the sum of the edition's widths for its characters.
- A book that's taken over has the words that were sent, on the same lines and pages, with the same
  paragraphs, kinds and `max_lines`, and any spaces that were given. Splitting a line's text into words
  is only tested, and so is which books are refused, with which `problems`.
- The first printing has each paragraph's words in order, and keeps each exercise on one page. A
  reprint has as many pages as the printing before, and each page has the same exercises and `max_lines`.
- A reprint has the words of the printing before, with the corrections that fit and no other change.
- A correction waits only if the new printing has no room for it, even by moving prose among the pages
  within two of it. The order in which corrections are given room is only tested, and so is which
  `obstacle` is given.
- If no correction fits, no page changes. Each one that fits changes only pages within two of where
  its words are when its turn comes. That limit isn't proved of the whole plan.
- If the only open correction's text can be had by changing just one of the pages that it quotes, and
  that page has room, it fits and no more than one page changes. The choice of that page is only
  tested.
- If two or more corrections fit, none of them quotes across a page break, and every page has room for
  its own words, no word changes pages, in whatever order they were drafted. It's only tested that the
  same holds for quotes across a break, and for some pages while a correction elsewhere needs its neighbors.
- If the only open correction is a typo fix whose new word is no wider than the old, it fits, every
  other word stays on its line, and every other line is exactly as it was. That the same holds while
  other corrections wait is only tested.
- These four rules go by the words that end up on each page.
  - A page whose words haven't changed is left exactly as it was.
  - A paragraph with only typo fixes on a page is set as [above](#fixing-a-typo), if each line can hold its
    new words, and the page can keep the lines of all such paragraphs by closing up the others.
  - A paragraph whose words on a page haven't changed keeps its lines and spaces, if the page can keep
    those of all such paragraphs, and of those with only typo fixes, by closing up the others.
  - Neither kind of paragraph loses its lines on a page that's left with enough empty ones to have kept
    them.

  If a page can't keep them all, it's only tested that those nearest to one that grew are closed up
  first. The report doesn't say which were, so read that page's proof.
- The report lists exactly the pages that differ, and exactly the plates that carry one of them,
  counting the front matter. Each plate is there once, with all of its pages. It has each open
  correction once, as fitted or as waiting, with the page on which its quoted words begin. Joining a
  correction's words into `find` and `replace` is only tested.
- Planning finishes and never panics, if the book keeps the rules above, and its open corrections point
  at their words and don't overlap. The first printing is such a book, and so is each reprint, with the
  corrections that wait. That the stored rows still are is checked on saving, and again before each plan.

**Proved of every route that saves,** and checked on saving too:
- Editions, printings and their pages are never changed or removed, and printings are released in order.
  A later printing's pages make no difference to an earlier one's.
- Only the chair adds an edition or releases a printing.
- Only the committee drafts a correction, and only its author or the chair changes it. It's only marked
  as printed by a release, and never changes once it's printed or withdrawn.
- Every change to an edition's corrections or printings raises its revision.

**Proved of the whole service:**
- Only the chair appoints, dismisses or demotes anyone, or hands over the office. A chair who is added
  at a start counts as the chair in that change.

**Proved of single routes:**
- A release is refused unless both the plan and the edition are at the revision that the chair sent.
  It then saves that plan's report and changed pages. That the plan's routes show the same plan is
  only tested.
- Saving a correction makes no difference to what a teacher's five reading routes return, or to their
  refusals. src/privacy.stet lists them, and a new one has to be added there. Timing isn't covered.
- A draft that passes the route's checks still passes them once another author has drafted and
  withdrawn anything. Withdrawn drafts do take memory, and a full server refuses drafts (see NOTES.md).

**Checked on saving, whichever route saves,** since the proofs of the typesetting stop short of the store:
- Each page has the exercises and the `max_lines` that it was first printed with, no line or page is
  too large, and each word is as wide as its characters.
- A report's changed pages, plates and each plate's pages match the stored pages.
- A reprint's stored text has just the corrections that its report lists as fitted, and every other
  open one is listed as waiting.
- The next printing can be planned: a new draft, or one that waits, points at its words.
- A handover, or a start with a new chair, leaves exactly one chair.

**Only tested:**
- Splitting text into words, how good the lines look, and choosing the run of pages that adds the fewest
  plates.
- Telling the words that a correction only quotes from those that it edits, and keeping them on their page.
- The spacing of a line that's sent without a `space`, and the limits on a book's size.
- That a valid book or draft is accepted and saved as it was sent, and that the code around planning
  doesn't panic.
- Finding an edition's open corrections, and a paragraph's words, in the store.
- Turning pages into replies, and replies into JSON. A report by itself is proved to read back from JSON.
- Which role may read which route, and that a teacher can't tell of a draft from any route, even after
  it has been withdrawn and a printing released.
- That the chair is the account that was named, that a handover takes the chair's password, and that a
  former chair loses the role at once, even in a request that's under way.
- That logging out ends a token, and that a new password ends the old one and all the earlier tokens.
- The limits of 500 open corrections in an edition, and 20,000 drafts for each of its authors.
- Races, crashes and retries.
