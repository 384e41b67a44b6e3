# Reprints That Keep Their Pages

A classroom often has old and new copies of the same textbook, so page forty has to mean the same thing
in both. This HTTP service fits corrections into a new printing, and moves prose to a neighboring page
only if it must. Every exercise stays on the page where it was first printed.

The chair of the textbook committee adds a book, and the committee's members draft corrections to it.
The service works out a *plan*, which says which corrections fit, which have to wait, and which printing
plates need replacing. The chair reads the plan and releases it as the next printing. Teachers then get
its pages, and the list of corrections that had to wait.

## Running it

Build the service, and start it with a name and a password for the chair:

    stet build
    CHAIR_NAME=almaz CHAIR_PASSWORD='a long password' tmp/main

It listens on `HOST` and `PORT`, which are 127.0.0.1 and 8080 by default. It keeps its data in the folder
that `DATA` names, or else in data/. In another shell, these commands add a two-page book, draft two
corrections, show the plan, release it, and read the first page of the new printing:

    field() { python3 -c "import json, sys; print(json.load(sys.stdin)['$1'])"; }
    api() { curl -s "127.0.0.1:8080$1" ${TOKEN:+-H "Authorization: Bearer $TOKEN"} ${2:+--json "$2"}; echo; }

    TOKEN=$(api /login '{"name": "almaz", "password": "a long password"}' | field token)
    BOOK=/editions/$(api /editions @example/edition.json | field id)
    api $BOOK/corrections '{"paragraph": 1, "find": "ሦስት", "replace": "አምስት", "reason": "The picture has five"}'
    api $BOOK/corrections '{"paragraph": 4, "find": "ይሆናሉ?", "replace": "ይሆናሉ? ሁለት እና ሦስት ሲደመሩ ስንት ይሆናሉ? አንድ እና አራት ሲደመሩ ስንት ይሆናሉ?"}'
    api $BOOK/plan
    api $BOOK/printings '{"revision": 3}'
    api $BOOK/printings/2/pages/1

The plan comes back like this, apart from its ids and the long replacement:

    {"printing": 2, "revision": 3,
     "fitted": [{"id": "…", "page": 1, "paragraph": 1, "find": "ሦስት", "replace": "አምስት",
                 "reason": "The picture has five"}],
     "waiting": [{"id": "…", "page": 2, "paragraph": 4, "find": "ይሆናሉ?", "replace": "…",
                  "reason": "", "obstacle": "exercise_would_move"}],
     "changed_pages": [1],
     "plates": [{"number": 1, "pages": [1]}]}

The first correction fits on page 1, so only plate 1 has to be replaced. The second would push an exercise
off page 2, so it waits, and it's tried again for the next printing. The chair releases the plan by sending
its `revision`, which makes sure that nothing has changed since they read it.

## Routes

Anyone who joins is a teacher, until the chair appoints them to the committee. Each role may also do
what's listed above it.

| Who | Route | |
|-|-|-|
| Anyone | `POST /join`, `POST /login` | Send `name` and `password`, and get an `id` and a bearer `token` |
| | `GET /healthz` | |
| Teacher | `POST /logout` | Ends the token that it's sent with |
| | `POST /password` | Send `old_password` and `new_password`, and get a new `token`, as from logging in. The account's earlier tokens stop working |
| | `GET /editions`, `GET /editions/:id` | The editions, or one with its measurements and each exercise's page |
| | `GET /editions/:id/printings/:n` | A printing's report, which has the corrections that had to wait |
| | `GET /editions/:id/printings/:n/pages`, `…/pages/:page` | Each page's `max_lines` and its lines, each with its `paragraph`, `kind`, `text`, `width` and the `space` between its words |
| Committee | `POST /editions/:id/corrections` | Send `paragraph`, `find`, `replace` and perhaps a `reason`. `find` is whole words, with their punctuation, that the paragraph has once in the latest printing |
| | `GET /editions/:id/corrections` | Each is `open`, `printed` or `withdrawn` |
| | `DELETE /editions/:id/corrections/:correction` | Withdraws your own. The chair may withdraw any |
| | `GET /editions/:id/plan`, `…/plan/pages/:page` | The next printing's report and `revision`, or a proof of one page |
| Chair | `POST /editions` | [Sets `paragraphs` or takes over `pages`](#adding-a-book), and releases printing 1 |
| | `POST /editions/:id/printings` | Send the plan's `revision` to release it. If the plan has changed since, that gets 409 |
| | `PUT /committee/:id`, `DELETE /committee/:id` | Appoints or dismisses a member |
| | `PUT /chair/:id` | Send your own `password` to hand the office to that account. Retrying one that worked gets 403, since you're a teacher by then |

A report has `fitted`, `waiting`, `changed_pages` and `plates`, as in the plan above. A correction's `page`
is the one on which its quoted words begin in that printing, which may not be one that changed. A waiting
correction's `obstacle` is `exercise_would_move` or `no_room`.

A list takes a `limit` from 1 to 200, and `from`, which is the `next` of the reply before. Corrections are
listed oldest first. A refusal has an `error` code and a `message`.

To retry a write safely, send an `Idempotency-Key`. The retry gets the first reply, or 409 with
`already_done` if that was too large to keep. The routes that give out or end a token are different:
- A retry of a `POST /join` that worked gets 409, and a retry of a `POST /password` that worked gets 401.
  In both cases, logging in with the password that you chose then works.
- A retry of `POST /login` gets another token, and a retry of a `POST /logout` that worked gets 401.

## Limits to know of

- A heading can move to the foot of the page before. Sending it as an exercise ties it to its page.
- The report doesn't say when verse or an exercise's choices were closed up, which means that their lines
  were run together as prose. So read the proofs of the changed pages before you release them.
- A word that the printer broke across lines stays broken wherever it lands, even in the middle of a line.
- A space is set after each ፡, so a full line that was printed without spaces may be refused as `too_wide`.
- An edition's widths can't be added to, so send every character that a correction might need.

## Adding a book

Send `POST /editions` a book's `paragraphs`, as in [example/edition.json](example/edition.json), and the
service sets its first printing. Widths are whole numbers in any one unit. Paragraphs, pages, plates and
printings are numbered from 1.

A plate carries `consecutive` pages, or one side of a `folded` sheet. At four pages to a folded plate,
plate 1 has pages 1, 4, 5 and 8, and plate 2 has 2, 3, 6 and 7. A `plating` may have `pages_before`, from
0 (the default) to 1,000. That many pages, such as the title and contents, come before page 1 on the
plates. They aren't sent, numbered or listed, but they shift which plate carries each page.

A word ends at ASCII white space, or at any mark from ፡ to ፨ that a letter follows. The mark is kept, and
an adjustable space is set after it. A word doesn't end before a quotation mark or an Ethiopic numeral, so
`አለ፡«ና` and `፩፣፪፣፫` are each one word, which can't be broken across lines or quoted in part. Type a space
there to end it.

### Taking over a printed book

To bring in a book as it was printed, send `POST /editions` its `pages` in place of `paragraphs`, as in
[example/printed.json](example/printed.json). They become printing 1, and are corrected like any other.
- Each page has its `lines`, perhaps none. Each line has `paragraph`, `text`, and perhaps `kind` (prose
  by default) and `space`. A line without `space` is spaced as the service spaces its own.
- A line's end ends a word, so a word that's broken across lines counts as two. An exercise that runs
  over a page has to be sent as two paragraphs.
- A page with pictures has `max_lines`, from 0 to `lines_per_page`, which is the default. No reprint puts
  more lines there. Prose may cross a page whose `max_lines` is 0, which still counts as a nearby page.
- A page's `number` and a line's `width` are ignored, so pages read from the service can be sent back.

A book with mistakes gets 400 `bad_pages`, and nothing is saved. Its `problems` are the first 100 faulty
lines, each with its `page`, its `line` on that page and the first `error` here that applies.

| `error` | The line |
|-|-|
| `blank` | Has no words |
| `no_width` | Has a character with no width |
| `bad_space` | Has a space outside the edition's tightest and loosest |
| `too_wide` | Doesn't fit at its space, or at the tightest if it has none |
| `out_of_order` | Has neither the paragraph number and kind of the line before, nor the next number. The first line must be paragraph 1 |
| `exercise_split` | Continues an exercise, and is first on its page |
| `too_many_lines` | Is beyond its page's `max_lines` |

## How a correction is fitted

The service first tries to contain a correction on its own page, by tightening or loosening the lines
there. It sets the corrected paragraph again as prose on that page, even if it was verse, unless the
correction is a typo fix. If the page is full, it closes up other paragraphs there.

Only if that isn't enough does prose move to a neighboring page. The correction then takes the run of
pages that adds the fewest plates, within two of any page that it quotes. If those pages have no room for
it, it waits. Programmers will find the steps at the top of [src/planning.stet](src/planning.stet).

### Fixing a typo

A correction is a typo fix if it swaps one word for one other. It may quote unchanged words on either
side, even from another line or page, and is drafted and reported like any correction. Where typo fixes
are all that changes a paragraph's words on a page, in prose or an exercise of any edition:
- The paragraph keeps its line breaks there, and each new word stands where the old one stood.
- Each line keeps its space, except a full line with a fix, which is spaced again like one that's sent
  without `space`. A full line has several words, couldn't have taken a space one unit wider, and isn't
  its paragraph's last.

A correction that swaps two words isn't a typo fix, even if they're on different pages. So to mend two
words of a poem, such as the one in [example/verse.json](example/verse.json), draft two corrections.

No line or page may be too large, so a typo fix has to give in at times:
- A line that a wider word would overflow takes the widest space that fits. If none does, the paragraph
  is set again as prose on that page, and the fix doesn't wait.
- The paragraph is also set as prose if another correction needs its lines, and closing up the page's
  paragraphs that have no such fixes wouldn't make room. That comes before words pass to a neighboring page.

### Quoting across a page break

A correction may quote words from several pages, and edit any of them. The words that it only quotes
stay on their page, if that has room. If the new text can be had by changing just one of those pages,
and that one has room, no other changes. If several could take it alone, the last does.

Otherwise one rule says which words are only quoted: as many as `find` and `replace` have in common, in
the same order. Between two of them, the new words take the old ones' places one for one, and any more go
with the last. Words that are only added at a page break go on the later page.

The rule's limit is that it goes by spelling alone. A word that's moved past others counts as new, and
a "the" that a rewording happens to reuse counts as quoted, which can take the new words around it to
its page. To say exactly what goes on which page, draft a correction for each.

## The chair

There's one chair, who leaves by handing the office to another account. If the chair is lost, start
the service with a `CHAIR_NAME` that has never been used, and that new account is the chair. Either
way, every other chair becomes a teacher at that moment, even if signed in, and can be appointed like
anyone else. Starting with a name that's in use changes nobody's role or password, so a restart never
undoes a handover, and the chair changes their password by `POST /password` like everyone else.

## What's proved, and what's only tested

A rule that's proved holds for every input. The proofs take Stet's store and sign-in at their word, and
don't cover running out of time or memory. `stet prove` checks them, and `stet test --scripts` runs the tests.

### Proved of the typesetting

These hold for the first printing and for every plan. Here a page has *room* for words if they fit its
`max_lines` when they're closed up at the tightest space, even if they were verse or an exercise's choices.
- No line is too wide or spaced beyond the edition's limits, and no page has more lines than its
  `max_lines`. Each word's width is the sum of the edition's widths for its characters.
- A book that's taken over has the words that were sent, as the service splits them, on the same lines and
  pages. It has the paragraphs, kinds and `max_lines` that were sent, and any spaces that were given.
- The first printing has each paragraph's words in order, and keeps each exercise on one page. A
  reprint has as many pages as the printing before, and each page has the same exercises and `max_lines`.
- A reprint has the words of the printing before, with the corrections that fit and no other change.
- A correction waits only if the new printing has no room for it, even by moving prose among the pages
  within two of it.
- If no correction fits, no page changes. When a correction is made in its turn, it changes only pages
  within two of where its words then are. That limit isn't proved of the whole plan.
- If the only open correction's text can be had by changing just one of the pages that it quotes, and
  that page has room, it fits and no more than one page changes.
- If two or more corrections fit, none of them quotes across a page break, and every page has room for
  its own words, no word changes pages, in whatever order they were drafted.
- If the only open correction is a typo fix whose new word is no wider than the old, it fits, every
  other word stays on its line, and every other line is exactly as it was.
- These four rules go by the words that end up on each page.
  - A page whose words haven't changed is left exactly as it was.
  - A paragraph with only typo fixes on a page is set as [described above](#fixing-a-typo), if each line
    can hold its new words, and the page can keep the lines of all such paragraphs by closing up the others.
  - A paragraph whose words on a page haven't changed keeps its lines and spaces, if the page can keep
    those of all such paragraphs, and of those with only typo fixes, by closing up the others.
  - Neither kind of paragraph loses its lines on a page that's left with enough empty ones to have kept
    them.
- The report lists exactly the pages that differ, and exactly the plates that carry one of them,
  counting the front matter. Each plate is there once, with all of its pages. The report has each open
  correction once, as fitted or as waiting, with the page on which its quoted words begin.
- A report by itself reads back the same from JSON.
- Planning finishes and never panics, if the book keeps the rules above, and its open corrections point
  at their words and don't overlap. The first printing is such a book, and so is each reprint, with the
  corrections that wait.

### Proved of the routes

These are proved of every route that saves, and they're checked on saving too:
- Editions, printings and their pages are never changed or removed, and printings are released in order.
  A later printing's pages make no difference to an earlier one's.
- Only the chair adds an edition or releases a printing.
- Only the committee drafts a correction, and only its author or the chair changes it. It's only marked
  as printed by a release, and never changes once it's printed or withdrawn.
- Every change to an edition's corrections or printings raises its revision.

These are proved of the code that they name:
- Only the chair appoints, dismisses or demotes anyone, or hands over the office, anywhere in the service.
  A chair who is added at a start counts as the chair in that change.
- A release is refused unless both the plan and the edition are at the revision that the chair sent.
  It then saves that plan's report and changed pages.
- Saving a correction makes no difference to what a teacher's five reading routes return, or to their
  refusals. src/privacy.stet lists them, and a new one has to be added there. Timing isn't covered.
- A draft that passes the route's checks still passes them once another author has drafted and
  withdrawn anything. Withdrawn drafts do take memory, and a full server refuses drafts (see NOTES.md).

### Checked on saving

The proofs of the typesetting stop short of the store, so these are checked whenever any route saves:
- Each page has the exercises and the `max_lines` that it was first printed with, no line or page is
  too large, and each word is as wide as its characters.
- A report's changed pages, plates and each plate's pages match the stored pages.
- A reprint's stored text has just the corrections that its report lists as fitted, and every other
  open one is listed as waiting.
- The next printing can be planned: a new draft, or one that waits, points at its words. This is
  checked again before each plan.
- A handover, or a start with a new chair, leaves exactly one chair.

### Only tested

In adding a book, these are only tested:
- Text is split into words as described above.
- A valid book is accepted and saved as it was sent. One that's too large is refused, and so is one with
  mistakes, with the right `problems`.
- A line that's sent without a `space` is spaced as the service spaces its own.

In planning, these are only tested:
- Corrections are given room in the order that NOTES.md gives, and one that waits gets the right `obstacle`.
- If several pages could take a correction alone, the last does. One that needs its neighbors takes the run
  of pages that adds the fewest plates.
- The words that a correction only quotes are told from those that it edits, and stay on their page.
- No word leaves a page that has room for its own, even if corrections quote across a page break, or one
  elsewhere needs its neighbors.
- A typo fix keeps its lines while other corrections wait.
- If a page can't keep the lines of all its paragraphs, those nearest to one that grew are closed up first.
- The lines look good, and come back to their old breaks where they can.

In the routes, these are only tested:
- A valid draft is accepted and saved as it was sent. An edition may have 500 open corrections, and each of
  its authors may draft 20,000.
- An edition's open corrections, and a paragraph's words, are found in the store, and the code around
  planning doesn't panic.
- The plan's routes show the same plan that a release saves.
- Pages are turned into replies, a correction's words are joined into `find` and `replace`, and replies are
  turned into JSON.
- Each route refuses the roles below its own. A teacher can't tell of a draft from any route, even after it
  has been withdrawn and a printing released.
- The chair is the account that was named, a handover takes the chair's password, and a former chair loses
  the role at once, even in a request that's under way.
- Logging out ends a token, and a new password ends the old one and all the earlier tokens.
- The rules hold through races, crashes and retries.
