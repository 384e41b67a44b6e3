# Reprints That Keep Their Pages

An HTTP service that fits textbook corrections into a new printing, so that page forty means the same
thing in old and new copies. Committee members draft corrections. The service tightens or loosens
nearby lines to contain each one, and moves prose to a neighboring page only if it must. The chair
sees which corrections fit and which plates to replace, and releases the printing. Teachers get its
pages, and the corrections that had to wait.

## Running it

    stet build
    CHAIR_NAME=almaz CHAIR_PASSWORD='a long password' tmp/main

It listens on `HOST` and `PORT` (127.0.0.1:8080), and keeps its data in the folder `DATA` (data/).
In another shell, this adds a two-page book, drafts one correction that fits and one that doesn't,
and releases the second printing:

    field() { python3 -c "import json, sys; print(json.load(sys.stdin)['$1'])"; }
    api() { curl -s "127.0.0.1:8080$1" ${TOKEN:+-H "Authorization: Bearer $TOKEN"} ${2:+--json "$2"}; echo; }

    TOKEN=$(api /login '{"name": "almaz", "password": "a long password"}' | field token)
    BOOK=/editions/$(api /editions @example/edition.json | field id)
    api $BOOK/corrections '{"paragraph": 1, "find": "ሦስት", "replace": "አምስት", "reason": "The picture has five"}'
    api $BOOK/corrections '{"paragraph": 4, "find": "ይሆናሉ?", "replace": "ይሆናሉ? ሁለት እና ሦስት ሲደመሩ ስንት ይሆናሉ? አንድ እና አራት ሲደመሩ ስንት ይሆናሉ?"}'
    api $BOOK/plan
    api $BOOK/printings '{"revision": 3}'
    api $BOOK/printings/2/pages/1

## Routes

Anyone who joins is a teacher, until the chair appoints them to the committee. Each role may also do
what's listed above it.

| Who | Route | |
|-|-|-|
| Anyone | `POST /join`, `POST /login` | Send `name` and `password`, and get an `id` and a bearer `token` |
| | `GET /healthz` | |
| Teacher | `POST /logout` | |
| | `GET /editions`, `GET /editions/:id` | The editions, or one with its measurements and each exercise's page |
| | `GET /editions/:id/printings/:n` | A printing's report, which has the corrections that had to wait |
| | `GET /editions/:id/printings/:n/pages`, `…/pages/:page` | Its lines, each with its `paragraph`, `kind`, `text`, `width` and the `space` between its words |
| Committee | `POST /editions/:id/corrections` | Send `paragraph`, `find`, `replace` and perhaps a `reason`. `find` is whole words, with their punctuation, that the paragraph has once in the latest printing |
| | `GET /editions/:id/corrections` | Each is `open`, `printed` or `withdrawn` |
| | `DELETE /editions/:id/corrections/:correction` | Withdraws your own. The chair may withdraw any |
| | `GET /editions/:id/plan`, `…/plan/pages/:page` | The next printing's report and `revision`, or a proof of one page |
| Chair | `POST /editions` | Sets and releases printing 1. See [example/edition.json](example/edition.json) |
| | `POST /editions/:id/printings` | Send the plan's `revision` to release it. If the plan has changed since, that gets 409 |
| | `PUT /committee/:id`, `DELETE /committee/:id` | Appoints or dismisses a member |

A report has `fitted`, `waiting`, `changed_pages` and `plates`. A waiting correction's `obstacle` is
`exercise_would_move` or `no_room`, and it's tried again for the next printing. Lists take `limit`, and
`from`, which is the `next` of the reply before. A refusal has an `error` code and a `message`. To
retry a write safely, send an `Idempotency-Key`.

Widths are whole numbers in any one unit. Paragraphs, pages, plates and printings are numbered from 1.
A plate carries `consecutive` pages, or one side of a `folded` sheet: at four pages to a plate, plate 1
then has pages 1, 4, 5 and 8, and plate 2 has 2, 3, 6 and 7.

## What's proved, and what isn't

**Proved** of every book that's set and every plan that's made:
- A reprint has as many pages as the printing before, and each page has the same exercises.
- No line that's set is too wide or spaced beyond the edition's limits, and no page has too many lines.
  This goes by the words' measured widths. Adding those up from the characters is only tested.
- A plan lists exactly the pages that differ, and exactly the plates that carry one of them, each once.
- Breaking lines, making up pages and moving prose between pages never lose, repeat or reorder a word.
- A page whose words haven't changed is left exactly as it was.

**Checked whenever data is saved,** whichever route saves it: each page has the exercises that it was
first printed with, no line or page is too large, a printing's plates match its stored pages, nothing
released changes, only the chair releases, and only its author or the chair changes a correction.

**Only tested:**
- That a reprint's text has just the corrections that fit, and that the rest are listed as waiting.
- That planning always finishes, and that a correction doesn't wait when nearby pages have room.
- That the first printing keeps each exercise whole, and how good the lines look.
- Splitting text into words, turning a plan into JSON, and finding an old printing's pages.
- Who may read what, and that the chair releases the plan that they saw, despite races and crashes.
