// The stored data, and the rules that every change to it has to pass.
part audits

import server/saved_state { Tx }
import server/store
import ./access
import ./books
import ./changes { Change }
import ./layouts { Layout }
import ./pages { Page }
import ./plates { Plating }
import ./reports { Erratum, Report }
import ./words { Word }

pub type Title = Text where 1 <= it.char_count() <= 200

pub data Edition {
  title: Title,
  layout: Layout,
  plating: Plating,
  exercises_by_page: List<List<Int>>,  // As they were first printed.
}

pub fn Edition.page_count(self) -> Size { @exercises_by_page.size }

pub data Printing { released_at: Moment, report: Report = Report {} }

pub type Reason = Text where it.char_count() <= 500
pub type Status = open | printed(printing: Int) | withdrawn
pub data Correction { author: Text, reason: Reason, change: Change, status: Status }

pub fn Correction.is_quoted_by(self, erratum: Erratum) -> Bool {
  erratum.paragraph == @change.paragraph()
    and erratum.find == words.joined(@change.found)
    and erratum.replace == words.joined(@change.replacement)
    and erratum.reason == @reason
}

pub data CorrectionIndexes {
  open_in: store.Index<Text>,
  drafted_by: store.Index<(Text, Text)>,  // By edition and author.
}

pub CorrectionIndexes is store.Indexes<(Text, Text), Correction> {
  fn add_keys(edit self, key: (Text, Text), correction: Correction) {
    if correction.status is :open { @open_in.add(key.0) }
    @drafted_by.add((key.0, correction.author))
  }
}

// Every key begins with the edition's id. Pages and printings are numbered from 1.
pub type State {
  pub editions: store.Table<Text, Edition> = store.Table(),
  pub printings: store.Table<(Text, Int), Printing> = store.Table(),
  pub corrections: store.Table<(Text, Text), Correction, store.InMemory, CorrectionIndexes> =
    store.Table(),

  // By edition, page and printing. A reprint has rows only for the pages that it changed.
  pub page_versions: store.Table<(Text, Int, Int), Page> = store.Table(),
}

pub State is store.Tables

pub const database = saved_state.Database<State>.new()

pub fn State.latest_printing(self, id: Str) -> Int { @printings.count_under(id) }

pub fn State.page(self, id: Str, printing: Int, number: Int) -> Page {
  claim @page_versions.row((id, number, @version_of(id, printing, number))) == result

  @read_page(id, printing, number, page => copy page)
}

spec fn State.is_newest(self, id: Str, number: Int, printing: Int, version: Int) -> Bool {
  version <= printing
    and every later in version + 1..=printing { @page_versions.row((id, number, later)) is none }
}

// A page reads the same for as long as the rows of its printing and the earlier ones are left
// alone.
pub proof fn later_rows_change_no_page(
  before: State,
  after: State,
  id: Str,
  printing: Int,
  number: Int,
) {
  require printing >= 1, before.page_versions.row((id, number, 1)) is not none
  require every released in 1..=printing {
    after.page_versions.row((id, number, released))
      == before.page_versions.row((id, number, released))
  }

  claim if before.page(id, printing, number) returns was {
    if after.page(id, printing, number) returns now { now == was }
  }
}

pub fn State.book(self, id: Str, printing: Int) -> List<Page> {
  List.filled_by(@page_count(id), index => @page(id, printing, index + 1))
}

fn State.page_count(self, id: Str) -> Size {
  @editions.read(id, edition => edition.page_count()) else 0
}

fn State.read_page<R: Owned>(
  self,
  id: Str,
  printing: Int,
  number: Int,
  reader: fn(Page) -> R,
) -> R {
  key = (id, number, @version_of(id, printing, number))
  @page_versions.read(key, reader) else panic("a walk gives the keys of its rows")
}

// The last printing up to this one that changed the page.
fn State.version_of(self, id: Str, printing: Int, number: Int) -> Int {
  claim @is_newest(id, number, printing, result)
    and @page_versions.row((id, number, result)) is not none

  keys = @page_versions.all().under((id, number)).keys()
  prove every version: Int {
    keys.has((id, number, version)) == (@page_versions.row((id, number, version)) is not none)
  }

  prove every key in keys { key.0 == id and key.1 == number }
  keys.map(key => key.2).filter(version => version <= printing).max()
    else panic("the first printing has every page")
}

// A paragraph's words in the latest printing, of which there are none if it doesn't exist.
pub fn State.latest_words(self, id: Str, paragraph: Int) -> List<Word> {
  printing = @latest_printing(id)
  var found = List<Word>()
  for number in 1..=@page_count(id) {
    lines = @read_page(id, printing, number, page => {
      if page.spans(paragraph) { page.lines_of(paragraph) } else { [] }
    })

    for line in lines { found.extend(line.words) }
  }

  found
}

pub fn State.open_count(self, id: Str) -> Int { @corrections.count_by(it => it.open_in, id) }

// Whether they're now open, printed or withdrawn.
pub fn State.drafted_count(self, id: Str, author: Str) -> Int {
  @corrections.count_by(it => it.drafted_by, (id, author))
}

// With their ids, oldest first.
pub fn State.open_corrections(self, id: Str) -> List<(Text, Correction)> {
  @corrections.all_with_key(it => it.open_in, id).to_list().map(((key, row)) => (key.1, row))
}

// Counts what has happened to an edition: releases, and corrections drafted or closed. None of
// those is ever undone, so the same revision always means the same plan.
pub fn State.revision(self, id: Str) -> Int {
  drafted = @corrections.count_under(id)
  closed = drafted - @open_count(id)
  @latest_printing(id) + drafted + closed
}

pub fn State.has_overlap(self, id: Str, change: Change) -> Bool {
  claim result == any key: (Text, Text) {
    @corrections.row(key) is some(row)
      and key.0 == id
      and row.status is :open
      and row.change.overlaps(change)
  }

  for row in @corrections.all_with_key(it => it.open_in, id) {
    if row.value().change.overlaps(change) { return true }
  }

  false
}

pub State is saved_state.Stored {
  keeps_members = true

  fn rules(before: State, after: State, edit tx: Tx) {
    // A new table won't compile until it's listed here.
    State { editions, printings, corrections, page_versions } = after

    exercises_stay = all_new_pages(before, after, (edition, number, page) => {
      edition.exercises_by_page.get(number - 1) == page.exercises()
    })

    tx.guard_rule("every exercise stays on its page", exercises_stay)

    pages_fit = all_new_pages(before, after, (edition, _, page) => page.is_within(edition.layout))
    tx.guard_rule("no line or page is too large", pages_fit)

    // The rule above adds up the stored widths, so it's only as good as they are.
    widths_are_true = all_new_pages(before, after, (edition, _, page) => {
      page.lines.all(line => line.words.all(word => word.has_true_width(edition.layout)))
    })

    tx.guard_rule("a word is as wide as its characters", widths_are_true)

    // A page is measured against its own `max_lines`, so that mustn't change.
    pictures_stay = page_versions.all_changes(before.page_versions, ((id, number, _), _, new) => {
      page = new else return true
      page_versions.read((id, number, 1), first => first.max_lines == page.max_lines) == true
    })

    tx.guard_rule("a page keeps its max_lines", pictures_stay)

    plates_are_exact = all_new_printings(
      before,
      after,
      (id, number, report) => after.names_its_plates(id, number, report),
    )
    tx.guard_rule("a printing names exactly the plates of its changed pages", plates_are_exact)

    is_final = editions.all_old_rows(before.editions, _ => false)
      and printings.all_old_rows(before.printings, _ => false)
      and page_versions.all_changes(
        before.page_versions,
        ((id, _, printing), _, _) => not before.printings.has((id, printing)),
      )
    kept_final = tx.keeps_rule("what's released never changes", is_final)
    proved require kept_final

    // A page's row serves the later printings too, so one that filled a gap would change those.
    in_order = all_new_printings(
      before,
      after,
      (id, number, _) => number == 1 or before.printings.has((id, number - 1)),
    )
    kept_order = tx.keeps_rule("printings are released in order", in_order)
    proved require kept_order

    releases_nothing = editions.all_changes(before.editions, (_, _, _) => false)
      and printings.all_changes(before.printings, (_, _, _) => false)
      and page_versions.all_changes(before.page_versions, (_, _, _) => false)
    kept_chair =
      tx.keeps_rule("only the chair releases", tx.role >= access.chair_role or releases_nothing)
    proved require kept_chair

    // Old data may have several chairs, and keeps them until the office is next given or taken.
    names_chair = tx.members.new_roles().any(given => given.role >= access.chair_role)
    tx.guard_rule("a new chair is the only one", not names_chair or access.chair_ids(tx).size == 1)

    by_author = corrections.all_old_rows(
      before.corrections,
      row => access.may_change_correction(tx, row.author),
    )
      and corrections.all_new_values(
        before.corrections,
        row => row.author,
        author => access.may_change_correction(tx, author),
      )
    kept_author = tx.keeps_rule(
      "only its author on the committee, or the chair, changes a correction",
      by_author,
    )
    proved require kept_author

    was_open = corrections.all_old_rows(before.corrections, row => row.status is :open)
    kept_closed = tx.keeps_rule("a printed or withdrawn correction never changes", was_open)
    proved require kept_closed

    printed_now = corrections.all_changes(before.corrections, ((id, _), was, new) => {
      some(:printed(number)) = new?.status else return true
      was is not none and printings.has((id, number)) and not before.printings.has((id, number))
    })

    kept_printed = tx.keeps_rule("a correction is only printed by a release", printed_now)
    proved require kept_printed

    // So the revision that the chair approves can only mean the plan that they saw.
    is_counted = corrections.all_changes(
      before.corrections,
      ((id, _), _, _) => after.revision(id) > before.revision(id),
    )
      and printings.all_changes(
        before.printings,
        ((id, _), _, _) => after.revision(id) > before.revision(id),
      )
    kept_counted = tx.keeps_rule("whatever changes a plan raises its revision", is_counted)
    proved require kept_counted

    // The rest read whole printings, which a change that breaks a rule above may not have.
    if tx.broken_rule is not none { return }

    text_is_right = all_new_printings(before, after, (id, number, report) => {
      accounts_for_corrections(before, after, id, number, report)
    })

    tx.guard_rule("a reprint has just the corrections that fit, and lists the rest", text_is_right)

    // Planning is proved not to panic if this holds. A release tests all of its corrections at
    // once.
    can_go_on = all_new_printings(
      before,
      after,
      (id, number, _) => after.can_be_planned(id, number),
    )
      and corrections.all_changes(before.corrections, ((id, correction_id), _, new) => {
        correction = new else return true
        correction.status is not :open
          or after.latest_printing(id) != before.latest_printing(id)
          or after.is_placed(id, correction_id, correction.change)
      })

    tx.guard_rule("the next printing can be planned", can_go_on)
  }
}
