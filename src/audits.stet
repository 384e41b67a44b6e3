// The longer tests that `State.rules` makes. They read only the stored rows, and never a plan.
part of state

fn all_new_pages(before: State, after: State, rule: fn(Edition, Int, Page) -> Bool) -> Bool {
  after.page_versions.all_changes(before.page_versions, ((id, number, _), _, new) => {
    page = new else return true
    after.editions.read(id, edition => rule(edition, number, page)) == true
  })
}

// Compares the stored pages themselves, as a teacher with both printings would.
fn State.names_its_plates(self, id: Str, printing: Int, report: Report) -> Bool {
  edition = @editions.get(id) else return false
  if printing == 1 { return report == Report {} }
  changed = List.filled_by(edition.page_count(), index => index + 1).filter(number => {
    @page_versions.has((id, number, printing))
      and @page(id, printing, number) != @page(id, printing - 1, number)
  })

  report.changed_pages == changed
    and report.plates.map(plate => plate.number) == edition.plating.to_replace(changed)
    and report.plates.all(
      plate => plate.pages == edition.plating.pages_on(plate.number, edition.page_count())
    )
}

fn all_new_printings(before: State, after: State, rule: fn(Str, Int, Report) -> Bool) -> Bool {
  after.printings.all_changes(before.printings, ((id, number), was, new) => {
    was is not none or (new is some(printing) and rule(id, number, printing.report))
  })
}

// Each correction that was open is either in this printing's text, or still open and on its list.
fn accounts_for_corrections(
  before: State,
  after: State,
  id: Str,
  printing: Int,
  report: Report,
) -> Bool {
  var fitted = List<(Text, Correction)>(), waiting = List<(Text, Correction)>()
  for (correction_id, correction) in before.open_corrections(id) {
    status = after.corrections.read((id, correction_id), row => row.status)
    if status == :printed(printing) {
      fitted.push((correction_id, correction))
    } else if status == :open {
      waiting.push((correction_id, correction))
    } else {
      return false
    }
  }

  made = fitted.map(((_, correction)) => correction.change)
  quotes_each(report.fitted, fitted)
    and quotes_each(report.waiting, waiting)
    and (printing == 1 or has_just(after.text(id, printing - 1), made, after.text(id, printing)))
}

fn quotes_each(errata: [Erratum], corrections: [(Text, Correction)]) -> Bool {
  errata.size == corrections.size and every index, (id, correction) in corrections {
    errata[index].id == id and correction.is_quoted_by(errata[index])
  }
}

fn State.text(self, id: Str, printing: Int) -> List<Word> {
  var text = List<Word>()
  for number in 1..=@page_count(id) {
    text.append(@read_page(id, printing, number, page => page.words()))
  }

  text
}

// Reads the two texts side by side, unlike planning, so that they don't share a mistake.
fn has_just(old_text: [Word], made: [Change], new_text: [Word]) -> Bool {
  by_start = Map.of(made, change => ((change.paragraph(), Int(change.at)), change))
  var unread = new_text
  for paragraph in old_text.chunks_by(word => word.paragraph.number) {
    var at = 0
    while at < paragraph.size {
      if by_start.get((paragraph[0].paragraph.number, at)) is some(change) {
        unread = unread.strip_prefix(change.replacement) else return false
        at += change.found.size
      } else {
        unread = unread.strip_prefix(paragraph[at..at + 1]) else return false
        at += 1
      }
    }
  }

  unread.is_empty()
}

fn State.can_be_planned(self, id: Str, printing: Int) -> Bool {
  layout = @editions.read(id, edition => edition.layout) else return false
  open = @open_corrections(id).map(((_, correction)) => correction.change)
  books.can_be_planned(layout, @book(id, printing), open)
}

// The same test for one open correction, which doesn't copy the whole book.
fn State.is_placed(self, id: Str, correction_id: Str, change: Change) -> Bool {
  for row in @corrections.all_with_key(it => it.open_in, id) {
    if row.value().change.overlaps(change) and row.key().1 != correction_id { return false }
  }

  paragraph = @latest_words(id, change.paragraph())
  @editions.read(id, edition => change.can_be_made(edition.layout, paragraph)) == true
}
