// The stored data, and the rules that every change to it has to pass.
import server/saved_state { Tx }
import server/store
import ./access
import ./layouts { Layout }
import ./pages { Page }

pub type Title = Text where 1 <= it.char_count() <= 200

pub data Edition {
  title: Title,
  layout: Layout,
  exercises_by_page: List<List<Int>>,  // As they were first printed.
}

pub fn Edition.page_count(self) -> Size { @exercises_by_page.size }

pub data Printing { released_at: Moment }

// Pages and printings are numbered from 1.
pub type State {
  pub editions: store.Table<Text, Edition> = store.Table(),
  pub printings: store.Table<(Text, Int), Printing> = store.Table(),

  // By edition, page and printing. A reprint has rows only for the pages that it changed.
  pub page_versions: store.Table<(Text, Int, Int), Page> = store.Table(),
}

pub State is store.Tables

pub const database = saved_state.Database<State>.new()

pub fn State.latest_printing(self, id: Str) -> Int { @printings.count_under(id) }

pub fn State.page(self, id: Str, printing: Int, number: Int) -> Page {
  versions = @page_versions.all().under((id, number)).through((id, number, printing))
  versions.reversed().limit(1).values().first() else panic("the first printing has every page")
}

pub State is saved_state.Stored {
  keeps_members = true

  fn rules(before: State, after: State, edit tx: Tx) {
    // A new table won't compile until it's listed here.
    State { editions, printings, page_versions } = after

    exercises_stay = all_new_pages(before, after, (edition, number, page) => {
      edition.exercises_by_page.get(number - 1) == page.exercises()
    })

    tx.guard_rule("every exercise stays on its page", exercises_stay)

    pages_fit = all_new_pages(before, after, (edition, _, page) => page.is_within(edition.layout))
    tx.guard_rule("no line or page is too large", pages_fit)

    is_final = editions.all_old_rows(before.editions, _ => false)
      and printings.all_old_rows(before.printings, _ => false)
      and page_versions.all_changes(
        before.page_versions,
        ((id, _, printing), _, _) => not before.printings.has((id, printing)),
      )
    tx.guard_rule("what's released never changes", is_final)

    releases_nothing = editions.all_changes(before.editions, (_, _, _) => false)
      and printings.all_changes(before.printings, (_, _, _) => false)
      and page_versions.all_changes(before.page_versions, (_, _, _) => false)
    tx.guard_rule("only the chair releases", tx.role >= access.chair_role or releases_nothing)
  }
}

fn all_new_pages(before: State, after: State, rule: fn(Edition, Int, Page) -> Bool) -> Bool {
  after.page_versions.all_changes(before.page_versions, ((id, number, _), _, new) => {
    page = new else return true
    after.editions.read(id, edition => rule(edition, number, page)) == true
  })
}
