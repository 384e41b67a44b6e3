// The stored data, and the rules that every change to it has to pass.
import server/saved_state { Tx }
import server/store
import ./access
import ./layouts { Layout }

pub type Title = Text where 1 <= it.char_count() <= 200

pub data Edition { title: Title, layout: Layout }

pub type State { pub editions: store.Table<Text, Edition> = store.Table() }
pub State is store.Tables

pub const database = saved_state.Database<State>.new()

pub State is saved_state.Stored {
  keeps_members = true

  fn rules(before: State, after: State, edit tx: Tx) {
    State { editions } = after  // A new table won't compile until it's listed here.

    is_final = editions.all_old_rows(before.editions, _ => false)
    tx.guard_rule("what's released never changes", is_final)

    by_chair =
      tx.role >= access.chair_role or editions.all_changes(before.editions, (_, _, _) => false)
    tx.guard_rule("only the chair releases", by_chair)
  }
}
