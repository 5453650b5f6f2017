// The stored data, and the rules that every change to it follows.
import server/saved_state { Tx }
import server/store

pub type TesterName = Text where 1 <= it.size <= 200

pub data Tester { name: TesterName }

pub type State {
  pub testers: store.Table<Text, Tester> = store.Table(),  // by id
}

pub State is store.Tables

pub const database = saved_state.Database<State>.new()

pub State is saved_state.Stored {
  fn rules(before: State, after: State, edit tx: Tx) {
    // A new table won't compile until it's listed here.
    State { testers } = after

    by_author = tx.user_id != ""
    same_testers = testers.all_changes(before.testers, (_, was, now) => was?.name == now?.name)
    tx.guard_rule("only an author adds or removes a tester", by_author or same_testers)
  }
}
