// The stored data, and the rules that every change to it follows.
part promises/state

import error
import server/saved_state { Tx }
import server/store
import ./matching { Candidate, Matcher }
import ./replies { Reply }

pub type TesterName = Text where 1 <= it.size <= 200

// `calls` counts the tester's calls, and so is the number of their journal's last entry.
pub data Tester { name: TesterName, calls: Int = 0 }

// One call in a journal. `stub` is the id of the stub that answered it.
pub data Entry { at: Moment, method: Text, path: Text, query: Text, stub: Int? }

// Every scenario is in this state until a call moves it.
pub const first_state = "start"

pub data Move { scenario: Text, to: Text }

// Every call looks at every stub, so this row is kept small, and its matcher is shared and not
// copied.
pub data Stub { matcher: Frozen<Matcher>, move: Move?, is_enabled: Bool = true }

// The rest of a stub, which may be large. `definition` is the JSON that authors are shown.
pub data Content { definition: Text, reply: Reply }

pub type State {
  pub stubs: store.Table<Int, Stub> = store.Table(),                      // by id
  pub contents: store.Table<Int, Content, store.OnDisk> = store.Table(),  // by the stub's id
  pub last_stub_id: Int = 0,
  pub testers: store.Table<Text, Tester> = store.Table(),          // by id
  pub scenarios: store.Table<(Text, Text), Text> = store.Table(),  // by tester and name
  // by tester and number
  pub journal: store.Table<(Text, Int), Entry, store.OnDisk> = store.Table(),
  // The removed testers who still have rows, and when to erase more of those.
  pub to_erase: store.Table<Text, Moment, store.InMemory, ErasingIndexes> = store.Table(),
}

pub State is store.Tables

pub data ErasingIndexes { due: store.Due }

pub ErasingIndexes is store.Indexes<Text, Moment> {
  fn add_keys(edit self, _tester: Text, due: Moment) { @due.add(due) }
}

pub fn State.tester(self, id: Str) -> Tester {
  @testers.get(id) else fail error.new(404, "no tester has that key", code: "unknown_tester")
}

pub fn State.scenario(self, tester: Str, name: Str) -> Text {
  @scenarios.get((tester, name)) else first_state
}

pub fn State.candidates(self) -> List<Candidate> {
  @stubs.all()
    .to_list()
    .map(((id, stub)) => Candidate { id, matcher: stub.matcher, is_enabled: stub.is_enabled })
}

pub fn State.reply_of(self, id: Int) -> Reply {
  (@contents.get(id) else panic("every stub has its content")).reply
}

// Each call that's counted has its entry. A new server starts out so, and every change keeps it so.
pub spec fn State.has_whole_journals(self) -> Bool {
  every tester: Text {
    every number: Int {
      if 1 <= number <= (@testers.row(tester)?.calls else 0) {
        @journal.row((tester, number)) is not none
      }
    }
  }
}

pub const database = saved_state.Database<State>.new()

pub State is saved_state.Stored {
  fn rules(before: State, after: State, edit tx: Tx) {
    // A new table won't compile until it's listed here.
    State { stubs, contents, last_stub_id, testers, scenarios, journal, to_erase: _ } = after

    by_author = tx.user_id != ""
    same_testers = testers.all_changes(before.testers, (_, was, now) => was?.name == now?.name)
    tx.guard_rule("only an author adds or removes a tester", by_author or same_testers)

    same_stubs = stubs.all_changes(before.stubs, (_, _, _) => false)
      and contents.all_changes(before.contents, (_, _, _) => false)
    tx.guard_rule("only an author changes stubs", by_author or same_stubs)

    // Ties go to the lower id, and journals name stubs by id.
    newest_last = before.last_stub_id <= last_stub_id
      and stubs.all_changes(before.stubs, (id, was, now) => {
        was is not none or now is none or before.last_stub_id < id <= last_stub_id
      })

    kept_ids = tx.keeps_rule("a new stub's id is higher than any before it", newest_last)
    proved require kept_ids

    only_grows = journal.all_changes(before.journal, ((tester, number), was, now) => {
      if now is none { return not testers.has(tester) }
      was is none
        and (before.testers.get(tester)?.calls else 0)
          < number
          <= (testers.get(tester)?.calls else 0)
    })

    kept_order =
      tx.keeps_rule("a journal only grows, at its end, until its tester is removed", only_grows)
    proved require kept_order

    no_gaps = testers.all_changes(before.testers, (tester, was, now) => {
      (calls_before, calls) = (was?.calls else 0, now?.calls else 0)
      now is none
        or calls == calls_before
        or (calls == calls_before + 1 and journal.has((tester, calls)))
    })

    kept_count = tx.keeps_rule("each call that's counted is in the journal", no_gaps)
    proved require kept_count

    // A row that's removed is a scenario that's reset.
    own_moves = scenarios.all_changes(before.scenarios, ((tester, _), _, now) => {
      now is none
        or (testers.get(tester)?.calls else 0) > (before.testers.get(tester)?.calls else 0)
    })

    kept_apart = tx.keeps_rule("a scenario is only moved by its own tester's call", own_moves)
    proved require kept_apart

    if not tx.skips_proof {
      proved require if before.has_whole_journals() { after.has_whole_journals() }
    }
  }
}
