// What's promised of a new server's data.
part of state

// `State.rules` keeps journals whole from then on, and `journal_page` relies on that.
pub proof fn new_state_has_whole_journals() { claim State {}.has_whole_journals() }
