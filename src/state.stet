// The uploads, which are saved on disk.
import server/saved_state
import server/store
import ./history { History }
import ./protocol { Refusal }

const max_histories = 24
const max_rule_sets = 500

pub type State {
  // A call shares the Frozen history that it began with, whatever is uploaded afterward.
  histories: store.Table<Text, Frozen<History>> = store.Table(max_rows: max_histories),
  // These are kept as they were written, so the parser has to go on accepting what it once did.
  rule_sets: store.Table<Text, Text> = store.Table(max_rows: max_rule_sets),
}

pub State is store.Tables

pub State is saved_state.Stored {
  fn rules(_before: State, _after: State, edit _tx: saved_state.Tx) {}
}

pub const database = saved_state.Database<State>.new()

pub fn State.put_history(edit self, name: Str, take uploaded: Frozen<History>) {
  if @histories.size() >= max_histories and not @histories.has(name) {
    fail Refusal(:full, "there's room for {max_histories} histories")
  }

  @histories.put(name, uploaded)
}

pub fn State.history(self, name: Str) -> Frozen<History> {
  @histories.get(name) else fail Refusal(:missing, "there's no history called {name}")
}

pub fn State.delete_history(edit self, name: Str) {
  _ = @history(name)
  @histories.remove(name)
}

pub fn State.put_rules(edit self, name: Str, source: Str) {
  if @rule_sets.size() >= max_rule_sets and not @rule_sets.has(name) {
    fail Refusal(:full, "there's room for {max_rule_sets} rule sets")
  }

  @rule_sets.put(name, source)
}

pub fn State.rule_source(self, name: Str) -> Text {
  @rule_sets.get(name) else fail Refusal(:missing, "there's no rule set called {name}")
}

pub fn State.delete_rules(edit self, name: Str) {
  _ = @rule_source(name)
  @rule_sets.remove(name)
}

// Returns a line for each upload.
pub fn State.listing(self) -> List<Text> {
  @histories.all().map(row => protocol.history_line(row.key(), row.value().value))
    + @rule_sets.all().map(row => "RULES {row.key()}")
}
