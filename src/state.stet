// The uploads, which are saved on disk.
import server/saved_state
import server/store
import ./history { History }
import ./protocol { Refusal }

// The claims below spell out README.md's numbers, instead of using these constants. That's on
// purpose, so that changing a constant by mistake fails a proof.
const max_histories = 24
const max_rule_sets = 500

pub type State {
  // A call shares the Frozen history that it began with, whatever is uploaded afterward.
  histories: store.Table<Text, Frozen<History>> = store.Table(max_rows: max_histories),
  // These are kept as they were written, so the parser has to go on accepting what it once did.
  rule_sets: store.Table<Text, Text> = store.Table(max_rows: max_rule_sets),
}

pub State is store.Tables

pub State is saved_state.Stored {
  fn rules(_before: State, _after: State, edit _tx: saved_state.Tx) {}
}

pub const database = saved_state.Database<State>.new()

// An upload is refused only if it needs a new place and there is none. No change touches another
// upload.
pub fn State.put_history(edit self, name: Str, take uploaded: Frozen<History>) {
  claim fails == (old @histories.size() >= 24 and not (old @histories).has(name))
  claim if succeeds { identical(@histories.row(name), some(uploaded)) }
  claim @histories.differs_only_at(old @histories, name) and identical(@rule_sets, old @rule_sets)

  if @histories.size() >= max_histories and not @histories.has(name) {
    fail Refusal(:full, "there's room for {max_histories} histories")
  }

  @histories.put(name, uploaded)
}

pub fn State.history(self, name: Str) -> Frozen<History> {
  @histories.get(name) else fail Refusal(:missing, "there's no history called {name}")
}

pub fn State.delete_history(edit self, name: Str) {
  claim fails == not (old @histories).has(name)
  claim not @histories.has(name)
  claim @histories.differs_only_at(old @histories, name) and identical(@rule_sets, old @rule_sets)

  _ = @history(name)
  @histories.remove(name)
}

pub fn State.put_rules(edit self, name: Str, source: Str) {
  claim fails == (old @rule_sets.size() >= 500 and not (old @rule_sets).has(name))
  claim if succeeds { @rule_sets.row(name) == source }
  claim @rule_sets.differs_only_at(old @rule_sets, name) and identical(@histories, old @histories)

  if @rule_sets.size() >= max_rule_sets and not @rule_sets.has(name) {
    fail Refusal(:full, "there's room for {max_rule_sets} rule sets")
  }

  @rule_sets.put(name, source)
}

pub fn State.rule_source(self, name: Str) -> Text {
  @rule_sets.get(name) else fail Refusal(:missing, "there's no rule set called {name}")
}

pub fn State.delete_rules(edit self, name: Str) {
  claim fails == not (old @rule_sets).has(name)
  claim not @rule_sets.has(name)
  claim @rule_sets.differs_only_at(old @rule_sets, name) and identical(@histories, old @histories)

  _ = @rule_source(name)
  @rule_sets.remove(name)
}

// These two go in order of name.
pub fn State.all_histories(self) -> List<(Text, Frozen<History>)> {
  @histories.all().map(row => (row.key(), row.value()))
}

pub fn State.rule_set_names(self) -> List<Text> { @rule_sets.all().map(row => row.key()) }
