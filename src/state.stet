// The uploads, which are saved on disk.
import server/saved_state
import server/store
import ./history { History }
import ./protocol { Refusal }

const max_histories = 24

pub type State {
  // A call shares the Frozen history that it began with, whatever is uploaded afterward.
  histories: store.Table<Text, Frozen<History>> = store.Table(max_rows: max_histories),
}

pub State is store.Tables

pub State is saved_state.Stored {
  fn rules(_before: State, _after: State, edit _tx: saved_state.Tx) {}
}

pub const database = saved_state.Database<State>.new()

pub fn State.put_history(edit self, name: Str, take uploaded: Frozen<History>) {
  if @histories.size() >= max_histories and not @histories.has(name) {
    fail Refusal(:full, "there's room for {max_histories} histories")
  }

  @histories.put(name, uploaded)
}

// Returns a line for each upload.
pub fn State.listing(self) -> List<Text> {
  @histories.all().map(row => protocol.history_line(row.key(), row.value().value))
}
