// The saved table, and the rules that every change to it has to follow.
import server/rules
import server/saved_state
import server/store
import ./records { Record }

pub type State { records: store.Table<Text, Record> = store.Table() }

pub State is store.Tables

pub const database = saved_state.Database<State>.new()

pub State is saved_state.Stored {
  fn rules(before: State, after: State, edit tx: saved_state.Tx) {
    only_newer = after.records.all_changes(before.records, (_, was, now) => match (was, now) {
      (some(earlier), some(later)) => later.is_newer_than(earlier)
      (some(_), none) => false
      (none, _) => true
    })

    tx.guard_rule("a record only gives way to a newer one", only_newer)
  }
}

pub fn State.new() -> State { State {} }

pub fn State.get(self, key: Str) -> Record? { @records.get(key) }

// Keeps the record if it's the newest for its key, and returns whether it was.
pub fn State.merge(edit self, record: Record) -> Bool {
  if @get(record.key) is some(held) and not record.is_newer_than(held) { return false }
  @records.put(record.key, record)
  true
}

// Merges the records in one change. Returns how many were kept, once they're on disk.
pub fn save(batch: [Record]) -> Size {
  database.change(rules.no_caller(), (state, _) => {
    var kept: Size = 0
    for record in batch {
      if state.merge(record) { kept += 1 }
    }

    kept
  })
}
