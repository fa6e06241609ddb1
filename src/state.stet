// The stored sheet, and the rules that every change to it follows.
import server/saved_state { Tx }
import server/store
import ./work { EntryId, VersionId, Work }

pub type VersionKey = (EntryId, VersionId)

// One account of an entry, as a station sent it.
pub data Version { work: Work, author: Text, received: Moment }

pub type State { pub versions: store.Table<VersionKey, Frozen<Version>> = store.Table() }
pub State is store.Tables

pub const database = saved_state.Database<State>.new()

pub State is saved_state.Stored {
  fn rules(before: State, after: State, edit tx: Tx) {
    State { versions } = after  // A new table won't compile until it's listed here.

    history_is_fixed = versions.all_old_rows(before.versions, _ => false)
    kept_history = tx.keeps_rule("a version is never changed or removed", history_is_fixed)
    proved require kept_history
  }
}
