// The missing sources that a forward trace has to doubt. The stored flags only go by the standing
// versions, so they leave out a source that's only taken by a replaced version which is unsettled.
import ./flags { Flag }
import ./guarantees { may_be_missing }
import ./ledger { stored }
import ./state { State, VersionKey }
import ./work { BatchId, merged }

pub fn sources(state: State) -> List<BatchId> {
  claim every batch: BatchId {
    if state.is_valid() { result.has(batch) == may_be_missing(state, batch) }
  }

  proof if state.is_valid() {
    guarantees.missing_sources_are_flagged(state)
    guarantees.least_made_is_sure(state)
  }

  merged(state.flagged(Flag.missing_source), of_rivals(state))
}

// The missing sources of the entries that have rivals.
fn of_rivals(state: State) -> List<BatchId> {
  claim every batch: BatchId {
    result.has(batch)
      == (stored(state, batch).made.least == 0 and any key: VersionKey {
        state.takes(key, batch) and state.has_flag(:rival_versions, key.0)
      })
  }

  keys = state.flagged(Flag.rival_versions).flat_map(entry => state.unsettled(entry))
  prove every key: VersionKey {
    keys.has(key)
      == (state.versions.row(key) is not none and state.has_flag(:rival_versions, key.0))
  }

  keys.flat_map(key => unmade_sources(state, key))
}

fn unmade_sources(state: State, key: VersionKey) -> List<BatchId> {
  claim every batch: BatchId {
    result.has(batch) == (state.takes(key, batch) and stored(state, batch).made.least == 0)
  }

  state.version(key).work.takes.keys().filter(batch => state.balance(batch).made.least == 0)
}
