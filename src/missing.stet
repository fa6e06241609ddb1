// The missing sources that a forward trace has to doubt. The stored flags only go by the standing
// versions, so they leave out a source that's only taken by a replaced version which is unsettled.
//
// A trace finds those from the entries that have rivals or from the batches that may have no maker,
// whichever is less to read. Keeping the exact list would be quicker, but then recording one rival
// could take work for its entry's whole history, and one correction for each taker of its batch.
import ./flags { Flag }
import ./guarantees { may_be_missing }
import ./ledger { stored }
import ./shortlists
import ./state { State, VersionKey }
import ./work { BatchId, merged }

pub fn sources(state: State) -> List<BatchId> {
  claim every batch: BatchId {
    if state.is_valid() { result.has(batch) == may_be_missing(state, batch) }
  }

  proof if state.is_valid() {
    guarantees.missing_sources_are_flagged(state)

    // The code reads a balance where the claim speaks of the entries that make the batch.
    guarantees.least_made_is_sure(state)
  }

  if state.shortlists.are_filled() and has_fewer_unmade(state) { return among_unmade(state) }
  merged(state.flagged(Flag.missing_source), of_rivals(state))
}

// The first test spares it from going through a long `unmade` to count the takers.
fn has_fewer_unmade(state: State) -> Bool {
  unmade = state.shortlists.unmade
  rivals_take_more(state, unmade.size())
    and rivals_take_more(
      state,
      unmade.all().keys().sum(batch => state.versions.count_by(it => it.takes, batch)),
    )
}

// Whether `of_rivals` would read more than this many versions and sources.
fn rivals_take_more(state: State, limit: Int) -> Bool {
  var reads = 0
  for flag in state.flags.all().under(Flag.rival_versions.name) {
    for row in state.versions.all().under(flag.key().1) {
      reads += 1 + row.value().work.takes.size
      if reads > limit { return true }
    }
  }

  false
}

fn among_unmade(state: State) -> List<BatchId> {
  claim every batch: BatchId {
    if shortlists.is_source_noted(state, batch) {
      result.has(batch)
        == (stored(state, batch).made.least == 0
          and any key: VersionKey { state.takes(key, batch) and state.may_be_true(key) })
    }
  }

  state.shortlists.unmade.all()
    .keys()
    .filter(batch => state.balance(batch).made.least == 0 and may_be_taken(state, batch))
}

fn may_be_taken(state: State, batch: BatchId) -> Bool {
  claim result == any key: VersionKey { state.takes(key, batch) and state.may_be_true(key) }

  state.unsettled_takers(batch).first() is not none
}

// The missing sources of the entries that have rivals.
fn of_rivals(state: State) -> List<BatchId> {
  claim every batch: BatchId {
    result.has(batch)
      == (stored(state, batch).made.least == 0 and any key: VersionKey {
        state.takes(key, batch) and state.has_flag(:rival_versions, key.0)
      })
  }

  keys = state.flagged(Flag.rival_versions).flat_map(entry => state.unsettled(entry))
  prove every key: VersionKey {
    keys.has(key)
      == (state.versions.row(key) is not none and state.has_flag(:rival_versions, key.0))
  }

  keys.flat_map(key => unmade_sources(state, key))
}

fn unmade_sources(state: State, key: VersionKey) -> List<BatchId> {
  claim every batch: BatchId {
    result.has(batch) == (state.takes(key, batch) and stored(state, batch).made.least == 0)
  }

  state.version(key).work.takes.keys().filter(batch => state.balance(batch).made.least == 0)
}
