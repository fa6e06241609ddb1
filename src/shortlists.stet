// Unsaved tables of the few versions and batches that traces and /flags have to find anywhere on
// the sheet. This module only keeps them, and each says which module answers from it.
//
// The saved indexes still have the versions that were put right long ago, and the stored flags have
// mere drift, so reading either takes longer as the sheet grows. The lists of versions have
// neither. `main` fills them at each start, for its tolerance, and `record` keeps them up to date.
// If there's no room to fill them, each reader gets the same answer from what's saved.
import server/store
import ./ledger { stored }
import ./state { only_adds_version, stands, State, Version, VersionKey }
import ./work { BatchId, folded, Tolerance }

pub data ByIngredient { ingredient: store.Index<Text> }

pub ByIngredient is store.Indexes<VersionKey, Frozen<Version>> {
  fn add_keys(edit self, _key: VersionKey, version: Frozen<Version>) {
    claim every name: Text {
      @ingredient.has(name)
        == ((old self).ingredient.has(name)
          or any added in version.work.additions { added.is_unlabelled(name) })
    }

    for added in version.work.additions {
      if added.lot is none { @ingredient.add(folded(added.ingredient)) }
    }
  }
}

pub type VersionsByIngredient =
  store.Table<VersionKey, Frozen<Version>, store.Unsaved, ByIngredient>

pub type Shortlists {
  // The standing versions that gain more than the tolerance, and those that are beyond it in either
  // direction (see discrepancies.stet).
  pub readonly gains: store.Table<VersionKey, (), store.Unsaved> = store.Table(),
  pub readonly unbalanced: store.Table<VersionKey, (), store.Unsaved> = store.Table(),

  // The standing versions that add something with no lot (see lots.stet).
  pub readonly standing_without_lot: VersionsByIngredient = store.Table(),

  // The batches that any version takes, however old, and that may have no maker (see missing.stet).
  pub readonly unmade: store.Table<BatchId, (), store.Unsaved> = store.Table(),

  // Once the others are filled, this has one row, with the tolerance that they go by. A plain field
  // would be saved, and so outlast them.
  filled: store.Table<Int, Tolerance, store.Unsaved> = store.Table(),
}

pub Shortlists is store.Tables

pub fn Shortlists.new() -> Shortlists { Shortlists {} }

const only_row = 0

// The tolerance that they go by, or none if they haven't been filled.
pub fn Shortlists.tolerance(self) -> Tolerance? {
  claim result == @filled_for()

  @filled.get(only_row)
}

pub fn Shortlists.are_filled(self) -> Bool { @tolerance() is not none }

pub spec fn Shortlists.filled_for(self) -> Tolerance? { @filled.row(only_row) }

// If this version stands, it's in each table that it should be.
pub spec fn is_noted(state: State, key: VersionKey) -> Bool {
  if stands(state.versions, key) and state.versions.row(key) is some(version) {
    tolerance = state.shortlists.filled_for() else 0
    (if version.work.gains_over(tolerance) { state.shortlists.gains.row(key) is not none })
      and (if version.work.is_beyond(tolerance) {
        state.shortlists.unbalanced.row(key) is not none
      })
      and if (any added in version.work.additions { added.lot is none }) {
        identical(state.shortlists.standing_without_lot.row(key), some(version))
      }
  }
}

// It's in `unmade` if it should be.
pub spec fn is_source_noted(state: State, batch: BatchId) -> Bool {
  if stored(state, batch).made.least == 0 and any key: VersionKey { state.takes(key, batch) } {
    state.shortlists.unmade.row(batch) is not none
  }
}

pub spec fn are_all_noted(state: State) -> Bool {
  opaque
  (every key: VersionKey { is_noted(state, key) })
    and every batch: BatchId { is_source_noted(state, batch) }
}

pub fn fill(edit state: State, tolerance: Tolerance) {
  // This is the only change that's given the tolerance, and it leaves all that's saved alone.
  claim identical(state, State { ..old state, shortlists: state.shortlists })
  claim if (old state).is_valid() { state.is_valid() }

  state.shortlists.filled.put(only_row, tolerance)
  keys = state.versions.all().keys()
  for at, key in keys {
    invariant every done in keys[..at] { is_noted(state, done) }
    invariant every done in keys[..at] {
      every batch: BatchId {
        if state.takes(done, batch) { is_source_noted(state, batch) }
      }
    }

    note_if_standing(edit state, key)
    note_sources(edit state, state.version(key).work.takes.keys())
  }
}

// All that may have yet to be noted is this version, its sources and these other batches.
spec fn are_others_noted(state: State, key: VersionKey, remade: [BatchId]) -> Bool {
  opaque
  (every other: VersionKey { other == key or is_noted(state, other) }) and every batch: BatchId {
    state.takes(key, batch) or remade.has(batch) or is_source_noted(state, batch)
  }
}

pub proof fn others_stay_noted(was: State, now: State, key: VersionKey, remade: [BatchId]) {
  require only_adds_version(was.versions, now.versions, key),
    identical(was.shortlists, now.shortlists)
  require every batch: BatchId {
    remade.has(batch) or stored(now, batch).made.least == stored(was, batch).made.least
  }

  claim if are_all_noted(was) { are_others_noted(now, key, remade) }
}

// Call this for each version, once it's on the sheet and has changed what's made of `remade`.
pub fn note_arrival(edit state: State, key: VersionKey, remade: [BatchId]) {
  claim identical(state, State { ..old state, shortlists: state.shortlists })
  claim identical(state.shortlists.filled, (old state).shortlists.filled)
  claim if (old state).saved_tables_agree() { state.saved_tables_agree() }
  claim if are_others_noted(old state, key, remade) { are_all_noted(state) }

  note_sources(edit state, remade + state.version(key).work.takes.keys())
  note_version(edit state, key)
}

fn note_version(edit state: State, key: VersionKey) {
  claim identical(state, State { ..old state, shortlists: state.shortlists })
  claim identical(state.shortlists.filled, (old state).shortlists.filled)
  claim identical(state.shortlists.unmade, (old state).shortlists.unmade)
  claim every other: VersionKey {
    if other == key or is_noted(old state, other) { is_noted(state, other) }
  }

  for name in state.version(key).replaces {
    state.shortlists.gains.remove((key.0, name))
    state.shortlists.unbalanced.remove((key.0, name))
    state.shortlists.standing_without_lot.remove((key.0, name))
  }

  note_if_standing(edit state, key)
}

fn note_if_standing(edit state: State, key: VersionKey) {
  claim identical(state, State { ..old state, shortlists: state.shortlists })
  claim identical(state.shortlists.filled, (old state).shortlists.filled)
  claim identical(state.shortlists.unmade, (old state).shortlists.unmade)
  claim every other: VersionKey {
    if other == key or is_noted(old state, other) { is_noted(state, other) }
  }

  if state.is_replaced(key) { return }
  version = state.version(key)
  tolerance = state.shortlists.tolerance() else 0
  discrepancy = version.work.totals().discrepancy
  if discrepancy < -tolerance { state.shortlists.gains.put(key, ()) }
  if discrepancy.abs() > tolerance { state.shortlists.unbalanced.put(key, ()) }
  if version.work.additions.any(added => added.lot is none) {
    state.shortlists.standing_without_lot.put(key, version)
  }
}

fn note_sources(edit state: State, batches: [BatchId]) {
  claim identical(state, State { ..old state, shortlists: state.shortlists })
  claim identical(state.shortlists, Shortlists {
    ..(old state).shortlists,
    unmade: state.shortlists.unmade,
  })

  claim every batch: BatchId {
    if batches.has(batch) or is_source_noted(old state, batch) { is_source_noted(state, batch) }
  }

  for at, source in batches {
    invariant every batch: BatchId {
      if batches[..at].has(batch) or is_source_noted(old state, batch) {
        is_source_noted(state, batch)
      }
    }

    if state.balance(source).made.least == 0
        and state.versions.count_by(it => it.takes, source) > 0 {
      state.shortlists.unmade.put(source, ())
    } else {
      state.shortlists.unmade.remove(source)
    }
  }
}
