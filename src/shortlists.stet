// Versions that may have used a lot without saying so, because they add its ingredient with no lot
// or give out more than went in, and versions whose weights are out by more than drift.
//
// Each lot's trace doubts all of the first kind, and /flags lists the second. An index of the
// versions keeps the ones that were put right long ago, and the stored flags keep mere drift, so
// reading either would take longer as the sheet grows. These tables have neither. They aren't
// saved, and `main` fills them at each start, for its tolerance. It does the same for `unmade`.
import server/store
import ./discrepancies { has_gain, is_beyond, is_unbalanced }
import ./flags { Flag }
import ./ledger { stored }
import ./state { gains, stands, State, Version, VersionKey }
import ./work { BatchId, EntryId, folded, merged, Tolerance }

pub data ByIngredient { ingredient: store.Index<Text> }

pub ByIngredient is store.Indexes<VersionKey, Frozen<Version>> {
  fn add_keys(edit self, _key: VersionKey, version: Frozen<Version>) {
    claim every name: Text {
      @ingredient.has(name)
        == ((old self).ingredient.has(name)
          or any added in version.work.additions { added.is_unlabelled(name) })
    }

    for added in version.work.additions {
      if added.lot is none { @ingredient.add(folded(added.ingredient)) }
    }
  }
}

pub type Shortlists {
  gains: store.Table<VersionKey, (), store.Unsaved> = store.Table(),
  unbalanced: store.Table<VersionKey, (), store.Unsaved> = store.Table(),
  unlabelled: store.Table<VersionKey, Frozen<Version>, store.Unsaved, ByIngredient> = store.Table(),

  // The batches that any version takes, however old, and that may have no maker (see missing.stet).
  pub readonly unmade: store.Table<BatchId, (), store.Unsaved> = store.Table(),

  // Once the others are filled, this has a row with the tolerance that they go by. A plain field
  // would be saved, and so outlast them.
  pub readonly filled: store.Table<Int, Tolerance, store.Unsaved> = store.Table(),
}

pub Shortlists is store.Tables

pub fn Shortlists.new() -> Shortlists { Shortlists {} }

pub spec fn Shortlists.are_filled(self) -> Bool { @filled.row(0) is not none }

// If this version stands, it's in each table that it should be.
pub spec fn is_noted(state: State, key: VersionKey) -> Bool {
  if stands(state.versions, key) and state.versions.row(key) is some(version) {
    tolerance = state.shortlists.filled.row(0) else 0
    (if version.work.gains_over(tolerance) { state.shortlists.gains.row(key) is not none })
      and (if version.work.is_beyond(tolerance) {
        state.shortlists.unbalanced.row(key) is not none
      })
      and if (any added in version.work.additions { added.lot is none }) {
        identical(state.shortlists.unlabelled.row(key), some(version))
      }
  }
}

// It's in `unmade` if it should be.
pub spec fn is_source_noted(state: State, batch: BatchId) -> Bool {
  if stored(state, batch).made.least == 0 and any key: VersionKey { state.takes(key, batch) } {
    state.shortlists.unmade.row(batch) is not none
  }
}

pub spec fn are_all_noted(state: State) -> Bool {
  opaque
  (every key: VersionKey { is_noted(state, key) })
    and every batch: BatchId { is_source_noted(state, batch) }
}

pub fn fill(edit state: State, tolerance: Tolerance) {
  // This is the only change that's given the tolerance, and it leaves all that's saved alone.
  claim identical(state, State { ..old state, shortlists: state.shortlists })
  claim if (old state).is_valid() { state.is_valid() }

  state.shortlists.filled.put(0, tolerance)
  keys = state.versions.all().keys()
  for at, key in keys {
    invariant every done in keys[..at] { is_noted(state, done) }
    invariant every done in keys[..at] {
      every batch: BatchId {
        if state.takes(done, batch) { is_source_noted(state, batch) }
      }
    }

    note_if_standing(edit state, key)
    note_sources(edit state, state.version(key).work.takes.keys())
  }
}

// All that may have yet to be noted is this version, its sources and these other batches.
spec fn are_others_noted(state: State, key: VersionKey, remade: [BatchId]) -> Bool {
  opaque
  (every other: VersionKey { other == key or is_noted(state, other) }) and every batch: BatchId {
    state.takes(key, batch) or remade.has(batch) or is_source_noted(state, batch)
  }
}

pub proof fn others_stay_noted(was: State, now: State, key: VersionKey, remade: [BatchId]) {
  require gains(was.versions, now.versions, key), identical(was.shortlists, now.shortlists)
  require every batch: BatchId {
    remade.has(batch) or stored(now, batch).made.least == stored(was, batch).made.least
  }

  claim if are_all_noted(was) { are_others_noted(now, key, remade) }
}

// Call this for each version, once it's on the sheet and has changed what's made of `remade`.
pub fn note_arrival(edit state: State, key: VersionKey, remade: [BatchId]) {
  claim identical(state, State { ..old state, shortlists: state.shortlists })
  claim identical(state.shortlists.filled, (old state).shortlists.filled)
  claim if (old state).saved_tables_agree() { state.saved_tables_agree() }
  claim if are_others_noted(old state, key, remade) { are_all_noted(state) }

  note_sources(edit state, remade + state.version(key).work.takes.keys())
  note_version(edit state, key)
}

fn note_version(edit state: State, key: VersionKey) {
  claim identical(state, State { ..old state, shortlists: state.shortlists })
  claim identical(state.shortlists.filled, (old state).shortlists.filled)
  claim identical(state.shortlists.unmade, (old state).shortlists.unmade)
  claim every other: VersionKey {
    if other == key or is_noted(old state, other) { is_noted(state, other) }
  }

  for name in state.version(key).replaces {
    state.shortlists.gains.remove((key.0, name))
    state.shortlists.unbalanced.remove((key.0, name))
    state.shortlists.unlabelled.remove((key.0, name))
  }

  note_if_standing(edit state, key)
}

fn note_if_standing(edit state: State, key: VersionKey) {
  claim identical(state, State { ..old state, shortlists: state.shortlists })
  claim identical(state.shortlists.filled, (old state).shortlists.filled)
  claim identical(state.shortlists.unmade, (old state).shortlists.unmade)
  claim every other: VersionKey {
    if other == key or is_noted(old state, other) { is_noted(state, other) }
  }

  if state.is_replaced(key) { return }
  version = state.version(key)
  tolerance = state.shortlists.filled.get(0) else 0
  discrepancy = version.work.totals().discrepancy
  if discrepancy < -tolerance { state.shortlists.gains.put(key, ()) }
  if discrepancy.abs() > tolerance { state.shortlists.unbalanced.put(key, ()) }
  if version.work.additions.any(added => added.lot is none) {
    state.shortlists.unlabelled.put(key, version)
  }
}

fn note_sources(edit state: State, batches: [BatchId]) {
  claim identical(state, State { ..old state, shortlists: state.shortlists })
  claim identical(state.shortlists, Shortlists {
    ..(old state).shortlists,
    unmade: state.shortlists.unmade,
  })

  claim every batch: BatchId {
    if batches.has(batch) or is_source_noted(old state, batch) { is_source_noted(state, batch) }
  }

  for at, source in batches {
    invariant every batch: BatchId {
      if batches[..at].has(batch) or is_source_noted(old state, batch) {
        is_source_noted(state, batch)
      }
    }

    if state.balance(source).made.least == 0
        and state.versions.count_by(it => it.takes, source) > 0 {
      state.shortlists.unmade.put(source, ())
    } else {
      state.shortlists.unmade.remove(source)
    }
  }
}

// These include every entry that has a standing version which gains more than the tolerance.
pub fn may_gain(state: State, tolerance: Tolerance) -> List<EntryId> {
  claim every entry: EntryId {
    if state.is_valid() and has_gain(state, entry, tolerance) { result.has(entry) }
  }

  if state.shortlists.filled.get(0) != tolerance { return state.flagged(Flag.unbalanced) }
  var entries = state.shortlists.gains.all().keys().map(key => copy key.0)
  entries.dedup()
  entries
}

// Up to `limit` of the entries that are beyond the tolerance, in order from the name `first`.
pub fn unbalanced_from(
  state: State,
  first: Str,
  limit: Int,
  tolerance: Tolerance,
) -> List<EntryId> {
  claim if state.is_valid() {
    every entry in result { is_beyond(state, entry, tolerance) }
  }

  // Only the limit makes it leave one out.
  claim every entry: EntryId {
    if state.is_valid() and is_beyond(state, entry, tolerance) and entry >= first {
      result.has(entry) or result.size >= limit
    }
  }

  var entries = List<EntryId>()
  if state.shortlists.filled.get(0) == tolerance {
    for row in state.shortlists.unbalanced.all().from(first) {
      invariant every key: VersionKey {
        if state.is_valid()
            and state.shortlists.unbalanced.row(key) is not none
            and key.0 >= first
            and is_beyond(state, key.0, tolerance) {
          entries.has(key.0) or _rest.rows_left().has(key)
        }
      }

      if entries.size >= limit { break }
      (entry, _) = row.key()
      if entries.last() != entry and is_unbalanced(state, entry, tolerance) { entries.push(entry) }
    }
  } else {
    flag = Flag.unbalanced.name
    for row in state.flags.all().under(flag).from((flag, first)) {
      invariant every other: EntryId {
        if state.is_valid() and other >= first and is_beyond(state, other, tolerance) {
          entries.has(other) or _rest.rows_left().has((flag, other))
        }
      }

      if entries.size >= limit { break }
      (_, entry) = row.key()
      if is_unbalanced(state, entry, tolerance) { entries.push(entry) }
    }
  }

  entries
}

// The unsettled versions that add this ingredient with no lot. Each of them stands or has rivals,
// so only those entries need be looked at, unless the whole index is shorter.
pub fn unlabelled(state: State, ingredient: Text) -> List<VersionKey> {
  claim every key: VersionKey {
    if state.is_valid() {
      result.has(key) == (state.adds_unlabelled(key, ingredient) and state.may_be_true(key))
    }
  }

  rivals = Flag.rival_versions
  is_short =
    state.versions.count_by(it => it.unlabelled, ingredient) <= state.flags.count_under(rivals.name)
  if is_short or not state.shortlists.filled.has(0) {
    keys = state.versions.all_with_key(it => it.unlabelled, ingredient).keys()
    return keys.filter(key => state.is_unsettled(key))
  }

  entries = merged(standing_unlabelled(state, ingredient), state.flagged(rivals))
  prove every key: VersionKey {
    if state.is_valid() and state.adds_unlabelled(key, ingredient) and state.may_be_true(key) {
      entries.has(key.0)
    }
  } by {
    prove if state.is_valid() { is_noted(state, key) }
  }

  unlabelled_among(state, entries, ingredient)
}

fn standing_unlabelled(state: State, ingredient: Text) -> List<EntryId> {
  claim every key: VersionKey {
    if is_noted(state, key)
        and stands(state.versions, key)
        and state.adds_unlabelled(key, ingredient) {
      result.has(key.0)
    }
  }

  state.shortlists.unlabelled
    .all_with_key(it => it.ingredient, ingredient)
    .keys()
    .map(key => copy key.0)
}

fn unlabelled_among(state: State, entries: [EntryId], ingredient: Text) -> List<VersionKey> {
  claim every key: VersionKey {
    result.has(key)
      == (entries.has(key.0) and state.adds_unlabelled(key, ingredient) and state.may_be_true(key))
  }

  keys = entries.flat_map(entry => state.unsettled(entry))
  prove every key: VersionKey {
    keys.has(key)
      == (entries.has(key.0) and state.versions.row(key) is not none and state.may_be_true(key))
  }

  keys.filter(key => has_unlabelled(state, key, ingredient))
}

fn has_unlabelled(state: State, key: VersionKey, ingredient: Text) -> Bool {
  claim result == state.adds_unlabelled(key, ingredient)

  state.version(key).work.additions
    .any(added => added.lot is none and folded(added.ingredient) == ingredient)
}
