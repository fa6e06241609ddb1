// Finding the versions that may have used a lot without naming it, since they add its ingredient
// with no lot.
import ./flags { Flag }
import ./shortlists { is_noted }
import ./state { stands, State, VersionKey }
import ./work { EntryId, folded, merged }

// The unsettled versions that add this ingredient with no lot. Each of them stands or has rivals,
// so only those entries need be looked at, unless the saved index, which has every version that
// ever did so, is shorter.
pub fn adders_without_lot(state: State, ingredient: Text) -> List<VersionKey> {
  claim every key: VersionKey {
    if state.is_valid() {
      result.has(key) == (state.adds_unlabelled(key, ingredient) and state.may_be_true(key))
    }
  }

  rivals = Flag.rival_versions
  is_short =
    state.versions.count_by(it => it.unlabelled, ingredient) <= state.flags.count_under(rivals.name)
  if is_short or not state.shortlists.are_filled() {
    keys = state.versions.all_with_key(it => it.unlabelled, ingredient).keys()
    return keys.filter(key => state.is_unsettled(key))
  }

  entries = merged(shortlisted_entries(state, ingredient), state.flagged(rivals))
  prove every key: VersionKey {
    if state.is_valid() and state.adds_unlabelled(key, ingredient) and state.may_be_true(key) {
      entries.has(key.0)
    }
  } by {
    prove if state.is_valid() { is_noted(state, key) }
  }

  adders_among(state, entries, ingredient)
}

fn shortlisted_entries(state: State, ingredient: Text) -> List<EntryId> {
  claim every key: VersionKey {
    if is_noted(state, key)
        and stands(state.versions, key)
        and state.adds_unlabelled(key, ingredient) {
      result.has(key.0)
    }
  }

  state.shortlists.standing_without_lot
    .all_with_key(it => it.ingredient, ingredient)
    .keys()
    .map(key => copy key.0)
}

fn adders_among(state: State, entries: [EntryId], ingredient: Text) -> List<VersionKey> {
  claim every key: VersionKey {
    result.has(key)
      == (entries.has(key.0) and state.adds_unlabelled(key, ingredient) and state.may_be_true(key))
  }

  keys = entries.flat_map(entry => state.unsettled(entry))
  prove every key: VersionKey {
    keys.has(key)
      == (entries.has(key.0) and state.versions.row(key) is not none and state.may_be_true(key))
  }

  keys.filter(key => adds_without_lot(state, key, ingredient))
}

fn adds_without_lot(state: State, key: VersionKey, ingredient: Text) -> Bool {
  claim result == state.adds_unlabelled(key, ingredient)

  state.version(key).work.additions
    .any(added => added.lot is none and folded(added.ingredient) == ingredient)
}
