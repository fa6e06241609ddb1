// Versions that may have used a lot without saying so, because they add its ingredient with no lot
// or give out more than went in.
//
// Each lot's trace doubts all of those on the sheet. An index of the versions keeps the ones that
// were put right long ago, so reading it would take longer as the sheet grows. These tables hold
// just the ones that stand. They aren't saved, and `main` fills them at each start.
import server/store
import ./flags { Flag }
import ./state { State, Version, VersionKey }
import ./work { EntryId, folded, merged }

pub data ByIngredient { ingredient: store.Index<Text> }

pub ByIngredient is store.Indexes<VersionKey, Frozen<Version>> {
  fn add_keys(edit self, _key: VersionKey, version: Frozen<Version>) {
    for added in version.work.additions {
      if added.lot is none { @ingredient.add(folded(added.ingredient)) }
    }
  }
}

pub type Omissions {
  gains: store.Table<VersionKey, (), store.Unsaved> = store.Table(),
  unlabelled: store.Table<VersionKey, Frozen<Version>, store.Unsaved, ByIngredient> = store.Table(),

  // This has a row once the others are filled. A Bool would be saved, and so outlast them.
  filled: store.Table<Int, (), store.Unsaved> = store.Table(),
}

pub Omissions is store.Tables

pub fn Omissions.new() -> Omissions { Omissions {} }

pub fn Omissions.is_filled(self) -> Bool { @filled.has(0) }

pub fn fill(edit state: State) {
  for key in state.versions.all().keys() { note_if_standing(edit state, key) }
  state.omissions.filled.put(0, ())
}

// Call this for each version, once it's on the sheet.
pub fn note_arrival(edit state: State, key: VersionKey) {
  for name in state.version(key).replaces {
    state.omissions.gains.remove((key.0, name))
    state.omissions.unlabelled.remove((key.0, name))
  }

  note_if_standing(edit state, key)
}

fn note_if_standing(edit state: State, key: VersionKey) {
  if state.is_replaced(key) { return }
  version = state.version(key)
  if version.work.totals().discrepancy < 0 { state.omissions.gains.put(key, ()) }
  if version.work.additions.any(added => added.lot is none) {
    state.omissions.unlabelled.put(key, version)
  }
}

// These include every entry that has a standing version which gives out more than went in.
pub fn may_gain(state: State) -> List<EntryId> {
  if not state.omissions.is_filled() { return state.flagged(Flag.unbalanced) }
  var entries = state.omissions.gains.all().keys().map(key => copy key.0)
  entries.dedup()
  entries
}

// The unsettled versions that add this ingredient with no lot. Each of them stands or has rivals,
// so only those entries need be looked at, unless the whole index is shorter.
pub fn unlabelled(state: State, ingredient: Text) -> List<VersionKey> {
  claim every key: VersionKey {
    if state.is_valid() {
      result.has(key) == (state.adds_unlabelled(key, ingredient) and state.may_be_true(key))
    }
  }

  rivals = Flag.rival_versions
  is_short =
    state.versions.count_by(it => it.unlabelled, ingredient) <= state.flags.count_under(rivals.name)
  keys = if is_short or not state.omissions.is_filled() {
    state.versions.all_with_key(it => it.unlabelled, ingredient).keys()
  } else {
    standing = state.omissions.unlabelled.all_with_key(it => it.ingredient, ingredient).keys()
    entries = merged(standing.map(key => copy key.0), state.flagged(rivals))
    entries.flat_map(entry => {
      state.versions.all_with_key(it => it.unlabelled, ingredient).under(entry).keys()
    })
  }

  keys.filter(key => state.is_unsettled(key))
}
