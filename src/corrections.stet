// Corrections never go in a circle. If they did, no version would stand, and the entry would
// vanish.
import graph
import ./ledger { has_rivals }
import ./state { only_adds_version, Replaced, replaces, stands, State, VersionKey, Versions }
import ./work { EntryId, VersionId }

part proofs/corrections

// Among any versions there's a latest, which none of them replaces.
pub spec fn are_in_order(versions: Versions) -> Bool {
  opaque
  every group: Group {
    group.keys.is_empty() or any key in group.keys { is_latest(versions, group.keys, key) }
  }
}

// Unlike a List, this can be of any size.
spec data Group { keys: List<VersionKey> }

spec fn is_latest(versions: Versions, keys: [VersionKey], key: VersionKey) -> Bool {
  every later in keys { not replaces(versions, later, key) }
}

// Whether all that a new version would replace, directly or through others, leaves it out.
pub spec fn keeps_order(versions: Versions, key: VersionKey, replaced: Replaced) -> Bool {
  any older: Set<VersionId> {
    holds_history(versions, key, replaced, older) and not older.has(key.1)
  }
}

spec fn holds_history(
  versions: Versions,
  key: VersionKey,
  replaced: Replaced,
  older: Set<VersionId>,
) -> Bool {
  (every name in replaced { older.has(name) }) and every later: VersionId, earlier: VersionId {
    if older.has(later) and replaces(versions, (key.0, later), (key.0, earlier)) {
      older.has(earlier)
    }
  }
}

pub fn would_replace_itself(state: State, key: VersionKey, replaced: Replaced) -> Bool {
  claim result != keeps_order(state.versions, key, replaced)

  ancestors = graph.reachable<VersionId>(replaced.keys(), id => {
    version = state.versions.get((key.0, id)) else return []  // It hasn't arrived.
    version.replaces.keys()
  })

  prove holds_history(state.versions, key, replaced, ancestors)
  prove every older: Set<VersionId> {
    if holds_history(state.versions, key, replaced, older) {
      not ancestors.has(key.1) or older.has(key.1)
    }
  } by {
    prove every i in 0..ancestors.keys().size { older.has(ancestors.keys()[i]) }
  }

  ancestors.has(key.1)
}

// Whatever corrections are sent, some version of an entry stands, so weights and traces count it.
pub proof fn entry_never_vanishes(state: State, key: VersionKey) {
  require state.is_valid(), state.versions.row(key) is not none
  claim any other: VersionKey { other.0 == key.0 and stands(state.versions, other) }

  history = history_of(state.versions, key.0)
  latest = latest_of(state.versions, history)
  prove stands(state.versions, latest)
}

// All that a station can add to the sheet is versions like this, as `State.rules` proves.
spec fn is_no_settlement(versions: Versions, key: VersionKey) -> Bool {
  if versions.row(key) is some(version) { version.replaces.size <= 1 }
}

// Two corrections of one version are flagged on any sheet where no supervisor has settled that
// entry, whatever else has been sent and whichever versions have yet to arrive.
pub proof fn rival_corrections_are_flagged(
  state: State,
  original: VersionKey,
  one: VersionKey,
  other: VersionKey,
) {
  require state.is_valid(), one != other
  require replaces(state.versions, one, original), replaces(state.versions, other, original)
  require every key: VersionKey {
    if key.0 == original.0 { is_no_settlement(state.versions, key) }
  }

  claim state.has_flag(:rival_versions, original.0)

  versions = state.versions
  history = history_of(versions, original.0)

  two_stand(versions, original.0, history, one, other)
}

// Rivals stay flagged whatever stations send afterwards, even on an entry that was settled before.
// That takes a history with no gap, since a version that fills one may show that they weren't
// rivals.
pub proof fn stations_never_settle(
  before: State,
  after: State,
  one: VersionKey,
  other: VersionKey,
) {
  require after.is_valid(), one.0 == other.0, one != other
  require stands(before.versions, one), stands(before.versions, other)
  require has_no_gap(before.versions, one.0), adds_no_settlement(before.versions, after.versions)
  claim after.has_flag(:rival_versions, one.0)

  recent = history_of(after.versions, one.0)
    .filter(key => key == one or key == other or before.versions.row(key) is none)
  prove every later: VersionKey {
    if before.versions.row(later) is not none {
      every key in recent { not replaces(after.versions, later, key) }
    }
  }

  prove every key in recent {
    key == one or key == other or replaces_one_at_most(after.versions, key)
  }

  two_stand(after.versions, one.0, recent, one, other)
}

spec fn has_no_gap(versions: Versions, entry: EntryId) -> Bool {
  every later: VersionKey, earlier: VersionKey {
    if later.0 == entry and replaces(versions, later, earlier) { versions.row(earlier) is not none }
  }
}

spec fn adds_no_settlement(before: Versions, after: Versions) -> Bool {
  every key: VersionKey {
    if before.row(key) is none {
      is_no_settlement(after, key)
    } else {
      identical(after.row(key), before.row(key))
    }
  }
}
