// Corrections never go in a circle. If they did, no version would stand, and the entry would
// vanish.
import graph
import ./ledger { has_rivals }
import ./state { gains, Replaced, replaces, stands, State, VersionKey, Versions }
import ./work { EntryId, VersionId }

part proofs/corrections

// Among any versions there's a latest, which none of them replaces.
pub spec fn are_in_order(versions: Versions) -> Bool {
  opaque
  every group: Group {
    group.keys.is_empty() or any key in group.keys { is_latest(versions, group.keys, key) }
  }
}

// Unlike a List, this can be of any size.
spec data Group { keys: List<VersionKey> }

spec fn is_latest(versions: Versions, keys: [VersionKey], key: VersionKey) -> Bool {
  every later in keys { not replaces(versions, later, key) }
}

// Whether all that a new version would replace, directly or through others, leaves it out.
pub spec fn keeps_order(versions: Versions, key: VersionKey, replaced: Replaced) -> Bool {
  any older: Set<VersionId> {
    holds_history(versions, key, replaced, older) and not older.has(key.1)
  }
}

spec fn holds_history(
  versions: Versions,
  key: VersionKey,
  replaced: Replaced,
  older: Set<VersionId>,
) -> Bool {
  (every name in replaced { older.has(name) }) and every later: VersionId, earlier: VersionId {
    if older.has(later) and replaces(versions, (key.0, later), (key.0, earlier)) {
      older.has(earlier)
    }
  }
}

pub fn would_replace_itself(state: State, key: VersionKey, replaced: Replaced) -> Bool {
  claim result != keeps_order(state.versions, key, replaced)

  ancestors = graph.reachable<VersionId>(replaced.keys(), id => {
    version = state.versions.get((key.0, id)) else return []  // It hasn't arrived.
    version.replaces.keys()
  })

  prove holds_history(state.versions, key, replaced, ancestors)
  prove every older: Set<VersionId> {
    if holds_history(state.versions, key, replaced, older) {
      not ancestors.has(key.1) or older.has(key.1)
    }
  } by {
    prove every i in 0..ancestors.keys().size { older.has(ancestors.keys()[i]) }
  }

  ancestors.has(key.1)
}

// Whatever corrections are sent, some version of an entry stands, so weights and traces count it.
pub proof fn entry_never_vanishes(state: State, key: VersionKey) {
  require state.is_valid(), state.versions.row(key) is not none
  claim any other: VersionKey { other.0 == key.0 and stands(state.versions, other) }

  history = history_of(state.versions, key.0)
  latest = latest_of(state.versions, history)
  prove stands(state.versions, latest)
}
