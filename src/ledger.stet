// What the balances and the flags have to be, worked out afresh from the versions. Nothing here
// runs. It's what the claims hold those tables to, so it calls none of the code that keeps them.
import ./balance { Balance, Column, Figure }
import ./flags { Flag }
import ./state { only_adds_version, stands, State, VersionKey, Versions }
import ./work { BatchId, EntryId, Label, Work }

part proofs/ledger

// Each running total is the sum of the entries' shares, and only a total of nothing has no row.
pub spec fn adds_up(state: State) -> Bool {
  (every batch: BatchId, column: Column {
    stored(state, batch).column(column) == total(state.versions, batch, column)
  }) and has_no_empty_row(state)
}

pub spec fn has_no_empty_row(state: State) -> Bool {
  every batch: BatchId { state.balances.row(batch) != some(Balance {}) }
}

pub spec fn stored(state: State, batch: BatchId) -> Balance {
  state.balances.row(batch) else Balance {}
}

pub spec fn batch_flags_match(state: State) -> Bool {
  every flag: Flag, batch: BatchId {
    if flag.subject() is :batch {
      state.has_flag(flag, batch) == flag.is_due(stored(state, batch))
    }
  }
}

pub spec fn entry_flags_match(state: State) -> Bool {
  every entry: EntryId {
    state.has_flag(:rival_versions, entry) == has_rivals(state.versions, entry)
      and state.has_flag(:unbalanced, entry) == has_discrepancy(state.versions, entry)
  }
}

pub spec fn has_rivals(versions: Versions, entry: EntryId) -> Bool {
  any one: VersionKey, other: VersionKey {
    one.0 == entry
      and other.0 == entry
      and one != other
      and stands(versions, one)
      and stands(versions, other)
  }
}

// Whether one of its standing versions is out by any weight at all, whatever the tolerance.
pub spec fn has_discrepancy(versions: Versions, entry: EntryId) -> Bool {
  any key: VersionKey {
    key.0 == entry
      and stands(versions, key)
      and versions.row(key) is some(version)
      and not version.work.is_balanced()
  }
}

pub spec fn total(versions: Versions, batch: BatchId, column: Column) -> Int {
  opaque
  entries(versions).sum(entry => share(versions, entry, batch, column))
}

// Each entry on the sheet, once.
pub spec fn entries(versions: Versions) -> [EntryId] {
  opaque

  claim is_distinct(result)
  claim every key: VersionKey {
    if versions.row(key) is not none { result.has(key.0) }
  }

  claim every entry in result {
    any key: VersionKey { key.0 == entry and versions.row(key) is not none }
  }

  SpecSet.of(versions.contents().keys().map(key => key.0)).keys()
}

pub spec fn is_distinct<T: Key>(items: [T]) -> Bool {
  every j in 0..items.size {
    every i in 0..j { items[i] != items[j] }
  }
}

// One entry's share of a column, which is the least or the most that any of its rivals gives.
pub spec fn share(versions: Versions, entry: EntryId, batch: BatchId, column: Column) -> Int {
  opaque

  claim is_share(versions, entry, batch, column, result)

  amounts = versions.contents()
    .keys()
    .filter(key => key.0 == entry and stands(versions, key))
    .map(key => amount_of(versions, key, batch, column))
  column.extreme(amounts)
}

pub spec fn is_share(
  versions: Versions,
  entry: EntryId,
  batch: BatchId,
  column: Column,
  n: Int,
) -> Bool {
  (every key: VersionKey {
    if key.0 == entry and stands(versions, key) {
      column.bounds(n, amount_of(versions, key, batch, column))
    }
  })
    and ((any key: VersionKey {
      key.0 == entry and stands(versions, key) and n == amount_of(versions, key, batch, column)
    }) or (n == 0 and every key: VersionKey { key.0 != entry or not stands(versions, key) }))
}

pub spec fn amount_of(versions: Versions, key: VersionKey, batch: BatchId, column: Column) -> Int {
  if versions.row(key) is some(version) { amount(version.work, batch, column) } else { 0 }
}

pub spec fn amount(work: Work, batch: BatchId, column: Column) -> Int {
  column.amount(work.makes.get(batch) else 0, work.takes.get(batch) else 0)
}
