part of recording

proof fn one_more_rival(before: Versions, after: Versions, key: VersionKey, replaced: Replaced) {
  require only_adds_version(before, after, key)
  require after.row(key) is some(version) and identical(version.replaces, replaced)
  claim rivals_left(after, key.0, Set()).size <= rivals_left(before, key.0, replaced).size + 1

  prove every other: VersionKey {
    if other.0 == key.0 and other != key and stands(after, other) {
      not replaces(after, key, other) and stands(before, other) and not replaced.has(other.1)
    }
  }

  fewer_keys(rivals_left(after, key.0, Set()), rivals_left(before, key.0, replaced) + [key])
}

proof fn fewer_keys(keys: [VersionKey], others: [VersionKey]) {
  require ledger.is_distinct(keys), every key in keys { others.has(key) }
  claim keys.size <= others.size

  if keys.last() is some(last) and others.find(last) is some(at) {
    fewer_keys(keys[..keys.size - 1], others.without(at))
  }
}

proof fn shares_are_of_standing(
  versions: Versions,
  entry: EntryId,
  keys: [VersionKey],
  rivals: [Frozen<Version>],
) {
  require every key: VersionKey { keys.has(key) == (key.0 == entry and stands(versions, key)) }
  require keys.size == rivals.size,
    every i, key in keys { identical(versions.row(key), some(rivals[i])) }
  claim every batch: BatchId, column: Column {
    share_among(rivals, batch, column) == ledger.share(versions, entry, batch, column)
  }
}

spec fn share_among(rivals: [Frozen<Version>], batch: BatchId, column: Column) -> Int {
  opaque

  claim every rival in rivals { column.bounds(result, amount(rival.work, batch, column)) }
  claim if rivals.is_empty() {
    result == 0
  } else {
    any rival in rivals { result == amount(rival.work, batch, column) }
  }

  amounts = rivals.map(rival => amount(rival.work, batch, column))
  column.extreme(amounts)
}

// Balances may have changed, and their batches' flags have followed.
spec fn only_rebalances(was: State, now: State) -> Bool {
  identical(now, State { ..was, balances: now.balances, flags: now.flags })
    and (if has_no_empty_row(was) { has_no_empty_row(now) })
    and (if batch_flags_match(was) { batch_flags_match(now) })
    and every flag: Flag, entry: EntryId {
      if flag.subject() is :entry { now.has_flag(flag, entry) == was.has_flag(flag, entry) }
    }
}
