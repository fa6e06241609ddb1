part of ledger

// A new version only moves the totals by its own entry's share, and leaves other entries' flags.
pub proof fn only_its_entry_changes(before: Versions, after: Versions, key: VersionKey) {
  require only_adds_version(before, after, key)
  claim every batch: BatchId, column: Column {
    total(after, batch, column) - total(before, batch, column)
      == share(after, key.0, batch, column) - share(before, key.0, batch, column)
  } by {
    total_after_arrival(before, after, key, batch, column)
  }

  claim every entry: EntryId {
    if entry != key.0 {
      has_rivals(after, entry) == has_rivals(before, entry)
        and has_discrepancy(after, entry) == has_discrepancy(before, entry)
    }
  } by {
    other_entries_stay(before, after, key, entry)
  }
}

proof fn total_after_arrival(
  before: Versions,
  after: Versions,
  key: VersionKey,
  batch: BatchId,
  column: Column,
) {
  require only_adds_version(before, after, key)
  claim total(after, batch, column) - total(before, batch, column)
    == share(after, key.0, batch, column) - share(before, key.0, batch, column)

  prove every entry: EntryId {
    if entry != key.0 {
      share(after, entry, batch, column) == share(before, entry, batch, column)
    }
  }

  sums_differ_at(
    entries(before),
    entries(after),
    key.0,
    entry => share(before, entry, batch, column),
    entry => share(after, entry, batch, column),
  )
}

proof fn other_entries_stay(before: Versions, after: Versions, key: VersionKey, entry: EntryId) {
  require only_adds_version(before, after, key), entry != key.0
  claim has_rivals(after, entry) == has_rivals(before, entry)
  claim has_discrepancy(after, entry) == has_discrepancy(before, entry)
}

// Two lists without repeats have the same items, in any order, but for `item`.
pub proof fn sums_differ_at(
  xs: [EntryId],
  ys: [EntryId],
  item: EntryId,
  f: fn(EntryId) -> Int,
  g: fn(EntryId) -> Int,
) {
  require is_distinct(xs), is_distinct(ys)
  require every x in xs { x == item or (ys.has(x) and f(x) == g(x)) }
  require every y in ys { y == item or xs.has(y) }
  claim ys.sum(g) - (if ys.has(item) { g(item) } else { 0 })
    == xs.sum(f) - (if xs.has(item) { f(item) } else { 0 })
  decreases xs.size + ys.size

  if ys.find(item) is some(at) {
    sums_differ_at(xs, ys.without(at), item, f, g)
  } else if xs.last() is some(last) {
    rest = xs[..xs.size - 1]
    if ys.find(last) is some(at) {
      sums_differ_at(rest, ys.without(at), item, f, g)
    } else {
      sums_differ_at(rest, ys, item, f, g)
    }
  }
}
