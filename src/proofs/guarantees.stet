part of guarantees

proof fn column_is_total(state: State, batch: BatchId, column: Column) {
  require state.is_valid()
  claim stored(state, batch).column(column)
    == entries(state.versions).sum(entry => share(state.versions, entry, batch, column))
}

// No share of what's made or taken is negative, so they can't cancel out.
proof fn positive_total(state: State, batch: BatchId, column: Column) {
  require state.is_valid(), column is not (:least(:left) | :most(:left))
  claim stored(state, batch).column(column) >= 0
  claim (stored(state, batch).column(column) > 0)
    == any entry: EntryId { share(state.versions, entry, batch, column) > 0 }

  column_is_total(state, batch, column)
  positive_sum(entries(state.versions), entry => share(state.versions, entry, batch, column))
}

proof fn positive_sum(names: [EntryId], f: fn(EntryId) -> Int) {
  require every name in names { f(name) >= 0 }
  claim names.sum(f) >= 0
  claim (names.sum(f) > 0) == any name in names { f(name) > 0 }
}

proof fn columns_decide(a: Balance, b: Balance) {
  require every column: Column { a.column(column) == b.column(column) }
  claim a == b

  prove every figure: Figure { a.range(figure) == b.range(figure) } by {
    prove a.column(:least(figure)) == b.column(:least(figure))
    prove a.column(:most(figure)) == b.column(:most(figure))
  }

  prove a.column(:makers) == b.column(:makers)
}

proof fn same_standing(one: Versions, other: Versions) {
  require say_the_same(one, other)
  claim every key: VersionKey { stands(one, key) == stands(other, key) }
}

proof fn same_total(one: Versions, other: Versions, batch: BatchId, column: Column) {
  require say_the_same(one, other)
  claim total(one, batch, column) == total(other, batch, column)

  same_standing(one, other)
  prove every key: VersionKey {
    amount_of(one, key, batch, column) == amount_of(other, key, batch, column)
  }

  prove every entry: EntryId {
    share(one, entry, batch, column) == share(other, entry, batch, column)
  }

  if entries(one).first() is some(first) {
    ledger.sums_differ_at(
      entries(one),
      entries(other),
      first,
      entry => share(one, entry, batch, column),
      entry => share(other, entry, batch, column),
    )
  } else {
    prove entries(other).first() is none
  }
}

proof fn same_entry_flags(one: Versions, other: Versions, entry: EntryId) {
  require say_the_same(one, other)
  claim if has_rivals(one, entry) { has_rivals(other, entry) }
  claim if ledger.has_discrepancy(one, entry) { ledger.has_discrepancy(other, entry) }

  same_standing(one, other)
  prove every key: VersionKey {
    if one.row(key) is some(a) and other.row(key) is some(b) {
      a.work.is_balanced() == b.work.is_balanced()
    }
  } by {
    if one.row(key) is some(a) and other.row(key) is some(b) { same_balance(a.work, b.work) }
  }
}

// Equal works may list their batches in different orders.
proof fn same_balance(a: Work, b: Work) {
  require a == b
  claim a.is_balanced() == b.is_balanced()

  permutation_of_equal_maps(a.takes, b.takes)
  permutation_of_equal_maps(a.makes, b.makes)
}

proof fn least_made_has_maker(state: State, batch: BatchId) {
  require state.is_valid()
  claim (stored(state, batch).made.least != 0)
    == any entry: EntryId { surely_makes(state, entry, batch) }

  positive_total(state, batch, :least(:made))
}

proof fn missing_source_is_flagged(state: State, batch: BatchId) {
  require state.is_valid()
  claim state.has_flag(:missing_source, batch) == is_missing(state, batch)

  least_made_has_maker(state, batch)
  positive_total(state, batch, :most(:taken))
  prove every key: VersionKey {
    if stands(state.versions, key) and state.takes(key, batch) {
      share(state.versions, key.0, batch, :most(:taken)) > 0
    }
  }
}

proof fn made_twice_is_flagged(state: State, batch: BatchId) {
  require state.is_valid()
  claim if is_made_twice(state, batch) { state.has_flag(:made_twice, batch) }

  column_is_total(state, batch, :makers)
  prove every key: VersionKey {
    if stands(state.versions, key) and state.makes(key, batch) {
      share(state.versions, key.0, batch, :makers) > 0
    }
  }

  two_positive(entries(state.versions), entry => share(state.versions, entry, batch, :makers))
}

proof fn two_positive(names: [EntryId], f: fn(EntryId) -> Int) {
  require every name in names { f(name) >= 0 }
  claim every one in names {
    every other in names {
      if one != other and f(one) > 0 and f(other) > 0 { names.sum(f) > 1 }
    }
  }

  if names.size > 0 { two_positive(names[..names.size - 1], f) }
}
