part of guarantees

proof fn column_is_total(state: State, batch: BatchId, column: Column) {
  require state.is_valid()
  claim stored(state, batch).column(column)
    == entries(state.versions).sum(entry => share(state.versions, entry, batch, column))

  unfold total(state.versions, batch, column)
}

// No share of what's made or taken is negative, so they can't cancel out.
proof fn positive_total(state: State, batch: BatchId, column: Column) {
  require state.is_valid(), column is not (:least(:left) | :most(:left))
  claim stored(state, batch).column(column) >= 0
  claim (stored(state, batch).column(column) > 0)
    == any entry: EntryId { share(state.versions, entry, batch, column) > 0 }

  column_is_total(state, batch, column)
  positive_sum(entries(state.versions), entry => share(state.versions, entry, batch, column))
}

proof fn positive_sum(names: [EntryId], f: fn(EntryId) -> Int) {
  require every name in names { f(name) >= 0 }
  claim names.sum(f) >= 0
  claim (names.sum(f) > 0) == any name in names { f(name) > 0 }
}

proof fn columns_decide(a: Balance, b: Balance) {
  require every column: Column { a.column(column) == b.column(column) }
  claim a == b

  prove every figure: Figure { a.range(figure) == b.range(figure) } by {
    prove a.column(:least(figure)) == b.column(:least(figure))
    prove a.column(:most(figure)) == b.column(:most(figure))
  }

  prove a.column(:makers) == b.column(:makers)
  prove a.range(:made) == b.range(:made)
    and a.range(:taken) == b.range(:taken)
    and a.range(:left) == b.range(:left)
}
