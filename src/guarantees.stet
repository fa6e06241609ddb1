// What follows for the people who rely on the sheet, given that every change keeps it valid. These
// speak of the versions that were sent, and not of how the totals and the flags are worked out.
import ./balance { Balance, Column, Figure }
import ./discrepancies { has_gain, is_beyond }
import ./ledger { amount_of, entries, has_rivals, share, stored, total }
import ./state { replaces, stands, State, VersionKey, Versions }
import ./work { BatchId, EntryId, Label, Tolerance, VersionId, Work }
import ./flags

part proofs/guarantees

// Whether `winner` picks a standing version of each entry.
pub spec fn is_settlement(versions: Versions, winner: fn(EntryId) -> VersionId) -> Bool {
  every entry in entries(versions) { stands(versions, (entry, winner(entry))) }
}

// The grams of a batch that were made, taken or left, if the winners are the true versions.
pub spec fn weight(
  versions: Versions,
  winner: fn(EntryId) -> VersionId,
  batch: BatchId,
  figure: Figure,
) -> Int {
  entries(versions).sum(entry => amount_of(versions, (entry, winner(entry)), batch, :most(figure)))
}

// However the rivals are settled, a batch's true weights are in the ranges that it shows.
pub proof fn ranges_hold_true_weight(
  state: State,
  winner: fn(EntryId) -> VersionId,
  batch: BatchId,
  figure: Figure,
) {
  require state.is_valid(), is_settlement(state.versions, winner)
  claim stored(state, batch).range(figure).covers(weight(state.versions, winner, batch, figure))

  versions = state.versions
  sum_le(
    entries(versions),
    entry => share(versions, entry, batch, :least(figure)),
    entry => amount_of(versions, (entry, winner(entry)), batch, :most(figure)),
  )
  sum_le(
    entries(versions),
    entry => amount_of(versions, (entry, winner(entry)), batch, :most(figure)),
    entry => share(versions, entry, batch, :most(figure)),
  )
  column_is_total(state, batch, :least(figure))
  column_is_total(state, batch, :most(figure))
}

// A batch's weights are exact unless an entry that mentions it has rivals.
pub proof fn undisputed_weight_is_exact(state: State, batch: BatchId, figure: Figure) {
  require state.is_valid()
  require every key: VersionKey {
    if mentions(state, key, batch) { not has_rivals(state.versions, key.0) }
  }

  claim stored(state, batch).range(figure).least == stored(state, batch).range(figure).most

  versions = state.versions
  sum_same(
    entries(versions),
    entry => share(versions, entry, batch, :least(figure)),
    entry => share(versions, entry, batch, :most(figure)),
  )
  column_is_total(state, batch, :least(figure))
  column_is_total(state, batch, :most(figure))
}

// If any way of settling the rivals takes more of a batch than was made, the supervisor is told.
pub proof fn shortfall_is_flagged(state: State, winner: fn(EntryId) -> VersionId, batch: BatchId) {
  require state.is_valid(), is_settlement(state.versions, winner)
  require weight(state.versions, winner, batch, :taken)
    > weight(state.versions, winner, batch, :made)
  claim state.has_flag(:overdrawn, batch) or state.has_flag(:missing_source, batch)

  ranges_hold_true_weight(state, winner, batch, :made)
  ranges_hold_true_weight(state, winner, batch, :taken)
  ranges_hold_true_weight(state, winner, batch, :left)
  prove weight(state.versions, winner, batch, :left)
    == weight(state.versions, winner, batch, :made) - weight(state.versions, winner, batch, :taken)
  positive_total(state, batch, :least(:made))
}

// However the rivals are settled, an entry that isn't beyond the tolerance hides no more than that.
pub proof fn only_drift_is_hidden(state: State, key: VersionKey, tolerance: Tolerance) {
  require stands(state.versions, key), not is_beyond(state, key.0, tolerance)
  claim state.versions.row(key) is some(version)
    and -tolerance <= version.work.totals().discrepancy <= tolerance
  claim not has_gain(state, key.0, tolerance)
}

// With no tolerance, an entry is beyond it just when its flag is stored. Raising it adds none.
pub proof fn tolerance_only_hides_flags(
  state: State,
  entry: EntryId,
  low: Tolerance,
  high: Tolerance,
) {
  require state.is_valid(), low <= high
  claim is_beyond(state, entry, 0) == state.has_flag(:unbalanced, entry)
  claim if is_beyond(state, entry, high) { is_beyond(state, entry, low) }
}

pub spec fn mentions(state: State, key: VersionKey, batch: BatchId) -> Bool {
  stands(state.versions, key) and (state.takes(key, batch) or state.makes(key, batch))
}

pub spec fn is_on_sheet(state: State, batch: BatchId) -> Bool {
  any key: VersionKey { mentions(state, key, batch) }
}

pub proof fn mentioned_batch_has_balance(state: State, batch: BatchId) {
  require state.is_valid()
  claim (state.balances.row(batch) is not none) == is_on_sheet(state, batch)

  if is_on_sheet(state, batch) {
    positive_total(state, batch, :most(:made))
    positive_total(state, batch, :most(:taken))
  } else {
    prove every column: Column { stored(state, batch).column(column) == 0 } by {
      column_is_total(state, batch, column)
    }

    columns_decide(stored(state, batch), Balance {})
  }
}

// Whether a standing version takes the batch, and no entry makes it whichever of its rivals wins.
pub spec fn is_missing(state: State, batch: BatchId) -> Bool {
  (any key: VersionKey { stands(state.versions, key) and state.takes(key, batch) })
    and not any entry: EntryId { surely_makes(state, entry, batch) }
}

// The same, but the version that takes it need only be unsettled.
pub spec fn may_be_missing(state: State, batch: BatchId) -> Bool {
  (any key: VersionKey { state.takes(key, batch) and state.may_be_true(key) })
    and not any entry: EntryId { surely_makes(state, entry, batch) }
}

pub spec fn surely_makes(state: State, entry: EntryId, batch: BatchId) -> Bool {
  (any key: VersionKey { key.0 == entry and stands(state.versions, key) })
    and every key: VersionKey {
      if key.0 == entry and stands(state.versions, key) { state.makes(key, batch) }
    }
}

pub proof fn missing_sources_are_flagged(state: State) {
  require state.is_valid()
  claim every batch: BatchId {
    state.has_flag(:missing_source, batch) == is_missing(state, batch)
  } by {
    missing_source_is_flagged(state, batch)
  }
}

pub proof fn least_made_is_sure(state: State) {
  require state.is_valid()
  claim every batch: BatchId {
    (stored(state, batch).made.least != 0)
      == any entry: EntryId { surely_makes(state, entry, batch) }
  } by {
    least_made_has_maker(state, batch)
  }
}

// Whether standing versions of two entries make the batch.
pub spec fn is_made_twice(state: State, batch: BatchId) -> Bool {
  any one: VersionKey, other: VersionKey {
    one.0 != other.0
      and stands(state.versions, one)
      and stands(state.versions, other)
      and state.makes(one, batch)
      and state.makes(other, batch)
  }
}

pub proof fn batches_made_twice_are_flagged(state: State) {
  require state.is_valid()
  claim every batch: BatchId {
    if is_made_twice(state, batch) { state.has_flag(:made_twice, batch) }
  } by {
    made_twice_is_flagged(state, batch)
  }
}

// Whether two sheets have the same versions, whoever sent them and whenever they came.
pub spec fn say_the_same(one: Versions, other: Versions) -> Bool {
  every key: VersionKey {
    match (one.row(key), other.row(key)) {
      (some(a), some(b)) => a.work == b.work and a.replaces == b.replaces
      (none, none) => true
      else => false
    }
  }
}

// The balances and the flags depend on which versions have arrived, and not on their order.
pub proof fn order_makes_no_difference(one: State, other: State, subject: Label) {
  require one.is_valid(), other.is_valid(), say_the_same(one.versions, other.versions)
  claim stored(one, subject) == stored(other, subject)
  claim every flag: flags.Flag { one.has_flag(flag, subject) == other.has_flag(flag, subject) }

  prove every column: Column {
    stored(one, subject).column(column) == stored(other, subject).column(column)
  } by {
    same_total(one.versions, other.versions, subject, column)
  }

  columns_decide(stored(one, subject), stored(other, subject))
  same_entry_flags(one.versions, other.versions, subject)
  same_entry_flags(other.versions, one.versions, subject)
}
