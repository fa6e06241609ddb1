// The terms in which the claims say what a forward trace has to doubt. Nothing here runs.
part of doubts

// A lot's trace starts from just the unsettled versions that add it.
pub spec fn are_starts_of(state: State, origin: Origin, starts: [Stop]) -> Bool {
  if origin is :lot(lot) {
    every key: VersionKey {
      starts.has(:version(key)) == (state.adds(key, lot) and state.may_be_true(key))
    }
  }
}

// Whether any entry on the sheet may have used what's traced, and not said so.
spec fn may_be_anywhere(state: State, origin: Origin, stocks: [Stock]) -> Bool {
  origin is :lot(_) or any stock in stocks { stored(state, stock.batch).left.most > 0 }
}

// Whether this batch is overdrawn, and whoever took it may really have taken what's traced.
pub spec fn may_be_mistaken_for(
  state: State,
  origin: Origin,
  stocks: [Stock],
  cartons_in_plant: [BatchId],
  batch: BatchId,
) -> Bool {
  state.has_flag(:overdrawn, batch)
    and (may_be_anywhere(state, origin, stocks)
      or (not cartons_in_plant.is_empty() and is_packed(state, batch)))
}

// Whether this entry gains weight that may have come from what's traced.
pub spec fn may_have_left_out(
  state: State,
  origin: Origin,
  stocks: [Stock],
  entry: EntryId,
  tolerance: Tolerance,
) -> Bool {
  any_gain_counts = origin is :lot(lot) and drift_could_hide(state, lot, tolerance)
  may_be_anywhere(state, origin, stocks)
    and if any_gain_counts { has_gain(state, entry, 0) } else { has_gain(state, entry, tolerance) }
}

// Whether an unsettled version adds so little of the lot that, if another entry left out as much,
// drift could bring its gain within the tolerance.
pub spec fn drift_could_hide(state: State, lot: Lot, tolerance: Tolerance) -> Bool {
  any key: VersionKey {
    state.may_be_true(key)
      and state.versions.row(key) is some(version)
      and any added in version.work.additions {
        added.is_of(lot) and added.grams - tolerance <= tolerance
      }
  }
}

// Whether this version is unsettled, and adds the traced lot's ingredient with no lot.
pub spec fn may_have_added(state: State, origin: Origin, key: VersionKey) -> Bool {
  origin is :lot(lot) and state.adds_unlabelled(key, lot.ingredient) and state.may_be_true(key)
}
