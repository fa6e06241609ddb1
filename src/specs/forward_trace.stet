// The terms in which the claims describe a forward trace's reply. Nothing here runs.
part of forward_trace

spec fn Forward.lists(self, batch: BatchId) -> Bool {
  @cartons.has(batch) or any stock in @batches { stock.batch == batch }
}

// It lists whatever a standing version makes from something that it lists, or ships of it.
spec fn Forward.leaves_nothing_out(self, state: State) -> Bool {
  (every source: BatchId, product: BatchId {
    if @lists(source) and feeds(state, source, product) { @lists(product) }
  })
    and (every batch: BatchId {
      @cartons.has(batch) == (@lists(batch) and is_packed(state, batch))
        and @cartons_in_plant.has(batch)
          == (@cartons.has(batch) and stored(state, batch).left.most > 0)
    })
    and every key: VersionKey, batch: BatchId {
      if @lists(batch) and ships(state, key, batch) and not state.has_replacement(key) {
        shipments.lists(@shipments, state, key, batch)
      }
    }
}

// It lists every carton and shipment that unsettled versions lead to from this stop, as certain or
// as in doubt.
spec fn Forward.follows(self, state: State, start: Stop) -> Bool {
  any stops: Set<Stop> { stops.has(start) and @covers(state, stops) }
}

spec fn Forward.covers(self, state: State, stops: Set<Stop>) -> Bool {
  opaque
  is_closed(state, :downstream_unsettled, stops)
    and (every batch: BatchId {
      if stops.has(:batch(batch)) and may_be_packed(state, batch) {
        @cartons.has(batch) or @cartons_in_doubt.has(batch)
      }
    })
    and every key: VersionKey, batch: BatchId {
      if stops.has(:batch(batch)) and ships(state, key, batch) and state.may_be_true(key) {
        shipments.lists(@shipments, state, key, batch)
          or shipments.lists(@shipments_in_doubt, state, key, batch)
      }
    }
}

spec fn Forward.follows_entry(self, state: State, entry: EntryId) -> Bool {
  every key: VersionKey {
    if key.0 == entry and state.versions.row(key) is not none and state.may_be_true(key) {
      @follows(state, :version(key))
    }
  }
}

// It follows each gap, and the unexplained weight that may have come from its origin.
spec fn Forward.follows_doubts(self, state: State, origin: Origin, tolerance: Tolerance) -> Bool {
  (every batch: BatchId {
    if @missing_sources.has(batch)
        or @circular_batches.has(batch)
        or may_be_mistaken_for(state, origin, @batches, @cartons_in_plant, batch) {
      @follows(state, :batch(batch))
    }
  })
    and every entry: EntryId {
      if may_have_left_out(state, origin, @batches, entry, tolerance) {
        @follows_entry(state, entry)
      }
    }
}

// It's complete only if the sheet has no missing source and no circle, and it lists no discrepancy
// and nothing in doubt.
spec fn Forward.admits_gaps(self, state: State) -> Bool {
  @complete
      == (@missing_sources.is_empty()
        and @circular_batches.is_empty()
        and @overdrawn_batches.is_empty()
        and @batches_made_twice.is_empty()
        and @unbalanced_entries.is_empty()
        and (@unlabelled_entries else []).is_empty()
        and @cartons_in_doubt.is_empty()
        and @shipments_in_doubt.is_empty())
    and (every batch: BatchId { @missing_sources.has(batch) == may_be_missing(state, batch) })
    and every circle: List<Stop> {
      if goes_round(state, circle) { names_one(@circular_batches, circle) }
    }
}

// It lists the discrepancies on its way, and the unexplained weight that may have come from its
// origin.
spec fn Forward.admits_discrepancies(
  self,
  state: State,
  origin: Origin,
  tolerance: Tolerance,
) -> Bool {
  (every key: VersionKey, batch: BatchId {
    if @lists(batch) and state.takes(key, batch) and not state.has_replacement(key) {
      @entries.has(key.0)
    }
  })
    and (every batch: BatchId {
      @overdrawn_batches.has(batch)
        == ((@lists(batch) and state.has_flag(:overdrawn, batch))
          or may_be_mistaken_for(state, origin, @batches, @cartons_in_plant, batch))
    })
    and (every batch: BatchId {
      @batches_made_twice.has(batch) == (@lists(batch) and state.has_flag(:made_twice, batch))
    })
    and every entry: EntryId {
      @unbalanced_entries.has(entry)
        == ((@entries.has(entry) and is_beyond(state, entry, tolerance))
          or may_have_left_out(state, origin, @batches, entry, tolerance))
    }
}

// It follows a version that adds a lot's ingredient with no lot, and lists its entry.
spec fn Forward.admits_unlabelled(self, state: State, key: VersionKey) -> Bool {
  @follows(state, :version(key)) and @unlabelled_entries is some(entries) and entries.has(key.0)
}

spec fn Forward.admits_doubts(self, state: State, origin: Origin, tolerance: Tolerance) -> Bool {
  @admits_gaps(state)
    and @admits_discrepancies(state, origin, tolerance)
    and @follows_doubts(state, origin, tolerance)
    and every key: VersionKey {
      if may_have_added(state, origin, key) { @admits_unlabelled(state, key) }
    }
}

// Quality staff release whatever a complete trace doesn't list. That would be wrong if one of its
// batches had two makers, since either may have made something else and scanned this one's label.
// It would also be wrong while a version that may be true takes from a batch of unknown origin.
pub proof fn complete_trace_hides_nothing(
  state: State,
  found: Forward,
  origin: Origin,
  tolerance: Tolerance,
) {
  require state.is_valid(), found.admits_doubts(state, origin, tolerance), found.complete
  claim every batch: BatchId { not (found.lists(batch) and is_made_twice(state, batch)) }
  claim every batch: BatchId { not may_be_missing(state, batch) }

  guarantees.batches_made_twice_are_flagged(state)
}

spec fn is_withdrawn(state: State, entry: EntryId) -> Bool {
  not has_rivals(state.versions, entry) and any key: VersionKey {
    key.0 == entry
      and stands(state.versions, key)
      and state.versions.row(key) is some(version)
      and version.work.step is :withdrawal
  }
}
