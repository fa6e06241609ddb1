// The terms in which the claims describe the reply to a trace back. Nothing here runs.
part of back_trace

spec fn lists_additions(ingredients: [Ingredient], state: State, key: VersionKey) -> Bool {
  if state.versions.row(key) is some(version) {
    every added in version.work.additions {
      any listed in ingredients {
        (listed.entry, listed.version) == key
          and listed.ingredient == added.ingredient
          and listed.lot == added.lot
          and listed.grams == added.grams
      }
    }
  }
}

// It lists whatever a standing version takes to make something that it lists, and all that such
// a version added, which includes what was delivered.
spec fn Back.leaves_nothing_out(self, state: State) -> Bool {
  (every source: BatchId, product: BatchId {
    if @batches.has(product) and feeds(state, source, product) { @batches.has(source) }
  })
    and every key: VersionKey, batch: BatchId {
      if @batches.has(batch) and state.makes(key, batch) and not state.has_replacement(key) {
        lists_additions(@ingredients, state, key)
      }
    }
}

// It's complete only if none of its batches is missing or comes of a circle, and it lists no
// discrepancy.
spec fn Back.admits_gaps(self, state: State) -> Bool {
  @complete
      == (@missing_sources.is_empty()
        and @circular_batches.is_empty()
        and @overdrawn_batches.is_empty()
        and @batches_made_twice.is_empty()
        and @unbalanced_entries.is_empty())
    and (every batch: BatchId {
      @missing_sources.has(batch) == (@batches.has(batch) and is_missing(state, batch))
    })
    and every circle: List<Stop> {
      if goes_round(state, circle) and names_one(@batches, circle) {
        names_one(@circular_batches, circle)
      }
    }
}

// It lists just the discrepancies on its way.
spec fn Back.admits_discrepancies(self, state: State, tolerance: Tolerance) -> Bool {
  (every key: VersionKey, batch: BatchId {
    if @batches.has(batch) and state.makes(key, batch) and not state.has_replacement(key) {
      @entries.has(key.0)
    }
  })
    and (every batch: BatchId {
      @overdrawn_batches.has(batch) == (@batches.has(batch) and state.has_flag(:overdrawn, batch))
    })
    and (every batch: BatchId {
      @batches_made_twice.has(batch) == (@batches.has(batch) and state.has_flag(:made_twice, batch))
    })
    and every entry: EntryId {
      if state.is_valid() {
        @unbalanced_entries.has(entry)
          == (@entries.has(entry) and is_beyond(state, entry, tolerance))
      }
    }
}
