// A trace back, from a carton or any other batch to its ingredients. It follows the standing
// versions, and doubts.stet says what makes it incomplete.
import json { Json }
import ./circles { goes_round, names_one }
import ./discrepancies { is_beyond }
import ./doubts
import ./guarantees { is_made_twice, is_missing, is_on_sheet }
import ./state { State, VersionKey }
import ./walking { batches_among, entries_among, feeds, Stop, versions_among, walk }
import ./work { BatchId, Description, EntryId, Grams, Step, Tolerance, VersionId }

part specs/back_trace

// The weight is all that went into that entry, and not the traced batch's part of it.
pub data Ingredient {
  ingredient: Description,
  lot: Description?,
  grams: Grams,
  entry: EntryId,
  version: VersionId,
  step: Step,
}

pub data Back is Json {
  complete: Bool,
  ingredients: List<Ingredient>,
  batches: List<BatchId>,
  entries: List<EntryId>,
  rival_entries: List<EntryId>,
  missing_sources: List<BatchId>,

  // These are recorded as coming from themselves, so a true source has gone unnamed.
  circular_batches: List<BatchId>,

  overdrawn_batches: List<BatchId>,
  batches_made_twice: List<BatchId>,
  unbalanced_entries: List<EntryId>,
}

// It's none if no standing version mentions the batch.
pub fn from_batch(state: State, batch: BatchId, tolerance: Tolerance) -> Back? {
  claim if state.is_valid() { (result is not none) == is_on_sheet(state, batch) }
  claim if result is some(found) { found.batches.has(batch) and found.leaves_nothing_out(state) }
  claim if result is some(found) { found.admits_discrepancies(state, tolerance) }
  claim if state.is_valid() and result is some(found) { found.admits_gaps(state) }
  claim every other: BatchId {
    if state.is_valid() and result is some(found) and found.complete and found.batches.has(other) {
      not is_made_twice(state, other)
    }
  }

  proof if state.is_valid() { guarantees.mentioned_batch_has_balance(state, batch) }
  proof if state.is_valid() { guarantees.batches_made_twice_are_flagged(state) }
  if state.balances.has(batch) { back(state, batch, tolerance) } else { none }
}

fn back(state: State, start: BatchId, tolerance: Tolerance) -> Back {
  claim result.batches.has(start) and result.leaves_nothing_out(state)
  claim result.admits_discrepancies(state, tolerance)
  claim if state.is_valid() { result.admits_gaps(state) }

  reached = walk(state, :upstream, [Stop.batch(start)])
  batches = batches_among(reached)
  entries = entries_among(reached)
  doubted = doubts.of_back(state, reached, batches, entries, tolerance)
  Back {
    complete: doubted.is_empty(),
    ingredients: ingredients_among(state, reached),
    batches,
    entries,
    rival_entries: entries.filter(entry => state.is_flagged(:rival_versions, entry)),
    missing_sources: doubted.missing_sources,
    circular_batches: doubted.circular_batches,
    overdrawn_batches: doubted.discrepancies.overdrawn,
    batches_made_twice: doubted.discrepancies.made_twice,
    unbalanced_entries: doubted.discrepancies.unbalanced,
  }
}

fn ingredients_among(state: State, stops: Set<Stop>) -> List<Ingredient> {
  claim every key: VersionKey {
    if stops.has(:version(key)) { lists_additions(result, state, key) }
  }

  versions_among(stops).flat_map(key => ingredients_of(state, key))
}

fn ingredients_of(state: State, key: VersionKey) -> List<Ingredient> {
  claim lists_additions(result, state, key)

  version = state.version(key)
  version.work.additions.map(added => Ingredient {
    ingredient: added.ingredient,
    lot: added.lot,
    grams: added.grams,
    entry: key.0,
    version: key.1,
    step: version.work.step,
  })
}
