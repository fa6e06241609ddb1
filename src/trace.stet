// Following batches through the entries that mix and divide them. A trace goes through every
// standing version, so it covers each way in which the rivals could be settled.
import graph
import json { Json }
import ./balance { Range }
import ./flags { Flag }
import ./state { State, VersionKey }
import ./work { BatchId, Description, EntryId, Grams, Step, VersionId, Weights }

// Versions are stops of their own, so that one which takes many batches and makes many is only
// followed once.
pub type Stop = batch(BatchId) | version(VersionKey)

// Whether some unsettled version takes from one batch and makes the other.
spec fn feeds(state: State, source: BatchId, product: BatchId) -> Bool {
  any key: VersionKey {
    state.takes(key, source) and state.makes(key, product) and not state.has_replacement(key)
  }
}

// Whether some unsettled version packs this batch.
spec fn is_packed(state: State, batch: BatchId) -> Bool {
  any key: VersionKey {
    state.makes(key, batch)
      and state.versions.row(key) is some(version)
      and version.work.step is :packing
      and not state.has_replacement(key)
  }
}

type Direction = downstream | upstream

spec fn flows(state: State, earlier: Stop, later: Stop) -> Bool {
  match (earlier, later) {
    (:batch(batch), :version(key)) => state.takes(key, batch)
    (:version(key), :batch(batch)) => state.makes(key, batch)
    else => false
  }
}

// A walk goes along the flow or against it, and never steps onto a version that's been replaced.
spec fn leads(state: State, direction: Direction, stop: Stop, next: Stop) -> Bool {
  not (next is :version(key) and state.has_replacement(key)) and match direction {
    :downstream => flows(state, stop, next)
    :upstream => flows(state, next, stop)
  }
}

fn next_stops(state: State, direction: Direction, stop: Stop) -> List<Stop> {
  claim every next: Stop {
    if leads(state, direction, stop, next) { result.has(next) }
  }

  match (direction, stop) {
    (:downstream, :batch(batch)) => state.takers(batch).map(key => Stop.version(key))
    (:upstream, :batch(batch)) => state.makers(batch).map(key => Stop.version(key))
    (:downstream, :version(key)) => batch_stops(state.version(key).work.makes)
    (:upstream, :version(key)) => batch_stops(state.version(key).work.takes)
  }
}

fn batch_stops(weights: Weights) -> List<Stop> { weights.keys().map(batch => Stop.batch(batch)) }

// This isn't `graph.reachable`, whose claims say nothing of a closure that reads an index.
fn walk(state: State, direction: Direction, starts: [Stop]) -> Set<Stop> {
  claim every start in starts { result.has(start) }
  claim every stop: Stop, next: Stop {
    if result.has(stop) and leads(state, direction, stop, next) { result.has(next) }
  }

  var reached = Set.of(starts), pending = copy starts
  while pending.pop() is some(current) {
    invariant every start in starts { reached.has(start) }
    invariant every stop: Stop, next: Stop {
      if reached.has(stop) and leads(state, direction, stop, next) {
        reached.has(next) or pending.has(stop)
      }
    }

    fresh = next_stops(state, direction, current).filter(next => not reached.has(next))
    reached.extend(fresh)
    pending.extend(fresh)
  }

  reached
}

fn batches_among(stops: Set<Stop>) -> List<BatchId> {
  claim every batch: BatchId { result.has(batch) == stops.has(:batch(batch)) }

  stops.keys()
    .filter_map(stop => if stop is :batch(batch) { some(copy batch) } else { none })
    .sorted()
}

fn versions_among(stops: Set<Stop>) -> List<VersionKey> {
  claim every key: VersionKey { result.has(key) == stops.has(:version(key)) }

  stops.keys()
    .filter_map(stop => if stop is :version(key) { some(copy key) } else { none })
    .sorted()
}

fn entries_among(stops: Set<Stop>) -> List<EntryId> {
  var entries = versions_among(stops).map(key => copy key.0)
  entries.dedup()
  entries
}

fn is_carton(state: State, batch: BatchId) -> Bool {
  claim result == is_packed(state, batch)

  state.makers(batch).any(key => state.version(key).work.step is :packing)
}

// What hasn't been packed or used up may still be in the plant.
pub data Stock { batch: BatchId, left: Range }

pub data Forward is Json {
  complete: Bool,
  cartons: List<BatchId>,
  batches: List<Stock>,
  entries: List<EntryId>,
  rival_entries: List<EntryId>,
  missing_sources: List<BatchId>,

  // These aren't known to come from the start, but do come from a missing source.
  cartons_in_doubt: List<BatchId>,
}

spec fn Forward.lists(self, batch: BatchId) -> Bool {
  @cartons.has(batch) or any stock in @batches { stock.batch == batch }
}

pub fn forward(state: State, starts: [Stop]) -> Forward {
  // It lists where it starts, and whatever an unsettled version makes from something that it lists.
  claim every batch: BatchId {
    if starts.has(:batch(batch)) { result.lists(batch) }
  }

  claim every key: VersionKey, batch: BatchId {
    if starts.has(:version(key)) and state.makes(key, batch) { result.lists(batch) }
  }

  claim every source: BatchId, product: BatchId {
    if result.lists(source) and feeds(state, source, product) { result.lists(product) }
  }

  claim every batch: BatchId {
    result.cartons.has(batch) == (result.lists(batch) and is_packed(state, batch))
  }

  reached = walk(state, :downstream, starts)
  batches = batches_among(reached)
  cartons = batches.filter(batch => is_carton(state, batch))
  entries = entries_among(reached)

  // The entry that made a missing source could have taken from any batch. The walk stops short of
  // such a gap and never sees it, so every missing source on the sheet counts.
  missing_sources = state.flagged(Flag.missing_source)
  beyond_gaps = walk(state, :downstream, missing_sources.map(batch => Stop.batch(batch)))

  packed = Set.of(cartons)
  Forward {
    complete: missing_sources.is_empty(),
    cartons,
    batches: batches
      .filter(batch => not packed.has(batch))
      .map(batch => Stock { batch, left: state.balance(batch).left }),
    entries,
    rival_entries: entries.filter(entry => state.is_flagged(:rival_versions, entry)),
    missing_sources,
    cartons_in_doubt: batches_among(beyond_gaps)
      .filter(batch => not packed.has(batch) and is_carton(state, batch)),
  }
}

// The weight is all that went into that entry, and not the traced batch's part of it.
pub data Ingredient {
  ingredient: Description,
  lot: Description?,
  grams: Grams,
  entry: EntryId,
  version: VersionId,
  step: Step,
}

pub data Back is Json {
  complete: Bool,
  ingredients: List<Ingredient>,
  batches: List<BatchId>,
  entries: List<EntryId>,
  rival_entries: List<EntryId>,
  missing_sources: List<BatchId>,

  // These are recorded as coming from themselves, so a true source has gone unnamed.
  circular_batches: List<BatchId>,
}

spec fn lists_additions(ingredients: [Ingredient], state: State, key: VersionKey) -> Bool {
  if state.versions.row(key) is some(version) {
    every added in version.work.additions {
      any listed in ingredients {
        (listed.entry, listed.version) == key
          and listed.ingredient == added.ingredient
          and listed.lot == added.lot
          and listed.grams == added.grams
      }
    }
  }
}

pub fn back(state: State, start: BatchId) -> Back {
  // It lists where it starts, and whatever an unsettled version takes to make something that it
  // lists.
  claim result.batches.has(start)
  claim every source: BatchId, product: BatchId {
    if result.batches.has(product) and feeds(state, source, product) { result.batches.has(source) }
  }

  // It has all that any unsettled maker of those batches added, which includes what was delivered.
  claim every key: VersionKey, batch: BatchId {
    if result.batches.has(batch) and state.makes(key, batch) and not state.has_replacement(key) {
      lists_additions(result.ingredients, state, key)
    }
  }

  reached = walk(state, :upstream, [Stop.batch(start)])
  batches = batches_among(reached)
  entries = entries_among(reached)
  missing_sources = batches.filter(batch => state.is_flagged(:missing_source, batch))
  circular_batches = batches_among(on_circles(state, reached))
  Back {
    complete: missing_sources.is_empty() and circular_batches.is_empty(),
    ingredients: ingredients_among(state, reached),
    batches,
    entries,
    rival_entries: entries.filter(entry => state.is_flagged(:rival_versions, entry)),
    missing_sources,
    circular_batches,
  }
}

fn ingredients_among(state: State, stops: Set<Stop>) -> List<Ingredient> {
  claim every key: VersionKey {
    if stops.has(:version(key)) { lists_additions(result, state, key) }
  }

  versions_among(stops).flat_map(key => ingredients_of(state, key))
}

fn ingredients_of(state: State, key: VersionKey) -> List<Ingredient> {
  claim lists_additions(result, state, key)

  version = state.version(key)
  version.work.additions.map(added => Ingredient {
    ingredient: added.ingredient,
    lot: added.lot,
    grams: added.grams,
    entry: key.0,
    version: key.1,
    step: version.work.step,
  })
}

// Batches and versions alternate, so every circle has at least two stops.
fn on_circles(state: State, reached: Set<Stop>) -> Set<Stop> {
  stops = reached.keys()
  edges = stops.flat_map(
    stop => next_stops(state, :upstream, stop).map(earlier => (copy stop, copy earlier))
  )
  var circular = Set<Stop>()
  for group in graph.strongly_connected_components<Stop>(stops, edges) {
    if group.size > 1 { circular.extend(group) }
  }

  circular
}
