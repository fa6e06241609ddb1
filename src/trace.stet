// Following batches through the entries that mix and divide them. A trace goes through every
// standing version, so it covers each way in which the rivals could be settled.
import graph
import json { Json }
import ./balance { Range }
import ./flags { Flag }
import ./state { State, VersionKey }
import ./work { BatchId, Description, EntryId, Grams, Step, VersionId }

// Versions are stops of their own, so that one which takes many batches and makes many is only
// followed once.
pub type Stop = batch(BatchId) | version(VersionKey)

fn stops_after(state: State, stop: Stop) -> List<Stop> {
  match stop {
    :batch(batch) => state.takers(batch).map(key => Stop.version(key))
    :version(key) => state.version(key).work.makes.keys().map(batch => Stop.batch(batch))
  }
}

fn stops_before(state: State, stop: Stop) -> List<Stop> {
  match stop {
    :batch(batch) => state.makers(batch).map(key => Stop.version(key))
    :version(key) => state.version(key).work.takes.keys().map(batch => Stop.batch(batch))
  }
}

fn downstream(state: State, starts: [Stop]) -> Set<Stop> {
  graph.reachable<Stop>(starts, stop => stops_after(state, stop))
}

fn upstream(state: State, starts: [Stop]) -> Set<Stop> {
  graph.reachable<Stop>(starts, stop => stops_before(state, stop))
}

fn batches_among(stops: Set<Stop>) -> List<BatchId> {
  stops.keys()
    .filter_map(stop => if stop is :batch(batch) { some(copy batch) } else { none })
    .sorted()
}

fn versions_among(stops: Set<Stop>) -> List<VersionKey> {
  stops.keys()
    .filter_map(stop => if stop is :version(key) { some(copy key) } else { none })
    .sorted()
}

fn entries_among(stops: Set<Stop>) -> List<EntryId> {
  var entries = versions_among(stops).map(key => copy key.0)
  entries.dedup()
  entries
}

fn is_carton(state: State, batch: BatchId) -> Bool {
  state.makers(batch).any(key => state.version(key).work.step is :packing)
}

// What hasn't been packed or used up may still be in the plant.
pub data Stock { batch: BatchId, left: Range }

pub data Forward is Json {
  complete: Bool,
  cartons: List<BatchId>,
  batches: List<Stock>,
  entries: List<EntryId>,
  rival_entries: List<EntryId>,
  missing_sources: List<BatchId>,

  // These aren't known to come from the start, but do come from a missing source.
  cartons_in_doubt: List<BatchId>,
}

pub fn forward(state: State, starts: [Stop]) -> Forward {
  reached = downstream(state, starts)
  batches = batches_among(reached)
  cartons = batches.filter(batch => is_carton(state, batch))
  entries = entries_among(reached)

  // The entry that made a missing source could have taken from any batch. The walk stops short of
  // such a gap and never sees it, so every missing source on the sheet counts.
  missing_sources = state.flagged(Flag.missing_source)
  beyond_gaps = downstream(state, missing_sources.map(batch => Stop.batch(batch)))

  packed = Set.of(cartons)
  Forward {
    complete: missing_sources.is_empty(),
    cartons,
    batches: batches
      .filter(batch => not packed.has(batch))
      .map(batch => Stock { batch, left: state.balance(batch).left }),
    entries,
    rival_entries: entries.filter(entry => state.is_flagged(:rival_versions, entry)),
    missing_sources,
    cartons_in_doubt: batches_among(beyond_gaps)
      .filter(batch => not packed.has(batch) and is_carton(state, batch)),
  }
}

// The weight is all that went into that entry, and not the traced batch's part of it.
pub data Ingredient {
  ingredient: Description,
  lot: Description?,
  grams: Grams,
  entry: EntryId,
  version: VersionId,
  step: Step,
}

pub data Back is Json {
  complete: Bool,
  ingredients: List<Ingredient>,
  batches: List<BatchId>,
  entries: List<EntryId>,
  rival_entries: List<EntryId>,
  missing_sources: List<BatchId>,

  // These are recorded as coming from themselves, so a true source has gone unnamed.
  circular_batches: List<BatchId>,
}

pub fn back(state: State, start: BatchId) -> Back {
  reached = upstream(state, [Stop.batch(start)])
  batches = batches_among(reached)
  entries = entries_among(reached)
  missing_sources = batches.filter(batch => state.is_flagged(:missing_source, batch))
  circular_batches = batches_among(on_circles(state, reached))
  Back {
    complete: missing_sources.is_empty() and circular_batches.is_empty(),
    ingredients: versions_among(reached).flat_map(key => ingredients_of(state, key)),
    batches,
    entries,
    rival_entries: entries.filter(entry => state.is_flagged(:rival_versions, entry)),
    missing_sources,
    circular_batches,
  }
}

fn ingredients_of(state: State, key: VersionKey) -> List<Ingredient> {
  version = state.version(key)
  version.work.additions.map(added => Ingredient {
    ingredient: added.ingredient,
    lot: added.lot,
    grams: added.grams,
    entry: key.0,
    version: key.1,
    step: version.work.step,
  })
}

// Batches and versions alternate, so every circle has at least two stops.
fn on_circles(state: State, reached: Set<Stop>) -> Set<Stop> {
  stops = reached.keys()
  edges =
    stops.flat_map(stop => stops_before(state, stop).map(earlier => (copy stop, copy earlier)))
  var circular = Set<Stop>()
  for group in graph.strongly_connected_components<Stop>(stops, edges) {
    if group.size > 1 { circular.extend(group) }
  }

  circular
}
