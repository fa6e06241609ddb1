// Following batches through the entries that mix and divide them. Every walk goes through each
// standing version, so it covers each way in which the rivals could be settled. A forward trace
// also walks through the replaced versions of entries that have rivals, since they're unsettled.
import ./state { State, VersionKey }
import ./work { BatchId, EntryId, Weights }

// Versions are stops of their own, so that one which takes many batches and makes many is only
// followed once.
pub type Stop = batch(BatchId) | version(VersionKey)

// The first two only go through standing versions, and the last through all that are unsettled.
pub type Direction = downstream | upstream | downstream_unsettled

spec fn flows(state: State, earlier: Stop, later: Stop) -> Bool {
  match (earlier, later) {
    (:batch(batch), :version(key)) => state.takes(key, batch)
    (:version(key), :batch(batch)) => state.makes(key, batch)
    else => false
  }
}

// Whether some standing version takes from one batch and makes the other.
pub spec fn feeds(state: State, source: BatchId, product: BatchId) -> Bool {
  any key: VersionKey {
    state.takes(key, source) and state.makes(key, product) and not state.has_replacement(key)
  }
}

// The steps that a walk takes, along the flow or against it.
pub spec fn leads(state: State, direction: Direction, stop: Stop, next: Stop) -> Bool {
  is_current = not (next is :version(key) and state.has_replacement(key))
  match direction {
    :downstream => is_current and flows(state, stop, next)
    :upstream => is_current and flows(state, next, stop)
    :downstream_unsettled => flows(state, stop, next)
      and if next is :version(key) { state.may_be_true(key) }
  }
}

pub spec fn is_closed(state: State, direction: Direction, stops: Set<Stop>) -> Bool {
  every stop: Stop, next: Stop {
    if stops.has(stop) and leads(state, direction, stop, next) { stops.has(next) }
  }
}

pub fn next_stops(state: State, direction: Direction, stop: Stop) -> List<Stop> {
  claim every next: Stop {
    if leads(state, direction, stop, next) { result.has(next) }
  }

  match (direction, stop) {
    (:downstream, :batch(batch)) => state.takers(batch).map(key => Stop.version(key))
    (:upstream, :batch(batch)) => state.makers(batch).map(key => Stop.version(key))
    (:downstream_unsettled, :batch(batch)) =>
      state.unsettled_takers(batch).map(key => Stop.version(key))
    (:downstream | :downstream_unsettled, :version(key)) =>
      batch_stops(state.version(key).work.makes)
    (:upstream, :version(key)) => batch_stops(state.version(key).work.takes)
  }
}

fn batch_stops(weights: Weights) -> List<Stop> { weights.keys().map(batch => Stop.batch(batch)) }

// How many versions or batches `next_stops` reads, which includes versions that it leaves out.
fn reads_at(state: State, direction: Direction, stop: Stop) -> Int {
  match (direction, stop) {
    (:downstream | :downstream_unsettled, :batch(batch)) =>
      state.versions.count_by(it => it.takes, batch)
    (:upstream, :batch(batch)) => state.versions.count_by(it => it.makes, batch)
    (:downstream | :downstream_unsettled, :version(key)) => state.version(key).work.makes.size
    (:upstream, :version(key)) => state.version(key).work.takes.size
  }
}

// Where a walk starts from these batches and entries.
pub fn stops_of(state: State, batches: [BatchId], entries: [EntryId]) -> List<Stop> {
  claim every batch: BatchId { result.has(:batch(batch)) == batches.has(batch) }
  claim every key: VersionKey {
    result.has(:version(key))
      == (entries.has(key.0) and state.versions.row(key) is not none and state.may_be_true(key))
  }

  versions = entries.flat_map(entry => state.unsettled(entry))
  batches.map(batch => Stop.batch(batch)) + versions.map(key => Stop.version(key))
}

pub fn walk(state: State, direction: Direction, starts: [Stop]) -> Set<Stop> {
  claim every start in starts { result.has(start) }
  claim is_closed(state, direction, result)

  walk_within(state, direction, starts, none) else panic("a walk with no limit gave up")
}

// It's none if the walk would read more than `limit` versions and batches. This isn't
// `graph.reachable`, whose claims say nothing of a closure that reads an index.
pub fn walk_within(state: State, direction: Direction, starts: [Stop], limit: Int?) -> Set<Stop>? {
  claim result is not none or limit is not none
  claim if result is some(stops) {
    is_closed(state, direction, stops) and every start in starts { stops.has(start) }
  }

  var reached = Set.of(starts), pending = copy starts, reads = 0
  while pending.pop() is some(current) {
    invariant every start in starts { reached.has(start) }
    invariant every stop: Stop, next: Stop {
      if reached.has(stop) and leads(state, direction, stop, next) {
        reached.has(next) or pending.has(stop)
      }
    }

    if limit is some(most) {
      reads += reads_at(state, direction, current)
      if reads > most { return none }
    }

    fresh = next_stops(state, direction, current).filter(next => not reached.has(next))
    reached.extend(fresh)
    pending.extend(fresh)
  }

  reached
}

pub fn batches_among(stops: Set<Stop>) -> List<BatchId> {
  claim every batch: BatchId { result.has(batch) == stops.has(:batch(batch)) }

  stops.keys()
    .filter_map(stop => if stop is :batch(batch) { some(copy batch) } else { none })
    .sorted()
}

pub fn versions_among(stops: Set<Stop>) -> List<VersionKey> {
  claim every key: VersionKey { result.has(key) == stops.has(:version(key)) }

  stops.keys()
    .filter_map(stop => if stop is :version(key) { some(copy key) } else { none })
    .sorted()
}

pub fn entries_among(stops: Set<Stop>) -> List<EntryId> {
  claim every key: VersionKey {
    if stops.has(:version(key)) { result.has(key.0) }
  }

  var entries = versions_among(stops).map(key => copy key.0)
  entries.dedup()
  entries
}
