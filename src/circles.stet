// Batches that are recorded as coming from themselves. One entry on such a circle has named the
// wrong source, and its true one could be any batch, so a circle anywhere matters to every forward
// trace.
//
// Searching the whole sheet for each trace would be slow. But a circle is always closed by the last
// of its versions to arrive, so `record` notes the versions that may have closed one, and a trace
// or the list of flags only searches from those.
import graph
import ./state { only_adds_version, State, VersionKey }
import ./walking { is_closed, leads, next_stops, Stop, versions_among, walk, walk_within }
import ./work { BatchId }

part proofs/circles

// Each of these stops comes from another of them, so they're a circle and perhaps what comes of it.
pub spec fn goes_round(state: State, stops: [Stop]) -> Bool {
  opaque
  not stops.is_empty() and every stop in stops {
    not (stop is :version(key) and state.has_replacement(key))
      and any earlier in stops { leads(state, :upstream, stop, earlier) }
  }
}

pub spec fn are_all_suspected(state: State) -> Bool {
  opaque
  every circle: List<Stop> {
    if goes_round(state, circle) { has_suspect(state, circle) }
  }
}

spec fn has_suspect(state: State, circle: [Stop]) -> Bool {
  any key: VersionKey {
    circle.has(:version(key)) and state.suspects.row(key) is not none
  }
}

// Other writers wait for `may_close_circle`, and a change that takes too long is refused. So it
// gives up rather than read more than this many versions and batches.
const search_limit = 2_000

// Call this for each version, once it's on the sheet.
pub fn note_arrival(edit state: State, key: VersionKey) {
  claim identical(state, State { ..old state, suspects: state.suspects })
  claim if are_others_suspected(old state, key) { are_all_suspected(state) }

  if may_close_circle(state, key) { state.suspects.put(key, ()) }
  proof if are_others_suspected(old state, key) { arrival_is_noted(old state, state, key) }
}

// Every circle that doesn't pass through this version has a suspect.
pub spec fn are_others_suspected(state: State, key: VersionKey) -> Bool {
  opaque
  every circle: List<Stop> {
    if goes_round(state, circle) and not circle.has(:version(key)) { has_suspect(state, circle) }
  }
}

// This errs toward true, which only costs the search some time.
fn may_close_circle(state: State, key: VersionKey) -> Bool {
  claim result or is_off_circles(state, key)

  if state.is_replaced(key) or not is_taken_from(state, key) { return false }
  sources = next_stops(state, :upstream, :version(key))
  earlier = walk_within(state, :upstream, sources, search_limit) else return true
  earlier.has(:version(key))
}

// It's false for an entry that arrives in order, which spares most of them the search.
fn is_taken_from(state: State, key: VersionKey) -> Bool {
  claim result or is_dead_end(state, key)

  state.version(key).work.makes
    .any((batch, _) => state.versions.count_by(it => it.takes, batch) > 0)
}

// Searches the whole sheet, for circles that were closed without a note.
pub fn note_all_suspects(edit state: State) {
  claim if (old state).is_valid() { state.is_valid() }
  claim state.has_all_suspects

  keys = versions_among(on_sheet(state))
  for key in keys { state.suspects.put(key, ()) }

  state.has_all_suspects = true
  proof if (old state).is_valid() {
    prove every circle: List<Stop> {
      if goes_round(state, circle) { has_suspect(state, circle) }
    }
  }
}

// Whether these stops have a version and a batch of the circle.
pub spec fn reports(found: Set<Stop>, circle: [Stop]) -> Bool {
  (any key: VersionKey { circle.has(:version(key)) and found.has(:version(key)) })
    and any batch: BatchId { circle.has(:batch(batch)) and found.has(:batch(batch)) }
}

// Whether these batches include one of the circle's.
pub spec fn names_one(batches: [BatchId], circle: [Stop]) -> Bool {
  any batch: BatchId { batches.has(batch) and circle.has(:batch(batch)) }
}

// The stops that are on a circle, anywhere on the sheet.
pub fn on_sheet(state: State) -> Set<Stop> {
  claim every circle: List<Stop> {
    if state.is_valid() and goes_round(state, circle) { reports(result, circle) }
  }

  keys = if state.has_all_suspects {
    state.suspects.all().keys()
  } else {
    state.versions.all().keys()
  }

  starts = keys.filter(key => not state.is_replaced(key)).map(key => Stop.version(key))
  reached = walk(state, :upstream, starts)
  prove every circle: List<Stop> {
    if state.is_valid() and goes_round(state, circle) { meets(reached, circle) }
  } by {
    meets_at_suspect(state, keys, reached, circle)
  }

  among(state, reached)
}

// Whether the walk has reached the circle.
pub spec fn meets(reached: Set<Stop>, circle: [Stop]) -> Bool {
  any stop: Stop { circle.has(stop) and reached.has(stop) }
}

// The stops that are on a circle, among those that a walk upstream has reached.
pub fn among(state: State, reached: Set<Stop>) -> Set<Stop> {
  proved require is_closed(state, :upstream, reached)
  claim every circle: List<Stop> {
    if goes_round(state, circle) and meets(reached, circle) { reports(result, circle) }
  }

  stops = reached.keys()
  edges = stops.flat_map(stop => edges_from(state, stop))

  // A group comes after those that it came from, so an edge that isn't to a lower rank is on a
  // circle. However the stops were ranked, each circle would have such an edge.
  var ranks = Map<Stop, Int>()
  for rank, group in graph.strongly_connected_components<Stop>(stops, edges) {
    for stop in group { ranks[stop] = rank }
  }

  prove every stop: Stop, earlier: Stop {
    if reached.has(stop) and leads(state, :upstream, stop, earlier) { edges.has((stop, earlier)) }
  }

  var circular = Set<Stop>()
  for at, (stop, earlier) in edges {
    invariant every (later, source) in edges[..at] {
      ranks.get(source) is some(low)
        and ranks.get(later) is some(high)
        and (low < high or (circular.has(later) and circular.has(source)))
    }

    if ranks[earlier] >= ranks[stop] {
      circular.add(stop)
      circular.add(earlier)
    }
  }

  prove every circle: List<Stop> {
    if goes_round(state, circle) and meets(reached, circle) { reports(circular, circle) }
  } by {
    ranks_show_circle(state, reached, ranks, circular, circle)
  }

  circular
}

fn edges_from(state: State, stop: Stop) -> List<(Stop, Stop)> {
  claim every earlier: Stop {
    if leads(state, :upstream, stop, earlier) { result.has((stop, earlier)) }
  }

  next_stops(state, :upstream, stop).map(earlier => (copy stop, copy earlier))
}
