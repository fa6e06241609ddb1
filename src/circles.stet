// Batches that are recorded as coming from themselves. One entry on such a circle has named the
// wrong source, and its true one could be any batch, so a circle anywhere matters to every forward
// trace.
//
// Searching the whole sheet for each trace would be slow. But a circle is always closed by the last
// of its versions to arrive, so `record` notes the versions that may have closed one, and a trace
// only searches from those.
import graph
import ./state { State, VersionKey }
import ./walking { next_stops, Stop, versions_among, walk }

// Other writers wait for `may_close_circle`, so it gives up after this many stops.
const search_limit = 2_000

// This errs toward true, which only costs the forward traces some time.
pub fn may_close_circle(state: State, key: VersionKey) -> Bool {
  if state.is_replaced(key) or not is_taken_from(state, key) { return false }
  sources = next_stops(state, :upstream, :version(key))
  earlier = walk(state, :upstream, sources, search_limit)
  earlier.size > search_limit or earlier.has(:version(key))
}

// It's false for an entry that arrives in order, which spares most of them the search.
fn is_taken_from(state: State, key: VersionKey) -> Bool {
  state.version(key).work.makes
    .any((batch, _) => state.versions.count_by(it => it.takes, batch) > 0)
}

// Searches the whole sheet, for circles that were closed without a note.
pub fn note_all_suspects(edit state: State) {
  for key in versions_among(upstream_of(state, state.versions.all().keys())) {
    state.suspects.put(key, ())
  }

  state.has_all_suspects = true
}

// The stops that are on a circle, anywhere on the sheet.
pub fn on_sheet(state: State) -> Set<Stop> { upstream_of(state, state.suspects.all().keys()) }

fn upstream_of(state: State, keys: [VersionKey]) -> Set<Stop> {
  starts = keys.filter(key => not state.is_replaced(key)).map(key => Stop.version(key))
  among(state, walk(state, :upstream, starts))
}

// Batches and versions alternate, so every circle has at least two stops.
pub fn among(state: State, reached: Set<Stop>) -> Set<Stop> {
  stops = reached.keys()
  edges = stops.flat_map(
    stop => next_stops(state, :upstream, stop).map(earlier => (copy stop, copy earlier))
  )
  var circular = Set<Stop>()
  for group in graph.strongly_connected_components<Stop>(stops, edges) {
    if group.size > 1 { circular.extend(group) }
  }

  circular
}
