part of circles

// The reasons that `may_close_circle` can have for saying no.
spec fn is_off_circles(state: State, key: VersionKey) -> Bool {
  state.has_replacement(key)
    or is_dead_end(state, key)
    or any earlier: Set<Stop> { holds_sources(state, key, earlier) }
}

spec fn is_dead_end(state: State, key: VersionKey) -> Bool {
  every batch: BatchId, taker: VersionKey {
    not (state.makes(key, batch) and state.takes(taker, batch))
  }
}

// Whether `earlier` has all that this version came from, and not the version itself.
spec fn holds_sources(state: State, key: VersionKey, earlier: Set<Stop>) -> Bool {
  is_closed(state, :upstream, earlier) and not earlier.has(:version(key)) and every source: Stop {
    if leads(state, :upstream, :version(key), source) { earlier.has(source) }
  }
}

// A circle that leaves out the new version was already there.
pub proof fn others_stay_suspected(before: State, after: State, key: VersionKey) {
  require are_all_suspected(before), only_adds_version(before.versions, after.versions, key)
  require identical(before.suspects, after.suspects)
  claim are_others_suspected(after, key)
}

proof fn arrival_is_noted(before: State, after: State, key: VersionKey) {
  require are_others_suspected(before, key), identical(before.versions, after.versions)
  require every other: VersionKey {
    before.suspects.row(other) is none or after.suspects.row(other) is not none
  }

  require after.suspects.row(key) is not none or is_off_circles(before, key)
  claim are_all_suspected(after)

  prove every circle: List<Stop> {
    if goes_round(after, circle) { has_suspect(after, circle) }
  } by {
    if is_off_circles(before, key) { suspect_is_elsewhere(before, key, circle) }
  }
}

// If the version is among these stops and isn't on a circle, those before it still go round.
proof fn suspect_is_elsewhere(state: State, key: VersionKey, circle: List<Stop>) {
  require are_others_suspected(state, key), is_off_circles(state, key), goes_round(state, circle)
  claim has_suspect(state, circle)

  if circle.has(:version(key)) {
    prove any source in circle { leads(state, :upstream, :version(key), source) }
    if is_dead_end(state, key) {
      rest = circle.filter(
        stop => stop != :version(key) and not leads(state, :downstream, :version(key), stop)
      )
      prove every stop in rest {
        every earlier in circle {
          if leads(state, :upstream, stop, earlier) { rest.has(earlier) }
        }
      }

      prove not rest.is_empty()
      prove goes_round(state, rest)
      prove has_suspect(state, rest)
    } else {
      prove every earlier: Set<Stop> {
        if holds_sources(state, key, earlier) { has_suspect(state, circle) }
      } by {
        part_goes_round(state, earlier, circle)
        prove has_suspect(state, circle.filter(stop => earlier.has(stop)))
      }
    }
  }
}

proof fn part_goes_round(state: State, reached: Set<Stop>, circle: [Stop]) {
  require is_closed(state, :upstream, reached), goes_round(state, circle)
  require meets(reached, circle)
  claim goes_round(state, circle.filter(stop => reached.has(stop)))
}

// The stop with the lowest rank comes from one whose rank is no lower.
proof fn ranks_show_circle(
  state: State,
  reached: Set<Stop>,
  ranks: Map<Stop, Int>,
  found: Set<Stop>,
  circle: List<Stop>,
) {
  require is_closed(state, :upstream, reached), goes_round(state, circle)
  require meets(reached, circle)
  require every stop: Stop, earlier: Stop {
    if reached.has(stop) and leads(state, :upstream, stop, earlier) {
      (ranks.get(earlier) else 0) < (ranks.get(stop) else 0)
        or (found.has(stop) and found.has(earlier))
    }
  }

  claim reports(found, circle)

  rest = circle.filter(stop => reached.has(stop))
  lowest = lowest_ranked(rest, ranks)
  prove every earlier in rest {
    if leads(state, :upstream, lowest, earlier) { reports(found, circle) }
  } by {
    edge_is_report(state, found, circle, lowest, earlier)
  }
}

proof fn edge_is_report(state: State, found: Set<Stop>, circle: [Stop], stop: Stop, earlier: Stop) {
  require leads(state, :upstream, stop, earlier)
  require found.has(stop), found.has(earlier), circle.has(stop), circle.has(earlier)
  claim reports(found, circle)

  // One end of an edge is a version, and the other is a batch.
  if (stop, earlier) is (:version(key), :batch(batch)) | (:batch(batch), :version(key)) {
    prove found.has(:version(key)) and found.has(:batch(batch))
  }
}

spec fn lowest_ranked(stops: [Stop], ranks: Map<Stop, Int>) -> Stop {
  require not stops.is_empty()
  claim stops.has(result)
  claim every stop in stops { (ranks.get(result) else 0) <= (ranks.get(stop) else 0) }

  last = stops[stops.size - 1]
  if stops.size == 1 { return last }
  other = lowest_ranked(stops[..stops.size - 1], ranks)
  if (ranks.get(other) else 0) <= (ranks.get(last) else 0) { other } else { last }
}

proof fn meets_at_suspect(
  state: State,
  keys: [VersionKey],
  reached: Set<Stop>,
  circle: List<Stop>,
) {
  require goes_round(state, circle), not state.has_all_suspects or are_all_suspected(state)
  require every key: VersionKey {
    if (if state.has_all_suspects {
      state.suspects.row(key) is not none
    } else {
      state.versions.row(key) is not none
    }) {
      keys.has(key)
    }
  }

  require every key in keys { state.has_replacement(key) or reached.has(:version(key)) }
  claim meets(reached, circle)
}
