// Weights that don't agree, which is how a wrong scan or a batch that was left out shows.
//
// The sheet stores an `unbalanced` flag for any discrepancy at all, and the tolerance is applied as
// it's read. So a new tolerance changes nothing that's saved, not even when a flag was raised.
import ./flags { Flag }
import ./state { stands, State, VersionKey }
import ./work { BatchId, EntryId, Tolerance }

pub data Discrepancies {
  overdrawn: List<BatchId>,
  made_twice: List<BatchId>,
  unbalanced: List<EntryId>,
}

pub fn Discrepancies.is_empty(self) -> Bool {
  @overdrawn.is_empty() and @made_twice.is_empty() and @unbalanced.is_empty()
}

// Whether one of its standing versions is out by more than the tolerance.
pub spec fn is_beyond(state: State, entry: EntryId, tolerance: Tolerance) -> Bool {
  any key: VersionKey {
    key.0 == entry
      and stands(state.versions, key)
      and state.versions.row(key) is some(version)
      and version.work.is_beyond(tolerance)
  }
}

pub fn is_unbalanced(state: State, entry: EntryId, tolerance: Tolerance) -> Bool {
  claim if state.is_valid() { result == is_beyond(state, entry, tolerance) }

  if not state.is_flagged(:unbalanced, entry) { return false }
  tolerance == 0
    or state.standing(entry)
      .any(key => state.version(key).work.totals().discrepancy.abs() > tolerance)
}

// Up to `limit` of the entries that are beyond the tolerance, in order from the name `first`.
pub fn unbalanced_from(
  state: State,
  first: Str,
  limit: Int,
  tolerance: Tolerance,
) -> List<EntryId> {
  claim if state.is_valid() {
    every entry in result { is_beyond(state, entry, tolerance) }
  }

  // Only the limit makes it leave one out.
  claim every entry: EntryId {
    if state.is_valid() and is_beyond(state, entry, tolerance) and entry >= first {
      result.has(entry) or result.size >= limit
    }
  }

  var entries = List<EntryId>()
  if state.shortlists.tolerance() == tolerance {
    for row in state.shortlists.unbalanced.all().from(first) {
      invariant every key: VersionKey {
        if state.is_valid()
            and state.shortlists.unbalanced.row(key) is not none
            and key.0 >= first
            and is_beyond(state, key.0, tolerance) {
          entries.has(key.0) or _rest.rows_left().has(key)
        }
      }

      if entries.size >= limit { break }
      (entry, _) = row.key()
      if entries.last() != entry and is_unbalanced(state, entry, tolerance) { entries.push(entry) }
    }
  } else {
    flag = Flag.unbalanced.name
    for row in state.flags.all().under(flag).from((flag, first)) {
      invariant every other: EntryId {
        if state.is_valid() and other >= first and is_beyond(state, other, tolerance) {
          entries.has(other) or _rest.rows_left().has((flag, other))
        }
      }

      if entries.size >= limit { break }
      (_, entry) = row.key()
      if is_unbalanced(state, entry, tolerance) { entries.push(entry) }
    }
  }

  entries
}

pub fn among(
  state: State,
  batches: [BatchId],
  entries: [EntryId],
  tolerance: Tolerance,
) -> Discrepancies {
  claim every batch: BatchId {
    result.overdrawn.has(batch) == (batches.has(batch) and state.has_flag(:overdrawn, batch))
  }

  claim every batch: BatchId {
    result.made_twice.has(batch) == (batches.has(batch) and state.has_flag(:made_twice, batch))
  }

  claim every entry: EntryId {
    if state.is_valid() {
      result.unbalanced.has(entry) == (entries.has(entry) and is_beyond(state, entry, tolerance))
    }
  }

  Discrepancies {
    overdrawn: batches.filter(batch => state.is_flagged(:overdrawn, batch)),
    made_twice: batches.filter(batch => state.is_flagged(:made_twice, batch)),
    unbalanced: entries.filter(entry => is_unbalanced(state, entry, tolerance)),
  }
}

// Whether one of its standing versions gives out more than went in, by more than the tolerance.
pub spec fn has_gain(state: State, entry: EntryId, tolerance: Tolerance) -> Bool {
  any key: VersionKey {
    key.0 == entry
      and stands(state.versions, key)
      and state.versions.row(key) is some(version)
      and version.work.gains_over(tolerance)
  }
}

// The entries, anywhere on the sheet, in which weight has come from something that nobody named.
pub fn gaining_entries(state: State, tolerance: Tolerance) -> List<EntryId> {
  claim every entry: EntryId {
    if state.is_valid() { result.has(entry) == has_gain(state, entry, tolerance) }
  }

  may_gain(state, tolerance).filter(entry => gains_weight(state, entry, tolerance))
}

// These include every entry that has a standing version which gains more than the tolerance.
fn may_gain(state: State, tolerance: Tolerance) -> List<EntryId> {
  claim every entry: EntryId {
    if state.is_valid() and has_gain(state, entry, tolerance) { result.has(entry) }
  }

  if state.shortlists.tolerance() != tolerance { return state.flagged(Flag.unbalanced) }
  var entries = state.shortlists.gains.all().keys().map(key => copy key.0)
  entries.dedup()
  entries
}

fn gains_weight(state: State, entry: EntryId, tolerance: Tolerance) -> Bool {
  claim result == has_gain(state, entry, tolerance)

  state.standing(entry).any(key => state.version(key).work.totals().discrepancy < -tolerance)
}
