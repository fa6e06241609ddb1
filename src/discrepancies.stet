// Weights that don't agree, which is how a wrong scan or a batch that was left out shows.
import ./flags { Flag }
import ./state { State }
import ./work { BatchId, EntryId, merged }

pub data Discrepancies { overdrawn: List<BatchId> = [], unbalanced: List<EntryId> = [] }

pub fn Discrepancies.is_empty(self) -> Bool { @overdrawn.is_empty() and @unbalanced.is_empty() }

pub fn among(state: State, batches: [BatchId], entries: [EntryId]) -> Discrepancies {
  claim every batch: BatchId {
    result.overdrawn.has(batch) == (batches.has(batch) and state.has_flag(:overdrawn, batch))
  }

  claim every entry: EntryId {
    result.unbalanced.has(entry) == (entries.has(entry) and state.has_flag(:unbalanced, entry))
  }

  Discrepancies {
    overdrawn: batches.filter(batch => state.is_flagged(:overdrawn, batch)),
    unbalanced: entries.filter(entry => state.is_flagged(:unbalanced, entry)),
  }
}

// The places, anywhere on the sheet, where weight has come from a source that nobody named.
pub fn unexplained(state: State) -> Discrepancies {
  Discrepancies {
    overdrawn: state.flagged(Flag.overdrawn),
    unbalanced: state.flagged(Flag.unbalanced).filter(entry => gains_weight(state, entry)),
  }
}

fn gains_weight(state: State, entry: EntryId) -> Bool {
  state.standing(entry).any(key => state.version(key).work.totals().discrepancy < 0)
}

pub fn Discrepancies.union(self, other: Discrepancies) -> Discrepancies {
  Discrepancies {
    overdrawn: merged(@overdrawn, other.overdrawn),
    unbalanced: merged(@unbalanced, other.unbalanced),
  }
}
