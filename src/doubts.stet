// What each kind of trace doubts, and why. A trace with any doubt is incomplete.
//
// Every trace doubts the discrepancies on its way, since that's how a wrong scan or a batch that
// was left out shows. It also doubts gaps, which are missing sources and circles. A trace back has
// no other doubts. A forward trace also looks elsewhere on the sheet, as `unexplained` sets out.
import ./cartons { is_carton, is_packed }
import ./certain { Certain, Stock }
import ./circles { goes_round, names_one }
import ./discrepancies { Discrepancies, gaining_entries, has_gain, is_beyond }
import ./flags { Flag }
import ./guarantees { is_missing, may_be_missing }
import ./ledger { stored }
import ./lots
import ./missing
import ./state { State, VersionKey }
import ./walking { batches_among, entries_among, is_closed, Stop, stops_of }
import ./work { BatchId, EntryId, Lot, merged, Tolerance }

part specs/doubts

// What a forward trace is of.
pub type Origin = batch(BatchId) | entry(EntryId) | lot(Lot)

pub data Doubts {
  missing_sources: List<BatchId>,
  circular_batches: List<BatchId>,
  discrepancies: Discrepancies,
  unlabelled_entries: List<EntryId> = [],

  // Where a forward trace has to walk from, to find what its doubts may have gone into.
  leads: List<Stop> = [],
}

pub fn Doubts.is_empty(self) -> Bool {
  @missing_sources.is_empty()
    and @circular_batches.is_empty()
    and @discrepancies.is_empty()
    and @unlabelled_entries.is_empty()
}

// A walk upstream runs into each gap that matters to it, so only those on its way count. `batches`
// and `entries` are those that it has reached.
pub fn of_back(
  state: State,
  reached: Set<Stop>,
  batches: [BatchId],
  entries: [EntryId],
  tolerance: Tolerance,
) -> Doubts {
  proved require is_closed(state, :upstream, reached)

  Doubts {
    missing_sources: missing_among(state, batches),
    circular_batches: batches_among(circles.among(state, reached)),
    discrepancies: discrepancies.among(state, batches, entries, tolerance),
  }
}

fn missing_among(state: State, batches: [BatchId]) -> List<BatchId> {
  claim every batch: BatchId {
    if state.is_valid() {
      result.has(batch) == (batches.has(batch) and is_missing(state, batch))
    }
  }

  proof if state.is_valid() { guarantees.missing_sources_are_flagged(state) }
  batches.filter(batch => state.is_flagged(:missing_source, batch))
}

// The entry that made a missing source could have taken from any batch, and so could an entry on a
// circle. A walk downstream stops short of such a gap and never sees it, so all on the sheet count.
pub fn of_forward(
  state: State,
  origin: Origin,
  starts: [Stop],
  sure: Certain,
  tolerance: Tolerance,
) -> Doubts {
  proved require are_starts_of(state, origin, starts)
  proved require every stock in sure.stocks { stock.left == stored(state, stock.batch).left }
  claim every batch: BatchId {
    if state.is_valid() {
      result.missing_sources.has(batch) == may_be_missing(state, batch)
    }
  }

  claim every circle: List<Stop> {
    if state.is_valid() and goes_round(state, circle) { names_one(result.circular_batches, circle) }
  }

  claim every batch: BatchId {
    is_mistaken = may_be_mistaken_for(state, origin, sure.stocks, sure.cartons_in_plant, batch)
    is_on_way = sure.batches.has(batch)
    is_gap = result.missing_sources.has(batch) or result.circular_batches.has(batch)
    result.discrepancies.overdrawn.has(batch)
        == ((is_on_way and state.has_flag(:overdrawn, batch)) or is_mistaken)
      and result.discrepancies.made_twice.has(batch)
        == (is_on_way and state.has_flag(:made_twice, batch))
      and result.leads.has(:batch(batch)) == (is_gap or is_mistaken)
  }

  claim every entry: EntryId {
    if state.is_valid() {
      result.discrepancies.unbalanced.has(entry)
        == ((sure.entries.has(entry) and is_beyond(state, entry, tolerance))
          or may_have_left_out(state, origin, sure.stocks, entry, tolerance))
    }
  }

  claim every key: VersionKey {
    if state.is_valid()
        and may_have_left_out(state, origin, sure.stocks, key.0, tolerance)
        and state.versions.row(key) is not none
        and state.may_be_true(key) {
      result.leads.has(:version(key))
    }
  }

  claim every key: VersionKey {
    if state.is_valid() and may_have_added(state, origin, key) {
      result.unlabelled_entries.has(key.0) and result.leads.has(:version(key))
    }
  }

  claim origin is :lot(_) or result.unlabelled_entries.is_empty()

  missing_sources = missing.sources(state)
  circular_batches = all_circular(state)
  on_way = discrepancies.among(state, sure.batches, sure.entries, tolerance)
  elsewhere = unexplained(state, origin, starts, sure, tolerance)
  without_lot = elsewhere.unlabelled.map(key => Stop.version(key))
  batches = missing_sources + circular_batches + elsewhere.overdrawn
  Doubts {
    missing_sources,
    circular_batches,
    discrepancies: Discrepancies {
      overdrawn: merged(on_way.overdrawn, elsewhere.overdrawn),
      made_twice: on_way.made_twice,
      unbalanced: merged(on_way.unbalanced, elsewhere.gaining),
    },
    unlabelled_entries: entries_among(Set.of(without_lot)),
    leads: stops_of(state, batches, elsewhere.gaining) + without_lot,
  }
}

fn all_circular(state: State) -> List<BatchId> {
  claim every circle: List<Stop> {
    if state.is_valid() and goes_round(state, circle) { names_one(result, circle) }
  }

  batches_among(circles.on_sheet(state))
}

// Weight, anywhere on the sheet, that has no known source and may have come from what's traced.
data Unexplained {
  overdrawn: List<BatchId> = [],
  gaining: List<EntryId> = [],
  unlabelled: List<VersionKey> = [],
}

fn unexplained(
  state: State,
  origin: Origin,
  starts: [Stop],
  sure: Certain,
  tolerance: Tolerance,
) -> Unexplained {
  proved require are_starts_of(state, origin, starts)
  proved require every stock in sure.stocks { stock.left == stored(state, stock.batch).left }
  claim every batch: BatchId {
    result.overdrawn.has(batch)
      == may_be_mistaken_for(state, origin, sure.stocks, sure.cartons_in_plant, batch)
  }

  claim every entry: EntryId {
    if state.is_valid() {
      result.gaining.has(entry) == may_have_left_out(state, origin, sure.stocks, entry, tolerance)
    }
  }

  claim every key: VersionKey {
    if state.is_valid() {
      result.unlabelled.has(key) == may_have_added(state, origin, key)
    }
  }

  claim origin is :lot(_) or result.unlabelled.is_empty()

  // A lot has no batch to show what's left of it, so it may be in any batch that's overdrawn, any
  // entry that gains, and any addition of its ingredient that names no lot.
  if origin is :lot(lot) {
    return Unexplained {
      overdrawn: state.flagged(Flag.overdrawn),
      gaining: gaining_entries(state, tolerance_for_lot(state, lot, starts, tolerance)),
      unlabelled: lots.adders_without_lot(state, lot.ingredient),
    }
  }

  // Grams that seem to be left of a batch may really have been taken under another batch's name, or
  // without being written down.
  if sure.stocks.any(stock => stock.left.most > 0) {
    return Unexplained {
      overdrawn: state.flagged(Flag.overdrawn),
      gaining: gaining_entries(state, tolerance),
    }
  }

  // A carton that seems to be in the plant may have left it under another carton's name.
  if not sure.cartons_in_plant.is_empty() {
    return Unexplained {
      overdrawn: state.flagged(Flag.overdrawn).filter(batch => is_carton(state, batch)),
    }
  }

  // All of it has been used up or shipped, so none can be anywhere else.
  Unexplained {}
}

// If an entry left out a dose of at most twice the tolerance, drift could bring its gain within the
// tolerance. So for a lot that's used in such doses, no gain can be put down to drift.
fn tolerance_for_lot(state: State, lot: Lot, starts: [Stop], tolerance: Tolerance) -> Tolerance {
  proved require are_starts_of(state, :lot(lot), starts)
  claim result == if drift_could_hide(state, lot, tolerance) { 0 } else { tolerance }

  has_small_dose =
    starts.any(stop => stop is :version(key) and adds_at_most(state, key, lot, 2 * tolerance))
  if has_small_dose { 0 } else { tolerance }
}

// Whether this version has an addition of the lot that weighs no more than this.
fn adds_at_most(state: State, key: VersionKey, lot: Lot, grams: Int) -> Bool {
  claim result
    == (state.versions.row(key) is some(version)
      and any added in version.work.additions { added.is_of(lot) and added.grams <= grams })

  state.version(key).work.additions.any(added => added.grams <= grams and added.has_lot(lot))
}
