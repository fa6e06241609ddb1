// A forward trace, from a batch, an entry or a lot to its cartons and their customers. What
// standing versions lead to is certain (certain.stet). What else unsettled versions lead to is in
// doubt, and so is all that comes of the trace's doubts (doubts.stet).
import error
import json { Json }
import ./balance { Range }
import ./cartons { is_packed, may_be_carton, may_be_packed }
import ./certain { Stock }
import ./circles { goes_round, names_one }
import ./discrepancies { has_gain, is_beyond }
import ./doubts {
  are_starts_of, drift_could_hide, may_be_mistaken_for, may_have_added, may_have_left_out, Origin,
}
import ./guarantees { is_made_twice, is_on_sheet, may_be_missing }
import ./ledger { has_rivals, stored }
import ./shipments { Shipment, ships }
import ./state { stands, State, VersionKey }
import ./walking { entries_among, feeds, is_closed, Stop, stops_of, walk }
import ./work { BatchId, EntryId, Lot, merged, Tolerance }

part specs/forward_trace

pub data Forward is Json {
  complete: Bool,
  cartons: List<BatchId>,
  batches: List<Stock>,
  shipments: List<Shipment>,
  cartons_in_plant: List<BatchId>,
  grams_shipped: Range,
  grams_in_plant: Range,
  entries: List<EntryId>,
  rival_entries: List<EntryId>,
  missing_sources: List<BatchId>,
  circular_batches: List<BatchId>,
  overdrawn_batches: List<BatchId>,
  batches_made_twice: List<BatchId>,
  unbalanced_entries: List<EntryId>,

  // These add the ingredient with no lot. It's none unless the trace is of a lot.
  unlabelled_entries: List<EntryId>?,

  // These aren't known to come from the start. They come from a missing source, a circle,
  // unexplained weight or an addition with no lot, or through a replaced version of an entry that
  // has rivals.
  cartons_in_doubt: List<BatchId>,
  shipments_in_doubt: List<Shipment>,
}

// It's none if no standing version mentions the batch.
pub fn from_batch(state: State, batch: BatchId, tolerance: Tolerance) -> Forward? {
  claim if state.is_valid() { (result is not none) == is_on_sheet(state, batch) }
  claim if result is some(found) { found.lists(batch) and found.leaves_nothing_out(state) }
  claim if result is some(found) { found.follows(state, :batch(batch)) }
  claim if result is some(found) { found.unlabelled_entries is none }
  claim if state.is_valid() and result is some(found) {
    found.admits_doubts(state, :batch(batch), tolerance)
  }

  proof if state.is_valid() { guarantees.mentioned_batch_has_balance(state, batch) }
  if not state.balances.has(batch) { return none }
  trace(state, :batch(batch), [Stop.batch(batch)], tolerance)
}

// This follows all that an entry made, such as each pallet of one delivery.
pub fn from_entry(state: State, entry: EntryId, tolerance: Tolerance) -> Forward? {
  claim fails == is_withdrawn(state, entry)
  claim if succeeds {
    (result is not none) == any key: VersionKey { key.0 == entry and stands(state.versions, key) }
  }

  // It starts from all that any of the entry's rivals made.
  claim every key: VersionKey, batch: BatchId {
    if succeeds and key.0 == entry and stands(state.versions, key) and state.makes(key, batch) {
      result is some(found) and found.lists(batch)
    }
  }

  claim if succeeds and result is some(found) {
    found.entries.has(entry) and found.leaves_nothing_out(state)
  }

  claim if succeeds and result is some(found) { found.follows_entry(state, entry) }
  claim if succeeds and result is some(found) { found.unlabelled_entries is none }
  claim if succeeds and state.is_valid() and result is some(found) {
    found.admits_doubts(state, :entry(entry), tolerance)
  }

  standing = state.standing(entry)
  if standing.is_empty() { return none }

  prove (standing.size > 1) == has_rivals(state.versions, entry)
  if standing is [only] and state.version(only).work.step is :withdrawal {
    fail error.new(404, "That entry was withdrawn.", code: "withdrawn")
  }

  trace(state, :entry(entry), stops_of(state, [], [entry]), tolerance)
}

// This starts from versions and not from entries, so it leaves out a rival that doesn't add the
// lot. It's none if no unsettled version adds it.
pub fn from_lot(state: State, lot: Lot, tolerance: Tolerance) -> Forward? {
  claim (result is not none)
    == any key: VersionKey { state.adds(key, lot) and state.may_be_true(key) }
  claim every key: VersionKey {
    if state.adds(key, lot) and state.may_be_true(key) {
      result is some(found) and found.follows(state, :version(key))
    }
  }

  // What a standing version made with the lot is certain, and not just in doubt.
  claim every key: VersionKey, batch: BatchId {
    if state.adds(key, lot) and stands(state.versions, key) and state.makes(key, batch) {
      result is some(found) and found.lists(batch)
    }
  }

  claim if result is some(found) {
    found.unlabelled_entries is not none and found.leaves_nothing_out(state)
  }

  claim if state.is_valid() and result is some(found) {
    found.admits_doubts(state, :lot(lot), tolerance)
  }

  claim every key: VersionKey {
    if state.is_valid()
        and state.adds_unlabelled(key, lot.ingredient)
        and state.may_be_true(key)
        and result is some(found) {
      found.admits_unlabelled(state, key) and not found.complete
    }
  }

  // Weight that's taken and was never made could be the lot's, wherever on the sheet it is.
  claim every batch: BatchId {
    if state.is_valid() and state.has_flag(:overdrawn, batch) and result is some(found) {
      found.follows(state, :batch(batch)) and not found.complete
    }
  }

  // So could any gain at all, if the lot is used in doses that small.
  claim every entry: EntryId {
    if state.is_valid() and drift_could_hide(state, lot, tolerance) and has_gain(state, entry, 0) {
      result is some(found) and found.follows_entry(state, entry) and not found.complete
    }
  }

  adders = state.unsettled_adders(lot)
  if adders.is_empty() { return none }
  trace(state, :lot(lot), adders.map(key => Stop.version(key)), tolerance)
}

fn trace(state: State, origin: Origin, starts: [Stop], tolerance: Tolerance) -> Forward {
  proved require are_starts_of(state, origin, starts)
  claim every start in starts { result.follows(state, start) }
  claim every batch: BatchId {
    if starts.has(:batch(batch)) { result.lists(batch) }
  }

  claim every key: VersionKey, batch: BatchId {
    if starts.has(:version(key)) and not state.has_replacement(key) and state.makes(key, batch) {
      result.lists(batch)
    }
  }

  claim every key: VersionKey {
    if starts.has(:version(key)) and not state.has_replacement(key) { result.entries.has(key.0) }
  }

  claim result.leaves_nothing_out(state)
  claim (result.unlabelled_entries is not none) == (origin is :lot(_))
  claim if state.is_valid() { result.admits_doubts(state, origin, tolerance) }

  // The two walks only differ if the first meets a replaced version, which most don't.
  possible = walk(state, :downstream_unsettled, starts)
  if not possible.any(stop => is_replaced(state, stop)) {
    return report(state, origin, starts, possible, possible, tolerance)
  }

  reached = walk(state, :downstream, starts.filter(stop => not is_replaced(state, stop)))
  report(state, origin, starts, reached, possible, tolerance)
}

fn is_replaced(state: State, stop: Stop) -> Bool {
  stop is :version(key) and state.is_replaced(key)
}

// Standing versions lead from the starts to `reached`, and unsettled ones to `possible`.
fn report(
  state: State,
  origin: Origin,
  starts: [Stop],
  reached: Set<Stop>,
  possible: Set<Stop>,
  tolerance: Tolerance,
) -> Forward {
  proved require are_starts_of(state, origin, starts)
  proved require is_closed(state, :downstream, reached)
  proved require is_closed(state, :downstream_unsettled, possible)
  claim result.covers(state, possible)
  claim every batch: BatchId { result.lists(batch) == reached.has(:batch(batch)) }
  claim every key: VersionKey {
    if reached.has(:version(key)) { result.entries.has(key.0) }
  }

  claim result.leaves_nothing_out(state)
  claim (result.unlabelled_entries is not none) == (origin is :lot(_))
  claim if state.is_valid() { result.admits_doubts(state, origin, tolerance) }

  sure = certain.among(state, reached)
  doubted = doubts.of_forward(state, origin, starts, sure, tolerance)
  spec leads = doubted.leads
  beyond_doubts = walk(state, :downstream_unsettled, doubted.leads)
  cartons_in_doubt = other_cartons(state, sure.cartons, possible, beyond_doubts)
  shipments_in_doubt = shipments.in_doubt(state, reached, possible, beyond_doubts)
  found = Forward {
    complete: doubted.is_empty() and cartons_in_doubt.is_empty() and shipments_in_doubt.is_empty(),
    cartons: sure.cartons,
    batches: sure.stocks,
    shipments: sure.shipments,
    cartons_in_plant: sure.cartons_in_plant,
    grams_shipped: sure.grams_shipped,
    grams_in_plant: sure.grams_in_plant,
    entries: sure.entries,
    rival_entries: entries_among(possible)
      .filter(entry => state.is_flagged(:rival_versions, entry)),
    missing_sources: doubted.missing_sources,
    circular_batches: doubted.circular_batches,
    overdrawn_batches: doubted.discrepancies.overdrawn,
    batches_made_twice: doubted.discrepancies.made_twice,
    unbalanced_entries: doubted.discrepancies.unbalanced,
    unlabelled_entries: if origin is :lot(_) { some(doubted.unlabelled_entries) } else { none },
    cartons_in_doubt,
    shipments_in_doubt,
  }

  prove found.covers(state, beyond_doubts)
  prove every lead in leads { found.follows(state, lead) }
  prove if state.is_valid() { found.admits_gaps(state) }
  prove if state.is_valid() { found.admits_discrepancies(state, origin, tolerance) }
  prove if state.is_valid() { found.follows_doubts(state, origin, tolerance) }
  found
}

// The cartons that either walk has reached, apart from those that are certain.
fn other_cartons(
  state: State,
  certain_cartons: [BatchId],
  possible: Set<Stop>,
  beyond_doubts: Set<Stop>,
) -> List<BatchId> {
  claim every batch: BatchId {
    if (possible.has(:batch(batch)) or beyond_doubts.has(:batch(batch)))
        and may_be_packed(state, batch) {
      certain_cartons.has(batch) or result.has(batch)
    }
  }

  known = Set.of(certain_cartons)
  merged(cartons_except(state, possible, known), cartons_except(state, beyond_doubts, known))
}

fn cartons_except(state: State, stops: Set<Stop>, known: Set<BatchId>) -> List<BatchId> {
  claim every batch: BatchId {
    if stops.has(:batch(batch)) and may_be_packed(state, batch) {
      known.has(batch) or result.has(batch)
    }
  }

  stops.filter_map(stop => {
    :batch(batch) = stop else return none
    if not known.has(batch) and may_be_carton(state, batch) { some(copy batch) } else { none }
  })
}
