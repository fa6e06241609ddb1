// A forward trace, from a batch, an entry or a lot to its cartons and their customers.
import error
import json { Json }
import ./balance { Range }
import ./cartons { is_carton, is_packed, may_be_carton, may_be_packed }
import ./circles { goes_round, names_one }
import ./discrepancies { Discrepancies, has_gain, is_beyond }
import ./flags { Flag }
import ./guarantees { is_made_twice, is_on_sheet, may_be_missing }
import ./ledger { has_rivals, stored }
import ./missing
import ./omissions
import ./shipments { Shipment, ships }
import ./state { stands, State, VersionKey }
import ./walking { batches_among, entries_among, feeds, is_closed, Stop, walk }
import ./work { BatchId, EntryId, Lot, merged, Tolerance }

part specs/forward_trace

// What hasn't been used up or shipped may still be in the plant.
pub data Stock { batch: BatchId, left: Range }

// A batch that's overdrawn has nothing in the plant, and takes nothing from the others.
fn grams_left(state: State, batches: [BatchId]) -> Range {
  Range.total(batches.map(batch => {
    left = state.balance(batch).left
    Range { least: max(left.least, 0), most: max(left.most, 0) }
  }))
}

pub data Forward is Json {
  complete: Bool,
  cartons: List<BatchId>,
  batches: List<Stock>,
  shipments: List<Shipment>,
  cartons_in_plant: List<BatchId>,
  grams_shipped: Range,
  grams_in_plant: Range,
  entries: List<EntryId>,
  rival_entries: List<EntryId> = [],
  missing_sources: List<BatchId> = [],
  circular_batches: List<BatchId> = [],
  overdrawn_batches: List<BatchId>,
  batches_made_twice: List<BatchId>,
  unbalanced_entries: List<EntryId>,

  // These add the ingredient with no lot. It's none unless the trace is of a lot.
  unlabelled_entries: List<EntryId>? = none,

  // These aren't known to come from the start. They come from a missing source, a circle,
  // unexplained weight or an addition with no lot, or through a replaced version of an entry that
  // has rivals.
  cartons_in_doubt: List<BatchId> = [],
  shipments_in_doubt: List<Shipment> = [],
}

// It's none if no standing version mentions the batch.
pub fn from_batch(state: State, batch: BatchId, tolerance: Tolerance) -> Forward? {
  claim if state.is_valid() { (result is not none) == is_on_sheet(state, batch) }
  claim if result is some(found) { found.lists(batch) and found.leaves_nothing_out(state) }
  claim if result is some(found) { found.follows(state, :batch(batch)) }
  claim if result is some(found) { found.unlabelled_entries is none }
  claim if state.is_valid() and result is some(found) {
    found.admits_doubts(state, tolerance, max_gain: tolerance)
  }

  proof if state.is_valid() { guarantees.mentioned_batch_has_balance(state, batch) }
  if state.balances.has(batch) {
    forward(state, [Stop.batch(batch)], tolerance, max_gain: tolerance)
  } else {
    none
  }
}

// This follows all that an entry made, such as each pallet of one delivery.
pub fn from_entry(state: State, entry: EntryId, tolerance: Tolerance) -> Forward? {
  claim fails == is_withdrawn(state, entry)
  claim if succeeds {
    (result is not none) == any key: VersionKey { key.0 == entry and stands(state.versions, key) }
  }

  // It starts from all that any of the entry's rivals made.
  claim every key: VersionKey, batch: BatchId {
    if succeeds and key.0 == entry and stands(state.versions, key) and state.makes(key, batch) {
      result is some(found) and found.lists(batch)
    }
  }

  claim if succeeds and result is some(found) {
    found.entries.has(entry) and found.leaves_nothing_out(state)
  }

  claim if succeeds and result is some(found) { found.follows_entry(state, entry) }
  claim if succeeds and result is some(found) { found.unlabelled_entries is none }
  claim if succeeds and state.is_valid() and result is some(found) {
    found.admits_doubts(state, tolerance, max_gain: tolerance)
  }

  standing = state.standing(entry)
  if standing.is_empty() { return none }

  prove (standing.size > 1) == has_rivals(state.versions, entry)
  if standing is [only] and state.version(only).work.step is :withdrawal {
    fail error.new(404, "That entry was withdrawn.", code: "withdrawn")
  }

  forward(state, stops_of(state, [], [entry]), tolerance, max_gain: tolerance)
}

// This starts from versions and not from entries, so it leaves out a rival that doesn't add the
// lot. It's none if no unsettled version adds it.
pub fn from_lot(state: State, lot: Lot, tolerance: Tolerance) -> Forward? {
  claim (result is not none)
    == any key: VersionKey { state.adds(key, lot) and state.may_be_true(key) }
  claim every key: VersionKey {
    if state.adds(key, lot) and state.may_be_true(key) {
      result is some(found) and found.follows(state, :version(key))
    }
  }

  // What a standing version made with the lot is certain, and not just in doubt.
  claim every key: VersionKey, batch: BatchId {
    if state.adds(key, lot) and stands(state.versions, key) and state.makes(key, batch) {
      result is some(found) and found.lists(batch)
    }
  }

  claim if result is some(found) {
    found.unlabelled_entries is not none and found.leaves_nothing_out(state)
  }

  claim if state.is_valid() and result is some(found) {
    found.admits_doubts(
      state,
      tolerance,
      if drift_could_hide(state, lot, tolerance) { 0 } else { tolerance },
    )
  }

  claim every key: VersionKey {
    if state.is_valid()
        and state.adds_unlabelled(key, lot.0)
        and state.may_be_true(key)
        and result is some(found) {
      found.admits_unlabelled(state, key) and not found.complete
    }
  }

  // Weight that's taken and was never made could be the lot's, wherever on the sheet it is.
  claim every batch: BatchId {
    if state.is_valid() and state.has_flag(:overdrawn, batch) and result is some(found) {
      found.follows(state, :batch(batch)) and not found.complete
    }
  }

  // So could any gain at all, if the lot is used in doses that small.
  claim every entry: EntryId {
    if state.is_valid() and drift_could_hide(state, lot, tolerance) and has_gain(state, entry, 0) {
      result is some(found) and found.follows_entry(state, entry) and not found.complete
    }
  }

  starts = state.unsettled_adders(lot)
  if starts.is_empty() { return none }
  unlabelled = omissions.unlabelled(state, lot.0)
  has_small_dose = starts.any(key => adds_at_most(state, key, lot, 2 * tolerance))
  max_gain: Tolerance = if has_small_dose { 0 } else { tolerance }
  forward(state, starts.map(key => Stop.version(key)), tolerance, max_gain, unlabelled)
}

// Whether this version has an addition of the lot that weighs no more than this.
fn adds_at_most(state: State, key: VersionKey, lot: Lot, grams: Int) -> Bool {
  claim result
    == (state.versions.row(key) is some(version)
      and any added in version.work.additions { added.is_of(lot) and added.grams <= grams })

  state.version(key).work.additions.any(added => added.grams <= grams and added.has_lot(lot))
}

// Where a walk starts from these batches and entries.
fn stops_of(state: State, batches: [BatchId], entries: [EntryId]) -> List<Stop> {
  claim every batch: BatchId { result.has(:batch(batch)) == batches.has(batch) }
  claim every key: VersionKey {
    result.has(:version(key))
      == (entries.has(key.0) and state.versions.row(key) is not none and state.may_be_true(key))
  }

  versions = entries.flat_map(entry => state.unsettled(entry))
  batches.map(batch => Stop.batch(batch)) + versions.map(key => Stop.version(key))
}

// Only a lot's trace has `unlabelled`, the versions that add its ingredient with no lot, or may
// have a `max_gain` that's below the tolerance.
fn forward(
  state: State,
  starts: [Stop],
  tolerance: Tolerance,
  max_gain: Tolerance,
  unlabelled: List<VersionKey>? = none,
) -> Forward {
  claim every start in starts { result.follows(state, start) }
  claim every batch: BatchId {
    if starts.has(:batch(batch)) { result.lists(batch) }
  }

  claim every key: VersionKey, batch: BatchId {
    if starts.has(:version(key)) and not state.has_replacement(key) and state.makes(key, batch) {
      result.lists(batch)
    }
  }

  claim every key: VersionKey {
    if starts.has(:version(key)) and not state.has_replacement(key) { result.entries.has(key.0) }
  }

  claim result.leaves_nothing_out(state)
  claim if state.is_valid() { result.admits_doubts(state, tolerance, max_gain) }

  claim (result.unlabelled_entries is none) == (unlabelled is none)
  claim if unlabelled is some(keys) {
    every key in keys { result.admits_unlabelled(state, key) }
  }

  // The two walks only differ if the first meets a replaced version, which most don't.
  possible = walk(state, :downstream_unsettled, starts)
  if not possible.any(stop => is_replaced(state, stop)) {
    return report(state, possible, possible, tolerance, max_gain, unlabelled)
  }

  reached = walk(state, :downstream, starts.filter(stop => not is_replaced(state, stop)))
  report(state, reached, possible, tolerance, max_gain, unlabelled)
}

// Standing versions lead from the start to `reached`, and unsettled ones to `possible`.
fn report(
  state: State,
  reached: Set<Stop>,
  possible: Set<Stop>,
  tolerance: Tolerance,
  max_gain: Tolerance,
  unlabelled: List<VersionKey>?,
) -> Forward {
  proved require is_closed(state, :downstream, reached)
  proved require is_closed(state, :downstream_unsettled, possible)
  claim result.covers(state, possible)
  claim every batch: BatchId { result.lists(batch) == reached.has(:batch(batch)) }
  claim every key: VersionKey {
    if reached.has(:version(key)) { result.entries.has(key.0) }
  }

  claim result.leaves_nothing_out(state)
  claim if state.is_valid() { result.admits_doubts(state, tolerance, max_gain) }

  claim (result.unlabelled_entries is none) == (unlabelled is none)
  claim if unlabelled is some(keys) {
    every key in keys { result.admits_unlabelled(state, key) }
  }

  certain = certain_part(state, reached, tolerance)

  // The entry that made a missing source could have taken from any batch, and so could an entry on
  // a circle. The walk stops short of such a gap and never sees it, so all on the sheet count.
  missing_sources = missing.sources(state)
  circular_batches = all_circular(state)
  gaps = missing_sources + circular_batches

  spec has_grams_left = certain.may_have_grams_left(state)
  unexplained = certain.unexplained_weight(state, max_gain, unlabelled is not none)
  listed = Discrepancies {
    overdrawn: certain.overdrawn_batches,
    made_twice: certain.batches_made_twice,
    unbalanced: certain.unbalanced_entries,
  }.union(unexplained)

  without_lot = (unlabelled else []).map(key => Stop.version(key))
  unlabelled_entries = entries_among(Set.of(without_lot))
  doubts = stops_of(state, gaps + unexplained.overdrawn, unexplained.unbalanced) + without_lot
  prove if unlabelled is some(keys) {
    every key in keys { unlabelled_entries.has(key.0) and doubts.has(:version(key)) }
  }

  beyond_doubts = walk(state, :downstream_unsettled, doubts)
  packed = Set.of(certain.cartons)
  cartons_in_doubt =
    merged(other_cartons(state, possible, packed), other_cartons(state, beyond_doubts, packed))
  shipments_in_doubt = shipments.in_doubt(state, reached, possible, beyond_doubts)
  has_doubts = not (cartons_in_doubt.is_empty() and shipments_in_doubt.is_empty())
  found = Forward {
    ..certain,
    complete: gaps.is_empty()
      and listed.is_empty()
      and unlabelled_entries.is_empty()
      and not has_doubts,
    rival_entries: entries_among(possible)
      .filter(entry => state.is_flagged(:rival_versions, entry)),
    missing_sources,
    circular_batches,
    overdrawn_batches: listed.overdrawn,
    batches_made_twice: listed.made_twice,
    unbalanced_entries: listed.unbalanced,
    unlabelled_entries: if unlabelled is none { none } else { some(unlabelled_entries) },
    cartons_in_doubt,
    shipments_in_doubt,
  }

  prove found.covers(state, beyond_doubts)
  prove every doubt in doubts { found.follows(state, doubt) }
  prove found.may_have_grams_left(state) == has_grams_left
  prove if state.is_valid() { found.admits_gaps(state) }
  prove if state.is_valid() { found.admits_discrepancies(state, tolerance, max_gain) }
  prove every batch: BatchId {
    if found.missing_sources.has(batch)
        or found.circular_batches.has(batch)
        or (found.may_be_mistaken_for(state, batch) and state.has_flag(:overdrawn, batch)) {
      doubts.has(:batch(batch))
    }
  }

  prove every entry: EntryId {
    if state.is_valid() and found.may_be_left_out(state) and has_gain(state, entry, max_gain) {
      found.follows_entry(state, entry)
    }
  }

  found
}

// What standing versions lead to, and the discrepancies on the way. `report` adds the doubts.
fn certain_part(state: State, reached: Set<Stop>, tolerance: Tolerance) -> Forward {
  proved require is_closed(state, :downstream, reached)
  claim every batch: BatchId { result.lists(batch) == reached.has(:batch(batch)) }
  claim every key: VersionKey {
    if reached.has(:version(key)) { result.entries.has(key.0) }
  }

  claim every key: VersionKey, batch: BatchId {
    if ships(state, key, batch) and reached.has(:version(key)) and reached.has(:batch(batch)) {
      shipments.lists(result.shipments, state, key, batch)
    }
  }

  claim result.leaves_nothing_out(state)
  claim result.unlabelled_entries is none
  claim every stock in result.batches { stock.left == stored(state, stock.batch).left }
  claim every batch: BatchId {
    result.overdrawn_batches.has(batch)
      == (reached.has(:batch(batch)) and state.has_flag(:overdrawn, batch))
  }

  claim every batch: BatchId {
    result.batches_made_twice.has(batch)
      == (reached.has(:batch(batch)) and state.has_flag(:made_twice, batch))
  }

  claim every entry: EntryId {
    if state.is_valid() {
      result.unbalanced_entries.has(entry)
        == (result.entries.has(entry) and is_beyond(state, entry, tolerance))
    }
  }

  batches = batches_among(reached)
  cartons = batches.filter(batch => is_carton(state, batch))
  packed = Set.of(cartons)
  stocks = batches
    .filter(batch => not packed.has(batch))
    .map(batch => Stock { batch, left: state.balance(batch).left })
  cartons_in_plant = cartons.filter(batch => state.balance(batch).left.most > 0)
  shipped = shipments.certain(state, reached)
  entries = entries_among(reached)
  on_way = discrepancies.among(state, batches, entries, tolerance)
  Forward {
    complete: false,
    cartons,
    cartons_in_plant,
    grams_shipped: shipments.grams(state, shipped),
    grams_in_plant: grams_left(state, batches),
    batches: stocks,
    shipments: shipped,
    entries,
    overdrawn_batches: on_way.overdrawn,
    batches_made_twice: on_way.made_twice,
    unbalanced_entries: on_way.unbalanced,
  }
}

// Grams that seem to be left may really be some other entry's unexplained weight, and a carton that
// seems to be in the plant may have left it under another carton's name. A lot has no batch to show
// what's left of it, so it may be in any entry that gains and any batch that's overdrawn.
fn Forward.unexplained_weight(
  self,
  state: State,
  max_gain: Tolerance,
  is_of_lot: Bool,
) -> Discrepancies {
  proved require every stock in @batches { stock.left == stored(state, stock.batch).left }
  proved require @unlabelled_entries is none
  claim result.made_twice.is_empty()
  claim every batch: BatchId {
    result.overdrawn.has(batch)
      == (state.has_flag(:overdrawn, batch) and (is_of_lot or @may_be_mistaken_for(state, batch)))
  }

  claim every entry: EntryId {
    if state.is_valid() {
      result.unbalanced.has(entry)
        == ((@may_have_grams_left(state) or is_of_lot) and has_gain(state, entry, max_gain))
    }
  }

  var found = Discrepancies {}
  if is_of_lot or @batches.any(stock => stock.left.most > 0) {
    found.overdrawn = state.flagged(Flag.overdrawn)
    found.unbalanced = discrepancies.gaining_entries(state, max_gain)
  } else if not @cartons_in_plant.is_empty() {
    found.overdrawn = state.flagged(Flag.overdrawn).filter(batch => is_carton(state, batch))
  }

  found
}

fn is_replaced(state: State, stop: Stop) -> Bool {
  stop is :version(key) and state.is_replaced(key)
}

fn other_cartons(state: State, stops: Set<Stop>, certain: Set<BatchId>) -> List<BatchId> {
  claim every batch: BatchId {
    if stops.has(:batch(batch)) and may_be_packed(state, batch) {
      certain.has(batch) or result.has(batch)
    }
  }

  stops.filter_map(stop => {
    :batch(batch) = stop else return none
    if not certain.has(batch) and may_be_carton(state, batch) { some(copy batch) } else { none }
  })
}

fn all_circular(state: State) -> List<BatchId> {
  claim every circle: List<Stop> {
    if state.is_valid() and goes_round(state, circle) { names_one(result, circle) }
  }

  batches_among(circles.on_sheet(state))
}
