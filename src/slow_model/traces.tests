// Compares every trace of a random sheet with the slow model. The later tests don't go by the
// model's rules, and ask that no carton or shipment can escape a recall.
import error
import random
import /src/back_trace
import /src/discrepancies
import /src/forward_trace
import /src/shortlists
import /src/state { State }
import /src/work { Lot, Tolerance, VersionId, Work }
import ./back_traces { expect_back }
import ./forward_traces { expect_forward, Start }
import ./paths { cartons_from, descendants, is_withdrawn, shipments_of }
import ./sheets { batch_names, entry_names, lots, random_sheet, send, Sent, sent_of, tolerances }
import ./weights { is_missing, is_unbalanced, made, settlements, standing, taken, unsettled }

fn expect_traces(state: State, sheet: [Sent], tolerance: Tolerance) {
  versions = standing(sheet)
  for batch in batch_names {
    is_mentioned = made(versions, batch) + taken(versions, batch) > 0
    forward = forward_trace.from_batch(state, batch, tolerance)
    back = back_trace.from_batch(state, batch, tolerance)
    expect (forward is not none) == is_mentioned and (back is not none) == is_mentioned
    if forward is some(found) { expect_forward(found, sheet, :batch(batch), tolerance) }
    if back is some(found) { expect_back(found, sheet, batch, tolerance) }
  }

  for entry in entry_names {
    rivals = versions.filter(sent => sent.entry == entry)
    if is_withdrawn(sheet, entry) {
      expect forward_trace.from_entry(state, entry, tolerance) fails error.Error { status: 404, .. }
      continue
    }

    forward = forward_trace.from_entry(state, entry, tolerance)
    expect (forward is none) == rivals.is_empty()
    if forward is some(found) { expect_forward(found, sheet, :entry(entry), tolerance) }
  }

  for (ingredient, lot) in lots {
    forward = forward_trace.from_lot(state, Lot { ingredient, code: lot }, tolerance)
    start = Start.lot(ingredient, lot)
    expect (forward is none) == start.versions_among(unsettled(sheet)).is_empty()
    if forward is some(found) { expect_forward(found, sheet, start, tolerance) }
  }
}

test "traces and the list of unbalanced entries match the model" (seed: u64) {
  var rng = random.new(seed), state = State { has_all_suspects: true }
  sheet = random_sheet(edit rng)

  // The server restarts at some point. Without the shortlists, or with those of another tolerance,
  // reads should only be slower.
  (restart, filled_for) = (rng.below(sheet.size + 3), tolerances[rng.below(tolerances.size)])
  for at, sent in sheet {
    if at == restart {
      state.shortlists = shortlists.Shortlists()
      shortlists.fill(edit state, filled_for)
    }

    _ = send(edit state, sent)
  }

  tolerance = each(tolerances)
  expect_traces(state, sheet, tolerance)

  (first, limit) = (entry_names[rng.below(entry_names.size)], rng.below(entry_names.size + 1))
  unbalanced =
    entry_names.filter(entry => entry >= first and is_unbalanced(standing(sheet), entry, tolerance))
  expect discrepancies.unbalanced_from(state, first, limit, tolerance)
    == unbalanced.first_items(limit)
}

fn expect_all_listed(forward: forward_trace.Forward, versions: [Sent], start: Str) {
  cartons = cartons_from(versions, start)
  expect cartons.all(carton => forward.cartons.has(carton) or forward.cartons_in_doubt.has(carton))
  expect forward.cartons_in_doubt.is_empty() or not forward.complete

  listed = forward.shipments + forward.shipments_in_doubt
  for shipped in shipments_of(versions, (_, batch) => descendants(versions, start).has(batch)) {
    own = listed.filter(other => other.entry == shipped.entry and other.version == shipped.version)
    expect shipped.takes.all((batch, grams) => own.count(it => it.takes.get(batch) == grams) == 1)
  }

  expect forward.shipments_in_doubt.is_empty() or not forward.complete
}

test "a forward trace lists every carton and shipment that unsettled versions lead to" (seed: u64) {
  var rng = random.new(seed), state = State { has_all_suspects: true }
  sheet = random_sheet(edit rng)
  for sent in sheet { _ = send(edit state, sent) }

  (versions, tolerance) = (unsettled(sheet), each(tolerances))
  for batch in batch_names {
    forward = forward_trace.from_batch(state, batch, tolerance) else continue
    expect_all_listed(forward, versions, batch)
  }

  for sent in versions.filter(sent => not is_withdrawn(sheet, sent.entry)) {
    forward =
      forward_trace.from_entry(state, sent.entry, tolerance) else panic("an entry has no trace")
    for batch, _ in sent.version.work.makes { expect_all_listed(forward, versions, batch) }
  }

  for (ingredient, lot) in lots {
    for batch in Start.lot(ingredient, lot).batches_among(versions) {
      forward = forward_trace.from_lot(state, Lot { ingredient, code: lot }, tolerance)
        else panic("a lot has no trace")
      expect_all_listed(forward, versions, batch)
    }
  }
}

test "a station that withdraws a rival never takes a missing source off a trace" (seed: u64) {
  var rng = random.new(seed), state = State { has_all_suspects: true }
  sheet = random_sheet(edit rng)
  for sent in sheet { _ = send(edit state, sent) }

  missing = batch_names.filter(batch => is_missing(settlements(sheet), batch))
  for rival in standing(sheet).filter(sent => state.is_flagged(:rival_versions, sent.entry)) {
    replaces = Set.of<VersionId>([rival.name])
    _ = send(edit state, sent_of(rival.entry, "w{rival.name}", replaces, Work {
      step: :withdrawal,
    }))

    after = forward_trace.from_entry(state, rival.entry, 0) else panic("an entry has no trace")
    for batch in missing {
      expect after.missing_sources.has(batch) and not after.complete
      expect_all_listed(after, unsettled(sheet), batch)
    }
  }
}

test "withdrawing an entry never turns a trace that had cartons into an all-clear" (seed: u64) {
  var rng = random.new(seed), state = State { has_all_suspects: true }
  sheet = random_sheet(edit rng)
  for sent in sheet { _ = send(edit state, sent) }

  entry = entry_names[each(0..entry_names.size)]
  if is_withdrawn(sheet, entry) { return }
  tolerance = each(tolerances)
  before = forward_trace.from_entry(state, entry, tolerance) else return
  replaces = Set.of(state.standing(entry).map(key => copy key.1))
  for i in 0..each(1, 2) {
    _ = send(edit state, sent_of(entry, "w{i}", replaces, Work { step: :withdrawal }))
  }

  after = forward_trace.from_entry(state, entry, tolerance) catch error.Error { status: 404, .. } {
    return
  }

  expect before.cartons.is_empty() or after?.complete == false
}
