// The slow model of a forward trace.
import /src/balance { Range }
import /src/forward_trace
import /src/work { Addition }
import ./paths { cartons_from, descendants, is_circular, made_by, rivals_among, shipments_of }
import ./sheets { batch_names, entry_names, Sent, spellings }
import ./weights {
  gain, is_made_twice, is_overdrawn, is_unbalanced, made, settlements, spread, standing, taken,
  unsettled,
}

fn means(typed: Str, word: Str) -> Bool {
  spellings.any(pair => pair.0 == typed and pair.1 == word)
}

fn is_lot(added: Addition, ingredient: Str, lot: Str) -> Bool {
  means(added.ingredient, ingredient) and added.lot is some(typed) and means(typed, lot)
}

// What a forward trace is of.
pub type Start = batch(Text) | entry(Text) | lot(Text, Text)

pub fn Start.versions_among(self, versions: [Sent]) -> List<Sent> {
  versions.filter(sent => match self {
    :batch(_) => false
    :entry(entry) => sent.entry == entry
    :lot(ingredient, lot) =>
      sent.version.work.additions.any(added => is_lot(added, ingredient, lot))
  })
}

pub fn Start.batches_among(self, versions: [Sent]) -> List<Text> {
  if self is :batch(batch) { [copy batch] } else { made_by(@versions_among(versions)) }
}

// Standing versions lead to `reached`, and unsettled ones may lead on from `doubts`.
fn expect_shipments(
  forward: forward_trace.Forward,
  sheet: [Sent],
  reached: [Text],
  doubts: [Text],
) {
  (versions, possible) = (standing(sheet), unsettled(sheet))
  expect forward.shipments == shipments_of(versions, (_, batch) => reached.has(batch))
  expect forward.shipments_in_doubt == shipments_of(possible, (sent, batch) => {
    not (versions.has(sent) and reached.has(batch))
      and doubts.any(doubt => descendants(possible, doubt).has(batch))
  })

  expect forward.grams_shipped == spread(settlements(sheet), way => {
    shippings = way.filter(sent => sent.version.work.step is :shipping)
    reached.sum(batch => taken(shippings, batch))
  })
}

pub fn expect_forward(forward: forward_trace.Forward, sheet: [Sent], first: Start, tolerance: Int) {
  (ways, versions, possible) = (settlements(sheet), standing(sheet), unsettled(sheet))
  (starts, sources) = (first.batches_among(versions), first.batches_among(possible))
  for start in starts {
    expect ways.all(way => cartons_from(way, start).all(carton => forward.cartons.has(carton)))
  }

  reached =
    batch_names.filter(batch => starts.any(start => descendants(versions, start).has(batch)))
  expect forward.cartons
    == reached.filter(batch => starts.any(start => cartons_from(versions, start).has(batch)))
  expect forward.batches.map(stock => copy stock.batch)
    == reached.filter(batch => not forward.cartons.has(batch))
  for stock in forward.batches {
    expect stock.left == spread(ways, way => made(way, stock.batch) - taken(way, stock.batch))
  }

  entries = entry_names.filter(entry => {
    rivals = versions.filter(sent => sent.entry == entry)
    first.versions_among(rivals).size > 0 or reached.any(batch => taken(rivals, batch) > 0)
  })

  met = entry_names.filter(entry => {
    own = possible.filter(sent => sent.entry == entry)
    first.versions_among(own).size > 0
      or sources.any(source => descendants(possible, source).any(batch => taken(own, batch) > 0))
  })

  expect forward.entries == entries and forward.rival_entries == rivals_among(versions, met)

  missing = batch_names.filter(
    batch => taken(possible, batch) > 0 and ways.any(way => made(way, batch) == 0)
  )
  circular = batch_names.filter(batch => is_circular(versions, batch))
  gaps = missing + circular
  expect forward.missing_sources == missing and forward.circular_batches == circular

  has_left = forward.batches.any(stock => stock.left.most > 0)
  in_plant = forward.cartons.filter(batch => ways.any(way => made(way, batch) > taken(way, batch)))
  lefts = reached.map(batch => spread(ways, way => max(made(way, batch) - taken(way, batch), 0)))
  expect forward.cartons_in_plant == in_plant
  expect forward.grams_in_plant
    == Range { least: lefts.sum(left => left.least), most: lefts.sum(left => left.most) }

  packings = versions.filter(sent => sent.version.work.step is :packing)
  overdrawn = batch_names.filter(batch => {
    may_be_misscanned = in_plant.size > 0 and made(packings, batch) > 0
    is_overdrawn(ways, batch)
      and (has_left or first is :lot(_, _) or may_be_misscanned or reached.has(batch))
  })

  is_small = first is :lot(ingredient, lot) and possible.any(sent => {
    sent.version.work.additions.any(
      added => is_lot(added, ingredient, lot) and added.grams <= 2 * tolerance
    )
  })

  gainers = entry_names.filter(entry => {
    (has_left or first is :lot(_, _))
      and versions.any(
        sent => sent.entry == entry and gain(sent) > if is_small { 0 } else { tolerance }
      )
  })

  unbalanced = entry_names.filter(entry => {
    gainers.has(entry) or (entries.has(entry) and is_unbalanced(versions, entry, tolerance))
  })

  made_twice = reached.filter(batch => is_made_twice(ways, batch))
  expect forward.overdrawn_batches == overdrawn and forward.unbalanced_entries == unbalanced
  expect forward.batches_made_twice == made_twice

  unlabelled = possible.filter(sent => {
    first is :lot(ingredient, _)
      and sent.version.work.additions.any(
        added => means(added.ingredient, ingredient) and added.lot is none
      )
  })

  unlabelled_entries = entry_names.filter(entry => unlabelled.any(sent => sent.entry == entry))
  expect (forward.unlabelled_entries is not none) == (first is :lot(_, _))
  if forward.unlabelled_entries is some(listed) { expect listed == unlabelled_entries }

  doubted = possible.filter(sent => gainers.has(sent.entry)) + unlabelled
  doubts = sources + gaps + overdrawn + made_by(doubted)
  expect forward.cartons_in_doubt == batch_names.filter(batch => {
    not forward.cartons.has(batch) and doubts.any(doubt => cartons_from(possible, doubt).has(batch))
  })

  expect_shipments(forward, sheet, reached, doubts)
  faults = gaps + overdrawn + made_twice + unbalanced + unlabelled_entries
  expect forward.complete
    == ((faults + forward.cartons_in_doubt).is_empty() and forward.shipments_in_doubt.is_empty())
}
