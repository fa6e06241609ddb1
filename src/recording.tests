// Compares the sheet with a slow model, which tries every way of settling the rivals. The model
// keeps no totals or indexes, and calls none of the code that it checks.
import random
import ./access { station_role }
import ./back_trace
import ./balance { Range }
import ./discrepancies
import ./fixtures { version_of }
import ./forward_trace
import ./shipments { Shipment }
import ./work { Addition, Grams, Loss, Step, Tolerance, Work }

const entry_names: List<Text> = ["e0", "e1", "e2", "e3", "e4"]
const version_names: List<Text> = ["v0", "v1", "v2", "v3"]
const batch_names: List<Text> = ["b0", "b1", "b2", "b3", "b4", "b5", "b6"]

const spellings: List<(Text, Text)> = [
  ("salt", "salt"),
  (" SALT", "salt"),
  ("Chili ", "chili"),
  ("\u{ff43}hili\u{a0}", "chili"),
  ("k-1", "k-1"),
  (" K-1 ", "k-1"),
  ("K-2", "k-2"),
  ("\u{2028}\u{ff2b}\u{ff0d}\u{ff12}", "k-2"),
]

const lots: List<(Text, Text)> = [
  ("salt", "k-1"),
  ("salt", "k-2"),
  ("chili", "k-1"),
  ("chili", "k-2"),
]

const customers: List<Text> = ["Seoul Mart", "Busan Deli"]
const tolerances: List<Tolerance> = [0, 1, 2, 10_000]

data Sent { entry: Text, name: Text, role: Int, version: Version }

// The first four spellings are of ingredients, and the rest are of lots.
fn random_addition(edit rng: random.Rng, grams: Grams) -> Addition {
  (ingredient, lot) = (spellings[rng.below(4)].0, spellings[4 + rng.below(4)].0)
  Addition { ingredient, grams, lot: if rng.below(5) == 0 { none } else { some(copy lot) } }
}

// There are few names and small weights, so that rivals, ties, gaps and circles are all common.
fn random_work(edit rng: random.Rng) -> Work {
  var work = Work { step: Step.all[rng.below(Step.all.size)] }, names = copy batch_names
  if work.step is :withdrawal { return work }
  rng.shuffle(edit names)
  if work.step is not :delivery {
    for batch in names[..1 + rng.below(2)] { work.takes[batch] = 1 + rng.below(3) }
  }

  if work.step is :shipping { return Work { ..work, customer: customers[rng.below(2)] } }
  for batch in names[2..2 + rng.below(3)] { work.makes[batch] = 1 + rng.below(3) }
  if work.step is :delivery or rng.below(3) == 0 {
    for _ in 0..1 + rng.below(2) {
      grams = 1 + rng.below(3)
      work.additions.push(random_addition(edit rng, grams))
    }
  }

  for _ in 0..rng.below(3) {
    work.losses.push(Loss { reason: "spilled", grams: 1 + rng.below(2) })
  }

  work
}

// A station sends all that it may.
fn sent_of(entry: Str, name: Str, replaces: Set<VersionId>, take work: Work) -> Sent {
  role = if replaces.size > 1 { supervisor_role } else { station_role }
  Sent { entry, name, role, version: version_of(work, replaces.keys()) }
}

// A version only replaces those with earlier names, which may never be sent.
fn busy_sheet(edit rng: random.Rng) -> List<Sent> {
  var sheet = List<Sent>()
  for entry in entry_names {
    for at, name in version_names {
      if rng.below(2) == 0 { continue }
      var replaces = Set<VersionId>()
      for earlier in version_names[..at] {
        if rng.below(2) == 0 { replaces.add(earlier) }
      }

      sheet.push(sent_of(entry, name, replaces, random_work(edit rng)))
    }
  }

  sheet
}

// A busy sheet seldom has a complete trace. On this one each entry takes what an earlier one made,
// apart from an occasional mis-scan of a later batch, which may be corrected.
fn quiet_sheet(edit rng: random.Rng) -> List<Sent> {
  var sheet = List<Sent>()
  for at, entry in entry_names {
    var work = Work { step: :delivery, makes: Map.of_pairs([(copy batch_names[at], 2)]) }
    if at == 0 or rng.below(5) == 0 {
      work.additions.push(random_addition(edit rng, 2))
      sheet.push(sent_of(entry, "v0", Set(), work))
      continue
    }

    work.step = if rng.below(2) == 0 { :packing } else { :salting }
    if at >= 3 and rng.below(2) == 0 {
      work = Work { step: :shipping, customer: customers[rng.below(2)] }
    }

    work.takes[batch_names[rng.below(at)]] = 2
    if rng.below(2) == 0 {
      sheet.push(sent_of(entry, "v0", Set(), work))
      continue
    }

    later = batch_names[at + 1 + rng.below(2)]
    sheet.push(sent_of(entry, "v0", Set(), Work { ..work, takes: Map.of_pairs([(copy later, 2)]) }))
    for name in version_names[1..1 + rng.below(3)] {
      sheet.push(sent_of(entry, name, Set.of<VersionId>(["v0"]), work))
    }
  }

  sheet
}

fn is_early(arrived: [Sent], sent: Sent) -> Bool {
  sent.version.replaces.size > 1 and sent.version.replaces.any(name => {
    not arrived.any(other => other.entry == sent.entry and other.name == name)
  })
}

// A random order, in which a settlement waits for the versions that it names. It's left out if
// they're never sent.
fn arrivals(edit rng: random.Rng, take pending: List<Sent>) -> List<Sent> {
  rng.shuffle(edit pending)
  var arrived = List<Sent>()
  while pending.find_where(sent => not is_early(arrived, sent)) is some(at) {
    arrived.push(pending.remove(at))
  }

  arrived
}

fn random_sheet(edit rng: random.Rng) -> List<Sent> {
  sheet = if rng.below(2) == 0 { busy_sheet(edit rng) } else { quiet_sheet(edit rng) }
  arrivals(edit rng, sheet)
}

fn send(edit state: State, sent: Sent) -> Outcome {
  record(edit state, sent.role, (sent.entry, sent.name), sent.version)
}

fn standing(sheet: [Sent]) -> List<Sent> {
  sheet.filter(sent => {
    not sheet.any(other => other.entry == sent.entry and other.version.replaces.has(sent.name))
  })
}

// The standing versions, and all the others of each entry that has rivals.
fn unsettled(sheet: [Sent]) -> List<Sent> {
  versions = standing(sheet)
  sheet.filter(sent => versions.has(sent) or versions.count(other => other.entry == sent.entry) > 1)
}

// Each way of choosing one standing version of each entry.
fn settlements(sheet: [Sent]) -> List<List<Sent>> {
  var found: List<List<Sent>> = [[]]
  for _, rivals in standing(sheet).group_by(sent => copy sent.entry) {
    found = found.flat_map(chosen => rivals.map(rival => chosen + [rival]))
  }

  found
}

fn made(chosen: [Sent], batch: Str) -> Int {
  chosen.sum(sent => Int(sent.version.work.makes.get(batch) else 0))
}

fn taken(chosen: [Sent], batch: Str) -> Int {
  chosen.sum(sent => Int(sent.version.work.takes.get(batch) else 0))
}

fn spread(ways: [List<Sent>], figure: fn([Sent]) -> Int) -> Range {
  figures = ways.map(chosen => figure(chosen)).sorted()
  Range { least: figures[0], most: figures[figures.size - 1] }
}

fn is_missing(ways: [List<Sent>], batch: Str) -> Bool {
  ways.any(chosen => taken(chosen, batch) > 0 and made(chosen, batch) == 0)
}

fn is_overdrawn(ways: [List<Sent>], batch: Str) -> Bool {
  ways.any(chosen => taken(chosen, batch) > made(chosen, batch))
    and ways.any(chosen => made(chosen, batch) > 0)
}

fn is_made_twice(ways: [List<Sent>], batch: Str) -> Bool {
  ways.any(chosen => chosen.count(sent => sent.version.work.makes.has(batch)) > 1)
}

// What came out of a version, less what went in.
fn gain(sent: Sent) -> Int {
  if sent.version.work.step is :shipping { return 0 }
  added = sent.version.work.additions.sum(addition => Int(addition.grams))
  lost = sent.version.work.losses.sum(loss => Int(loss.grams))
  batch_names.sum(batch => made([sent], batch) - taken([sent], batch)) + lost - added
}

fn is_unbalanced(versions: [Sent], entry: Str, tolerance: Int) -> Bool {
  versions.any(sent => sent.entry == entry and not (-tolerance <= gain(sent) <= tolerance))
}

// The batches that hold some of `start`, including itself.
fn descendants(chosen: [Sent], start: Str) -> Set<Text> {
  var found = Set<Text>()
  found.add(start)
  for _ in batch_names {
    for sent in chosen {
      work = sent.version.work
      if work.takes.any((batch, _) => found.has(batch)) { found.extend(work.makes.keys()) }
    }
  }

  found
}

fn is_circular(versions: [Sent], batch: Str) -> Bool {
  descendants(versions, batch)
    .keys()
    .any(other => { other != batch and descendants(versions, other).has(batch) })
}

fn cartons_from(chosen: [Sent], start: Str) -> List<Text> {
  packings = chosen.filter(sent => sent.version.work.step is :packing)
  descendants(chosen, start).keys().filter(batch => made(packings, batch) > 0).sorted()
}

fn expect_weights_and_flags(state: State, sheet: [Sent]) {
  ways = settlements(sheet)
  for batch in batch_names {
    balance = state.balance(batch)
    expect balance.made == spread(ways, chosen => made(chosen, batch))
    expect balance.taken == spread(ways, chosen => taken(chosen, batch))
    expect balance.left == spread(ways, chosen => made(chosen, batch) - taken(chosen, batch))
    expect state.balances.has(batch) == ways.any(way => made(way, batch) + taken(way, batch) > 0)

    expect state.is_flagged(:overdrawn, batch) == is_overdrawn(ways, batch)
    expect state.is_flagged(:missing_source, batch) == is_missing(ways, batch)
    expect state.is_flagged(:made_twice, batch) == is_made_twice(ways, batch)
  }

  for entry in entry_names {
    rivals = standing(sheet).filter(sent => sent.entry == entry)
    expect state.is_flagged(:rival_versions, entry) == (rivals.size > 1)
    expect state.is_flagged(:unbalanced, entry) == is_unbalanced(rivals, entry, 0)
    for tolerance in tolerances {
      expect discrepancies.is_unbalanced(state, entry, tolerance)
        == is_unbalanced(rivals, entry, tolerance)
    }
  }
}

fn rivals_among(versions: [Sent], entries: [Text]) -> List<Text> {
  entries.filter(entry => versions.count(sent => sent.entry == entry) > 1)
}

fn made_by(versions: [Sent]) -> List<Text> {
  batch_names.filter(batch => made(versions, batch) > 0)
}

fn means(typed: Str, word: Str) -> Bool {
  spellings.any(pair => pair.0 == typed and pair.1 == word)
}

fn is_lot(added: Addition, ingredient: Str, lot: Str) -> Bool {
  means(added.ingredient, ingredient) and added.lot is some(typed) and means(typed, lot)
}

// What a forward trace is of.
type Start = batch(Text) | entry(Text) | lot(Text, Text)

fn Start.versions_among(self, versions: [Sent]) -> List<Sent> {
  versions.filter(sent => match self {
    :batch(_) => false
    :entry(entry) => sent.entry == entry
    :lot(ingredient, lot) =>
      sent.version.work.additions.any(added => is_lot(added, ingredient, lot))
  })
}

fn Start.batches_among(self, versions: [Sent]) -> List<Text> {
  if self is :batch(batch) { [copy batch] } else { made_by(@versions_among(versions)) }
}

// What the shipping versions take of the wanted batches.
fn shipments_of(versions: [Sent], is_wanted: fn(Sent, Str) -> Bool) -> List<Shipment> {
  var found = List<Shipment>()
  for sent in versions {
    customer = sent.version.work.customer else continue
    var shipment = Shipment { customer, entry: sent.entry, version: sent.name, takes: Map() }
    for batch, grams in sent.version.work.takes {
      if is_wanted(sent, batch) { shipment.takes[batch] = grams }
    }

    if shipment.takes.size > 0 { found.push(shipment) }
  }

  found.sorted_by(shipment => "{shipment.customer} {shipment.entry} {shipment.version}")
}

// Standing versions lead to `reached`, and unsettled ones may lead on from `doubts`.
fn expect_shipments(
  forward: forward_trace.Forward,
  sheet: [Sent],
  reached: [Text],
  doubts: [Text],
) {
  (versions, possible) = (standing(sheet), unsettled(sheet))
  expect forward.shipments == shipments_of(versions, (_, batch) => reached.has(batch))
  expect forward.shipments_in_doubt == shipments_of(possible, (sent, batch) => {
    not (versions.has(sent) and reached.has(batch))
      and doubts.any(doubt => descendants(possible, doubt).has(batch))
  })

  expect forward.grams_shipped == spread(settlements(sheet), way => {
    shippings = way.filter(sent => sent.version.work.step is :shipping)
    reached.sum(batch => taken(shippings, batch))
  })
}

fn expect_forward(forward: forward_trace.Forward, sheet: [Sent], first: Start, tolerance: Int) {
  (ways, versions, possible) = (settlements(sheet), standing(sheet), unsettled(sheet))
  (starts, sources) = (first.batches_among(versions), first.batches_among(possible))
  for start in starts {
    expect ways.all(way => cartons_from(way, start).all(carton => forward.cartons.has(carton)))
  }

  reached =
    batch_names.filter(batch => starts.any(start => descendants(versions, start).has(batch)))
  expect forward.cartons
    == reached.filter(batch => starts.any(start => cartons_from(versions, start).has(batch)))
  expect forward.batches.map(stock => copy stock.batch)
    == reached.filter(batch => not forward.cartons.has(batch))
  for stock in forward.batches {
    expect stock.left == spread(ways, way => made(way, stock.batch) - taken(way, stock.batch))
  }

  entries = entry_names.filter(entry => {
    rivals = versions.filter(sent => sent.entry == entry)
    first.versions_among(rivals).size > 0 or reached.any(batch => taken(rivals, batch) > 0)
  })

  met = entry_names.filter(entry => {
    own = possible.filter(sent => sent.entry == entry)
    first.versions_among(own).size > 0
      or sources.any(source => descendants(possible, source).any(batch => taken(own, batch) > 0))
  })

  expect forward.entries == entries and forward.rival_entries == rivals_among(versions, met)

  missing = batch_names.filter(
    batch => taken(possible, batch) > 0 and ways.any(way => made(way, batch) == 0)
  )
  circular = batch_names.filter(batch => is_circular(versions, batch))
  gaps = missing + circular
  expect forward.missing_sources == missing and forward.circular_batches == circular

  has_left = forward.batches.any(stock => stock.left.most > 0)
  in_plant = forward.cartons.filter(batch => ways.any(way => made(way, batch) > taken(way, batch)))
  lefts = reached.map(batch => spread(ways, way => max(made(way, batch) - taken(way, batch), 0)))
  expect forward.cartons_in_plant == in_plant
  expect forward.grams_in_plant
    == Range { least: lefts.sum(left => left.least), most: lefts.sum(left => left.most) }

  packings = versions.filter(sent => sent.version.work.step is :packing)
  overdrawn = batch_names.filter(batch => {
    may_be_misscanned = in_plant.size > 0 and made(packings, batch) > 0
    is_overdrawn(ways, batch)
      and (has_left or first is :lot(_, _) or may_be_misscanned or reached.has(batch))
  })

  is_small = first is :lot(ingredient, lot) and possible.any(sent => {
    sent.version.work.additions.any(
      added => is_lot(added, ingredient, lot) and added.grams <= 2 * tolerance
    )
  })

  gainers = entry_names.filter(entry => {
    (has_left or first is :lot(_, _))
      and versions.any(
        sent => sent.entry == entry and gain(sent) > if is_small { 0 } else { tolerance }
      )
  })

  unbalanced = entry_names.filter(entry => {
    gainers.has(entry) or (entries.has(entry) and is_unbalanced(versions, entry, tolerance))
  })

  made_twice = reached.filter(batch => is_made_twice(ways, batch))
  expect forward.overdrawn_batches == overdrawn and forward.unbalanced_entries == unbalanced
  expect forward.batches_made_twice == made_twice

  unlabelled = possible.filter(sent => {
    first is :lot(ingredient, _)
      and sent.version.work.additions.any(
        added => means(added.ingredient, ingredient) and added.lot is none
      )
  })

  unlabelled_entries = entry_names.filter(entry => unlabelled.any(sent => sent.entry == entry))
  expect (forward.unlabelled_entries is not none) == (first is :lot(_, _))
  if forward.unlabelled_entries is some(listed) { expect listed == unlabelled_entries }

  doubted = possible.filter(sent => gainers.has(sent.entry)) + unlabelled
  doubts = sources + gaps + overdrawn + made_by(doubted)
  expect forward.cartons_in_doubt == batch_names.filter(batch => {
    not forward.cartons.has(batch) and doubts.any(doubt => cartons_from(possible, doubt).has(batch))
  })

  expect_shipments(forward, sheet, reached, doubts)
  faults = gaps + overdrawn + made_twice + unbalanced + unlabelled_entries
  expect forward.complete
    == ((faults + forward.cartons_in_doubt).is_empty() and forward.shipments_in_doubt.is_empty())
}

fn expect_back(back: back_trace.Back, sheet: [Sent], start: Str, tolerance: Int) {
  (ways, versions) = (settlements(sheet), standing(sheet))
  missing = batch_names.filter(batch => is_missing(ways, batch))
  ancestors = batch_names.filter(batch => descendants(versions, batch).has(start))
  makers = versions.filter(sent => ancestors.any(batch => made([sent], batch) > 0))
  circular = ancestors.filter(batch => is_circular(versions, batch))

  expect back.batches == ancestors and back.circular_batches == circular
  expect back.missing_sources == missing.filter(batch => ancestors.has(batch))
  expect back.ingredients.map(added => "{added.entry} {added.version} {added.grams}").sorted()
    == makers
      .flat_map(
        sent => sent.version.work.additions.map(added => "{sent.entry} {sent.name} {added.grams}")
      )
      .sorted()

  entries = entry_names.filter(entry => makers.any(sent => sent.entry == entry))
  expect back.entries == entries and back.rival_entries == rivals_among(versions, entries)

  overdrawn = ancestors.filter(batch => is_overdrawn(ways, batch))
  unbalanced = entries.filter(entry => is_unbalanced(versions, entry, tolerance))
  made_twice = ancestors.filter(batch => is_made_twice(ways, batch))
  expect back.overdrawn_batches == overdrawn and back.unbalanced_entries == unbalanced
  expect back.batches_made_twice == made_twice
  expect back.complete
    == (back.missing_sources.is_empty()
      and (circular + overdrawn + made_twice + unbalanced).is_empty())
}

fn is_withdrawn(sheet: [Sent], entry: Str) -> Bool {
  standing(sheet).filter(sent => sent.entry == entry).map(sent => sent.version.work.step)
    == [:withdrawal]
}

fn expect_traces(state: State, sheet: [Sent], tolerance: Tolerance) {
  versions = standing(sheet)
  for batch in batch_names {
    is_mentioned = made(versions, batch) + taken(versions, batch) > 0
    forward = forward_trace.from_batch(state, batch, tolerance)
    back = back_trace.from_batch(state, batch, tolerance)
    expect (forward is not none) == is_mentioned and (back is not none) == is_mentioned
    if forward is some(found) { expect_forward(found, sheet, :batch(batch), tolerance) }
    if back is some(found) { expect_back(found, sheet, batch, tolerance) }
  }

  for entry in entry_names {
    rivals = versions.filter(sent => sent.entry == entry)
    if is_withdrawn(sheet, entry) {
      expect forward_trace.from_entry(state, entry, tolerance) fails error.Error { status: 404, .. }
      continue
    }

    forward = forward_trace.from_entry(state, entry, tolerance)
    expect (forward is none) == rivals.is_empty()
    if forward is some(found) { expect_forward(found, sheet, :entry(entry), tolerance) }
  }

  for (ingredient, lot) in lots {
    forward = forward_trace.from_lot(state, (ingredient, lot), tolerance)
    start = Start.lot(ingredient, lot)
    expect (forward is none) == start.versions_among(unsettled(sheet)).is_empty()
    if forward is some(found) { expect_forward(found, sheet, start, tolerance) }
  }
}

test "weights and flags match the model after each arrival" (seed: u64) {
  var rng = random.new(seed), state = State { has_all_suspects: true }
  sheet = random_sheet(edit rng)
  for at, sent in sheet {
    expect send(edit state, sent) is :recorded
    expect_weights_and_flags(state, sheet[..at + 1])
  }
}

test "traces and the list of unbalanced entries match the model" (seed: u64) {
  var rng = random.new(seed), state = State { has_all_suspects: true }
  sheet = random_sheet(edit rng)

  // The server restarts at some point. Without the shortlists, or with those of another tolerance,
  // reads should only be slower.
  (restart, filled_for) = (rng.below(sheet.size + 3), tolerances[rng.below(tolerances.size)])
  for at, sent in sheet {
    if at == restart {
      state.shortlists = shortlists.Shortlists()
      shortlists.fill(edit state, filled_for)
    }

    _ = send(edit state, sent)
  }

  tolerance = each(tolerances)
  expect_traces(state, sheet, tolerance)

  (first, limit) = (entry_names[rng.below(entry_names.size)], rng.below(entry_names.size + 1))
  unbalanced =
    entry_names.filter(entry => entry >= first and is_unbalanced(standing(sheet), entry, tolerance))
  expect discrepancies.unbalanced_from(state, first, limit, tolerance)
    == unbalanced.first_items(limit)
}

fn expect_all_listed(forward: forward_trace.Forward, versions: [Sent], start: Str) {
  cartons = cartons_from(versions, start)
  expect cartons.all(carton => forward.cartons.has(carton) or forward.cartons_in_doubt.has(carton))
  expect forward.cartons_in_doubt.is_empty() or not forward.complete

  listed = forward.shipments + forward.shipments_in_doubt
  for shipped in shipments_of(versions, (_, batch) => descendants(versions, start).has(batch)) {
    own = listed.filter(other => other.entry == shipped.entry and other.version == shipped.version)
    expect shipped.takes.all((batch, grams) => own.count(it => it.takes.get(batch) == grams) == 1)
  }

  expect forward.shipments_in_doubt.is_empty() or not forward.complete
}

test "a forward trace lists every carton and shipment that unsettled versions lead to" (seed: u64) {
  var rng = random.new(seed), state = State { has_all_suspects: true }
  sheet = random_sheet(edit rng)
  for sent in sheet { _ = send(edit state, sent) }

  (versions, tolerance) = (unsettled(sheet), each(tolerances))
  for batch in batch_names {
    forward = forward_trace.from_batch(state, batch, tolerance) else continue
    expect_all_listed(forward, versions, batch)
  }

  for sent in versions.filter(sent => not is_withdrawn(sheet, sent.entry)) {
    forward =
      forward_trace.from_entry(state, sent.entry, tolerance) else panic("an entry has no trace")
    for batch, _ in sent.version.work.makes { expect_all_listed(forward, versions, batch) }
  }

  for (ingredient, lot) in lots {
    for batch in Start.lot(ingredient, lot).batches_among(versions) {
      forward =
        forward_trace.from_lot(state, (ingredient, lot), tolerance) else panic("a lot has no trace")
      expect_all_listed(forward, versions, batch)
    }
  }
}

test "a station that withdraws a rival never takes a missing source off a trace" (seed: u64) {
  var rng = random.new(seed), state = State { has_all_suspects: true }
  sheet = random_sheet(edit rng)
  for sent in sheet { _ = send(edit state, sent) }

  missing = batch_names.filter(batch => is_missing(settlements(sheet), batch))
  for rival in standing(sheet).filter(sent => state.is_flagged(:rival_versions, sent.entry)) {
    replaces = Set.of<VersionId>([rival.name])
    _ = send(edit state, sent_of(rival.entry, "w{rival.name}", replaces, Work {
      step: :withdrawal,
    }))

    after = forward_trace.from_entry(state, rival.entry, 0) else panic("an entry has no trace")
    for batch in missing {
      expect after.missing_sources.has(batch) and not after.complete
      expect_all_listed(after, unsettled(sheet), batch)
    }
  }
}

test "withdrawing an entry never turns a trace that had cartons into an all-clear" (seed: u64) {
  var rng = random.new(seed), state = State { has_all_suspects: true }
  sheet = random_sheet(edit rng)
  for sent in sheet { _ = send(edit state, sent) }

  entry = entry_names[each(0..entry_names.size)]
  if is_withdrawn(sheet, entry) { return }
  tolerance = each(tolerances)
  before = forward_trace.from_entry(state, entry, tolerance) else return
  replaces = Set.of(state.standing(entry).map(key => copy key.1))
  for i in 0..each(1, 2) {
    _ = send(edit state, sent_of(entry, "w{i}", replaces, Work { step: :withdrawal }))
  }

  after = forward_trace.from_entry(state, entry, tolerance) catch error.Error { status: 404, .. } {
    return
  }

  expect before.cartons.is_empty() or after?.complete == false
}

test "neither the order of arrival nor a repeat makes any difference" (seed: u64) {
  var rng = random.new(seed)
  var first = State { has_all_suspects: true }
  var second = State { has_all_suspects: true }
  sheet = random_sheet(edit rng)
  twice = arrivals(edit rng, sheet + sheet)
  for sent in sheet { _ = send(edit first, sent) }
  for sent in twice { _ = send(edit second, sent) }

  expect first.versions.all().to_list() == second.versions.all().to_list()
  expect first.balances.all().to_list() == second.balances.all().to_list()
  expect first.flags.all().keys() == second.flags.all().keys()
}

// The error code that the model gives this version, if it's refused.
fn expected_refusal(sheet: [Sent], sent: Sent) -> Text? {
  if sent.role == station_role and sent.version.replaces.size > 1 { return "supervisor_only" }
  history = sheet.filter(other => other.entry == sent.entry)
  if history.first_where(other => other.name == sent.name) is some(saved) {
    return if saved.version == sent.version { none } else { "version_taken" }
  }

  if is_early(sheet, sent) { return "unknown_version" }
  var older = copy sent.version.replaces
  for _ in version_names {
    for other in history {
      if older.has(other.name) { older.add_all(other.version.replaces) }
    }
  }

  if older.has(sent.name) { "circular_correction" } else { none }
}

fn refusal_of(edit state: State, sent: Sent) -> Text? {
  _ = send(edit state, sent) catch e { return "{e.code}" }
  none
}

// Here anyone sends anything, so names clash, corrections go in circles and stations try to settle.
test "only what the model refuses is refused, and it leaves no mark" (seed: u64) {
  var rng = random.new(seed), state = State { has_all_suspects: true }, sheet = List<Sent>()
  for _ in 0..12 {
    replaces =
      Set.of(List.filled_by(Size(rng.below(3)), _ => VersionId(version_names[rng.below(4)])))
    (entry, name) = (entry_names[rng.below(2)], version_names[rng.below(4)])
    role = if rng.below(3) == 0 { supervisor_role } else { station_role }
    sent = Sent { ..sent_of(entry, name, replaces, random_work(edit rng)), role }

    expected = expected_refusal(sheet, sent)
    expect refusal_of(edit state, sent) == expected
    is_new = not sheet.any(other => (other.entry, other.name) == (entry, name))
    if expected is none and is_new { sheet.push(sent) }
    expect state.versions.size() == sheet.size
    expect_weights_and_flags(state, sheet)
  }
}

// These versions have no weights, so the totals don't need the row that's put in by hand.
test "an early settlement from an older release stays, can be repeated, and covers what it names" {
  work = Work { step: :withdrawal }
  settlement = sent_of("e0", "s", Set.of<VersionId>(["a2", "b2"]), work)
  var state = State { has_all_suspects: true }
  state.versions.insert(("e0", "s"), Frozen.of(settlement.version))
  expect send(edit state, settlement) is :already_recorded

  for name in ["a", "b"] { _ = send(edit state, sent_of("e0", name, Set(), work)) }
  _ = send(edit state, sent_of("e0", "a2", Set.of<VersionId>(["a"]), work))
  expect state.standing("e0") == [("e0", "b"), ("e0", "s")]
    and state.is_flagged(:rival_versions, "e0")

  _ = send(edit state, sent_of("e0", "b2", Set.of<VersionId>(["b"]), work))
  expect state.standing("e0") == [("e0", "s")] and state.flags.size() == 0
}
