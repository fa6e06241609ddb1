// Compares the sheet with a slow model, which tries every way of settling the rivals. The model
// keeps no totals or indexes, and calls none of the code that it checks.
import random
import ./balance { Range }
import ./trace
import ./walking { Stop }
import ./work { Addition, Step, Work }

const entry_names: List<Text> = ["e0", "e1", "e2", "e3", "e4"]
const version_names: List<Text> = ["v0", "v1", "v2", "v3"]
const batch_names: List<Text> = ["b0", "b1", "b2", "b3", "b4", "b5", "b6"]

data Sent { entry: Text, name: Text, version: Version }

// There are few names and small weights, so that rivals, ties, gaps and circles are all common.
fn random_work(edit rng: random.Rng) -> Work {
  var work = Work { step: Step.all[rng.below(Step.all.size)] }, names = copy batch_names
  if work.step is :withdrawal { return work }
  rng.shuffle(edit names)
  if work.step is not :delivery {
    for batch in names[..1 + rng.below(2)] { work.takes[batch] = 1 + rng.below(3) }
  }

  for batch in names[2..2 + rng.below(3)] { work.makes[batch] = 1 + rng.below(3) }
  if work.step is :delivery or rng.below(3) == 0 {
    work.additions.push(Addition { ingredient: "salt", grams: 1 + rng.below(3) })
  }

  work
}

// A version only replaces those with earlier names, which may never be sent.
fn random_sheet(edit rng: random.Rng) -> List<Sent> {
  var sheet = List<Sent>()
  for entry in entry_names {
    for at, name in version_names {
      if rng.below(2) == 0 { continue }
      var replaces = Set<VersionId>()
      for earlier in version_names[..at] {
        if rng.below(2) == 0 { replaces.add(earlier) }
      }

      work = random_work(edit rng)
      version = Version { replaces, work, author: "ann", received: Moment.epoch() }
      sheet.push(Sent { entry, name, version })
    }
  }

  rng.shuffle(edit sheet)
  sheet
}

fn send(edit state: State, sent: Sent) -> Outcome {
  record(edit state, supervisor_role, (sent.entry, sent.name), sent.version)
}

fn unsettled(sheet: [Sent]) -> List<Sent> {
  sheet.filter(sent => {
    not sheet.any(other => other.entry == sent.entry and other.version.replaces.has(sent.name))
  })
}

// Each way of choosing one unsettled version of each entry.
fn settlements(sheet: [Sent]) -> List<List<Sent>> {
  var found: List<List<Sent>> = [[]]
  for _, rivals in unsettled(sheet).group_by(sent => copy sent.entry) {
    found = found.flat_map(chosen => rivals.map(rival => chosen + [rival]))
  }

  found
}

fn made(chosen: [Sent], batch: Str) -> Int {
  chosen.sum(sent => Int(sent.version.work.makes.get(batch) else 0))
}

fn taken(chosen: [Sent], batch: Str) -> Int {
  chosen.sum(sent => Int(sent.version.work.takes.get(batch) else 0))
}

fn spread(ways: [List<Sent>], figure: fn([Sent]) -> Int) -> Range {
  figures = ways.map(chosen => figure(chosen)).sorted()
  Range { least: figures[0], most: figures[figures.size - 1] }
}

fn is_missing(ways: [List<Sent>], batch: Str) -> Bool {
  ways.any(chosen => taken(chosen, batch) > 0 and made(chosen, batch) == 0)
}

// The batches that hold some of `start`, including itself.
fn descendants(chosen: [Sent], start: Str) -> Set<Text> {
  var found = Set<Text>()
  found.add(start)
  for _ in batch_names {
    for sent in chosen {
      work = sent.version.work
      if work.takes.any((batch, _) => found.has(batch)) { found.extend(work.makes.keys()) }
    }
  }

  found
}

fn cartons_from(chosen: [Sent], start: Str) -> List<Text> {
  packings = chosen.filter(sent => sent.version.work.step is :packing)
  descendants(chosen, start).keys().filter(batch => made(packings, batch) > 0).sorted()
}

fn expect_weights_and_flags(state: State, sheet: [Sent]) {
  ways = settlements(sheet)
  for batch in batch_names {
    balance = state.balance(batch)
    expect balance.made == spread(ways, chosen => made(chosen, batch))
    expect balance.taken == spread(ways, chosen => taken(chosen, batch))
    expect balance.left == spread(ways, chosen => made(chosen, batch) - taken(chosen, batch))
    expect state.balances.has(batch) == ways.any(way => made(way, batch) + taken(way, batch) > 0)

    is_short = ways.any(chosen => taken(chosen, batch) > made(chosen, batch))
    expect state.is_flagged(:overdrawn, batch) == (is_short and made(unsettled(sheet), batch) > 0)
    expect state.is_flagged(:missing_source, batch) == is_missing(ways, batch)
    expect state.is_flagged(:made_twice, batch)
      == ways.any(chosen => chosen.count(sent => sent.version.work.makes.has(batch)) > 1)
  }

  for entry in entry_names {
    rivals = unsettled(sheet).filter(sent => sent.entry == entry)
    expect state.is_flagged(:rival_versions, entry) == (rivals.size > 1)
    expect state.is_flagged(:unbalanced, entry) == rivals.any(sent => {
      added = sent.version.work.additions.sum(addition => Int(addition.grams))
      batch_names.sum(batch => made([sent], batch) - taken([sent], batch)) != added
    })
  }
}

fn expect_traces(state: State, sheet: [Sent], start: BatchId) {
  (ways, versions) = (settlements(sheet), unsettled(sheet))
  missing = batch_names.filter(batch => is_missing(ways, batch))

  forward = trace.forward(state, [Stop.batch(start)])
  expect ways.all(chosen => cartons_from(chosen, start).all(carton => forward.cartons.has(carton)))
  expect forward.cartons == cartons_from(versions, start)
  expect forward.missing_sources == missing and forward.complete == missing.is_empty()
  expect forward.cartons_in_doubt == batch_names.filter(batch => {
    not forward.cartons.has(batch) and missing.any(gap => cartons_from(versions, gap).has(batch))
  })

  back = trace.back(state, start)
  ancestors = batch_names.filter(batch => descendants(versions, batch).has(start))
  makers = versions.filter(sent => ancestors.any(batch => made([sent], batch) > 0))
  circular = ancestors.filter(batch => ancestors.any(other => {
    other != batch
      and descendants(versions, batch).has(other)
      and descendants(versions, other).has(batch)
  }))

  expect back.batches == ancestors and back.circular_batches == circular
  expect back.missing_sources == missing.filter(batch => ancestors.has(batch))
  expect back.complete == (circular.is_empty() and not missing.any(batch => ancestors.has(batch)))
  expect back.ingredients.map(added => "{added.entry} {added.version} {added.grams}").sorted()
    == makers
      .flat_map(
        sent => sent.version.work.additions.map(added => "{sent.entry} {sent.name} {added.grams}")
      )
      .sorted()
}

test "weights and flags match the model after each arrival" (seed: u64) {
  var rng = random.new(seed), state = State {}
  sheet = random_sheet(edit rng)
  for at, sent in sheet {
    expect send(edit state, sent) is :recorded
    expect_weights_and_flags(state, sheet[..at + 1])
  }
}

test "traces match the model" (seed: u64) {
  var rng = random.new(seed), state = State {}
  sheet = random_sheet(edit rng)
  for sent in sheet { _ = send(edit state, sent) }
  for batch in batch_names { expect_traces(state, sheet, batch) }
}

test "neither the order of arrival nor a repeat makes any difference" (seed: u64) {
  var rng = random.new(seed), first = State {}, second = State {}
  sheet = random_sheet(edit rng)
  var twice = sheet + sheet
  rng.shuffle(edit twice)
  for sent in sheet { _ = send(edit first, sent) }
  for sent in twice { _ = send(edit second, sent) }

  expect first.versions.all().to_list() == second.versions.all().to_list()
  expect first.balances.all().to_list() == second.balances.all().to_list()
  expect first.flags.all().keys() == second.flags.all().keys()
}
