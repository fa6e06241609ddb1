// The slow model of the weights and the flags, which tries every way of settling the rivals.
// Nothing in this folder's model keeps totals or indexes, or calls the code that it checks or its
// specifications. Keep it that way, so that one slip can't change both.
import random
import /src/balance { Range }
import /src/discrepancies
import /src/state { State }
import ./sheets { batch_names, entry_names, random_sheet, send, Sent, tolerances }

pub fn standing(sheet: [Sent]) -> List<Sent> {
  sheet.filter(sent => {
    not sheet.any(other => other.entry == sent.entry and other.version.replaces.has(sent.name))
  })
}

// The standing versions, and all the others of each entry that has rivals.
pub fn unsettled(sheet: [Sent]) -> List<Sent> {
  versions = standing(sheet)
  sheet.filter(sent => versions.has(sent) or versions.count(other => other.entry == sent.entry) > 1)
}

// Each way of choosing one standing version of each entry.
pub fn settlements(sheet: [Sent]) -> List<List<Sent>> {
  var found: List<List<Sent>> = [[]]
  for _, rivals in standing(sheet).group_by(sent => copy sent.entry) {
    found = found.flat_map(chosen => rivals.map(rival => chosen + [rival]))
  }

  found
}

pub fn made(chosen: [Sent], batch: Str) -> Int {
  chosen.sum(sent => Int(sent.version.work.makes.get(batch) else 0))
}

pub fn taken(chosen: [Sent], batch: Str) -> Int {
  chosen.sum(sent => Int(sent.version.work.takes.get(batch) else 0))
}

pub fn spread(ways: [List<Sent>], figure: fn([Sent]) -> Int) -> Range {
  figures = ways.map(chosen => figure(chosen)).sorted()
  Range { least: figures[0], most: figures[figures.size - 1] }
}

pub fn is_missing(ways: [List<Sent>], batch: Str) -> Bool {
  ways.any(chosen => taken(chosen, batch) > 0 and made(chosen, batch) == 0)
}

pub fn is_overdrawn(ways: [List<Sent>], batch: Str) -> Bool {
  ways.any(chosen => taken(chosen, batch) > made(chosen, batch))
    and ways.any(chosen => made(chosen, batch) > 0)
}

pub fn is_made_twice(ways: [List<Sent>], batch: Str) -> Bool {
  ways.any(chosen => chosen.count(sent => sent.version.work.makes.has(batch)) > 1)
}

// What came out of a version, less what went in.
pub fn gain(sent: Sent) -> Int {
  if sent.version.work.step is :shipping { return 0 }
  added = sent.version.work.additions.sum(addition => Int(addition.grams))
  lost = sent.version.work.losses.sum(loss => Int(loss.grams))
  batch_names.sum(batch => made([sent], batch) - taken([sent], batch)) + lost - added
}

pub fn is_unbalanced(versions: [Sent], entry: Str, tolerance: Int) -> Bool {
  versions.any(sent => sent.entry == entry and not (-tolerance <= gain(sent) <= tolerance))
}

pub fn expect_weights_and_flags(state: State, sheet: [Sent]) {
  ways = settlements(sheet)
  for batch in batch_names {
    balance = state.balance(batch)
    expect balance.made == spread(ways, chosen => made(chosen, batch))
    expect balance.taken == spread(ways, chosen => taken(chosen, batch))
    expect balance.left == spread(ways, chosen => made(chosen, batch) - taken(chosen, batch))
    expect state.balances.has(batch) == ways.any(way => made(way, batch) + taken(way, batch) > 0)

    expect state.is_flagged(:overdrawn, batch) == is_overdrawn(ways, batch)
    expect state.is_flagged(:missing_source, batch) == is_missing(ways, batch)
    expect state.is_flagged(:made_twice, batch) == is_made_twice(ways, batch)
  }

  for entry in entry_names {
    rivals = standing(sheet).filter(sent => sent.entry == entry)
    expect state.is_flagged(:rival_versions, entry) == (rivals.size > 1)
    expect state.is_flagged(:unbalanced, entry) == is_unbalanced(rivals, entry, 0)
    for tolerance in tolerances {
      expect discrepancies.is_unbalanced(state, entry, tolerance)
        == is_unbalanced(rivals, entry, tolerance)
    }
  }
}

test "weights and flags match the model after each arrival" (seed: u64) {
  var rng = random.new(seed), state = State { has_all_suspects: true }
  sheet = random_sheet(edit rng)
  for at, sent in sheet {
    expect send(edit state, sent) is :recorded
    expect_weights_and_flags(state, sheet[..at + 1])
  }
}
