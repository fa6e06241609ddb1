// The random sheets on which the program is compared with the slow model.
import random
import /src/access { station_role, supervisor_role }
import /src/fixtures { version_of }
import /src/recording { Outcome, record }
import /src/state { State, Version }
import /src/work { Addition, Grams, Loss, Step, Tolerance, VersionId, Work }

pub const entry_names: List<Text> = ["e0", "e1", "e2", "e3", "e4"]
pub const version_names: List<Text> = ["v0", "v1", "v2", "v3"]
pub const batch_names: List<Text> = ["b0", "b1", "b2", "b3", "b4", "b5", "b6"]

// Each way of typing an ingredient or a lot, and what it means.
pub const spellings: List<(Text, Text)> = [
  ("salt", "salt"),
  (" SALT", "salt"),
  ("Chili ", "chili"),
  ("\u{ff43}hili\u{a0}", "chili"),
  ("k-1", "k-1"),
  (" K-1 ", "k-1"),
  ("K-2", "k-2"),
  ("\u{2028}\u{ff2b}\u{ff0d}\u{ff12}", "k-2"),
]

pub const lots: List<(Text, Text)> = [
  ("salt", "k-1"),
  ("salt", "k-2"),
  ("chili", "k-1"),
  ("chili", "k-2"),
]

const customers: List<Text> = ["Seoul Mart", "Busan Deli"]
pub const tolerances: List<Tolerance> = [0, 1, 2, 10_000]

pub data Sent { entry: Text, name: Text, role: Int, version: Version }

// The first four spellings are of ingredients, and the rest are of lots.
fn random_addition(edit rng: random.Rng, grams: Grams) -> Addition {
  (ingredient, lot) = (spellings[rng.below(4)].0, spellings[4 + rng.below(4)].0)
  Addition { ingredient, grams, lot: if rng.below(5) == 0 { none } else { some(copy lot) } }
}

// There are few names and small weights, so that rivals, ties, gaps and circles are all common.
pub fn random_work(edit rng: random.Rng) -> Work {
  var work = Work { step: Step.all[rng.below(Step.all.size)] }, names = copy batch_names
  if work.step is :withdrawal { return work }
  rng.shuffle(edit names)
  if work.step is not :delivery {
    for batch in names[..1 + rng.below(2)] { work.takes[batch] = 1 + rng.below(3) }
  }

  if work.step is :shipping { return Work { ..work, customer: customers[rng.below(2)] } }
  for batch in names[2..2 + rng.below(3)] { work.makes[batch] = 1 + rng.below(3) }
  if work.step is :delivery or rng.below(3) == 0 {
    for _ in 0..1 + rng.below(2) {
      grams = 1 + rng.below(3)
      work.additions.push(random_addition(edit rng, grams))
    }
  }

  for _ in 0..rng.below(3) {
    work.losses.push(Loss { reason: "spilled", grams: 1 + rng.below(2) })
  }

  work
}

// A station sends all that it may.
pub fn sent_of(entry: Str, name: Str, replaces: Set<VersionId>, take work: Work) -> Sent {
  role = if replaces.size > 1 { supervisor_role } else { station_role }
  Sent { entry, name, role, version: version_of(work, replaces.keys()) }
}

// A version only replaces those with earlier names, which may never be sent.
fn busy_sheet(edit rng: random.Rng) -> List<Sent> {
  var sheet = List<Sent>()
  for entry in entry_names {
    for at, name in version_names {
      if rng.below(2) == 0 { continue }
      var replaces = Set<VersionId>()
      for earlier in version_names[..at] {
        if rng.below(2) == 0 { replaces.add(earlier) }
      }

      sheet.push(sent_of(entry, name, replaces, random_work(edit rng)))
    }
  }

  sheet
}

// A busy sheet seldom has a complete trace. On this one each entry takes what an earlier one made,
// apart from an occasional mis-scan of a later batch, which may be corrected.
fn quiet_sheet(edit rng: random.Rng) -> List<Sent> {
  var sheet = List<Sent>()
  for at, entry in entry_names {
    var work = Work { step: :delivery, makes: Map.of_pairs([(copy batch_names[at], 2)]) }
    if at == 0 or rng.below(5) == 0 {
      work.additions.push(random_addition(edit rng, 2))
      sheet.push(sent_of(entry, "v0", Set(), work))
      continue
    }

    work.step = if rng.below(2) == 0 { :packing } else { :salting }
    if at >= 3 and rng.below(2) == 0 {
      work = Work { step: :shipping, customer: customers[rng.below(2)] }
    }

    work.takes[batch_names[rng.below(at)]] = 2
    if rng.below(2) == 0 {
      sheet.push(sent_of(entry, "v0", Set(), work))
      continue
    }

    later = batch_names[at + 1 + rng.below(2)]
    sheet.push(sent_of(entry, "v0", Set(), Work { ..work, takes: Map.of_pairs([(copy later, 2)]) }))
    for name in version_names[1..1 + rng.below(3)] {
      sheet.push(sent_of(entry, name, Set.of<VersionId>(["v0"]), work))
    }
  }

  sheet
}

pub fn is_early(arrived: [Sent], sent: Sent) -> Bool {
  sent.version.replaces.size > 1 and sent.version.replaces.any(name => {
    not arrived.any(other => other.entry == sent.entry and other.name == name)
  })
}

// A random order, in which a settlement waits for the versions that it names. It's left out if
// they're never sent.
pub fn arrivals(edit rng: random.Rng, take pending: List<Sent>) -> List<Sent> {
  rng.shuffle(edit pending)
  var arrived = List<Sent>()
  while pending.find_where(sent => not is_early(arrived, sent)) is some(at) {
    arrived.push(pending.remove(at))
  }

  arrived
}

pub fn random_sheet(edit rng: random.Rng) -> List<Sent> {
  sheet = if rng.below(2) == 0 { busy_sheet(edit rng) } else { quiet_sheet(edit rng) }
  arrivals(edit rng, sheet)
}

pub fn send(edit state: State, sent: Sent) -> Outcome {
  record(edit state, sent.role, (sent.entry, sent.name), sent.version)
}
