// Where the batches of a forward trace went, once they left the plant.
import ./balance { Range }
import ./state { State, VersionKey }
import ./walking { Stop }
import ./work { BatchId, Description, EntryId, VersionId, weigh, Weights }

// `takes` has only the batches that the trace is about, so the version may take more.
pub data Shipment { customer: Description, entry: EntryId, version: VersionId, takes: Weights }

fn Shipment.key(self) -> VersionKey { (@entry, @version) }

pub spec fn ships(state: State, key: VersionKey, batch: BatchId) -> Bool {
  state.takes(key, batch) and is_shipping(state, key)
}

spec fn is_shipping(state: State, key: VersionKey) -> Bool {
  state.versions.row(key) is some(version) and version.work.step is :shipping
}

// Whether the list has this version, with its customer and all that it takes of the batch.
pub spec fn lists(shipments: [Shipment], state: State, key: VersionKey, batch: BatchId) -> Bool {
  opaque
  any shipment in shipments { shipment.tells_of(state, key, batch) }
}

spec fn Shipment.tells_of(self, state: State, key: VersionKey, batch: BatchId) -> Bool {
  (@entry, @version) == key
    and state.versions.row(key) is some(version)
    and version.work.customer == @customer
    and @takes.has(batch)
    and @takes.get(batch) == version.work.takes.get(batch)
}

// What was shipped of the batches that standing versions lead to.
pub fn certain(state: State, reached: Set<Stop>) -> List<Shipment> {
  claim every key: VersionKey, batch: BatchId {
    if ships(state, key, batch) and reached.has(:version(key)) and reached.has(:batch(batch)) {
      lists(result, state, key, batch)
    }
  }

  listed(state, shippings_among(state, reached), (_, batch) => reached.has(:batch(batch)))
}

// Whatever else may have been shipped. Unsettled versions lead from the trace's start to
// `possible`, and from its doubts to `doubted`.
pub fn in_doubt(
  state: State,
  reached: Set<Stop>,
  possible: Set<Stop>,
  doubted: Set<Stop>,
) -> List<Shipment> {
  claim every key: VersionKey, batch: BatchId {
    if ships(state, key, batch)
        and ((possible.has(:version(key)) and possible.has(:batch(batch)))
          or (doubted.has(:version(key)) and doubted.has(:batch(batch)))) {
      (reached.has(:version(key)) and reached.has(:batch(batch)))
        or lists(result, state, key, batch)
    }
  }

  keys = shippings_among(state, possible).union(shippings_among(state, doubted))
  listed(state, keys, (key, batch) => {
    is_certain = reached.has(:version(key)) and reached.has(:batch(batch))
    not is_certain and (possible.has(:batch(batch)) or doubted.has(:batch(batch)))
  })
}

fn shippings_among(state: State, stops: Set<Stop>) -> Set<VersionKey> {
  claim every key: VersionKey {
    if stops.has(:version(key)) and is_shipping(state, key) { result.has(key) }
  }

  var keys = Set<VersionKey>()
  for stop in stops {
    invariant every key: VersionKey {
      if stops.has(:version(key)) and not _rest.has(:version(key)) and is_shipping(state, key) {
        keys.has(key)
      }
    }

    if stop is :version(key) and state.version(key).work.step is :shipping { keys.add(key) }
  }

  keys
}

fn listed(
  state: State,
  shippings: Set<VersionKey>,
  is_wanted: pure fn(VersionKey, BatchId) -> Bool,
) -> List<Shipment> {
  claim every key: VersionKey, batch: BatchId {
    if shippings.has(key) and state.takes(key, batch) and is_wanted(key, batch) {
      lists(result, state, key, batch)
    }
  }

  var found = List<Shipment>()
  for shipping in shippings {
    invariant every key: VersionKey, batch: BatchId {
      if shippings.has(key)
          and not _rest.has(key)
          and state.takes(key, batch)
          and is_wanted(key, batch) {
        any shipment in found { shipment.tells_of(state, key, batch) }
      }
    }

    shipment = part_of(state, shipping, is_wanted)
    if not shipment.takes.is_empty() { found.push(shipment) }
  }

  found.sort_by(shipment => (shipment.customer[..], shipment.entry[..], shipment.version[..]))
  found
}

fn part_of(
  state: State,
  key: VersionKey,
  is_wanted: pure fn(VersionKey, BatchId) -> Bool,
) -> Shipment {
  claim every batch: BatchId {
    if state.takes(key, batch) and is_wanted(key, batch) { result.tells_of(state, key, batch) }
  }

  work = state.version(key).work
  customer = work.customer else panic("a shipping was recorded with no customer")
  var takes = copy work.takes
  takes.retain((batch, _) => is_wanted(key, batch))
  Shipment { customer, entry: key.0, version: key.1, takes }
}

// Only one of an entry's rivals is true, and it may be one that ships none of this.
pub fn grams(state: State, shipments: [Shipment]) -> Range {
  weights = Map.of(shipments, shipment => (shipment.key(), weigh(shipment.takes)))
  entries = Set.of(shipments.map(shipment => copy shipment.entry))
  Range.total(entries.map(entry => {
    Range.of(state.standing(entry).map(key => weights.get(key) else 0))
  }))
}
