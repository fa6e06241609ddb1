// Where the batches of a forward trace went, once they left the plant.
import ./balance { Range }
import ./state { State, VersionKey }
import ./walking { Stop }
import ./work { BatchId, Description, EntryId, VersionId, weigh, Weights }

// `takes` has only the batches that the trace is about, so the version may take more.
pub data Shipment { customer: Description, entry: EntryId, version: VersionId, takes: Weights }

fn Shipment.key(self) -> VersionKey { (@entry, @version) }

// What was shipped of the batches that standing versions lead to.
pub fn certain(state: State, reached: Set<Stop>) -> List<Shipment> {
  listed(state, shippings_among(state, reached), (_, batch) => reached.has(:batch(batch)))
}

// Whatever else may have been shipped. Unsettled versions lead from the trace's start to
// `possible`, and from its doubts to `doubted`.
pub fn in_doubt(
  state: State,
  reached: Set<Stop>,
  possible: Set<Stop>,
  doubted: Set<Stop>,
) -> List<Shipment> {
  keys = shippings_among(state, possible).union(shippings_among(state, doubted))
  listed(state, keys, (key, batch) => {
    is_certain = reached.has(:version(key)) and reached.has(:batch(batch))
    not is_certain and (possible.has(:batch(batch)) or doubted.has(:batch(batch)))
  })
}

fn shippings_among(state: State, stops: Set<Stop>) -> Set<VersionKey> {
  Set.of(stops.filter_map(stop => {
    :version(key) = stop else return none
    if state.version(key).work.step is :shipping { some(copy key) } else { none }
  }))
}

fn listed(
  state: State,
  shippings: Set<VersionKey>,
  is_wanted: fn(VersionKey, BatchId) -> Bool,
) -> List<Shipment> {
  var found = shippings.map(key => {
    work = state.version(key).work
    customer = work.customer else panic("a shipping was recorded with no customer")
    var takes = copy work.takes
    takes.retain((batch, _) => is_wanted(key, batch))
    Shipment { customer, entry: key.0, version: key.1, takes }
  })

  found.retain(shipment => not shipment.takes.is_empty())
  found.sort_by(shipment => (shipment.customer[..], shipment.entry[..], shipment.version[..]))
  found
}

// Only one of an entry's rivals is true, and it may be one that ships none of this.
pub fn grams(state: State, shipments: [Shipment]) -> Range {
  weights = Map.of(shipments, shipment => (shipment.key(), weigh(shipment.takes)))
  entries = Set.of(shipments.map(shipment => copy shipment.entry))
  Range.total(entries.map(entry => {
    Range.of(state.standing(entry).map(key => weights.get(key) else 0))
  }))
}
