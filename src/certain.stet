// The part of a forward trace that standing versions lead to, and that's therefore certain.
import ./balance { Range }
import ./cartons { is_carton, is_packed }
import ./ledger { stored }
import ./shipments { Shipment, ships }
import ./state { State, VersionKey }
import ./walking { batches_among, entries_among, Stop }
import ./work { BatchId, EntryId }

// What hasn't been used up or shipped may still be in the plant.
pub data Stock { batch: BatchId, left: Range }

// Each of `batches` is either in `cartons` or in `stocks`.
pub data Certain {
  batches: List<BatchId>,
  cartons: List<BatchId>,
  stocks: List<Stock>,
  shipments: List<Shipment>,
  cartons_in_plant: List<BatchId>,
  grams_shipped: Range,
  grams_in_plant: Range,
  entries: List<EntryId>,
}

pub fn among(state: State, reached: Set<Stop>) -> Certain {
  claim every batch: BatchId { result.batches.has(batch) == reached.has(:batch(batch)) }
  claim every batch: BatchId {
    result.cartons.has(batch) == (reached.has(:batch(batch)) and is_packed(state, batch))
  }

  claim every batch: BatchId {
    (any stock in result.stocks { stock.batch == batch })
      == (reached.has(:batch(batch)) and not is_packed(state, batch))
  }

  claim every stock in result.stocks { stock.left == stored(state, stock.batch).left }
  claim every key: VersionKey, batch: BatchId {
    if ships(state, key, batch) and reached.has(:version(key)) and reached.has(:batch(batch)) {
      shipments.lists(result.shipments, state, key, batch)
    }
  }

  claim every batch: BatchId {
    result.cartons_in_plant.has(batch)
      == (result.cartons.has(batch) and stored(state, batch).left.most > 0)
  }

  claim every key: VersionKey {
    if reached.has(:version(key)) { result.entries.has(key.0) }
  }

  batches = batches_among(reached)
  cartons = batches.filter(batch => is_carton(state, batch))
  packed = Set.of(cartons)
  stocks = batches
    .filter(batch => not packed.has(batch))
    .map(batch => Stock { batch, left: state.balance(batch).left })
  shipped = shipments.certain(state, reached)
  Certain {
    cartons_in_plant: cartons.filter(batch => state.balance(batch).left.most > 0),
    grams_shipped: shipments.grams(state, shipped),
    grams_in_plant: grams_left(state, batches),
    batches,
    cartons,
    stocks,
    shipments: shipped,
    entries: entries_among(reached),
  }
}

// A batch that's overdrawn has nothing in the plant, and takes nothing from the others.
fn grams_left(state: State, batches: [BatchId]) -> Range {
  Range.total(batches.map(batch => {
    left = state.balance(batch).left
    Range { least: max(left.least, 0), most: max(left.most, 0) }
  }))
}
