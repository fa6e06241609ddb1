// Compares traces with what really happened in a plant, where one entry was filled in wrongly.
import random
import ./fixtures { record_work }
import ./work { Addition, Loss, Weights, Work }

const deliveries = 3

// Entry i makes the batches "i-0" and perhaps "i-1". Each balances, and takes only what's there.
fn true_history(edit rng: random.Rng) -> List<Work> {
  var history = List<Work>(), stock = Map<BatchId, Int>()
  for i in 0..deliveries + 5 {
    var work = Work { step: :delivery }, grams = 0
    if i < deliveries or stock.is_empty() {
      grams = 1 + rng.below(4)
      work.additions.push(Addition { ingredient: "cabbage", grams })
    } else {
      work.step = if rng.below(2) == 0 { :packing } else { :salting }
      var sources = stock.keys()
      rng.shuffle(edit sources)
      for source in sources.first_items(1 + rng.below(2)) {
        taken = 1 + rng.below(stock[source])
        work.takes[source] = taken
        stock[source] -= taken
        grams += taken
      }
    }

    first = 1 + rng.below(grams)
    work.makes["{i}-0"] = first
    if first < grams { work.makes["{i}-1"] = grams - first }
    if work.step is not :packing {
      for batch, made in work.makes { stock[batch] = made }
    }

    stock.retain((_, left) => left > 0)
    history.push(work)
  }

  history
}

fn true_cartons(history: [Work], start: Int) -> List<BatchId> {
  var holding = Set.of(history[start].makes.keys()), cartons = List<BatchId>()
  for work in history {
    if not work.takes.any((batch, _) => holding.has(batch)) { continue }
    holding.extend(work.makes.keys())
    if work.step is :packing { cartons.append(work.makes.keys()) }
  }

  cartons
}

type Slip = source_misscanned | product_misscanned | source_left_out | product_left_out

fn with_slip(edit rng: random.Rng, take work: Work, slip: Slip, history: [Work]) -> Work {
  others = history
    .flat_map(other => other.makes.keys())
    .filter(batch => not work.takes.has(batch) and not work.makes.has(batch))
  edit weights = if slip is :source_misscanned | :source_left_out { work.takes } else { work.makes }
  batch = copy rng.choice(weights.keys()) else return work
  grams = weights.swap_remove(batch) else return work
  if slip is :source_misscanned | :product_misscanned and rng.choice(others) is some(scanned) {
    weights[scanned] = grams
  }

  work
}

// Most cartons go to a customer, each whole and in a shipping of its own.
fn with_shippings(edit rng: random.Rng, take history: List<Work>) -> List<Work> {
  cartons = history.filter(work => work.step is :packing).flat_map(work => work.makes.entry_list())
  for carton in cartons {
    takes: Weights = Map.of_pairs([(copy carton.key, carton.value)])
    if rng.below(3) > 0 {
      history.push(Work { step: :shipping, takes, customer: "Seoul Mart" })
    }
  }

  history
}

test "a loader's wrong scan that overdraws a carton never hides a shipment" (seed: u64) {
  var rng = random.new(seed), state = State { has_all_suspects: true }
  history = with_shippings(edit rng, true_history(edit rng))
  loadings = List.filled_by(history.size, i => Int(i)).filter(i => history[i].step is :shipping)
  if loadings.size < 2 { return }

  // The loader scans a carton that another loading takes whole.
  (slipped, other) = (each(loadings), each(loadings))
  for i in 0..history.size {
    work = copy history[if i == slipped { other } else { i }]
    record_work(edit state, ("e{i}", "v1"), work)
  }

  for delivery in 0..deliveries {
    found = from_entry(state, "e{delivery}", 0) else panic("a delivery has no trace")
    cartons = true_cartons(history, delivery)
    listed = (found.shipments + found.shipments_in_doubt).map(shipment => copy shipment.entry)
    for i in loadings.filter(i => history[i].takes.any((batch, _) => cartons.has(batch))) {
      expect listed.has("e{i}")
    }
  }
}

test "a slip that shows in the weights never leaves a carton out of a complete trace" (seed: u64) {
  var rng = random.new(seed), state = State { has_all_suspects: true }
  history = true_history(edit rng)
  (slip, slipped) = (each(Slip.all), each(deliveries..history.size))
  for i, done in history {
    work = if i == slipped { with_slip(edit rng, done, slip, history) } else { copy done }
    if work.flaw() is not none { return }  // The station is told at once.
    record_work(edit state, ("e{i}", "v1"), work)
  }

  // If the weights agree to within the tolerance, nothing could show the slip.
  tolerance: Tolerance = each(0, 1, 2)
  discrepancy = state.version(("e{slipped}", "v1")).work.totals().discrepancy
  has_batch_flag = state.flags.size() > state.flagged(:unbalanced).size
  if discrepancy.abs() <= tolerance and not has_batch_flag { return }
  for delivery in 0..deliveries {
    found = from_entry(state, "e{delivery}", tolerance) else panic("a delivery has no trace")
    left_out = true_cartons(history, delivery).filter(carton => not found.cartons.has(carton))
    expect left_out.is_empty() or not found.complete

    // A carton that was never written down can't be named, but any other can.
    expect left_out.all(
      carton => found.cartons_in_doubt.has(carton) or not state.balances.has(carton)
    )
  }
}

// Two entries add the same dose of ginger, and one of them doesn't say so. Its scales may drift
// either way, but not so far as to cancel the whole dose.
test "a dose that's left out never drops a carton from its lot's trace" (seed: u64) {
  var rng = random.new(seed), state = State { has_all_suspects: true }
  history = true_history(edit rng)
  (careful, careless) = (rng.below(history.size), deliveries + rng.below(history.size - deliveries))
  if careful == careless { return }
  tolerance: Tolerance = each(0, 1, 2)
  dose = each(1..=6)
  drift = each(max(-tolerance, 1 - dose)..=tolerance)
  for i, done in history {
    var work = copy done
    if i == careful {
      work.additions.push(Addition { ingredient: "ginger", lot: "g-1", grams: dose })
      work.losses.push(Loss { reason: "spilled", grams: dose })
    }

    if i == careless {
      work.losses.push(Loss { reason: "spilled", grams: dose + drift })
    }

    record_work(edit state, ("e{i}", "v1"), work)
  }

  found = from_lot(state, Lot.of("ginger", "g-1"), tolerance) else panic("the lot has no trace")
  var cartons = true_cartons(history, careless)
  if history[careless].step is :packing { cartons.append(history[careless].makes.keys()) }
  expect cartons.all(carton => found.cartons.has(carton) or found.cartons_in_doubt.has(carton))
  expect not found.complete
}
