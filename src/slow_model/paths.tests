// The slow model of where a batch leads, which both directions of trace use.
import /src/shipments { Shipment }
import ./sheets { batch_names, Sent }
import ./weights { made, standing }

// The batches that hold some of `start`, including itself.
pub fn descendants(chosen: [Sent], start: Str) -> Set<Text> {
  var found = Set<Text>()
  found.add(start)
  for _ in batch_names {
    for sent in chosen {
      work = sent.version.work
      if work.takes.any((batch, _) => found.has(batch)) { found.extend(work.makes.keys()) }
    }
  }

  found
}

pub fn is_circular(versions: [Sent], batch: Str) -> Bool {
  descendants(versions, batch)
    .keys()
    .any(other => { other != batch and descendants(versions, other).has(batch) })
}

pub fn cartons_from(chosen: [Sent], start: Str) -> List<Text> {
  packings = chosen.filter(sent => sent.version.work.step is :packing)
  descendants(chosen, start).keys().filter(batch => made(packings, batch) > 0).sorted()
}

// What the shipping versions take of the wanted batches.
pub fn shipments_of(versions: [Sent], is_wanted: fn(Sent, Str) -> Bool) -> List<Shipment> {
  var found = List<Shipment>()
  for sent in versions {
    customer = sent.version.work.customer else continue
    var shipment = Shipment { customer, entry: sent.entry, version: sent.name, takes: Map() }
    for batch, grams in sent.version.work.takes {
      if is_wanted(sent, batch) { shipment.takes[batch] = grams }
    }

    if shipment.takes.size > 0 { found.push(shipment) }
  }

  found.sorted_by(shipment => "{shipment.customer} {shipment.entry} {shipment.version}")
}

pub fn rivals_among(versions: [Sent], entries: [Text]) -> List<Text> {
  entries.filter(entry => versions.count(sent => sent.entry == entry) > 1)
}

pub fn made_by(versions: [Sent]) -> List<Text> {
  batch_names.filter(batch => made(versions, batch) > 0)
}

pub fn is_withdrawn(sheet: [Sent], entry: Str) -> Bool {
  standing(sheet).filter(sent => sent.entry == entry).map(sent => sent.version.work.step)
    == [:withdrawal]
}
