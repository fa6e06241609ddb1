// The slow model of a forward trace. Each field of the reply has a method of the same name, so that
// it can be read against that field's rule in README.md.
import /src/balance { Range }
import /src/certain { Stock }
import /src/forward_trace { Forward }
import /src/shipments { Shipment }
import /src/work { Addition }
import ./paths { cartons_from, descendants, is_circular, made_by, rivals_among, shipments_of }
import ./sheets { batch_names, entry_names, Sent, spellings }
import ./weights {
  gain, is_made_twice, is_overdrawn, is_unbalanced, made, settlements, spread, standing, taken,
  unsettled,
}

fn means(typed: Str, word: Str) -> Bool {
  spellings.any(pair => pair.0 == typed and pair.1 == word)
}

fn is_lot(added: Addition, ingredient: Str, lot: Str) -> Bool {
  means(added.ingredient, ingredient) and added.lot is some(typed) and means(typed, lot)
}

// What a forward trace is of.
pub type Start = batch(Text) | entry(Text) | lot(Text, Text)

pub fn Start.versions_among(self, versions: [Sent]) -> List<Sent> {
  versions.filter(sent => match self {
    :batch(_) => false
    :entry(entry) => sent.entry == entry
    :lot(ingredient, lot) =>
      sent.version.work.additions.any(added => is_lot(added, ingredient, lot))
  })
}

pub fn Start.batches_among(self, versions: [Sent]) -> List<Text> {
  if self is :batch(batch) { [copy batch] } else { made_by(@versions_among(versions)) }
}

// `ways` has each way of settling the rivals. `reached` has the batches that standing versions lead
// to from the start, which include its cartons.
data Model {
  start: Start,
  tolerance: Int,
  standing: List<Sent>,
  unsettled: List<Sent>,
  ways: List<List<Sent>>,
  reached: List<Text>,
}

fn model_of(sheet: [Sent], take start: Start, tolerance: Int) -> Model {
  versions = standing(sheet)
  reached = led_to(versions, start.batches_among(versions))
  Model {
    start,
    tolerance,
    standing: versions,
    unsettled: unsettled(sheet),
    ways: settlements(sheet),
    reached,
  }
}

// The batches that hold some of any of these sources.
fn led_to(versions: [Sent], sources: [Text]) -> List<Text> {
  found = sources.flat_map(source => descendants(versions, source).keys())
  batch_names.filter(batch => found.has(batch))
}

fn is_packed(versions: [Sent], batch: Str) -> Bool {
  made(versions.filter(sent => sent.version.work.step is :packing), batch) > 0
}

pub fn expect_forward(found: Forward, sheet: [Sent], start: Start, tolerance: Int) {
  model = model_of(sheet, start, tolerance)
  expect_where_it_went(found, model)
  expect_doubts(found, model)
  expect_verdict(found)
}

fn expect_where_it_went(found: Forward, model: Model) {
  expect found.cartons == model.cartons()
  expect found.batches == model.batches()
  expect found.shipments == model.shipments()
  expect found.cartons_in_plant == model.cartons_in_plant()
  expect found.grams_shipped == model.grams_shipped()
  expect found.grams_in_plant == model.grams_in_plant()
  expect found.entries == model.entries()
  expect found.rival_entries == model.rival_entries()

  // However the rivals are settled, it has the cartons.
  for source in model.start.batches_among(model.standing) {
    expect model.ways.all(way => cartons_from(way, source).all(carton => found.cartons.has(carton)))
  }
}

fn expect_doubts(found: Forward, model: Model) {
  expect found.missing_sources == model.missing_sources()
  expect found.circular_batches == model.circular_batches()
  expect found.overdrawn_batches == model.overdrawn_batches()
  expect found.unbalanced_entries == model.unbalanced_entries()
  expect found.batches_made_twice == model.batches_made_twice()
  expect found.unlabelled_entries == model.unlabelled_entries()
  expect found.cartons_in_doubt == model.cartons_in_doubt()
  expect found.shipments_in_doubt == model.shipments_in_doubt()
}

// It's complete just when all the lists that `expect_doubts` checks are empty.
fn expect_verdict(found: Forward) {
  gaps = found.missing_sources + found.circular_batches
  discrepancies = found.overdrawn_batches + found.unbalanced_entries + found.batches_made_twice
  in_doubt = found.cartons_in_doubt + (found.unlabelled_entries else [])
  expect found.complete
    == ((gaps + discrepancies + in_doubt).is_empty() and found.shipments_in_doubt.is_empty())
}

fn Model.cartons(self) -> List<Text> { @reached.filter(batch => is_packed(@standing, batch)) }

fn Model.batches(self) -> List<Stock> {
  @reached
    .filter(batch => not is_packed(@standing, batch))
    .map(batch => Stock { batch, left: spread(@ways, way => made(way, batch) - taken(way, batch)) })
}

fn Model.shipments(self) -> List<Shipment> {
  shipments_of(@standing, (_, batch) => @reached.has(batch))
}

fn Model.cartons_in_plant(self) -> List<Text> {
  @cartons().filter(batch => @ways.any(way => made(way, batch) > taken(way, batch)))
}

fn Model.grams_shipped(self) -> Range {
  spread(@ways, way => {
    shippings = way.filter(sent => sent.version.work.step is :shipping)
    @reached.sum(batch => taken(shippings, batch))
  })
}

// A batch that's overdrawn counts as 0.
fn Model.grams_in_plant(self) -> Range {
  lefts = @reached.map(batch => spread(@ways, way => max(made(way, batch) - taken(way, batch), 0)))
  Range { least: lefts.sum(left => left.least), most: lefts.sum(left => left.most) }
}

fn Model.entries(self) -> List<Text> { @entries_met(@standing) }

fn Model.rival_entries(self) -> List<Text> { rivals_among(@standing, @entries_met(@unsettled)) }

// The entries that it starts from, or that take what it leads to, going only by these versions.
fn Model.entries_met(self, versions: [Sent]) -> List<Text> {
  batches = led_to(versions, @start.batches_among(versions))
  entry_names.filter(entry => {
    own = versions.filter(sent => sent.entry == entry)
    @start.versions_among(own).size > 0 or batches.any(batch => taken(own, batch) > 0)
  })
}

// All on the sheet count, even if only a replaced, unsettled version takes them.
fn Model.missing_sources(self) -> List<Text> {
  batch_names.filter(
    batch => taken(@unsettled, batch) > 0 and @ways.any(way => made(way, batch) == 0)
  )
}

fn Model.circular_batches(self) -> List<Text> {
  batch_names.filter(batch => is_circular(@standing, batch))
}

// Whether it doubts every overdrawn batch and gaining entry on the sheet.
fn Model.doubts_whole_sheet(self) -> Bool {
  @start is :lot(_, _) or @batches().any(stock => stock.left.most > 0)
}

fn Model.overdrawn_batches(self) -> List<Text> {
  batch_names.filter(batch => is_overdrawn(@ways, batch)).filter(batch => {
    @reached.has(batch)
      or @doubts_whole_sheet()
      or (is_packed(@standing, batch) and @cartons_in_plant().size > 0)
  })
}

fn Model.unbalanced_entries(self) -> List<Text> {
  (on_way, gaining) = (@entries(), @gaining_entries())
  entry_names.filter(entry => {
    gaining.has(entry) or (on_way.has(entry) and is_unbalanced(@standing, entry, @tolerance))
  })
}

// The entries that it doubts for a gain, wherever they are.
fn Model.gaining_entries(self) -> List<Text> {
  if not @doubts_whole_sheet() { return [] }
  allowed = if @drift_could_hide_lot() { 0 } else { @tolerance }
  entry_names.filter(entry => @standing.any(sent => sent.entry == entry and gain(sent) > allowed))
}

fn Model.drift_could_hide_lot(self) -> Bool {
  @start is :lot(ingredient, lot) and @unsettled.any(sent => {
    sent.version.work.additions.any(
      added => is_lot(added, ingredient, lot) and added.grams <= 2 * @tolerance
    )
  })
}

fn Model.batches_made_twice(self) -> List<Text> {
  @reached.filter(batch => is_made_twice(@ways, batch))
}

// Only a lot's trace has this list.
fn Model.unlabelled_entries(self) -> List<Text>? {
  if @start is not :lot(_, _) { return none }
  versions = @unlabelled_versions()
  entry_names.filter(entry => versions.any(sent => sent.entry == entry))
}

fn Model.unlabelled_versions(self) -> List<Sent> {
  :lot(ingredient, _) = @start else return []
  @unsettled.filter(sent => {
    sent.version.work.additions.any(
      added => means(added.ingredient, ingredient) and added.lot is none
    )
  })
}

fn Model.cartons_in_doubt(self) -> List<Text> {
  certain = @cartons()
  @may_have_reached().filter(batch => is_packed(@unsettled, batch) and not certain.has(batch))
}

fn Model.shipments_in_doubt(self) -> List<Shipment> {
  batches = @may_have_reached()
  shipments_of(@unsettled, (sent, batch) => {
    batches.has(batch) and not (@standing.has(sent) and @reached.has(batch))
  })
}

// The batches that unsettled versions lead to, from the start or from anything that it doubts.
fn Model.may_have_reached(self) -> List<Text> {
  gaining = @gaining_entries()
  versions = @unsettled.filter(sent => gaining.has(sent.entry)) + @unlabelled_versions()
  batches = @missing_sources() + @circular_batches() + @overdrawn_batches()
  led_to(@unsettled, @start.batches_among(@unsettled) + batches + made_by(versions))
}
