// The slow model of a trace back.
import /src/back_trace
import ./paths { descendants, is_circular, rivals_among }
import ./sheets { batch_names, entry_names, Sent }
import ./weights {
  is_made_twice, is_missing, is_overdrawn, is_unbalanced, made, settlements, standing,
}

pub fn expect_back(back: back_trace.Back, sheet: [Sent], start: Str, tolerance: Int) {
  (ways, versions) = (settlements(sheet), standing(sheet))
  missing = batch_names.filter(batch => is_missing(ways, batch))
  ancestors = batch_names.filter(batch => descendants(versions, batch).has(start))
  makers = versions.filter(sent => ancestors.any(batch => made([sent], batch) > 0))
  circular = ancestors.filter(batch => is_circular(versions, batch))

  expect back.batches == ancestors and back.circular_batches == circular
  expect back.missing_sources == missing.filter(batch => ancestors.has(batch))
  expect back.ingredients.map(added => "{added.entry} {added.version} {added.grams}").sorted()
    == makers
      .flat_map(
        sent => sent.version.work.additions.map(added => "{sent.entry} {sent.name} {added.grams}")
      )
      .sorted()

  entries = entry_names.filter(entry => makers.any(sent => sent.entry == entry))
  expect back.entries == entries and back.rival_entries == rivals_among(versions, entries)

  overdrawn = ancestors.filter(batch => is_overdrawn(ways, batch))
  unbalanced = entries.filter(entry => is_unbalanced(versions, entry, tolerance))
  made_twice = ancestors.filter(batch => is_made_twice(ways, batch))
  expect back.overdrawn_batches == overdrawn and back.unbalanced_entries == unbalanced
  expect back.batches_made_twice == made_twice
  expect back.complete
    == (back.missing_sources.is_empty()
      and (circular + overdrawn + made_twice + unbalanced).is_empty())
}
