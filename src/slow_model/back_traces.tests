// The slow model of a trace back.
import /src/back_trace { Back }
import ./paths { descendants, is_circular, rivals_among }
import ./sheets { batch_names, entry_names, Sent }
import ./weights {
  is_made_twice, is_missing, is_overdrawn, is_unbalanced, made, settlements, standing,
}

pub fn expect_back(found: Back, sheet: [Sent], start: Str, tolerance: Int) {
  versions = standing(sheet)
  batches = batch_names.filter(batch => descendants(versions, batch).has(start))
  makers = versions.filter(sent => batches.any(batch => made([sent], batch) > 0))
  entries = entry_names.filter(entry => makers.any(sent => sent.entry == entry))
  expect found.batches == batches
  expect found.entries == entries
  expect found.rival_entries == rivals_among(versions, entries)

  expect_ingredients(found, makers)
  expect_doubts(found, sheet, tolerance)
  expect_verdict(found)
}

// It has all that the makers of its batches added.
fn expect_ingredients(found: Back, makers: [Sent]) {
  added = makers.flat_map(sent => {
    sent.version.work.additions.map(addition => "{sent.entry} {sent.name} {addition.grams}")
  })

  listed = found.ingredients.map(item => "{item.entry} {item.version} {item.grams}")
  expect listed.sorted() == added.sorted()
}

// It only doubts what's on its way.
fn expect_doubts(found: Back, sheet: [Sent], tolerance: Int) {
  (ways, versions) = (settlements(sheet), standing(sheet))
  expect found.missing_sources == found.batches.filter(batch => is_missing(ways, batch))
  expect found.circular_batches == found.batches.filter(batch => is_circular(versions, batch))
  expect found.overdrawn_batches == found.batches.filter(batch => is_overdrawn(ways, batch))
  expect found.batches_made_twice == found.batches.filter(batch => is_made_twice(ways, batch))
  expect found.unbalanced_entries
    == found.entries.filter(entry => is_unbalanced(versions, entry, tolerance))
}

// It's complete just when all the lists that `expect_doubts` checks are empty.
fn expect_verdict(found: Back) {
  gaps = found.missing_sources + found.circular_batches
  discrepancies = found.overdrawn_batches + found.batches_made_twice + found.unbalanced_entries
  expect found.complete == (gaps + discrepancies).is_empty()
}
