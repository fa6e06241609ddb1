// A row that's left behind changes no answer, so the model can't see it. It only slows traces.
import ./fixtures { record_work }
import ./work { Addition, Grams, Work }

// It adds chili with no lot, and gives out a gram too many.
fn careless() -> Work {
  Work {
    step: :delivery,
    additions: [Addition { ingredient: "Chili", grams: 1 }],
    makes: Map.of_pairs([("sack", 2)]),
  }
}

test "a version that's put right leaves no row, whichever arrives first and after a restart" {
  var state = State {}
  is_late = each(false, true)
  record_work(edit state, ("open", "v1"), careless())
  if not is_late { record_work(edit state, ("mended", "v1"), careless()) }
  record_work(edit state, ("mended", "v2"), Work { step: :withdrawal }, replaces: ["v1"])
  if is_late { record_work(edit state, ("mended", "v1"), careless()) }
  if each(false, true) {
    state.shortlists = Shortlists()
    fill(edit state, 0)
  }

  expect state.shortlists.gains.all().keys() == [("open", "v1")]
  expect state.shortlists.unbalanced.all().keys() == [("open", "v1")]
  expect state.shortlists.standing_without_lot.all().keys() == [("open", "v1")]
}

test "drift leaves no row, whether it was saved before the start or comes after it" {
  var state = State {}
  record_work(edit state, ("before", "v1"), careless())
  state.shortlists = Shortlists()
  fill(edit state, 1)
  record_work(edit state, ("after", "v1"), careless())
  record_work(edit state, ("beyond", "v1"), Work {
    ..careless(),
    makes: Map.of_pairs([("sack", 3)]),
  })

  expect state.shortlists.gains.all().keys() == [("beyond", "v1")]
  expect state.shortlists.unbalanced.all().keys() == [("beyond", "v1")]
}

test "a source is only noted while it has no maker, whichever arrives first and after a restart" {
  var state = State {}
  takes = Map.of_pairs<BatchId, Grams>([("sack", 1), ("typo", 1)])
  var works = [("truck", careless()), ("salt", Work { step: :salting, takes })]
  if each(false, true) { works.reverse() }
  for (entry, work) in works { record_work(edit state, (entry, "v1"), work) }
  if each(false, true) {
    state.shortlists = Shortlists()
    fill(edit state, 0)
  }

  expect state.shortlists.unmade.all().keys() == ["typo"]
  record_work(edit state, ("truck", "v2"), Work { step: :withdrawal }, replaces: ["v1"])
  expect state.shortlists.unmade.all().keys() == ["sack", "typo"]
}
