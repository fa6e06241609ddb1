import server/store
import ./access { station_role }
import ./recording
import ./state { Version }
import ./work { Work }

fn send_rinsing(edit state: State, entry: Str, source: Str, product: Str) {
  work = Work {
    step: :rinsing,
    takes: Map.of_pairs([(copy source, 1)]),
    makes: Map.of_pairs([(copy product, 1)]),
  }

  version = Version { replaces: Set(), work, author: "ann", received: Moment.epoch() }
  _ = recording.record(edit state, station_role, (entry, "v1"), version)
}

// Batch b0 is rinsed into b1, and so on up to `last`.
fn chain(last: Int) -> State {
  var state = State { has_all_suspects: true }
  for i in 0..last { send_rinsing(edit state, "e{i}", "b{i}", "b{i + 1}") }
  state
}

test "an entry that only fills a gap isn't a suspect" {
  var state = chain(3)
  send_rinsing(edit state, "later", "b4", "b5")
  send_rinsing(edit state, "gap", "b3", "b4")
  expect state.suspects.size() == 0
}

test "a circle that's too long to search as it's recorded is still found" {
  var state = chain(search_limit)
  send_rinsing(edit state, "closer", "b{search_limit}", "b0")
  expect on_sheet(state).size == 2 * (search_limit + 1)
}

test "a suspect with a long history and no circle isn't reported" {
  var state = chain(search_limit)
  send_rinsing(edit state, "later", "rinsed", "rinsed-again")
  send_rinsing(edit state, "gap", "b{search_limit}", "rinsed")
  expect state.suspects.size() == 1 and on_sheet(state).is_empty()
}

test "a circle that was saved before there were suspects is found by searching the sheet" {
  var state = chain(3)
  send_rinsing(edit state, "closer", "b2", "b1")
  circular = on_sheet(state)
  state = State { ..state, suspects: store.Table(), has_all_suspects: false }
  expect on_sheet(state) == circular

  note_all_suspects(edit state)
  expect circular.size == 4 and on_sheet(state) == circular and state.has_all_suspects
}
