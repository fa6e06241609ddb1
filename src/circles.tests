import tasks
import server/store
import ./access { station_role }
import ./fixtures { record_work, version_of }
import ./recording
import ./work { Grams, Weights, Work }

fn send_rinsing(edit state: State, entry: Str, source: Str, product: Str) {
  work = Work {
    step: :rinsing,
    takes: Map.of_pairs([(copy source, 1)]),
    makes: Map.of_pairs([(copy product, 1)]),
  }

  record_work(edit state, (entry, "v1"), work)
}

// Batch b0 is rinsed into b1, and so on up to `last`.
fn chain(last: Int) -> State {
  var state = State { has_all_suspects: true }
  for i in 0..last { send_rinsing(edit state, "e{i}", "b{i}", "b{i + 1}") }
  state
}

test "an entry that only fills a gap isn't a suspect" {
  var state = chain(3)
  send_rinsing(edit state, "later", "b4", "b5")
  send_rinsing(edit state, "gap", "b3", "b4")
  expect state.suspects.size() == 0
}

test "a circle that's too long to search as it's recorded is still found" {
  var state = chain(search_limit)
  send_rinsing(edit state, "closer", "b{search_limit}", "b0")
  expect on_sheet(state).size == 2 * (search_limit + 1)
}

test "a suspect with a long history and no circle isn't reported" {
  var state = chain(search_limit)
  send_rinsing(edit state, "later", "rinsed", "rinsed-again")
  send_rinsing(edit state, "gap", "b{search_limit}", "rinsed")
  expect state.suspects.size() == 1 and on_sheet(state).is_empty()
}

test "a circle that was saved before there were suspects is found by searching the sheet" {
  var state = chain(3)
  send_rinsing(edit state, "closer", "b2", "b1")
  circular = on_sheet(state)
  state = State { ..state, suspects: store.Table(), has_all_suspects: false }
  expect on_sheet(state) == circular

  note_all_suspects(edit state)
  expect circular.size == 4 and on_sheet(state) == circular and state.has_all_suspects
}

// The ways in which many versions can lie behind the batches "0-0", "0-1" and so on.
type History = corrections | many_makers | one_after_another | many_takers

fn row_of_batches(row: Int, width: Size) -> Weights {
  Map.of_pairs(List.filled_by(width, i => (BatchId("{row}-{i}"), Grams(1))))
}

// Each version takes `width` batches and makes as many. It leaves out the totals, to save time.
fn sheet_with(history: History, width: Size, versions: Int) -> State {
  var state = State { has_all_suspects: true }
  for i in 0..versions {
    (takes, makes) = match history {
      :corrections | :many_makers => (row_of_batches(1, width), row_of_batches(0, width))
      :one_after_another => (row_of_batches(i + 1, width), row_of_batches(i, width))
      :many_takers => (row_of_batches(1, width), Map.of_pairs([(BatchId("0-0"), Grams(1))]))
    }

    entry = if history is :corrections { "e" } else { "e{i}" }
    version = version_of(Work { step: :rinsing, takes, makes }, replaces: ["v{i - 1}"])
    state.versions.insert((entry, "v{i}"), Frozen.of(version))
  }

  state
}

// The server refuses a change that takes too long, and would do so each time that it was sent. In a
// test, CPU time is counted in calls and passes of loops, so this doesn't depend on the machine.
test "an entry is recorded in a fixed time, however much lies behind its sources" {
  width = each(1, 30, 1_000)
  var state = sheet_with(each(History.all), width, 100_000 / width)
  send_rinsing(edit state, "later", "rinsed", "rinsed-again")
  work = Work {
    step: :rinsing,
    takes: row_of_batches(0, width),
    makes: Map.of_pairs([("rinsed", 1)]),
  }

  version = version_of(work)
  outcome = tasks.isolated(limits: tasks.Limits { cpu: :total(250ms) }, () => {
    var changed = copy state
    recording.record(edit changed, station_role, ("late", "v1"), version)
  })

  expect outcome is :recorded
}
