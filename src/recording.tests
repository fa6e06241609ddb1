// What's recorded and what's refused, on random sheets. The model of the weights and the traces is
// in slow_model/.
import random
import ./access { station_role }
import ./slow_model/sheets {
  arrivals, entry_names, is_early, random_sheet, random_work, send, Sent, sent_of, version_names,
}
import ./slow_model/weights { expect_weights_and_flags }
import ./work { Work }

test "neither the order of arrival nor a repeat makes any difference" (seed: u64) {
  var rng = random.new(seed)
  var first = State { has_all_suspects: true }
  var second = State { has_all_suspects: true }
  sheet = random_sheet(edit rng)
  twice = arrivals(edit rng, sheet + sheet)
  for sent in sheet { _ = send(edit first, sent) }
  for sent in twice { _ = send(edit second, sent) }

  expect first.versions.all().to_list() == second.versions.all().to_list()
  expect first.balances.all().to_list() == second.balances.all().to_list()
  expect first.flags.all().keys() == second.flags.all().keys()
}

// The error code that the model gives this version, if it's refused.
fn expected_refusal(sheet: [Sent], sent: Sent) -> Text? {
  if sent.role == station_role and sent.version.replaces.size > 1 { return "supervisor_only" }
  history = sheet.filter(other => other.entry == sent.entry)
  if history.first_where(other => other.name == sent.name) is some(saved) {
    return if saved.version == sent.version { none } else { "version_taken" }
  }

  if is_early(sheet, sent) { return "unknown_version" }
  var older = copy sent.version.replaces
  for _ in version_names {
    for other in history {
      if older.has(other.name) { older.add_all(other.version.replaces) }
    }
  }

  if older.has(sent.name) { "circular_correction" } else { none }
}

fn refusal_of(edit state: State, sent: Sent) -> Text? {
  _ = send(edit state, sent) catch e { return "{e.code}" }
  none
}

// Here anyone sends anything, so names clash, corrections go in circles and stations try to settle.
test "only what the model refuses is refused, and it leaves no mark" (seed: u64) {
  var rng = random.new(seed), state = State { has_all_suspects: true }, sheet = List<Sent>()
  for _ in 0..12 {
    replaces =
      Set.of(List.filled_by(Size(rng.below(3)), _ => VersionId(version_names[rng.below(4)])))
    (entry, name) = (entry_names[rng.below(2)], version_names[rng.below(4)])
    role = if rng.below(3) == 0 { supervisor_role } else { station_role }
    sent = Sent { ..sent_of(entry, name, replaces, random_work(edit rng)), role }

    expected = expected_refusal(sheet, sent)
    expect refusal_of(edit state, sent) == expected
    is_new = not sheet.any(other => (other.entry, other.name) == (entry, name))
    if expected is none and is_new { sheet.push(sent) }
    expect state.versions.size() == sheet.size
    expect_weights_and_flags(state, sheet)
  }
}

// These versions have no weights, so the totals don't need the row that's put in by hand.
test "an early settlement from an older release stays, can be repeated, and covers what it names" {
  work = Work { step: :withdrawal }
  settlement = sent_of("e0", "s", Set.of<VersionId>(["a2", "b2"]), work)
  var state = State { has_all_suspects: true }
  state.versions.insert(("e0", "s"), Frozen.of(settlement.version))
  expect send(edit state, settlement) is :already_recorded

  for name in ["a", "b"] { _ = send(edit state, sent_of("e0", name, Set(), work)) }
  _ = send(edit state, sent_of("e0", "a2", Set.of<VersionId>(["a"]), work))
  expect state.standing("e0") == [("e0", "b"), ("e0", "s")]
    and state.is_flagged(:rival_versions, "e0")

  _ = send(edit state, sent_of("e0", "b2", Set.of<VersionId>(["b"]), work))
  expect state.standing("e0") == [("e0", "s")] and state.flags.size() == 0
}
