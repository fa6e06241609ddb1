// These tests break each rule in `State.rules` on purpose, since the routes never do.
import ./access { station_role }
import ./fixtures { version_of }

fn version(replaces: [VersionId]) -> Frozen<Version> {
  Frozen.of(version_of(Work { step: :withdrawal }, replaces))
}

// Returns whether the rules allow this edit of a sheet that has two rivals.
fn is_allowed(role: Int, make_edit: fn(edit State)) -> Bool {
  var before = State {}
  before.versions.insert(("truck", "v1"), version([]))
  before.versions.insert(("truck", "w1"), version([]))
  var after = copy before, tx = saved_state.fake_tx("ann", Moment.epoch(), role: role)
  make_edit(edit after)
  saved_state.run_rules(before, after, edit tx)
  tx.broken_rule is none
}

test "a version is never changed or removed" {
  expect is_allowed(station_role, state => state.versions.put(("truck", "v2"), version(["v1"])))
  expect not is_allowed(station_role, state => state.versions.put(("truck", "v1"), version(["v0"])))
  expect not is_allowed(station_role, state => state.versions.remove(("truck", "v1")))
}

test "only a supervisor replaces several versions at once" {
  expect not is_allowed(station_role, state => state.versions.put(("truck", "v3"), version([
    "v1", "w1",
  ])))
}

test "a settlement only names versions of its entry that have arrived" {
  (entry, other) = (each("truck", "van"), each("w1", "w2"))
  is_recorded =
    is_allowed(supervisor_role, state => state.versions.put((entry, "s"), version(["v1", other])))
  expect is_recorded == (entry == "truck" and other == "w1")
}
