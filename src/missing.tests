// Either way gives the same answer, so the model can't see which is taken.
import ./fixtures { record_work }
import ./work { VersionId, Work }

fn pack(edit state: State, key: VersionKey, replaces: [VersionId], source: BatchId) {
  work = Work { step: :packing, takes: Map.of_pairs([(copy source, 1)]) }
  record_work(edit state, key, work, replaces)
}

test "a trace goes by the rivals or by the unmade batches, whichever is less to read" {
  var state = State { has_all_suspects: true }
  shortlists.fill(edit state, 0)
  pack(edit state, ("p", "a.1"), [], "A")
  pack(edit state, ("p", "b.1"), [], "X")
  pack(edit state, ("p", "a.2"), ["b.1"], "A")
  expect has_fewer_unmade(state) and sources(state) == ["A", "X"]

  // These scans were put right, and are of one wrong label or of many.
  labels = each(1, 10)
  for i in 0..10 {
    pack(edit state, ("e{i}", "v1"), [], "typo-{i % labels}")
    pack(edit state, ("e{i}", "v2"), ["v1"], "A")
  }

  expect not has_fewer_unmade(state) and sources(state) == ["A", "X"]
}
