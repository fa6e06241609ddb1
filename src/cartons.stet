// Which batches are cartons. A carton is any batch that a packing makes.
import ./state { State, VersionKey }
import ./work { BatchId }

// Whether some standing version packs this batch.
pub spec fn is_packed(state: State, batch: BatchId) -> Bool {
  any key: VersionKey {
    state.makes(key, batch)
      and state.versions.row(key) is some(version)
      and version.work.step is :packing
      and not state.has_replacement(key)
  }
}

pub fn is_carton(state: State, batch: BatchId) -> Bool {
  claim result == is_packed(state, batch)

  state.makers(batch).any(key => state.version(key).work.step is :packing)
}

// Whether some unsettled version packs this batch.
pub spec fn may_be_packed(state: State, batch: BatchId) -> Bool {
  any key: VersionKey {
    state.makes(key, batch)
      and state.versions.row(key) is some(version)
      and version.work.step is :packing
      and state.may_be_true(key)
  }
}

pub fn may_be_carton(state: State, batch: BatchId) -> Bool {
  claim result == may_be_packed(state, batch)

  state.unsettled_makers(batch).any(key => state.version(key).work.step is :packing)
}
