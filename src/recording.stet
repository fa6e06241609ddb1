// The one way that the sheet changes, which is by gaining a version of an entry.
import error
import ./state { State, Version, VersionKey }

pub type Outcome = recorded | already_recorded

pub fn record(edit state: State, key: VersionKey, take version: Version) -> Outcome {
  if state.versions.get(key) is some(saved) {
    if saved.work == version.work { return :already_recorded }
    fail error.conflict("That version already says something else.", code: "version_taken")
  }

  state.versions.insert(key, Frozen.of(version))
  :recorded
}
