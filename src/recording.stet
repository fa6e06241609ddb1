// The one way that the sheet changes, which is by gaining a version of an entry.
import error
import ./state { State, Version, VersionKey }
import ./work { Flaw }

pub type Outcome = recorded | already_recorded

pub fn record(edit state: State, key: VersionKey, take version: Version) -> Outcome {
  if version.work.flaw() is some(flaw) { fail refusal(flaw) }
  if state.versions.get(key) is some(saved) {
    if saved.work == version.work { return :already_recorded }
    fail error.conflict("That version already says something else.", code: "version_taken")
  }

  state.versions.insert(key, Frozen.of(version))
  :recorded
}

fn refusal(flaw: Flaw) -> error.Error {
  match flaw {
    :delivery_takes_batches => error.bad_request("A delivery takes no batches.", code: "{flaw}")
    :delivery_of_nothing => error.bad_request("List what came under additions.", code: "{flaw}")
    :no_source => error.bad_request("Name a batch to take, even one not yet made.", code: "{flaw}")
    :takes_own_batch => error.bad_request("A batch that's made needs a new name.", code: "{flaw}")
  }
}
