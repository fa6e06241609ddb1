// What the tests that call the code directly share. Those of the whole server are in scenes/.
import ./access { station_role }
import ./recording
import ./state { State, Version, VersionKey }
import ./work { VersionId, Work }

pub fn version_of(take work: Work, replaces: [VersionId] = []) -> Version {
  Version { replaces: Set.of(replaces), work, author: "ann", received: Moment.epoch() }
}

// Records a new version, as a station does.
pub fn record_work(
  edit state: State,
  key: VersionKey,
  take work: Work,
  replaces: [VersionId] = [],
) {
  expect recording.record(edit state, station_role, key, version_of(work, replaces)) is :recorded
}
