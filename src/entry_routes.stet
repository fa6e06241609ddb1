// The routes that record entries and show them.
import error
import json { Json }
import server/http { Request, Response }
import server/verbs { Verbs }
import ./access { Reader, Recorder }
import ./recording
import ./state { database, State, Version, VersionKey }
import ./work { EntryId, Totals, VersionId, Work }

pub fn add_routes(edit router: http.Router<Text>) {
  router.write("PUT /entries/:entry/versions/:version", put_version)
  router.read("GET /entries/:entry/versions/:version", show_version)
}

data VersionView is Json {
  entry: EntryId,
  version: VersionId,
  author: Text,
  received: Moment,
  work: Work,
  totals: Totals,
}

fn view_version(state: State, key: VersionKey) -> VersionView {
  version = error.found(state.versions.get(key))
  VersionView {
    entry: key.0,
    version: key.1,
    author: version.author,
    received: version.received,
    work: version.work,
    totals: version.work.totals(),
  }
}

fn put_version(
  recorder: Recorder,
  request: Request,
  entry: EntryId,
  version: VersionId,
  work: Work,
) -> Response {
  database.write(request, recorder.caller, (state, tx) => {
    sent = Version { work, author: tx.user_id, received: tx.now }
    status: u16 = match recording.record(edit state, (entry, version), sent) {
      :recorded => 201
      :already_recorded => 200
    }

    http.json_of(status, view_version(state, (entry, version)))
  })
}

fn show_version(_: Reader, request: Request, entry: EntryId, version: VersionId) -> VersionView {
  database.read(request, state => view_version(state, (entry, version)))
}
