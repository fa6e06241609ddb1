// The routes that record entries and show them.
import json { Json }
import server/http { Request, Response }
import server/verbs { Verbs }
import ./access { Recorder }
import ./recording
import ./state { database, Version }
import ./work { EntryId, VersionId, Work }

pub fn add_routes(edit router: http.Router<Text>) {
  router.write("PUT /entries/:entry/versions/:version", put_version)
}

data Receipt is Json { entry: EntryId, version: VersionId }

fn put_version(
  recorder: Recorder,
  request: Request,
  entry: EntryId,
  version: VersionId,
  work: Work,
) -> Response {
  database.write(request, recorder.caller, (state, tx) => {
    sent = Version { work, author: tx.user_id, received: tx.now }
    status: u16 = match recording.record(edit state, (entry, version), sent) {
      :recorded => 201
      :already_recorded => 200
    }

    http.json_of(status, Receipt { entry, version })
  })
}
