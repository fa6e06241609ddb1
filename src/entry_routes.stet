// The routes that record entries and show them.
import error
import format { Flat }
import json { Json }
import server/http { Request, Response }
import server/verbs { Verbs }
import ./access { Reader, Recorder }
import ./reading { default_page_size, PageSize }
import ./recording
import ./state { database, Replaced, State, Version, VersionKey }
import ./work { EntryId, Totals, VersionId, Work }

pub fn add_routes(edit router: http.Router<Text>) {
  router.write("PUT /entries/:entry/versions/:version", put_version)
  router.read("GET /entries/:entry/versions/:version", show_version)
  router.read("GET /entries/:entry", show_entry)
  router.read("GET /sheet", show_sheet)
}

data VersionView is Json {
  entry: EntryId,
  version: VersionId,
  author: Text,
  received: Moment,
  stands: Bool,
  replaces: Replaced,
  work: Work,
  totals: Totals,
}

fn view_version(state: State, key: VersionKey) -> VersionView {
  version = error.found(state.versions.get(key))
  VersionView {
    entry: key.0,
    version: key.1,
    author: version.author,
    received: version.received,
    stands: not state.is_replaced(key),
    replaces: version.replaces,
    work: version.work,
    totals: version.work.totals(),
  }
}

data Sent is Json { replaces: Replaced = Set(), work: Flat<Work> }

fn put_version(
  recorder: Recorder,
  request: Request,
  entry: EntryId,
  version: VersionId,
  sent: Sent,
) -> Response {
  database.write(request, recorder.caller, (state, tx) => {
    new = Version {
      replaces: sent.replaces,
      work: sent.work.value,
      author: tx.user_id,
      received: tx.now,
    }

    status: u16 = match recording.record(edit state, tx.role, (entry, version), new) {
      :recorded => 201
      :already_recorded => 200
    }

    http.json_of(status, view_version(state, (entry, version)))
  })
}

fn show_version(_: Reader, request: Request, entry: EntryId, version: VersionId) -> Response {
  reading.reply(request, state => view_version(state, (entry, version)))
}

// Several standing versions are rivals. `replaced` only has names, since a history can be long.
data EntryView is Json { entry: EntryId, standing: List<VersionView>, replaced: List<VersionId> }

fn show_entry(_: Reader, request: Request, entry: EntryId) -> Response {
  reading.reply(request, state => {
    keys = state.versions.all().under(entry).keys()
    if keys.is_empty() { fail error.not_found() }
    EntryView {
      entry,
      standing: state.standing(entry).map(key => view_version(state, key)),
      replaced: keys.filter(key => state.is_replaced(key)).map(key => copy key.1),
    }
  })
}

data Wanted is http.Query { from: Text = "", limit: PageSize = default_page_size }

data SheetPage { versions: List<VersionView>, next: Text? }
SheetPage is Json { writes_null = true }

fn show_sheet(_: Reader, request: Request, wanted: Wanted) -> Response {
  reading.reply(request, state => {
    page = state.versions.all().page<VersionView>(wanted.from, wanted.limit, (key, _) => {
      if state.is_replaced(key) { none } else { view_version(state, key) }
    })

    SheetPage { versions: page.items, next: page.next }
  })
}
