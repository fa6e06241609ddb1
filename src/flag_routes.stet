// The supervisor's list of flags.
import json { Json }
import server/http { Request, Response }
import server/store
import server/verbs { Verbs }
import ./access { Reader }
import ./balance { Range }
import ./circles
import ./discrepancies
import ./flags { Flag }
import ./reading
import ./state { FlagKey, State }
import ./walking { batches_among }
import ./work { BatchId, EntryId, Tolerance, VersionId }

pub fn add_routes(edit router: http.Router<Text>) {
  router.with(reading.unbounded(), group => group.read("GET /flags", list_flags))
}

data Standing is Json { version: VersionId, discrepancy: Int }

// A batch's flag has `batch` and `left`, and an entry's has `entry` and `standing`. Nothing notes
// when a circle began, so its flags have no `since`.
data FlagView is Json {
  flag: Flag,
  since: Moment?,
  batch: BatchId? = none,
  left: Range? = none,
  entry: EntryId? = none,
  standing: List<Standing>? = none,
}

data FlagsPage { flags: List<FlagView>, next: Text? }
FlagsPage is Json { writes_null = true }

type PageSize = Int where 1 <= it <= 200
data Wanted is http.Query { flag: Flag? = none, from: Text = "", limit: PageSize = 50 }

fn list_flags(_: Reader, request: Request, wanted: Wanted) -> Response {
  tolerance = reading.tolerance()
  reading.reply(request, state => {
    listed = if may_show_circles(state, wanted) { with_circles(state) } else { copy state.flags }
    var rows = listed.all()
    if wanted.flag is some(flag) { rows = rows.under(flag.name) }
    page = rows.page<FlagView>(wanted.from, wanted.limit, (key, at) => {
      if is_drift(state, key, tolerance) { none } else { view(state, key, at) }
    })

    FlagsPage { flags: page.items, next: page.next }
  })
}

fn is_drift(state: State, key: FlagKey, tolerance: Tolerance) -> Bool {
  key.0 == Flag.unbalanced.name and not discrepancies.is_unbalanced(state, key.1, tolerance)
}

// The search for circles can be slow. Their flags sort first, so a page that has passed a stored
// flag has none.
fn may_show_circles(state: State, wanted: Wanted) -> Bool {
  if wanted.flag is some(flag) { return flag is :circular }
  rest = state.flags.all().page<FlagKey>(wanted.from, 1, (key, _) => copy key)
  rest.items == state.flags.all().limit(1).keys()
}

// With the circles' flags in a copy of the table, one cursor serves for every kind.
fn with_circles(state: State) -> store.Table<FlagKey, Moment> {
  var listed = copy state.flags
  for batch in batches_among(circles.on_sheet(state)) {
    listed.put((Flag.circular.name, batch), Moment.epoch())
  }

  listed
}

fn view(state: State, key: FlagKey, raised: Moment) -> FlagView {
  (name, subject) = key
  flag = Flag.from_name(name) else panic("a stored flag has an unknown name")
  since = if flag is :circular { none } else { some(raised) }
  match flag.subject() {
    :batch => FlagView { flag, since, batch: subject, left: state.balance(subject).left }
    :entry => {
      standing = state.standing(subject).map(rival => {
        Standing { version: rival.1, discrepancy: state.version(rival).work.totals().discrepancy }
      })

      FlagView { flag, since, entry: subject, standing }
    }
  }
}
