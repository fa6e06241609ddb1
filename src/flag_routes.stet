// The supervisor's list of flags.
import json { Json }
import server/http { Request, Response }
import server/store
import server/verbs { Verbs }
import ./access { Reader }
import ./balance { Range }
import ./circles
import ./discrepancies
import ./flags { Flag }
import ./reading { default_page_size, PageSize }
import ./state { FlagKey, State }
import ./walking { batches_among }
import ./work { BatchId, EntryId, Tolerance, VersionId }

pub fn add_routes(edit router: http.Router<Text>) {
  router.with(reading.unbounded(), group => group.read("GET /flags", list_flags))
}

data Standing is Json { version: VersionId, discrepancy: Int }

// A batch's flag has `batch` and `left`, and an entry's has `entry` and `standing`. Nothing notes
// when a circle began, so its flags have no `since`.
data FlagView is Json {
  flag: Flag,
  since: Moment?,
  batch: BatchId? = none,
  left: Range? = none,
  entry: EntryId? = none,
  standing: List<Standing>? = none,
}

data FlagsPage { flags: List<FlagView>, next: Text? }
FlagsPage is Json { writes_null = true }

data Wanted is http.Query {
  flag: Flag? = none,
  from: Text = "",
  limit: PageSize = default_page_size,
}

fn list_flags(_: Reader, request: Request, wanted: Wanted) -> Response {
  tolerance = reading.tolerance()
  reading.reply(request, state => page_of(state, wanted, tolerance))
}

// There can be any amount of drift between two flags that are shown, so this doesn't walk the
// table. It only has the table read the cursor and write the next one.
fn page_of(state: State, wanted: Wanted, tolerance: Tolerance) -> FlagsPage {
  listed = if may_show_circles(state, wanted) { with_circles(state) } else { copy state.flags }
  [first] = of_kind(listed, wanted.flag).page<FlagKey>(wanted.from, 1, (key, _) => copy key).items
    else return FlagsPage { flags: [], next: none }

  // The `unbalanced` flags sort last. One flag past the page shows that there's another page.
  (unbalanced, room) = (Flag.unbalanced.name, wanted.limit + 1)
  var keys = of_kind(listed, wanted.flag).from(first).before(unbalanced).limit(room).keys()
  if wanted.flag is none or wanted.flag is some(:unbalanced) {
    from = if first.0 == unbalanced { first.1[..] } else { "" }
    for entry in discrepancies.unbalanced_from(state, from, room - keys.size, tolerance) {
      keys.push((unbalanced, entry))
    }
  }

  flags = keys.first_items(wanted.limit).map(key => {
    view(state, key, listed.get(key) else panic("a flag that was found has no row"))
  })

  if keys.size < room { return FlagsPage { flags, next: none } }
  from_last = of_kind(listed, wanted.flag).from(keys[wanted.limit - 1])
  FlagsPage { flags, next: from_last.page<Moment>("", 1, (_, at) => at).next }
}

fn of_kind(listed: store.Table<FlagKey, Moment>, flag: Flag?) -> store.Iter<FlagKey, Moment> {
  if flag is some(kind) { listed.all().under(kind.name) } else { listed.all() }
}

// The search for circles can be slow. Their flags sort first, so a page that has passed a stored
// flag has none.
fn may_show_circles(state: State, wanted: Wanted) -> Bool {
  if wanted.flag is some(flag) { return flag is :circular }
  rest = state.flags.all().page<FlagKey>(wanted.from, 1, (key, _) => copy key)
  rest.items == state.flags.all().limit(1).keys()
}

// With the circles' flags in a copy of the table, one cursor serves for every kind.
fn with_circles(state: State) -> store.Table<FlagKey, Moment> {
  var listed = copy state.flags
  for batch in batches_among(circles.on_sheet(state)) {
    listed.put((Flag.circular.name, batch), Moment.epoch())
  }

  listed
}

fn view(state: State, key: FlagKey, raised: Moment) -> FlagView {
  (name, subject) = key
  flag = Flag.from_name(name) else panic("a stored flag has an unknown name")
  since = if flag is :circular { none } else { some(raised) }
  match flag.subject() {
    :batch => FlagView { flag, since, batch: subject, left: state.balance(subject).left }
    :entry => {
      standing = state.standing(subject).map(rival => {
        Standing { version: rival.1, discrepancy: state.version(rival).work.totals().discrepancy }
      })

      FlagView { flag, since, entry: subject, standing }
    }
  }
}
