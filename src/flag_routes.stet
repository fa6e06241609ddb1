// The supervisor's list of flags.
import json { Json }
import server/http { Request, Response }
import server/verbs { Verbs }
import ./access { Reader }
import ./balance { Range }
import ./circles
import ./discrepancies
import ./flag_cursors { FlagCursors, of_kind }
import ./flags { Flag }
import ./reading { default_page_size, PageSize }
import ./state { FlagKey, State }
import ./walking { batches_among }
import ./work { BatchId, EntryId, Tolerance, VersionId }

pub fn add_routes(edit router: http.Router<Text>) {
  router.with(reading.unbounded(), group => group.read("GET /flags", list_flags))
}

data Standing is Json { version: VersionId, discrepancy: Int }

// A batch's flag has `batch` and `left`, and an entry's has `entry` and `standing`. Nothing notes
// when a circle began, so its flags have no `since`.
data FlagView is Json {
  flag: Flag,
  since: Moment?,
  batch: BatchId? = none,
  left: Range? = none,
  entry: EntryId? = none,
  standing: List<Standing>? = none,
}

data FlagsPage { flags: List<FlagView>, next: Text? }
FlagsPage is Json { writes_null = true }

data Wanted is http.Query {
  flag: Flag? = none,
  from: Text = "",
  limit: PageSize = default_page_size,
}

fn list_flags(_: Reader, request: Request, wanted: Wanted) -> Response {
  tolerance = reading.tolerance()
  reading.reply(request, state => page_of(state, wanted, tolerance))
}

// The flags come from three places, and in this order of their names. The circles are searched for,
// most flags are read as they're stored, and the unbalanced entries go by the tolerance.
fn page_of(state: State, wanted: Wanted, tolerance: Tolerance) -> FlagsPage {
  circular = circular_batches(state, wanted)
  cursors = FlagCursors(state, wanted.flag, circular)
  first = cursors.read(wanted.from) else return FlagsPage { flags: [], next: none }

  // One flag past the page shows that there's another page.
  room = wanted.limit + 1
  var keys = circle_keys(circular, first, room)
  keys += stored_keys(state, wanted.flag, first, room - keys.size)
  keys += unbalanced_keys(state, wanted.flag, first, room - keys.size, tolerance)
  FlagsPage {
    flags: keys.first_items(wanted.limit).map(key => view(state, key)),
    next: if keys.size == room { cursors.write(keys[wanted.limit - 1]) } else { none },
  }
}

// The search for circles can be slow, so it's left out for a page that can't show any.
fn circular_batches(state: State, wanted: Wanted) -> List<BatchId> {
  may_show = match wanted.flag {
    some(kind) => kind is :circular
    none => not has_passed_stored_flag(state, wanted.from)
  }

  if may_show { batches_among(circles.on_sheet(state)) } else { [] }
}

fn has_passed_stored_flag(state: State, cursor: Str) -> Bool {
  stored = FlagCursors(state, kind: none, circular: [])
  stored.read(cursor) != stored.read("")
}

// This and the next two give at most `limit` keys, from `first` on.
fn circle_keys(circular: [BatchId], first: FlagKey, limit: Int) -> List<FlagKey> {
  if first.0 != Flag.circular.name { return [] }
  rest = circular[circular.partition_point(batch => batch < first.1)..]
  rest.first_items(limit).map(batch => (copy Flag.circular.name, copy batch))
}

// It stops short of the stored `unbalanced` flags, since any number of those may be mere drift.
fn stored_keys(state: State, kind: Flag?, first: FlagKey, limit: Int) -> List<FlagKey> {
  of_kind(state.flags, kind).from(first).before(Flag.unbalanced.name).limit(limit).keys()
}

fn unbalanced_keys(
  state: State,
  kind: Flag?,
  first: FlagKey,
  limit: Int,
  tolerance: Tolerance,
) -> List<FlagKey> {
  if kind is some(flag) and flag is not :unbalanced { return [] }
  name = Flag.unbalanced.name
  from = if first.0 == name { first.1[..] } else { "" }
  discrepancies.unbalanced_from(state, from, limit, tolerance).map(entry => (copy name, copy entry))
}

fn view(state: State, key: FlagKey) -> FlagView {
  (name, subject) = key
  flag = Flag.from_name(name) else panic("a stored flag has an unknown name")
  since = state.flags.get(key)
  match flag.subject() {
    :batch => FlagView { flag, since, batch: subject, left: state.balance(subject).left }
    :entry => {
      standing = state.standing(subject).map(rival => {
        Standing { version: rival.1, discrepancy: state.version(rival).work.totals().discrepancy }
      })

      FlagView { flag, since, entry: subject, standing }
    }
  }
}
