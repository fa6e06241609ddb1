// The supervisor's list of flags.
import json { Json }
import server/http { Request, Response }
import server/verbs { Verbs }
import ./access { Reader }
import ./balance { Range }
import ./flags { Flag }
import ./reading
import ./state { FlagKey, State }
import ./work { BatchId, EntryId, VersionId }

pub fn add_routes(edit router: http.Router<Text>) { router.read("GET /flags", list_flags) }

data Standing is Json { version: VersionId, discrepancy: Int }

// A batch's flag has `batch` and `left`, and an entry's has `entry` and `standing`.
data FlagView is Json {
  flag: Flag,
  since: Moment,
  batch: BatchId? = none,
  left: Range? = none,
  entry: EntryId? = none,
  standing: List<Standing>? = none,
}

data FlagsPage { flags: List<FlagView>, next: Text? }
FlagsPage is Json { writes_null = true }

type PageSize = Int where 1 <= it <= 200
data Wanted is http.Query { flag: Flag? = none, from: Text = "", limit: PageSize = 50 }

fn list_flags(_: Reader, request: Request, wanted: Wanted) -> Response {
  reading.reply(request, state => {
    var rows = state.flags.all()
    if wanted.flag is some(flag) { rows = rows.under(flag.name) }
    page = rows.page<FlagView>(wanted.from, wanted.limit, (key, since) => view(state, key, since))
    FlagsPage { flags: page.items, next: page.next }
  })
}

fn view(state: State, key: FlagKey, since: Moment) -> FlagView {
  (name, subject) = key
  flag = Flag.from_name(name) else panic("a stored flag has an unknown name")
  match flag.subject() {
    :batch => FlagView { flag, since, batch: subject, left: state.balance(subject).left }
    :entry => {
      standing = state.standing(subject).map(rival => {
        Standing { version: rival.1, discrepancy: state.version(rival).work.totals().discrepancy }
      })

      FlagView { flag, since, entry: subject, standing }
    }
  }
}
