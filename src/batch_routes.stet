// The route that accounts for a batch's weight.
import error
import json { Json }
import server/http { Request, Response }
import server/verbs { Verbs }
import ./access { Reader }
import ./balance { movement, Range }
import ./reading
import ./state { State, VersionKey }
import ./work { BatchId, EntryId, Step, VersionId }

pub fn add_routes(edit router: http.Router<Text>) {
  router.with(reading.unbounded(), group => group.read("GET /batches/:batch", show_batch))
}

// One standing version that makes or takes the batch. The discrepancy is the whole version's.
data Line is Json {
  entry: EntryId,
  version: VersionId,
  step: Step,
  made: Int,
  taken: Int,
  discrepancy: Int,
}

data BatchView is Json { batch: BatchId, made: Range, taken: Range, left: Range, lines: List<Line> }

fn show_batch(_: Reader, request: Request, batch: BatchId) -> Response {
  reading.reply(request, state => {
    balance = error.found(state.balances.get(batch))
    keys = state.makers(batch) + state.takers(batch)
    BatchView {
      batch,
      made: balance.made,
      taken: balance.taken,
      left: balance.left,
      lines: keys.map(key => line(state, key, batch)),
    }
  })
}

fn line(state: State, key: VersionKey, batch: BatchId) -> Line {
  version = state.version(key)
  moved = movement(version.work, batch)
  Line {
    entry: key.0,
    version: key.1,
    step: version.work.step,
    made: moved.made,
    taken: moved.taken,
    discrepancy: version.work.totals().discrepancy,
  }
}
