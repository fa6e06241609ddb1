// The routes that trace a supplier's lot, a delivery, a batch or a carton.
import error
import server/http { Request, Response }
import server/verbs { Verbs }
import ./access { Reader }
import ./back_trace
import ./forward_trace
import ./reading
import ./work { BatchId, EntryId, Lot }

pub fn add_routes(edit router: http.Router<Text>) {
  router.with(reading.unbounded(), group => {
    group.read("GET /batches/:batch/forward", batch_forward)
    group.read("GET /entries/:entry/forward", entry_forward)
    group.read("GET /lots/forward", lot_forward)
    group.read("GET /batches/:batch/back", batch_back)
  })
}

// A name that isn't on the sheet gets 404, since an empty trace would look like good news.
fn batch_forward(_: Reader, request: Request, batch: BatchId) -> Response {
  tolerance = reading.tolerance()
  reading.reply(request, state => error.found(forward_trace.from_batch(state, batch, tolerance)))
}

fn entry_forward(_: Reader, request: Request, entry: EntryId) -> Response {
  tolerance = reading.tolerance()
  reading.reply(request, state => error.found(forward_trace.from_entry(state, entry, tolerance)))
}

type Typed = Text where not it.is_blank(), "can't be blank"
data Recalled is http.Query { ingredient: Typed, lot: Typed }

fn lot_forward(_: Reader, request: Request, recalled: Recalled) -> Response {
  lot = Lot.of(recalled.ingredient, recalled.lot)
  tolerance = reading.tolerance()
  reading.reply(request, state => {
    forward_trace.from_lot(state, lot, tolerance)
      else fail error.new(404, "No entry adds that lot.", code: "unknown_lot")
  })
}

fn batch_back(_: Reader, request: Request, batch: BatchId) -> Response {
  tolerance = reading.tolerance()
  reading.reply(request, state => error.found(back_trace.from_batch(state, batch, tolerance)))
}
