// The one way that a route reads the sheet.
import error
import json { Json }
import settings
import system
import server/http { Request, Response }
import ./state { database, State }
import ./work { Tolerance }

pub type PageSize = Int where 1 <= it <= 200
pub const default_page_size = 50

// The JSON is written inside the read, where other requests get their turns. Outside it, a handler
// is stopped after 250 ms, which isn't enough for a large reply.
pub fn reply<T: Json>(request: Request, view: pure fn(State) -> T fails error.Error) -> Response {
  database.read(request, state => http.json_of(200, view(state)))
}

// The setting TOLERANCE, which `main` has read.
pub fn tolerance() -> Tolerance { settings.Given<Tolerance>.get() }

// The limits for a read that grows with the sheet and is never cut short, such as a trace. The
// process's limit on memory still holds. `cpu` is for copying the reply out of the read, which
// takes about a second for each gigabyte.
pub fn unbounded() -> http.Options {
  http.Options { memory: system.no_limit, time_limit: 10m, cpu: 10s }
}
