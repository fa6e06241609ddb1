// The one way that a route reads the sheet.
import error
import json { Json }
import server/http { Request, Response }
import ./state { database, State }

// The JSON is written inside the read, where other requests get their turns. Outside it, a handler
// is stopped after 250 ms, which isn't enough for a large reply.
pub fn reply<T: Json>(request: Request, view: pure fn(State) -> T fails error.Error) -> Response {
  database.read(request, state => http.json_of(200, view(state)))
}
