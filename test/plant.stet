// What the scripts share. They start the program in PROGRAM, and call it at the address in URL.
import exec
import json
import settings
import web

const token = "token-of-the-supervisor"
pub const lines = 1_000  // the most batches that a version may take, or make

pub fn start(tolerance: Int = 0) -> exec.Child {
  program = settings.program("PROGRAM") else panic("PROGRAM isn't set")
  options = exec.Start {
    output: :pipe,
    error: :inherit,
    overrides: exec.any_environment(),
    env: [
      exec.Variable { name: "SUPERVISOR_TOKENS", value: "supervisor:{token}" },
      exec.Variable { name: "STATION_TOKENS", value: "tablet:token-of-the-tablet" },
      exec.Variable { name: "QUALITY_TOKENS", value: "inspector:token-of-the-inspector" },
      exec.Variable { name: "TOLERANCE", value: "{tolerance}" },
    ],
  }

  :started(server) = exec.start(program, options) else panic("the server didn't start")
  if Exec.stream(server, :output)?.next() is none { panic("the server didn't start") }
  server
}

pub fn connect() -> web.Client {
  url = settings.url("URL") else panic("URL isn't set")
  web.Client { site: web.site(url), auth: web.bearer_from_secret(copy token, url) }
}

pub data Addition { ingredient: Text, lot: Text, grams: Int }
pub data Loss { reason: Text, grams: Int }

pub data Version is json.Json {
  step: Text,
  replaces: List<Text> = [],
  takes: Map<Text, Int> = Map(),
  additions: List<Addition> = [],
  makes: Map<Text, Int> = Map(),
  losses: List<Loss> = [],
  customer: Text? = none,
}

pub fn put(api: web.Client, entry: Str, name: Str, version: Version) {
  request = web.Request { method: "PUT", body: :json(json.encode(version)) }
  _ = api.request("/entries/{entry}/versions/{name}", request)
}

// A large trace is more than a client takes by default.
pub fn get(api: web.Client, path: Url) -> json.Doc {
  json.parse(api.request(path, web.Request { max_body: 64 << 20 }).body)
}

pub fn expect_size(found: json.Doc, field: Str, size: Int) {
  if found.at(field).items().count() != size { panic("{field} should have {size} items") }
}

// As many batches as a version may have, with the longest names.
pub fn batches(prefix: Str, grams: Int) -> Map<Text, Int> {
  Map.of_pairs(List.filled_by(lines, i => ("{prefix}-{i}-".pad_end(64, 'x'), grams)))
}

// The entry is "truck", and each packing makes as many cartons as a version may.
pub fn pack_one_delivery(api: web.Client, packings: Int) {
  for i in 0..packings {
    takes: Map<Text, Int> = Map.of_pairs([("cabbage", lines)])
    put(api, "pack-{i}", "v1", Version { step: "packing", takes, makes: batches("carton-{i}", 1) })
  }

  grams = packings * lines
  additions: List<Addition> = [Addition { ingredient: "cabbage", lot: "Farm 7", grams }]
  makes: Map<Text, Int> = Map.of_pairs([("cabbage", grams)])
  put(api, "truck", "v1", Version { step: "delivery", additions, makes })
}
