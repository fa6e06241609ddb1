// How the scenes call the server, and read its replies.
import json
import server/scenarios { Reply, TestClient, as_user }

pub fn client(name: Str) -> TestClient {
  as_user(name).with_header("authorization", "Bearer token-of-the-{name}")
}

// `at` is an entry and a version, as in "salt/v1".
pub fn send_as(name: Str, at: Str, body: Str) -> Reply {
  client(name).put("/entries/{at.replace("/", "/versions/")}", body)
}

pub fn send(at: Str, body: Str) -> Reply { send_as("tablet-a", at, body) }

pub fn get(path: Str) -> Reply { client("inspector").get(path) }

pub fn names(reply: Reply, field: Str) -> List<Text> {
  json.decode<List<Text>>(reply.json_at(field))
}

// The names of an entry's standing versions.
pub fn standing(entry: Str) -> List<Text> {
  shown = get("/entries/{entry}")
  List.filled_by(Size(shown.int_at("standing.size")), i => shown.text_at("standing.{i}.version"))
}

// The least and the most that's left of a batch.
pub fn left(batch: Str) -> (Int, Int) {
  shown = get("/batches/{batch}")
  (shown.int_at("left.least"), shown.int_at("left.most"))
}

// The flags on all of the pages, as in "overdrawn cabbage".
pub fn flags(query: Str = "") -> List<Text> {
  var found = List<Text>(), from = ""
  loop {
    page = json.parse(get("/flags?from={from}&{query}").body)
    for flag in page.at("flags").items() {
      found.push(
        "{flag.at("flag").text()} {flag.at("batch").opt_text() else flag.at("entry").text()}"
      )
    }

    from = page.at("next").opt_text() else return found
  }
}

// The path of an entry's forward trace.
pub fn trace_of(entry: Str) -> Text { "/entries/{entry}/forward" }

// The path of a lot's trace.
pub fn recall_of(ingredient: Str, lot: Str) -> Text {
  "/lots/forward?ingredient={ingredient.percent_encode()}&lot={lot.percent_encode()}"
}

// A trace's verdict, and then each of these lists that isn't empty.
pub fn summary(path: Str, lists: [Str]) -> List<Text> {
  reply = get(path)
  verdict = if reply.json_at("complete") == "true" { "complete" } else { "incomplete" }
  var lines: List<Text> = [verdict]
  for field in lists {
    listed = names(reply, field)
    if not listed.is_empty() { lines.push("{field} {listed.join(" ")}") }
  }

  lines
}

// A forward trace's summary, with its cartons, rivals, gaps and discrepancies.
pub fn forward_summary(path: Str) -> List<Text> {
  summary(path, [
    "cartons",
    "cartons_in_doubt",
    "rival_entries",
    "missing_sources",
    "circular_batches",
    "overdrawn_batches",
    "batches_made_twice",
    "unbalanced_entries",
  ])
}

// The summary of this batch's trace back, with its discrepancies.
pub fn back_summary(batch: Str) -> List<Text> {
  summary("/batches/{batch}/back", [
    "overdrawn_batches", "batches_made_twice", "unbalanced_entries",
  ])
}

// Each shipment in one of a trace's lists, as in "sh1/v1 c1 c3".
pub fn shipped(path: Str, list: Str = "shipments") -> List<Text> {
  json.parse(get(path).body).at(list).items().map(shipment => {
    batches = shipment.at("takes").decode<Map<Text, Int>>().keys().join(" ")
    "{shipment.at("entry").text()}/{shipment.at("version").text()} {batches}"
  })
}

pub fn shipped_in_doubt(path: Str) -> List<Text> { shipped(path, "shipments_in_doubt") }

// The least and the most of a trace's `grams_shipped` or `grams_in_plant`.
pub fn grams(path: Str, figure: Str) -> (Int, Int) {
  reply = get(path)
  (reply.int_at("grams_{figure}.least"), reply.int_at("grams_{figure}.most"))
}
