// The JSON that the scenes send.
import json

// `made` is for a delivery whose batch doesn't weigh what came.
pub fn delivery(
  batch: Str = "cabbage",
  lot: Str = "Farm 7",
  ingredient: Str = "cabbage",
  grams: Int = 1000,
  made: Int? = none,
) -> Text {
  adding([addition(ingredient, lot, grams)], step("delivery", "", "{batch}={made else grams}"))
}

pub const withdrawal = `{"step":"withdrawal"}`

// The body of an entry. `takes` and `makes` are lists such as "tub-1=500 tub-2=20".
pub fn step(name: Str, takes: Str, makes: Str) -> Text {
  json.object().put("step", name).put("takes", weights(takes)).put("makes", weights(makes)).finish()
}

fn weights(text: Str) -> Map<Text, Int> {
  var grams = Map<Text, Int>()
  for word in text.words() {
    (batch, amount) = word.cut('=')
    grams[batch] = amount?.to_int() else panic("a weight in a test is mistyped")
  }

  grams
}

// It packs 1,000 g of one batch into one carton.
pub fn packing(source: Str, carton: Str) -> Text {
  step("packing", "{source}=1000", "{carton}=1000")
}

pub fn shipping(customer: Str, takes: Str) -> Text {
  json.object()
    .put("step", "shipping")
    .put("customer", customer)
    .put("takes", weights(takes))
    .finish()
}

// It seasons 1,000 g of A, and makes 1,100 g.
pub fn seasoning(batch: Str, additions: [Text]) -> Text {
  adding(additions, step("seasoning", "A=1000", "{batch}=1100"))
}

pub fn addition(ingredient: Str, lot: Str?, grams: Int) -> Text {
  fields = json.object().put("ingredient", ingredient).put("grams", grams)
  if lot is some(name) { fields.put("lot", name).finish() } else { fields.finish() }
}

pub fn chili(lot: Str?) -> Text { addition("chili", lot, 100) }

// The body with one more field, whose value is given as JSON.
pub fn with_field(name: Str, value: Str, body: Str) -> Text {
  "\{{json.quote(name)}:{value},{body[1..]}"
}

pub fn adding(additions: [Text], body: Str) -> Text {
  with_field("additions", "[{additions.join(",")}]", body)
}

pub fn replacing(versions: [Text], body: Str) -> Text {
  with_field("replaces", json.encode(copy versions), body)
}
