// Traces through mixed and divided batches, and up to a missing source.
import server/scenarios
import /src/main { with_server }
import ./bodies { delivery, packing, replacing, step, withdrawal }
import ./calls { forward_summary, get, names, send, send_as, trace_of }
import ./sheets { deliver }

with scenarios

// Two deliveries. Half of the north one is packed alone, and the rest is mixed with the south one.
// The rinsing of that mix is left for the test to send.
fn send_all_but_rinsing() {
  for (at, body) in [
    ("pack-mix/v1", step("packing", "seasoned=1500", "carton-1=700 carton-2=800")),
    ("season/v1", step("seasoning", "rinsed=1500", "seasoned=1500")),
    ("pack-north/v1", step("packing", "north=400", "carton-3=400")),
    ("salt/v1", step("salting", "north=500 south=1000", "salted=1500")),
    ("truck-north/v1", delivery("north")),
    ("truck-south/v1", delivery("south")),
  ] {
    expect send(at, body).status() == 201
  }
}

fn send_rinsing() {
  _ = send("rinse/v1", step("rinsing", "salted=1500", "rinsed=1500"))
}

test "a delivery is traced through mixed and divided batches to its cartons" {
  with_server(() => {
    send_all_but_rinsing()
    send_rinsing()

    north = get("/entries/truck-north/forward")
    expect north.json_at("complete") == "true"
    expect names(north, "cartons") == ["carton-1", "carton-2", "carton-3"]
    expect north.json_at("batches.0") == `{"batch":"north","left":{"least":100,"most":100}}`
    expect names(get("/batches/south/forward"), "cartons") == ["carton-1", "carton-2"]
    expect names(get("/batches/carton-3/forward"), "cartons") == ["carton-3"]
    expect get("/batches/east/forward").status() == 404
    expect get("/entries/truck-east/forward").status() == 404
  })
}

test "a carton is traced back to its deliveries and to what was added on the way" {
  with_server(() => {
    send_all_but_rinsing()
    water = `{"step":"rinsing","takes":{"salted":1500},"makes":{"rinsed":1500},`
      + `"additions":[{"ingredient":"water","grams":90}],"losses":[{"reason":"drained","grams":90}]}`
    _ = send("rinse/v1", water)

    back = get("/batches/carton-1/back")
    expect back.json_at("complete") == "true" and back.int_at("ingredients.size") == 3
    expect back.json_at("ingredients.0")
      == `{"ingredient":"water","grams":90,"entry":"rinse","version":"v1","step":"rinsing"}`
    expect back.text_at("ingredients.1.entry") == "truck-north"
    expect back.text_at("ingredients.2.lot") == "Farm 7"
    expect names(get("/batches/carton-3/back"), "entries") == ["pack-north", "truck-north"]
    expect get("/batches/carton-9/back").status() == 404
  })
}

test "a forward trace that stops short of a gap is incomplete, and names the cartons beyond it" {
  with_server(() => {
    send_all_but_rinsing()
    north = get("/batches/north/forward")
    expect north.json_at("complete") == "false" and names(north, "missing_sources") == ["rinsed"]
    expect names(north, "cartons") == ["carton-3"]
    expect names(north, "cartons_in_doubt") == ["carton-1", "carton-2"]
  })
}

test "a trace back is incomplete only if a source on its own way is missing" {
  with_server(() => {
    send_all_but_rinsing()
    cut_off = get("/batches/carton-1/back")
    expect cut_off.json_at("complete") == "false"
      and names(cut_off, "missing_sources") == ["rinsed"]
    expect get("/batches/carton-3/back").json_at("complete") == "true"
  })
}

test "a trace has the cartons of every rival, until they're settled" {
  with_server(() => {
    send_all_but_rinsing()
    send_rinsing()
    from_north = step("packing", "north=400", "carton-3=400")
    _ = send("pack-north/a", replacing(["v1"], from_north))
    _ = send("pack-north/b", replacing(["v1"], step("packing", "south=400", "carton-4=400")))

    south = get("/batches/south/forward")
    expect names(south, "cartons") == ["carton-1", "carton-2", "carton-4"]
    expect names(south, "rival_entries") == ["pack-north"]
    expect names(get("/batches/north/forward"), "cartons") == ["carton-1", "carton-2", "carton-3"]

    _ = send_as("supervisor", "pack-north/s", replacing(["a", "b"], from_north))
    expect names(get("/batches/south/forward"), "cartons") == ["carton-1", "carton-2"]
  })
}

test "a withdrawn delivery has no forward trace, and its duplicate still does" {
  with_server(() => {
    deliver("A")
    _ = send("truck-a2/v1", delivery("A"))
    _ = send("p1/v1", packing("A", "c1"))
    _ = send("truck-a2/v2", replacing(["v1"], withdrawal))

    refused = get("/entries/truck-a2/forward")
    expect refused.status() == 404 and refused.text_at("error") == "withdrawn"
    expect get("/entries/truck-a2").text_at("standing.0.work.step") == "withdrawal"
    expect forward_summary(trace_of("truck-a")) == ["complete", "cartons c1"]
    expect get("/entries/truck-a3/forward").text_at("error") == "not_found"
  })
}
