// What traces make of a rival that a station has replaced, and no supervisor has settled.
import tasks
import server/scenarios { start }
import /src/main { with_server }
import ./bodies { packing, replacing, step, withdrawal }
import ./calls { back_summary, flags, forward_summary, get, names, send, send_as, trace_of }
import ./sheets { deliver, with_two_trucks }

with scenarios

test "a rival's cartons stay in doubt after a station replaces it, until a supervisor settles" {
  with_server(() => {
    deliver("A")
    _ = send("p/a.1", packing("A", "c1"))
    _ = send("p/b.1", packing("A", "c2"))
    expect forward_summary(trace_of("truck-a")) == ["complete", "cartons c1 c2", "rival_entries p"]

    _ = send("p/a.2", replacing(["b.1"], packing("A", "c1")))
    for entry in ["truck-a", "p"] {
      expect forward_summary(trace_of(entry))
        == ["incomplete", "cartons c1", "cartons_in_doubt c2", "rival_entries p"]
    }

    _ = send_as("supervisor", "p/s.1", replacing(["a.1", "a.2"], packing("A", "c1")))
    expect forward_summary(trace_of("truck-a")) == ["complete", "cartons c1"]
  })
}

test "a source that only a replaced rival takes has that rival's cartons in doubt" {
  with_two_trucks(() => {
    _ = send("p/a.1", packing("A", "c1"))
    var versions = [
      ("p/b.1", packing("B", "c2")),
      ("p/a.2", replacing(["b.1"], packing("A", "c1"))),
    ]
    if each(false, true) { versions.reverse() }
    for (at, body) in versions { expect send(at, body).status() == 201 }

    expect forward_summary(trace_of("truck-b"))
      == ["incomplete", "cartons_in_doubt c2", "rival_entries p"]
    expect get("/entries/truck-b/forward").json_at("batches")
      == `[{"batch":"B","left":{"least":1000,"most":1000}}]`
    expect forward_summary(trace_of("truck-a")) == ["complete", "cartons c1", "rival_entries p"]
  })
}

test "a trace back drops a rival that a station replaces, and a forward trace still doubts it" {
  with_two_trucks(() => {
    _ = send("p/a.1", packing("A", "c1"))
    _ = send("p/b.1", step("packing", "B=1000", "c1=500 c2=500"))
    _ = send("p/a.2", replacing(["b.1"], packing("A", "c1")))

    back = get("/batches/c1/back")
    expect back.json_at("complete") == "true" and names(back, "rival_entries") == ["p"]
    expect back.int_at("ingredients.size") == 1
    expect back.text_at("ingredients.0.ingredient") == "cabbage"
    expect back.text_at("ingredients.0.lot") == "Farm 7"
    expect get("/batches/c2/back").status() == 404
    expect forward_summary(trace_of("truck-b"))
      == ["incomplete", "cartons_in_doubt c1 c2", "rival_entries p"]
  })
}

// The rival b.1 packs c2 from X, which nothing makes, and a station replaces it.
fn with_hidden_source(scene: fn()) {
  with_two_trucks(() => {
    _ = send("p/a.1", packing("A", "c1"))
    var versions = [
      ("p/b.1", packing("X", "c2")),
      ("p/a.2", replacing(["b.1"], packing("A", "c1"))),
    ]
    if each(false, true) { versions.reverse() }
    for (at, body) in versions { expect send(at, body).status() == 201 }
    if each(false, true) { start([]) }
    scene()
  })
}

test "a rival's source stays missing after a station replaces it, until a supervisor settles" {
  with_hidden_source(() => {
    expect forward_summary(trace_of("truck-b"))
      == ["incomplete", "cartons_in_doubt c2", "missing_sources X"]
    expect flags() == ["rival_versions p"] and back_summary("c1") == ["complete"]

    _ = send_as("supervisor", "p/s.1", replacing(["a.1", "a.2"], packing("A", "c1")))
    expect forward_summary(trace_of("truck-b")) == ["complete"]
  })
}

test "a replaced rival's source is only missing while nothing makes it" {
  with_hidden_source(() => {
    _ = send("r/v1", step("rinsing", "B=1000", "X=1000"))
    expect forward_summary(trace_of("truck-b"))
      == ["incomplete", "cartons_in_doubt c2", "rival_entries p"]
    expect forward_summary(trace_of("truck-a")) == ["complete", "cartons c1", "rival_entries p"]

    _ = send("r/v2", replacing(["v1"], withdrawal))
    expect forward_summary(trace_of("truck-b"))
      == ["incomplete", "cartons_in_doubt c2", "missing_sources X"]
  })
}

test "a source is missing if its maker is withdrawn just as its taker is replaced" {
  with_two_trucks(() => {
    _ = send("r/v1", step("rinsing", "B=1000", "X=1000"))
    _ = send("p/a.1", packing("A", "c1"))
    _ = send("p/b.1", packing("X", "c2"))
    _ = simulate(only: [], () => tasks.map_index(2, i => match i {
      0 => send("p/a.2", replacing(["b.1"], packing("A", "c1")))
      else => send_as("tablet-b", "r/v2", replacing(["v1"], withdrawal))
    }))

    expect forward_summary(trace_of("truck-b"))
      == ["incomplete", "cartons_in_doubt c2", "missing_sources X"]
  })
}
