// Corrections, rivals and settlements.
import tasks
import server/scenarios
import /src/main { with_server }
import ./bodies { delivery, packing, replacing, withdrawal }
import ./calls { flags, forward_summary, get, send, send_as, standing, trace_of }
import ./sheets { deliver, with_two_trucks }

with scenarios

test "a correction replaces its original, whichever arrives first" {
  with_server(() => {
    expect send("truck/v2", replacing(["v1"], delivery())).status() == 201
    expect send("truck/v1", delivery()).json_at("stands") == "false"
    expect standing("truck") == ["v2"]
    expect get("/entries/truck").json_at("replaced") == `["v1"]`
    expect get("/entries/van").status() == 404
  })
}

test "corrections can't go in a circle" {
  with_server(() => {
    expect send("truck/a", replacing(["a"], delivery())).text_at("error") == "circular_correction"
    _ = send("truck/a", replacing(["b"], delivery()))
    _ = send("truck/b", replacing(["c"], delivery()))
    expect send("truck/c", replacing(["a"], delivery())).text_at("error") == "circular_correction"
    expect standing("truck") == ["a"]
  })
}

test "rival corrections stand until a supervisor replaces them all" {
  with_server(() => {
    _ = send("truck/v1", delivery())
    _ = send("truck/a2", replacing(["v1"], delivery()))
    _ = send_as("tablet-b", "truck/b2", replacing(["v1"], withdrawal))
    expect standing("truck") == ["a2", "b2"]

    // A station can't get rid of a rival, either along with its own version or alone.
    expect send("truck/a3", replacing(["a2", "b2"], delivery())).status() == 403
    expect send("truck/a3", replacing(["b2"], delivery())).status() == 201
    expect standing("truck") == ["a2", "a3"]

    expect send_as("supervisor", "truck/s", replacing(["a2", "a3"], delivery())).status() == 201
    expect standing("truck") == ["s"]

    // The supervisor hadn't seen this one, so it isn't settled.
    _ = send_as("tablet-b", "truck/b3", replacing(["b2"], delivery()))
    expect standing("truck") == ["b3", "s"]
  })
}

test "an eleventh rival has to wait for the supervisor" {
  with_server(() => {
    for i in 0..10 { expect send("truck/v{i}", delivery()).status() == 201 }
    expect send("truck/late", delivery()).text_at("error") == "too_many_rivals"
    expect get("/entries/truck/versions/late").status() == 404

    all_ten = standing("truck")
    expect send_as("supervisor", "truck/s", replacing(all_ten, delivery())).status() == 201
    expect send("truck/late", delivery()).status() == 201
  })
}

test "a settlement is refused until every version that it names has arrived" {
  with_server(() => {
    deliver("A")
    _ = send("p/a.1", packing("A", "c1"))
    _ = send("p/b.1", packing("A", "c2"))
    mistyped = replacing(["a.1", "b.2"], packing("A", "c1"))
    refused = send_as("supervisor", "p/s.1", mistyped)
    expect refused.status() == 409 and refused.text_at("error") == "unknown_version"
    expect get("/entries/p/versions/s.1").status() == 404

    _ = send("p/b.2", replacing(["b.1"], packing("A", "c3")))
    expect flags() == ["rival_versions p"]
    expect forward_summary(trace_of("truck-a"))
      == ["incomplete", "cartons c1 c3", "cartons_in_doubt c2", "rival_entries p"]
    expect send_as("supervisor", "p/s.1", mistyped).status() == 201
  })
}

test "rivals stay flagged when a station fills a gap that it left" {
  with_server(() => {
    _ = send("truck/v1", delivery())
    for name in ["a", "b"] { _ = send("truck/{name}", replacing(["v1"], delivery())) }

    // a2 and b2 are replaced before they arrive, so each takes a rival away and adds none.
    for (name, replaced) in [("a3", "a2"), ("a2", "a"), ("b3", "b2"), ("b2", "b")] {
      expect send("truck/{name}", replacing([replaced], delivery())).status() == 201
      expect flags() == ["rival_versions truck"]
    }

    expect standing("truck") == ["a3", "b3"]
  })
}

test "a station that fills a gap can lower a rival flag, and no trace then follows that rival" {
  with_two_trucks(() => {
    _ = send("p/a.2", replacing(["a.1"], packing("A", "c1")))
    _ = send("p/b.1", packing("A", "c1"))
    _ = send_as("supervisor", "p/s.1", replacing(["a.2", "b.1"], packing("A", "c1")))
    _ = send("p/b.2", replacing(["b.1"], packing("A", "c2")))
    expect flags() == ["rival_versions p"]
    expect forward_summary(trace_of("truck-a")) == ["complete", "cartons c1 c2", "rival_entries p"]

    expect send("p/a.1", replacing(["b.2"], packing("A", "c1"))).status() == 201
    expect flags() == [] and forward_summary(trace_of("truck-a")) == ["complete", "cartons c1"]
  })
}

test "a correction that races with a settlement is never settled unseen" {
  with_server(() => {
    for name in ["a", "b"] { _ = send("truck/{name}", delivery()) }
    _ = simulate(only: [], () => tasks.map_index(2, i => match i {
      0 => send_as("supervisor", "truck/s", replacing(["a", "b"], delivery()))
      else => send("truck/c", replacing(["b"], delivery()))
    }))

    expect standing("truck") == ["c", "s"] and flags() == ["rival_versions truck"]
  })
}

test "a settlement that races with a version that it names is recorded after it, or not at all" {
  with_server(() => {
    _ = send("truck/a", delivery())
    statuses = simulate(only: [], () => tasks.map_index(2, i => match i {
      0 => send_as("supervisor", "truck/s", replacing(["a", "b"], delivery())).status()
      else => send("truck/b", delivery()).status()
    }))

    expect (statuses == [201, 201] and standing("truck") == ["s"])
      or (statuses == [409, 201] and standing("truck") == ["a", "b"])
  })
}
