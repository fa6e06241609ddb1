// What traces doubt when a batch was scanned as another, or left out.
import tasks
import server/scenarios
import ./bodies { delivery, packing, replacing, step, withdrawal }
import ./calls { back_summary, flags, forward_summary, get, send, send_as, trace_of }
import ./sheets { deliver, with_two_trucks }

with scenarios

test "a wrong scan that overdraws a batch puts its cartons in doubt for whatever isn't used up" {
  with_two_trucks(() => {
    deliver("C", "Farm 9")
    _ = send("p1/v1", packing("B", "c1"))
    _ = send("p2/v1", packing("B", "c2"))
    _ = send("p3/v1", packing("C", "c3"))
    expect get("/entries/truck-a/forward").json_at("complete") == "false"
    expect forward_summary(trace_of("truck-a"))
      == ["incomplete", "cartons_in_doubt c1 c2", "overdrawn_batches B"]
    expect forward_summary(trace_of("truck-c")) == ["complete", "cartons c3"]
    expect back_summary("c1") == ["incomplete", "overdrawn_batches B"]
      and back_summary("c3") == ["complete"]

    _ = send("p2/v2", replacing(["v1"], packing("A", "c2")))
    expect forward_summary(trace_of("truck-a")) == ["complete", "cartons c2"]
  })
}

test "an entry that gains weight may have left out any source, and one that loses it a carton" {
  with_two_trucks(() => {
    _ = send("p1/v1", step("packing", "B=1000", "c1=2000"))
    expect get("/entries/truck-a/forward").json_at("complete") == "false"
    expect forward_summary(trace_of("truck-a"))
      == ["incomplete", "cartons_in_doubt c1", "unbalanced_entries p1"]

    _ = send("p1/v2", replacing(["v1"], step("packing", "B=1000", "c1=500")))
    expect forward_summary(trace_of("truck-a")) == ["complete"]
    expect forward_summary(trace_of("truck-b"))
      == ["incomplete", "cartons c1", "unbalanced_entries p1"]
    expect back_summary("c1") == ["incomplete", "unbalanced_entries p1"]
  })
}

test "a carton that's scanned as another leaves the traces through it incomplete" {
  with_two_trucks(() => {
    deliver("C", "Farm 9")
    _ = send("p3/v1", step("packing", "C=500", "c3=500"))
    _ = send("p1/v1", packing("A", "c1"))
    _ = send("p2/v1", packing("B", "c1"))
    for path in ["/entries/truck-b/forward", "/lots/forward?ingredient=cabbage&lot=Farm%208"] {
      expect forward_summary(path) == ["incomplete", "cartons c1", "batches_made_twice c1"]
    }

    expect back_summary("c1") == ["incomplete", "batches_made_twice c1"]
    expect forward_summary(trace_of("truck-c")) == ["complete", "cartons c3"]

    _ = send("p2/v2", replacing(["v1"], packing("B", "c2")))
    expect forward_summary(trace_of("truck-b")) == ["complete", "cartons c2"]
    expect back_summary("c1") == ["complete"]
  })
}

test "when two packers scan one label at the same moment, neither trace is complete" {
  with_two_trucks(() => {
    (tablets, sources) = (["tablet-a", "tablet-b"], ["A", "B"])
    statuses = simulate(only: [], () => tasks.map_index(2, i => {
      send_as(tablets[i], "p{i}/v1", packing(sources[i], "c1")).status()
    }))

    expect statuses == [201, 201]
    for truck in ["truck-a", "truck-b"] {
      expect forward_summary(trace_of(truck))
        == ["incomplete", "cartons c1", "batches_made_twice c1"]
    }
  })
}

test "a delivery that's entered twice hides a wrong scan, until one of them is withdrawn" {
  with_two_trucks(() => {
    _ = send("truck-b2/v1", delivery("B", "Farm 8"))
    _ = send("p1/v1", packing("B", "c1"))
    _ = send("p2/v1", packing("B", "c2"))
    expect flags() == ["made_twice B"] and forward_summary(trace_of("truck-a")) == ["complete"]

    _ = send("truck-b2/v2", replacing(["v1"], withdrawal))
    expect forward_summary(trace_of("truck-a"))
      == ["incomplete", "cartons_in_doubt c1 c2", "overdrawn_batches B"]
  })
}
