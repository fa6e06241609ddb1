// Shippings, and what a forward trace says of its customers.
import tasks
import server/scenarios { kill, start }
import ./bodies { replacing, shipping, step, with_field, withdrawal }
import ./calls {
  flags, forward_summary, get, grams, left, names, send, send_as, shipped, shipped_in_doubt,
  trace_of,
}
import ./sheets { deliver, other_recall, recall, with_four_cartons, with_two_trucks }

with scenarios

test "a shipping balances, and is kept with its customer" {
  with_four_cartons(() => {
    sent = send("sh1/v1", shipping("Seoul Mart", "c1=550 c3=550"))
    expect sent.status() == 201 and sent.text_at("work.customer") == "Seoul Mart"
    expect sent.json_at("totals")
      == `{"taken":1100,"added":0,"made":0,"lost":0,"shipped":1100,"discrepancy":0}`
    expect get("/entries/p1/versions/v1").int_at("totals.shipped") == 0
    expect flags() == [] and left("c1") == (0, 0)

    kill()
    start([])
    expect send("sh1/v1", shipping("Seoul Mart", "c1=550 c3=550")).status() == 200
    expect send("sh1/v1", shipping("Busan Deli", "c1=550 c3=550")).status() == 409
  })
}

test "a shipping needs a customer and only takes, and no other step has a customer" {
  with_four_cartons(() => {
    for body in [
      step("shipping", "c1=550", ""),
      shipping(" ", "c1=550"),
      shipping("김".repeat(201), "c1=550"),
      shipping("Seoul Mart", ""),
      with_field("losses", `[{"reason":"dropped","grams":1}]`, shipping("Seoul Mart", "c1=550")),
      with_field("customer", `"Seoul Mart"`, step("packing", "c1=550", "c5=550")),
    ] {
      expect send("sh1/v1", body).status() == 400
    }

    expect send("sh1/v1", shipping("김".repeat(200), "c1=550")).status() == 201
  })
}

test "a trace says who was sent its cartons, and leaves out the rest of their shipment" {
  with_four_cartons(() => {
    _ = send("sh1/v1", shipping("Seoul Mart", "c1=550 c3=550"))
    expect forward_summary(recall) == ["complete", "cartons c1 c2"]
    expect get(recall).json_at("shipments")
      == `[{"customer":"Seoul Mart","entry":"sh1","version":"v1","takes":{"c1":550}}]`
    expect shipped_in_doubt(recall) == [] and grams(recall, "shipped") == (550, 550)
    expect names(get(recall), "cartons_in_plant") == ["c2"]
      and grams(recall, "in_plant") == (550, 550)
    expect shipped("/batches/c3/forward") == ["sh1/v1 c3"]
    expect forward_summary("/entries/sh1/forward") == ["complete"]
      and shipped("/entries/sh1/forward") == []
  })
}

test "shipments are sorted by the bytes of their customers" {
  with_two_trucks(() => {
    for i, customer in ["abc", "전주", "Zen"] {
      _ = send("sh{i + 1}/v1", shipping(customer, "A=100"))
    }

    truck = "/entries/truck-a/forward"
    expect shipped(truck) == ["sh3/v1 A", "sh1/v1 A", "sh2/v1 A"]
    expect [0, 1, 2].map(i => get(truck).text_at("shipments.{i}.customer"))
      == ["Zen", "abc", "전주"]
    expect grams(truck, "shipped") == (300, 300) and grams(truck, "in_plant") == (700, 700)
  })
}

test "a batch can be shipped without being packed, and a shipping can be withdrawn" {
  with_four_cartons(() => {
    deliver("B", "Farm 8")
    _ = send("sh1/v1", shipping("Jeonju Kitchen", "B=400"))
    truck = "/entries/truck-b/forward"
    expect forward_summary(truck) == ["complete"] and shipped(truck) == ["sh1/v1 B"]
    expect grams(truck, "shipped") == (400, 400) and grams(truck, "in_plant") == (600, 600)

    _ = send("sh1/v2", replacing(["v1"], withdrawal))
    expect shipped(truck) == [] and grams(truck, "shipped") == (0, 0)
    expect grams(truck, "in_plant") == (1000, 1000)
  })
}

test "a shipment of a carton that nothing makes yet is in doubt, until its maker arrives" {
  with_four_cartons(() => {
    _ = send("sh1/v1", shipping("Busan Deli", "c5=550"))
    expect forward_summary(recall) == ["incomplete", "cartons c1 c2", "missing_sources c5"]
    expect shipped(recall) == [] and shipped_in_doubt(recall) == ["sh1/v1 c5"]

    _ = send("r1/v1", step("packing", "c1=550", "c5=550"))
    expect forward_summary(recall) == ["complete", "cartons c1 c2 c5"]
    expect shipped(recall) == ["sh1/v1 c5"] and shipped_in_doubt(recall) == []
    expect names(get(recall), "cartons_in_plant") == ["c2"]
  })
}

test "a shipment can be partly certain and partly in doubt" {
  with_four_cartons(() => {
    _ = send("sh1/v1", shipping("Seoul Mart", "c1=550 c3=550 c5=550"))
    expect shipped(recall) == ["sh1/v1 c1"] and shipped_in_doubt(recall) == ["sh1/v1 c5"]
  })
}

test "a trace has the shipments of every rival, and a replaced one's are in doubt until settled" {
  with_four_cartons(() => {
    to_seoul = shipping("Seoul Mart", "c1=550")
    _ = send("sh1/a.1", to_seoul)
    _ = send("sh1/b.1", shipping("Busan Deli", "c1=550 c2=550"))
    expect forward_summary(recall) == ["complete", "cartons c1 c2", "rival_entries sh1"]
    expect shipped(recall) == ["sh1/b.1 c1 c2", "sh1/a.1 c1"]
    expect grams(recall, "shipped") == (550, 1100)
    expect names(get(recall), "cartons_in_plant") == ["c2"]
      and grams(recall, "in_plant") == (0, 550)

    _ = send("sh1/a.2", replacing(["b.1"], to_seoul))
    expect forward_summary(recall) == ["incomplete", "cartons c1 c2", "rival_entries sh1"]
    expect shipped(recall) == ["sh1/a.1 c1", "sh1/a.2 c1"]
    expect grams(recall, "shipped") == (550, 550) and shipped_in_doubt(recall) == ["sh1/b.1 c1 c2"]

    _ = send_as("supervisor", "sh1/s.1", replacing(["a.1", "a.2"], to_seoul))
    expect forward_summary(recall) == ["complete", "cartons c1 c2"]
    expect shipped(recall) == ["sh1/s.1 c1"] and shipped_in_doubt(recall) == []
  })
}

test "a carton that's shipped twice is in doubt for each trace that has a carton in the plant" {
  with_four_cartons(() => {
    _ = send("sh1/v1", shipping("Seoul Mart", "c3=550"))
    _ = send("sh2/v1", shipping("Busan Deli", "c3=550"))
    expect flags() == ["overdrawn c3"]
    expect forward_summary(recall)
      == ["incomplete", "cartons c1 c2", "cartons_in_doubt c3", "overdrawn_batches c3"]
    expect shipped(recall) == [] and shipped_in_doubt(recall) == ["sh2/v1 c3", "sh1/v1 c3"]

    expect grams(other_recall, "shipped") == (1100, 1100)
    expect grams(other_recall, "in_plant") == (550, 550)

    _ = send("sh2/v2", replacing(["v1"], shipping("Busan Deli", "c1=550")))
    expect forward_summary(recall) == ["complete", "cartons c1 c2"]
      and shipped(recall) == ["sh2/v2 c1"]
  })
}

test "when two loaders scan one carton at the same moment, both shipments are in doubt" {
  with_four_cartons(() => {
    tablets = ["tablet-a", "tablet-b"]
    statuses = simulate(only: [], () => tasks.map_index(2, i => {
      send_as(tablets[i], "sh{i}/v1", shipping("Seoul Mart", "c3=550")).status()
    }))

    expect statuses == [201, 201] and flags() == ["overdrawn c3"]
    expect shipped_in_doubt(recall) == ["sh0/v1 c3", "sh1/v1 c3"]
  })
}

test "once its cartons have all been shipped, only a lot's trace doubts one that's overdrawn" {
  with_four_cartons(() => {
    _ = send("sh1/v1", shipping("Seoul Mart", "c1=550 c2=550 c3=551"))
    expect forward_summary(trace_of("s1")) == ["complete", "cartons c1 c2"]
    expect forward_summary(recall)
      == ["incomplete", "cartons c1 c2", "cartons_in_doubt c3", "overdrawn_batches c3"]
  })
}
