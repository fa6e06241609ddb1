// These tests run the real server on a simulated network, disk and clock.
import tasks
import server/access_test { Customer }
import server/request_search
import server/scenarios { Reply, anonymous, kill, run_command, set_disk_fault, start, wait }
import ./scenes/bodies {
  adding, addition, chili, delivery, replacing, seasoning, shipping, step, with_field, withdrawal,
}
import ./scenes/calls {
  back_summary, client, flags, forward_summary, get, grams, left, names, recall_of, send, send_as,
  shipped, shipped_in_doubt, summary, trace_of,
}
import ./scenes/sheets { deliver, other_recall, recall, with_four_cartons, with_two_trucks }

with scenarios

pub fn with_server(scene: fn()) {
  settings: List<Text> = [
    "STATION_TOKENS=tablet-a:token-of-the-tablet-a,tablet-b:token-of-the-tablet-b",
    "SUPERVISOR_TOKENS=supervisor:token-of-the-supervisor",
    "QUALITY_TOKENS=inspector:token-of-the-inspector",
  ]

  scenarios.run(main, settings: settings, scene)
}

test "only stations and supervisors record" {
  with_server(() => {
    expect anonymous().put("/entries/truck/versions/v1", delivery()).status() == 401
    expect send_as("stranger", "truck/v1", delivery()).status() == 401
    expect send_as("inspector", "truck/v1", delivery()).status() == 403
    expect send_as("supervisor", "truck/v1", delivery()).status() == 201
  })
}

test "the server doesn't start if two roles share a token" {
  with_server(() => {
    kill()
    for shared_token in [
      "STATION_TOKENS=tablet-a:token-of-the-supervisor",
      "QUALITY_TOKENS=inspector:token-of-the-supervisor",
      "QUALITY_TOKENS=inspector:token-of-the-tablet-a",
    ] {
      ended = run_command(shared_token)
      expect ended.exit_code == 2 and ended.stderr.contains("shares a token with another role")
    }
  })
}

test "a shipping balances, and is kept with its customer" {
  with_four_cartons(() => {
    sent = send("sh1/v1", shipping("Seoul Mart", "c1=550 c3=550"))
    expect sent.status() == 201 and sent.text_at("work.customer") == "Seoul Mart"
    expect sent.json_at("totals")
      == `{"taken":1100,"added":0,"made":0,"lost":0,"shipped":1100,"discrepancy":0}`
    expect get("/entries/p1/versions/v1").int_at("totals.shipped") == 0
    expect flags() == [] and left("c1") == (0, 0)

    kill()
    start([])
    expect send("sh1/v1", shipping("Seoul Mart", "c1=550 c3=550")).status() == 200
    expect send("sh1/v1", shipping("Busan Deli", "c1=550 c3=550")).status() == 409
  })
}

test "a shipping needs a customer and only takes, and no other step has a customer" {
  with_four_cartons(() => {
    for body in [
      step("shipping", "c1=550", ""),
      shipping(" ", "c1=550"),
      shipping("김".repeat(201), "c1=550"),
      shipping("Seoul Mart", ""),
      with_field("losses", `[{"reason":"dropped","grams":1}]`, shipping("Seoul Mart", "c1=550")),
      with_field("customer", `"Seoul Mart"`, step("packing", "c1=550", "c5=550")),
    ] {
      expect send("sh1/v1", body).status() == 400
    }

    expect send("sh1/v1", shipping("김".repeat(200), "c1=550")).status() == 201
  })
}

test "a trace says who was sent its cartons, and leaves out the rest of their shipment" {
  with_four_cartons(() => {
    _ = send("sh1/v1", shipping("Seoul Mart", "c1=550 c3=550"))
    expect forward_summary(recall) == ["complete", "cartons c1 c2"]
    expect get(recall).json_at("shipments")
      == `[{"customer":"Seoul Mart","entry":"sh1","version":"v1","takes":{"c1":550}}]`
    expect shipped_in_doubt(recall) == [] and grams(recall, "shipped") == (550, 550)
    expect names(get(recall), "cartons_in_plant") == ["c2"]
      and grams(recall, "in_plant") == (550, 550)
    expect shipped("/batches/c3/forward") == ["sh1/v1 c3"]
    expect forward_summary("/entries/sh1/forward") == ["complete"]
      and shipped("/entries/sh1/forward") == []
  })
}

test "a shipment of a carton that nothing makes yet is in doubt, until its maker arrives" {
  with_four_cartons(() => {
    _ = send("sh1/v1", shipping("Busan Deli", "c5=550"))
    expect forward_summary(recall) == ["incomplete", "cartons c1 c2", "missing_sources c5"]
    expect shipped(recall) == [] and shipped_in_doubt(recall) == ["sh1/v1 c5"]

    _ = send("r1/v1", step("packing", "c1=550", "c5=550"))
    expect forward_summary(recall) == ["complete", "cartons c1 c2 c5"]
    expect shipped(recall) == ["sh1/v1 c5"] and shipped_in_doubt(recall) == []
    expect names(get(recall), "cartons_in_plant") == ["c2"]
  })
}

test "a trace has the shipments of every rival, and a replaced one's are in doubt until settled" {
  with_four_cartons(() => {
    to_seoul = shipping("Seoul Mart", "c1=550")
    _ = send("sh1/a.1", to_seoul)
    _ = send("sh1/b.1", shipping("Busan Deli", "c1=550 c2=550"))
    expect forward_summary(recall) == ["complete", "cartons c1 c2", "rival_entries sh1"]
    expect shipped(recall) == ["sh1/b.1 c1 c2", "sh1/a.1 c1"]
    expect grams(recall, "shipped") == (550, 1100)
    expect names(get(recall), "cartons_in_plant") == ["c2"]
      and grams(recall, "in_plant") == (0, 550)

    _ = send("sh1/a.2", replacing(["b.1"], to_seoul))
    expect forward_summary(recall) == ["incomplete", "cartons c1 c2", "rival_entries sh1"]
    expect shipped(recall) == ["sh1/a.1 c1", "sh1/a.2 c1"]
    expect grams(recall, "shipped") == (550, 550) and shipped_in_doubt(recall) == ["sh1/b.1 c1 c2"]

    _ = send_as("supervisor", "sh1/s.1", replacing(["a.1", "a.2"], to_seoul))
    expect forward_summary(recall) == ["complete", "cartons c1 c2"]
    expect shipped(recall) == ["sh1/s.1 c1"] and shipped_in_doubt(recall) == []
  })
}

test "a carton that's shipped twice is in doubt for each trace that has a carton in the plant" {
  with_four_cartons(() => {
    _ = send("sh1/v1", shipping("Seoul Mart", "c3=550"))
    _ = send("sh2/v1", shipping("Busan Deli", "c3=550"))
    expect flags() == ["overdrawn c3"]
    expect forward_summary(recall)
      == ["incomplete", "cartons c1 c2", "cartons_in_doubt c3", "overdrawn_batches c3"]
    expect shipped(recall) == [] and shipped_in_doubt(recall) == ["sh2/v1 c3", "sh1/v1 c3"]

    expect grams(other_recall, "shipped") == (1100, 1100)
    expect grams(other_recall, "in_plant") == (550, 550)

    _ = send("sh2/v2", replacing(["v1"], shipping("Busan Deli", "c1=550")))
    expect forward_summary(recall) == ["complete", "cartons c1 c2"]
      and shipped(recall) == ["sh2/v2 c1"]
  })
}

test "once its cartons have all been shipped, only a lot's trace doubts one that's overdrawn" {
  with_four_cartons(() => {
    _ = send("sh1/v1", shipping("Seoul Mart", "c1=550 c2=550 c3=551"))
    expect forward_summary(trace_of("s1")) == ["complete", "cartons c1 c2"]
    expect forward_summary(recall)
      == ["incomplete", "cartons c1 c2", "cartons_in_doubt c3", "overdrawn_batches c3"]
  })
}

test "a shipment can be partly certain and partly in doubt" {
  with_four_cartons(() => {
    _ = send("sh1/v1", shipping("Seoul Mart", "c1=550 c3=550 c5=550"))
    expect shipped(recall) == ["sh1/v1 c1"] and shipped_in_doubt(recall) == ["sh1/v1 c5"]
  })
}

test "a batch can be shipped without being packed, and a shipping can be withdrawn" {
  with_four_cartons(() => {
    deliver("B", "Farm 8")
    _ = send("sh1/v1", shipping("Jeonju Kitchen", "B=400"))
    truck = "/entries/truck-b/forward"
    expect forward_summary(truck) == ["complete"] and shipped(truck) == ["sh1/v1 B"]
    expect grams(truck, "shipped") == (400, 400) and grams(truck, "in_plant") == (600, 600)

    _ = send("sh1/v2", replacing(["v1"], withdrawal))
    expect shipped(truck) == [] and grams(truck, "shipped") == (0, 0)
    expect grams(truck, "in_plant") == (1000, 1000)
  })
}

test "a lot is found however it's typed, whichever step added it, and after a restart" {
  with_four_cartons(() => {
    _ = send("sh1/v1", shipping("Seoul Mart", "c1=550 c3=550"))
    traced = get(recall).body
    for _ in 0..2 {
      expect get("/lots/forward?ingredient=CHILI&lot=%20c-2").body == traced
      expect get("/lots/forward?ingredient=+chili+&lot=c-2%09{"+".repeat(300)}").body == traced
      kill()
      start([])
    }

    farm = "/lots/forward?ingredient=cabbage&lot=Farm%207"
    expect forward_summary(farm) == ["complete", "cartons c1 c2 c3 c4"]
    expect shipped(farm) == ["sh1/v1 c1 c3"]
    expect grams(farm, "shipped") == (1100, 1100) and grams(farm, "in_plant") == (1100, 1100)
  })
}

test "a lot's trace needs a token, an ingredient and a lot that was added" {
  with_four_cartons(() => {
    expect anonymous().get(recall).status() == 401
    for query in [
      "ingredient=chili", "lot=C-2", "ingredient=chili&lot=", "ingredient=%20&lot=C-2",
    ] {
      expect get("/lots/forward?{query}").status() == 400
    }

    for (ingredient, lot) in [
      ("chili", "C-9"),
      ("cabbage", "C-2"),
      ("chili", "C-"),
      ("chili", "C-%202"),
      ("chili", "C-2%00"),
    ] {
      refused = get("/lots/forward?ingredient={ingredient}&lot={lot}")
      expect refused.status() == 404 and refused.text_at("error") == "unknown_lot"
    }
  })
}

test "chili with no lot, or that was left out, may have been the lot" {
  with_four_cartons(() => {
    _ = send("s2/v2", replacing(["v1"], seasoning("M2", [chili(none)])))
    expect forward_summary(recall) == ["incomplete", "cartons c1 c2", "cartons_in_doubt c3 c4"]
    expect names(get(recall), "unlabelled_entries") == ["s2"]
    expect get(other_recall).text_at("error") == "unknown_lot"
    expect forward_summary("/lots/forward?ingredient=cabbage&lot=Farm%207")[0] == "complete"
    expect not get("/entries/s1/forward").contains("unlabelled_entries")

    _ = send("s2/v3", replacing(["v2"], seasoning("M2", [])))
    expect forward_summary(recall)
      == ["incomplete", "cartons c1 c2", "cartons_in_doubt c3 c4", "unbalanced_entries s2"]
    expect names(get(recall), "unlabelled_entries") == []
    expect forward_summary(trace_of("s1")) == ["complete", "cartons c1 c2"]

    _ = send("s2/v4", replacing(["v3"], seasoning("M2", [addition("Chili", "c-2 ", 100)])))
    expect forward_summary(recall) == ["complete", "cartons c1 c2 c3 c4"]
    expect get("/entries/s2/versions/v4").json_at("work.additions")
      == `[{"ingredient":"Chili","grams":100,"lot":"c-2 "}]`
  })
}

test "a rival that adds the lot is a start, and once it's replaced it only leads to doubt" {
  with_four_cartons(() => {
    _ = send("s2/b.1", seasoning("M2", [chili("C-2")]))
    expect forward_summary(recall) == ["complete", "cartons c1 c2 c3 c4", "rival_entries s2"]

    _ = send("s2/b.2", replacing(["b.1"], seasoning("M2", [chili("C-3")])))
    expect forward_summary(recall)
      == ["incomplete", "cartons c1 c2", "cartons_in_doubt c3 c4", "rival_entries s2"]

    _ = send_as("supervisor", "s2/s.1", replacing(["v1", "b.2"], seasoning("M2", [chili("C-3")])))
    expect forward_summary(recall) == ["complete", "cartons c1 c2"]
  })
}

// It packs the 1,100 g of M into 550 g of c1, and this much of c2.
fn pack_with(c2: Int) -> Text { step("packing", "M=1100", "c1=550 c2={c2}") }

// All of A is seasoned with chili of lot C-2, to make M.
fn season_a() {
  expect send("s1/v1", seasoning("M", [chili("C-2")])).status() == 201
}

fn with_tolerance_of_20(scene: fn()) {
  with_two_trucks(() => {
    start(["TOLERANCE=20"])
    season_a()
    scene()
  })
}

// The forward traces of truck-a and of the chili, and c2's trace back.
fn three_traces() -> List<Text> {
  ["/entries/truck-a/forward", recall, "/batches/c2/back"].map(path => {
    summary(path, ["unbalanced_entries"]).join(", ")
  })
}

const all_complete: List<Text> = ["complete", "complete", "complete"]

test "drift isn't flagged and leaves traces complete, but totals and lines still show it" {
  with_tolerance_of_20(() => {
    expect send("p1/v1", pack_with(c2: 530)).int_at("totals.discrepancy") == 20
    expect get("/batches/M").json_at("lines.1")
      == `{"entry":"p1","version":"v1","step":"packing","made":0,"taken":1100,"discrepancy":20}`
    expect flags() == [] and three_traces() == all_complete
  })
}

test "an entry that loses a gram more than the tolerance is unbalanced, until it's corrected" {
  with_tolerance_of_20(() => {
    _ = send("p1/v1", pack_with(c2: 529))
    expect flags() == ["unbalanced p1"]
    expect three_traces().all(trace => trace == "incomplete, unbalanced_entries p1")

    _ = send("p1/v2", replacing(["v1"], pack_with(c2: 545)))
    expect flags() == [] and three_traces() == all_complete
  })
}

test "an entry may gain as much as the tolerance, and no more" {
  with_tolerance_of_20(() => {
    expect send("p1/v1", pack_with(c2: 570)).int_at("totals.discrepancy") == -20
    expect flags() == [] and three_traces() == all_complete
    expect forward_summary(trace_of("truck-b")) == ["complete"]

    _ = send("p1/v2", replacing(["v1"], pack_with(c2: 571)))
    expect flags() == ["unbalanced p1"]
    expect forward_summary(trace_of("truck-b"))
      == ["incomplete", "cartons_in_doubt c1 c2", "unbalanced_entries p1"]
  })
}

test "each rival has the whole tolerance, and a flag dates from the first drift" {
  with_tolerance_of_20(() => {
    drifted = send("p1/a.1", pack_with(c2: 545)).text_at("received")
    _ = send("p1/b.1", pack_with(c2: 535))
    expect flags() == ["rival_versions p1"]

    wait(1h)
    _ = send("p1/c.1", pack_with(c2: 500))
    expect flags() == ["rival_versions p1", "unbalanced p1"]
    expect get("/flags").text_at("flags.1.since") == drifted
    expect get("/flags").int_at("flags.1.standing.0.discrepancy") == 5
  })
}

test "an entry that's only unbalanced by a loss isn't doubted for a rival's drift" {
  with_tolerance_of_20(() => {
    _ = send("p1/a.1", pack_with(c2: 500))
    _ = send("p1/b.1", pack_with(c2: 570))
    expect flags() == ["rival_versions p1", "unbalanced p1"]
    expect forward_summary("/batches/B/forward") == ["complete"]
  })
}

test "a batch that's overdrawn by a gram is overdrawn, whatever the tolerance" {
  with_tolerance_of_20(() => {
    _ = send("p1/v1", step("packing", "M=1101", "c1=550 c2=550"))
    expect flags() == ["overdrawn M"]
      and back_summary("c2") == ["incomplete", "overdrawn_batches M"]
  })
}

test "a page of flags is filled past any drift, and the last one has no next" {
  with_tolerance_of_20(() => {
    for i, made in [999, 979, 1020, 980, 1021, 1001, 900, 1005] {
      _ = send("van-{i}/v1", delivery(made: made))
    }

    unbalanced: List<Text> = ["unbalanced van-1", "unbalanced van-4", "unbalanced van-6"]
    for limit in 1..=5 {
      expect flags("limit={limit}") == ["made_twice cabbage"] + unbalanced
      expect flags("limit={limit}&flag=unbalanced") == unbalanced
      first = get("/flags?limit={limit}")
      expect first.int_at("flags.size") == min(limit, 4)
      expect (first.json_at("next") == "null") == (limit >= 4)
    }
  })
}

test "the tolerance can be raised and lowered, and nothing that's saved changes" {
  with_two_trucks(() => {
    season_a()
    _ = send("p1/v1", pack_with(c2: 530))
    expect flags() == ["unbalanced p1"]
    (flagged, sheet) = (get("/flags").body, get("/sheet").body)

    for tolerance in [20, 19, 10_000, 0] {
      wait(1h)
      start(["TOLERANCE={tolerance}"])
      expect if tolerance >= 20 { flags() == [] } else { get("/flags").body == flagged }
      expect (three_traces() == all_complete) == (tolerance >= 20)
      expect get("/sheet").body == sheet
    }
  })
}

test "the server doesn't start with a tolerance that isn't 0 to 10,000 whole grams" {
  with_server(() => {
    kill()
    for value in ["-1", "2.5", "10001", "20g"] {
      ended = run_command("TOLERANCE={value}")
      expect ended.exit_code == 2
        and ended.stderr.contains("TOLERANCE")
        and ended.stderr.contains("0 to 10000")
    }
  })
}

test "a lot's trace doubts an overdrawn batch, which a late entry may have topped up with the lot" {
  with_two_trucks(() => {
    _ = send("s1/v1", adding([chili("C-2")], step("seasoning", "A=500", "N=600")))
    _ = send("p0/v1", step("packing", "N=600", "c0=600"))
    _ = send("s2/v1", adding([chili("C-3")], step("seasoning", "A=500", "M=600")))
    _ = send("p1/v1", step("packing", "M=1700", "c1=1700"))
    expect forward_summary(recall)
      == ["incomplete", "cartons c0", "cartons_in_doubt c1", "overdrawn_batches M"]
    expect forward_summary(trace_of("s1")) == ["complete", "cartons c0"]

    _ = send("s3/v1", adding([chili("C-2")], step("seasoning", "B=1000", "M=1100")))
    expect forward_summary(recall) == ["incomplete", "cartons c0 c1", "batches_made_twice M"]
  })
}

const ginger_recall = "/lots/forward?ingredient=ginger&lot=G-1"

// p1 adds this much ginger, and p2 gains 15 g, which is within the tolerance.
fn with_ginger(grams: Int, scene: fn()) {
  with_two_trucks(() => {
    start(["TOLERANCE=20"])
    spices = [addition("ginger", "G-1", grams), chili("C-2")]
    _ = send("p1/v1", adding(spices, step("packing", "A=1000", "c1={1100 + grams}")))
    _ = send("p2/v1", step("packing", "B=1000", "c2=1015"))
    scene()
  })
}

test "a lot with an addition of at most twice the tolerance doubts any gain, but no loss" {
  with_ginger(each(15, 40), () => {
    expect flags() == [] and forward_summary(recall) == ["complete", "cartons c1"]
    expect forward_summary(ginger_recall)
      == ["incomplete", "cartons c1", "cartons_in_doubt c2", "unbalanced_entries p2"]

    _ = send("p2/v2", replacing(["v1"], step("packing", "B=1000", "c2=985")))
    expect forward_summary(ginger_recall) == ["complete", "cartons c1"]
  })
}

test "a lot whose additions are all larger than that goes by the tolerance" {
  with_ginger(41, () => expect forward_summary(ginger_recall) == ["complete", "cartons c1"])
}

// The first five are one ingredient and lot, as different tablets send them.
const typed_lots: List<(Text, Text)> = [
  ("고추", "C-2"),
  ("고추", "C-2\u{a0}"),
  ("고추", "\u{3000}c-2"),
  ("\u{1100}\u{1169}\u{110e}\u{116e}", "C-2"),
  ("고추", "\u{ff23}\u{ff0d}\u{ff12}"),
  ("고추", "C 2"),
]

fn pack_spiced(i: Int, ingredient: Str, lot: Str) -> Reply {
  send("p{i}/v1", adding([addition(ingredient, lot, 10)], step("packing", "A=100", "c{i}=110")))
}

test "lots that look the same are traced together, and each is kept as it was typed" {
  with_two_trucks(() => {
    for i, typed in typed_lots { expect pack_spiced(i + 1, typed.0, typed.1).status() == 201 }
    if each(false, true) { start([]) }

    traced = get(recall_of("고추", "C-2")).body
    expect forward_summary(recall_of("고추", "C-2")) == ["complete", "cartons c1 c2 c3 c4 c5"]
    expect forward_summary(recall_of("고추", "C 2")) == ["complete", "cartons c6"]
    for (ingredient, lot) in typed_lots[..5] {
      expect get(recall_of(ingredient, lot)).body == traced
    }

    for i, typed in typed_lots {
      shown = get("/entries/p{i + 1}/versions/v1")
      expect (shown.text_at("work.additions.0.ingredient"), shown.text_at("work.additions.0.lot"))
        == typed
      expect pack_spiced(i + 1, typed.0, typed.1).status() == 200
      expect pack_spiced(i + 1, "고추", "C-2").status() == if i == 0 { 200 } else { 409 }
    }
  })
}

test "the lots that NFKC makes longest are recorded, and told apart by their last character" {
  with_two_trucks(() => {
    (longest, other) = ("\u{fdfa}".repeat(200), "\u{fdfa}".repeat(199) + "x")
    expect pack_spiced(1, longest, longest).status() == 201
    expect pack_spiced(2, longest, other).status() == 201
    if each(false, true) { start([]) }
    expect forward_summary(recall_of(longest, longest)) == ["complete", "cartons c1"]
    expect get(recall_of(other, longest)).text_at("error") == "unknown_lot"
    expect get(recall_of("고추", longest.repeat(10))).text_at("error") == "unknown_lot"
  })
}

test "the server starts on a full disk, and still finds what a lot's trace has to doubt" {
  with_four_cartons(() => {
    _ = send("s2/v2", replacing(["v1"], seasoning("M2", [addition("chili", none, 99)])))
    before = get(recall)
    expect names(before, "unlabelled_entries") == ["s2"]
    expect names(before, "unbalanced_entries") == ["s2"]

    kill()
    set_disk_fault(:full)
    start([])
    expect get(recall).body == before.body
  })
}

test "when two loaders scan one carton at the same moment, both shipments are in doubt" {
  with_four_cartons(() => {
    tablets = ["tablet-a", "tablet-b"]
    statuses = simulate(only: [], () => tasks.map_index(2, i => {
      send_as(tablets[i], "sh{i}/v1", shipping("Seoul Mart", "c3=550")).status()
    }))

    expect statuses == [201, 201] and flags() == ["overdrawn c3"]
    expect shipped_in_doubt(recall) == ["sh0/v1 c3", "sh1/v1 c3"]
  })
}

test "when two stations weigh one packing at the same moment, drift doesn't hide a mistake" {
  with_tolerance_of_20(() => {
    (tablets, c2) = (["tablet-a", "tablet-b"], [570, 571])
    statuses = simulate(only: [], () => tasks.map_index(2, i => {
      send_as(tablets[i], "p1/v{i}", pack_with(c2[i])).status()
    }))

    expect statuses == [201, 201] and flags() == ["rival_versions p1", "unbalanced p1"]
  })
}

// The whole plant shares one sheet, so the two tests below are about roles and strangers.
fn set_up_plant(name: Str) -> Customer {
  _ = send("truck-{name}/v1", delivery(name, ingredient: "배추"))
  _ = send("pack-{name}/a", step("packing", "{name}=1100", "carton-{name}=1100"))
  _ = send("pack-{name}/b", step("packing", "{name}=900", "carton-{name}=900"))
  _ = send("pack-{name}/c", replacing(["b"], withdrawal))
  for rival in ["a", "b"] { _ = send("van-{name}/{rival}", delivery("brine")) }
  _ = send_as("supervisor", "van-{name}/s", replacing(["a", "b"], delivery("brine")))
  for kind in ["salting", "rinsing", "seasoning"] {
    mix = step(kind, "{name}=1 brine=2", "{kind}-1=1 {kind}-2=1")
    _ = send("{kind}-{name}/v1", with_field("losses", `[{"reason":"spilled","grams":1}]`, mix))
  }

  _ = send("ship-{name}/v1", shipping("Seoul Mart", "carton-{name}=1 brine=1"))
  _ = get("/batches/{name}")
  _ = get(recall_of("배추", "Farm 7"))
  Customer {
    people: [client("supervisor"), client("tablet-a"), client("inspector")],
    refused: [(client("inspector"), "POST PUT PATCH DELETE /*")],
  }
}

test "strangers see nothing, and quality staff change nothing" {
  set_time_limit(5m)
  access_test.run(with_server, set_up_plant, [:shared("/*")])
}

test "no sequence of requests breaks a rule or causes a panic" (seed: request_search.Seed) {
  request_search.run(with_server, seed, set_up_plant)
}

test "shipments are sorted by the bytes of their customers" {
  with_two_trucks(() => {
    for i, customer in ["abc", "전주", "Zen"] {
      _ = send("sh{i + 1}/v1", shipping(customer, "A=100"))
    }

    truck = "/entries/truck-a/forward"
    expect shipped(truck) == ["sh3/v1 A", "sh1/v1 A", "sh2/v1 A"]
    expect [0, 1, 2].map(i => get(truck).text_at("shipments.{i}.customer"))
      == ["Zen", "abc", "전주"]
    expect grams(truck, "shipped") == (300, 300) and grams(truck, "in_plant") == (700, 700)
  })
}

test "an empty tolerance is 0, and a whole number may be written as a decimal" {
  with_two_trucks(() => {
    _ = send("p1/v1", step("packing", "A=1000", "c1=980"))
    _ = send("p2/v1", step("packing", "B=1000", "c2=979"))
    start(["TOLERANCE="])
    expect flags() == ["unbalanced p1", "unbalanced p2"]
    start(["TOLERANCE=20.0"])
    expect flags() == ["unbalanced p2"]
    start(["TOLERANCE=1e3"])
    expect flags() == []
  })
}

test "the health check needs no token" {
  with_server(() => expect anonymous().get("/healthz").status() == 200)
}
