// Drift in the scales, and the setting TOLERANCE.
import tasks
import server/scenarios { kill, run_command, start, wait }
import /src/main { with_server }
import ./bodies { adding, addition, chili, delivery, replacing, seasoning, step }
import ./calls { back_summary, flags, forward_summary, get, send, send_as, summary, trace_of }
import ./sheets { recall, with_two_trucks }

with scenarios

test "the server doesn't start with a tolerance that isn't 0 to 10,000 whole grams" {
  with_server(() => {
    kill()
    for value in ["-1", "2.5", "10001", "20g"] {
      ended = run_command("TOLERANCE={value}")
      expect ended.exit_code == 2
        and ended.stderr.contains("TOLERANCE")
        and ended.stderr.contains("0 to 10000")
    }
  })
}

test "an empty tolerance is 0, and a whole number may be written as a decimal" {
  with_two_trucks(() => {
    _ = send("p1/v1", step("packing", "A=1000", "c1=980"))
    _ = send("p2/v1", step("packing", "B=1000", "c2=979"))
    start(["TOLERANCE="])
    expect flags() == ["unbalanced p1", "unbalanced p2"]
    start(["TOLERANCE=20.0"])
    expect flags() == ["unbalanced p2"]
    start(["TOLERANCE=1e3"])
    expect flags() == []
  })
}

// It packs the 1,100 g of M into 550 g of c1, and this much of c2.
fn pack_with(c2: Int) -> Text { step("packing", "M=1100", "c1=550 c2={c2}") }

// All of A is seasoned with chili of lot C-2, to make M.
fn season_a() {
  expect send("s1/v1", seasoning("M", [chili("C-2")])).status() == 201
}

// The forward traces of truck-a and of the chili, and c2's trace back.
fn three_traces() -> List<Text> {
  ["/entries/truck-a/forward", recall, "/batches/c2/back"].map(path => {
    summary(path, ["unbalanced_entries"]).join(", ")
  })
}

const all_complete: List<Text> = ["complete", "complete", "complete"]

test "the tolerance can be raised and lowered, and nothing that's saved changes" {
  with_two_trucks(() => {
    season_a()
    _ = send("p1/v1", pack_with(c2: 530))
    expect flags() == ["unbalanced p1"]
    (flagged, sheet) = (get("/flags").body, get("/sheet").body)

    for tolerance in [20, 19, 10_000, 0] {
      wait(1h)
      start(["TOLERANCE={tolerance}"])
      expect if tolerance >= 20 { flags() == [] } else { get("/flags").body == flagged }
      expect (three_traces() == all_complete) == (tolerance >= 20)
      expect get("/sheet").body == sheet
    }
  })
}

fn with_tolerance_of_20(scene: fn()) {
  with_two_trucks(() => {
    start(["TOLERANCE=20"])
    season_a()
    scene()
  })
}

test "drift isn't flagged and leaves traces complete, but totals and lines still show it" {
  with_tolerance_of_20(() => {
    expect send("p1/v1", pack_with(c2: 530)).int_at("totals.discrepancy") == 20
    expect get("/batches/M").json_at("lines.1")
      == `{"entry":"p1","version":"v1","step":"packing","made":0,"taken":1100,"discrepancy":20}`
    expect flags() == [] and three_traces() == all_complete
  })
}

test "an entry that loses a gram more than the tolerance is unbalanced, until it's corrected" {
  with_tolerance_of_20(() => {
    _ = send("p1/v1", pack_with(c2: 529))
    expect flags() == ["unbalanced p1"]
    expect three_traces().all(trace => trace == "incomplete, unbalanced_entries p1")

    _ = send("p1/v2", replacing(["v1"], pack_with(c2: 545)))
    expect flags() == [] and three_traces() == all_complete
  })
}

test "an entry may gain as much as the tolerance, and no more" {
  with_tolerance_of_20(() => {
    expect send("p1/v1", pack_with(c2: 570)).int_at("totals.discrepancy") == -20
    expect flags() == [] and three_traces() == all_complete
    expect forward_summary(trace_of("truck-b")) == ["complete"]

    _ = send("p1/v2", replacing(["v1"], pack_with(c2: 571)))
    expect flags() == ["unbalanced p1"]
    expect forward_summary(trace_of("truck-b"))
      == ["incomplete", "cartons_in_doubt c1 c2", "unbalanced_entries p1"]
  })
}

test "each rival has the whole tolerance, and a flag dates from the first drift" {
  with_tolerance_of_20(() => {
    drifted = send("p1/a.1", pack_with(c2: 545)).text_at("received")
    _ = send("p1/b.1", pack_with(c2: 535))
    expect flags() == ["rival_versions p1"]

    wait(1h)
    _ = send("p1/c.1", pack_with(c2: 500))
    expect flags() == ["rival_versions p1", "unbalanced p1"]
    expect get("/flags").text_at("flags.1.since") == drifted
    expect get("/flags").int_at("flags.1.standing.0.discrepancy") == 5
  })
}

test "when two stations weigh one packing at the same moment, drift doesn't hide a mistake" {
  with_tolerance_of_20(() => {
    (tablets, c2) = (["tablet-a", "tablet-b"], [570, 571])
    statuses = simulate(only: [], () => tasks.map_index(2, i => {
      send_as(tablets[i], "p1/v{i}", pack_with(c2[i])).status()
    }))

    expect statuses == [201, 201] and flags() == ["rival_versions p1", "unbalanced p1"]
  })
}

test "an entry that's only unbalanced by a loss isn't doubted for a rival's drift" {
  with_tolerance_of_20(() => {
    _ = send("p1/a.1", pack_with(c2: 500))
    _ = send("p1/b.1", pack_with(c2: 570))
    expect flags() == ["rival_versions p1", "unbalanced p1"]
    expect forward_summary("/batches/B/forward") == ["complete"]
  })
}

test "a batch that's overdrawn by a gram is overdrawn, whatever the tolerance" {
  with_tolerance_of_20(() => {
    _ = send("p1/v1", step("packing", "M=1101", "c1=550 c2=550"))
    expect flags() == ["overdrawn M"]
      and back_summary("c2") == ["incomplete", "overdrawn_batches M"]
  })
}

test "a page of flags is filled past any drift, and the last one has no next" {
  with_tolerance_of_20(() => {
    for i, made in [999, 979, 1020, 980, 1021, 1001, 900, 1005] {
      _ = send("van-{i}/v1", delivery(made: made))
    }

    unbalanced: List<Text> = ["unbalanced van-1", "unbalanced van-4", "unbalanced van-6"]
    for limit in 1..=5 {
      expect flags("limit={limit}") == ["made_twice cabbage"] + unbalanced
      expect flags("limit={limit}&flag=unbalanced") == unbalanced
      first = get("/flags?limit={limit}")
      expect first.int_at("flags.size") == min(limit, 4)
      expect (first.json_at("next") == "null") == (limit >= 4)
    }
  })
}

const ginger_recall = "/lots/forward?ingredient=ginger&lot=G-1"

// p1 adds this much ginger, and p2 gains 15 g, which is within the tolerance.
fn with_ginger(grams: Int, scene: fn()) {
  with_two_trucks(() => {
    start(["TOLERANCE=20"])
    spices = [addition("ginger", "G-1", grams), chili("C-2")]
    _ = send("p1/v1", adding(spices, step("packing", "A=1000", "c1={1100 + grams}")))
    _ = send("p2/v1", step("packing", "B=1000", "c2=1015"))
    scene()
  })
}

test "a lot with an addition of at most twice the tolerance doubts any gain, but no loss" {
  with_ginger(each(15, 40), () => {
    expect flags() == [] and forward_summary(recall) == ["complete", "cartons c1"]
    expect forward_summary(ginger_recall)
      == ["incomplete", "cartons c1", "cartons_in_doubt c2", "unbalanced_entries p2"]

    _ = send("p2/v2", replacing(["v1"], step("packing", "B=1000", "c2=985")))
    expect forward_summary(ginger_recall) == ["complete", "cartons c1"]
  })
}

test "a lot whose additions are all larger than that goes by the tolerance" {
  with_ginger(41, () => expect forward_summary(ginger_recall) == ["complete", "cartons c1"])
}
