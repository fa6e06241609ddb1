// The trace of a supplier's lot.
import server/scenarios { Reply, anonymous, kill, set_disk_fault, start }
import ./bodies { adding, addition, chili, replacing, seasoning, shipping, step }
import ./calls { forward_summary, get, grams, names, recall_of, send, send_as, shipped, trace_of }
import ./sheets { other_recall, recall, with_four_cartons, with_two_trucks }

with scenarios

test "a lot's trace needs a token, an ingredient and a lot that was added" {
  with_four_cartons(() => {
    expect anonymous().get(recall).status() == 401
    for query in [
      "ingredient=chili", "lot=C-2", "ingredient=chili&lot=", "ingredient=%20&lot=C-2",
    ] {
      expect get("/lots/forward?{query}").status() == 400
    }

    for (ingredient, lot) in [
      ("chili", "C-9"),
      ("cabbage", "C-2"),
      ("chili", "C-"),
      ("chili", "C-%202"),
      ("chili", "C-2%00"),
    ] {
      refused = get("/lots/forward?ingredient={ingredient}&lot={lot}")
      expect refused.status() == 404 and refused.text_at("error") == "unknown_lot"
    }
  })
}

test "a lot is found however it's typed, whichever step added it, and after a restart" {
  with_four_cartons(() => {
    _ = send("sh1/v1", shipping("Seoul Mart", "c1=550 c3=550"))
    traced = get(recall).body
    for _ in 0..2 {
      expect get("/lots/forward?ingredient=CHILI&lot=%20c-2").body == traced
      expect get("/lots/forward?ingredient=+chili+&lot=c-2%09{"+".repeat(300)}").body == traced
      kill()
      start([])
    }

    farm = "/lots/forward?ingredient=cabbage&lot=Farm%207"
    expect forward_summary(farm) == ["complete", "cartons c1 c2 c3 c4"]
    expect shipped(farm) == ["sh1/v1 c1 c3"]
    expect grams(farm, "shipped") == (1100, 1100) and grams(farm, "in_plant") == (1100, 1100)
  })
}

// The first five are one ingredient and lot, as different tablets send them.
const typed_lots: List<(Text, Text)> = [
  ("고추", "C-2"),
  ("고추", "C-2\u{a0}"),
  ("고추", "\u{3000}c-2"),
  ("\u{1100}\u{1169}\u{110e}\u{116e}", "C-2"),
  ("고추", "\u{ff23}\u{ff0d}\u{ff12}"),
  ("고추", "C 2"),
]

fn pack_spiced(i: Int, ingredient: Str, lot: Str) -> Reply {
  send("p{i}/v1", adding([addition(ingredient, lot, 10)], step("packing", "A=100", "c{i}=110")))
}

test "lots that look the same are traced together, and each is kept as it was typed" {
  with_two_trucks(() => {
    for i, typed in typed_lots { expect pack_spiced(i + 1, typed.0, typed.1).status() == 201 }
    if each(false, true) { start([]) }

    traced = get(recall_of("고추", "C-2")).body
    expect forward_summary(recall_of("고추", "C-2")) == ["complete", "cartons c1 c2 c3 c4 c5"]
    expect forward_summary(recall_of("고추", "C 2")) == ["complete", "cartons c6"]
    for (ingredient, lot) in typed_lots[..5] {
      expect get(recall_of(ingredient, lot)).body == traced
    }

    for i, typed in typed_lots {
      shown = get("/entries/p{i + 1}/versions/v1")
      expect (shown.text_at("work.additions.0.ingredient"), shown.text_at("work.additions.0.lot"))
        == typed
      expect pack_spiced(i + 1, typed.0, typed.1).status() == 200
      expect pack_spiced(i + 1, "고추", "C-2").status() == if i == 0 { 200 } else { 409 }
    }
  })
}

test "the lots that NFKC makes longest are recorded, and told apart by their last character" {
  with_two_trucks(() => {
    (longest, other) = ("\u{fdfa}".repeat(200), "\u{fdfa}".repeat(199) + "x")
    expect pack_spiced(1, longest, longest).status() == 201
    expect pack_spiced(2, longest, other).status() == 201
    if each(false, true) { start([]) }
    expect forward_summary(recall_of(longest, longest)) == ["complete", "cartons c1"]
    expect get(recall_of(other, longest)).text_at("error") == "unknown_lot"
    expect get(recall_of("고추", longest.repeat(10))).text_at("error") == "unknown_lot"
  })
}

test "a rival that adds the lot is a start, and once it's replaced it only leads to doubt" {
  with_four_cartons(() => {
    _ = send("s2/b.1", seasoning("M2", [chili("C-2")]))
    expect forward_summary(recall) == ["complete", "cartons c1 c2 c3 c4", "rival_entries s2"]

    _ = send("s2/b.2", replacing(["b.1"], seasoning("M2", [chili("C-3")])))
    expect forward_summary(recall)
      == ["incomplete", "cartons c1 c2", "cartons_in_doubt c3 c4", "rival_entries s2"]

    _ = send_as("supervisor", "s2/s.1", replacing(["v1", "b.2"], seasoning("M2", [chili("C-3")])))
    expect forward_summary(recall) == ["complete", "cartons c1 c2"]
  })
}

test "chili with no lot, or that was left out, may have been the lot" {
  with_four_cartons(() => {
    _ = send("s2/v2", replacing(["v1"], seasoning("M2", [chili(none)])))
    expect forward_summary(recall) == ["incomplete", "cartons c1 c2", "cartons_in_doubt c3 c4"]
    expect names(get(recall), "unlabelled_entries") == ["s2"]
    expect get(other_recall).text_at("error") == "unknown_lot"
    expect forward_summary("/lots/forward?ingredient=cabbage&lot=Farm%207")[0] == "complete"
    expect not get("/entries/s1/forward").contains("unlabelled_entries")

    _ = send("s2/v3", replacing(["v2"], seasoning("M2", [])))
    expect forward_summary(recall)
      == ["incomplete", "cartons c1 c2", "cartons_in_doubt c3 c4", "unbalanced_entries s2"]
    expect names(get(recall), "unlabelled_entries") == []
    expect forward_summary(trace_of("s1")) == ["complete", "cartons c1 c2"]

    _ = send("s2/v4", replacing(["v3"], seasoning("M2", [addition("Chili", "c-2 ", 100)])))
    expect forward_summary(recall) == ["complete", "cartons c1 c2 c3 c4"]
    expect get("/entries/s2/versions/v4").json_at("work.additions")
      == `[{"ingredient":"Chili","grams":100,"lot":"c-2 "}]`
  })
}

test "a lot's trace doubts an overdrawn batch, which a late entry may have topped up with the lot" {
  with_two_trucks(() => {
    _ = send("s1/v1", adding([chili("C-2")], step("seasoning", "A=500", "N=600")))
    _ = send("p0/v1", step("packing", "N=600", "c0=600"))
    _ = send("s2/v1", adding([chili("C-3")], step("seasoning", "A=500", "M=600")))
    _ = send("p1/v1", step("packing", "M=1700", "c1=1700"))
    expect forward_summary(recall)
      == ["incomplete", "cartons c0", "cartons_in_doubt c1", "overdrawn_batches M"]
    expect forward_summary(trace_of("s1")) == ["complete", "cartons c0"]

    _ = send("s3/v1", adding([chili("C-2")], step("seasoning", "B=1000", "M=1100")))
    expect forward_summary(recall) == ["incomplete", "cartons c0 c1", "batches_made_twice M"]
  })
}

test "the server starts on a full disk, and still finds what a lot's trace has to doubt" {
  with_four_cartons(() => {
    _ = send("s2/v2", replacing(["v1"], seasoning("M2", [addition("chili", none, 99)])))
    before = get(recall)
    expect names(before, "unlabelled_entries") == ["s2"]
    expect names(before, "unbalanced_entries") == ["s2"]

    kill()
    set_disk_fault(:full)
    start([])
    expect get(recall).body == before.body
  })
}
