// The sheets that scenes on several subjects start from.
import /src/main { with_server }
import ./bodies { chili, delivery, seasoning, step }
import ./calls { send }

// The entry truck-a delivers 1,000 g of cabbage as batch A, and so on.
pub fn deliver(batch: Str, lot: Str = "Farm 7") {
  expect send("truck-{batch.lower_ascii()}/v1", delivery(batch, lot)).status() == 201
}

pub fn with_two_trucks(scene: fn()) {
  with_server(() => {
    deliver("A", "Farm 7")
    deliver("B", "Farm 8")
    scene()
  })
}

// One delivery of cabbage. Chili of lot C-2 goes into c1 and c2, and of lot C-3 into c3 and c4.
pub fn with_four_cartons(scene: fn()) {
  with_server(() => {
    for (at, body) in [
      ("truck-a/v1", delivery("A", grams: 2000)),
      ("s1/v1", seasoning("M1", [chili("C-2")])),
      ("s2/v1", seasoning("M2", [chili("C-3")])),
      ("p1/v1", step("packing", "M1=1100", "c1=550 c2=550")),
      ("p2/v1", step("packing", "M2=1100", "c3=550 c4=550")),
    ] {
      expect send(at, body).status() == 201
    }

    scene()
  })
}

// The traces of those two lots of chili.
pub const recall = "/lots/forward?ingredient=chili&lot=C-2"
pub const other_recall = "/lots/forward?ingredient=chili&lot=C-3"
