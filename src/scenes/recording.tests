// What a station may send, and that each version is kept once, as it was sent.
import tasks
import server/scenarios { Reply, kill, start }
import /src/main { with_server }
import ./bodies { adding, addition, delivery, step, with_field }
import ./calls { flags, get, left, send, send_as }
import ./sheets { with_two_trucks }

with scenarios

test "a version survives a crash, can be sent again, and can't be overwritten" {
  with_server(() => {
    expect send("truck/v1", delivery()).status() == 201
    kill()
    start([])
    expect send_as("tablet-b", "truck/v1", delivery()).status() == 200
    expect send("truck/v1", delivery(grams: 999)).text_at("error") == "version_taken"
  })
}

test "a repeat may list its batches in another order, but not its additions" {
  with_two_trucks(() => {
    (pepper, garlic) = (addition("chili", none, 60), addition("garlic", none, 40))
    mix = step("seasoning", "A=500 B=500", "M=1100")
    expect send("s1/v1", adding([pepper, garlic], mix)).status() == 201

    swapped = step("seasoning", "B=500 A=500", "M=1100")
    expect send("s1/v1", adding([pepper, garlic], swapped)).status() == 200
    refused = send("s1/v1", adding([garlic, pepper], mix))
    expect refused.status() == 409 and refused.text_at("error") == "version_taken"
  })
}

// A delivery whose batches are written by hand, so that they can be malformed.
fn delivery_with(field: Str, batches: Str) -> Text {
  with_field(field, batches, adding([addition("cabbage", "Farm 7", 1000)], `{"step":"delivery"}`))
}

test "a weight is a whole number of grams, under a name that's given once" {
  with_server(() => {
    for makes in [
      `"a":0`,
      `"a":-1`,
      `"a":1.5`,
      `"a":1000000001`,
      `"a b":1`,
      `"..":1`,
      `"":1`,
      `"a":1,"a":2`,
    ] {
      expect send("truck/v1", delivery_with("makes", "\{{makes}}")).status() == 400
    }

    expect send("truck/v1", delivery_with("makes", `{"a":1}`)).status() == 201
  })
}

test "a misspelled field is refused, so that its weights aren't dropped" {
  with_server(() => {
    expect send("truck/v1", delivery_with("make", `{"cabbage":1000}`)).status() == 400
  })
}

test "an entry that makes no sense is refused" {
  with_server(() => {
    reply = send("salt/v1", `{"step":"salting","makes":{"tub":5}}`)
    expect reply.status() == 400 and reply.text_at("error") == "no_source"
    expect get("/entries/salt/versions/v1").status() == 404
  })
}

test "an entry that doesn't balance is kept, and shows its discrepancy" {
  with_server(() => {
    reply = send("truck/v1", delivery(ingredient: "배추", made: 997))
    expect reply.status() == 201 and reply.int_at("totals.discrepancy") == 3

    shown = get("/entries/truck/versions/v1")
    expect shown.body == reply.body
    expect shown.text_at("author") == "tablet-a"
    expect shown.text_at("work.additions.0.ingredient") == "배추"
    expect get("/entries/truck/versions/v2").status() == 404
  })
}

fn send_salting(i: Int) -> Reply {
  send("salt-{i}/v1", step("salting", "cabbage=400", "tub-{i}=400"))
}

// This runs many times, each with a different fault: a crash, a power loss, a full disk and so on.
test "whatever fails, an acknowledged entry is kept and a retry doesn't count twice" {
  with_server(() => {
    _ = send("truck/v1", delivery())
    replies = simulate(() => tasks.map_index(3, i => send_salting(i)))

    for i, reply in replies {
      is_kept = get("/entries/salt-{i}").status() == 200
      if reply.end is :status(201) { expect is_kept }
      expect send_salting(i).status() == if is_kept { 200 } else { 201 }
    }

    expect left("cabbage") == (-200, -200) and flags() == ["overdrawn cabbage"]
  })
}
