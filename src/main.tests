// These tests run the real server on a simulated network, disk and clock.
import server/scenarios { Reply, TestClient, anonymous, as_user, kill, start }

with scenarios

fn with_server(scene: fn()) {
  settings: List<Text> = [
    "STATION_TOKENS=tablet-a:token-of-the-tablet-a,tablet-b:token-of-the-tablet-b",
    "SUPERVISOR_TOKENS=supervisor:token-of-the-supervisor",
    "QUALITY_TOKENS=inspector:token-of-the-inspector",
  ]

  scenarios.run(main, settings: settings, scene)
}

fn client(name: Str) -> TestClient {
  as_user(name).with_header("authorization", "Bearer token-of-the-{name}")
}

// `at` is an entry and a version, as in "salt/v1".
fn send_as(name: Str, at: Str, body: Str) -> Reply {
  client(name).put("/entries/{at.replace("/", "/versions/")}", body)
}

fn send(at: Str, body: Str) -> Reply { send_as("tablet-a", at, body) }

const delivery = `{"step":"delivery","makes":{"cabbage":1000},`
  + `"additions":[{"ingredient":"배추","grams":1000,"lot":"Farm 7"}]}`

test "a version survives a crash, can be sent again, and can't be overwritten" {
  with_server(() => {
    expect send("truck/v1", delivery).status() == 201
    kill()
    start([])
    expect send_as("tablet-b", "truck/v1", delivery).status() == 200
    expect send("truck/v1", delivery.replace("1000", "999")).text_at("error") == "version_taken"
  })
}

test "only stations and supervisors record" {
  with_server(() => {
    expect anonymous().put("/entries/truck/versions/v1", delivery).status() == 401
    expect send_as("stranger", "truck/v1", delivery).status() == 401
    expect send_as("inspector", "truck/v1", delivery).status() == 403
    expect send_as("supervisor", "truck/v1", delivery).status() == 201
  })
}

test "a weight is a whole number of grams, under a name that's given once" {
  with_server(() => {
    for makes in [
      `"a":0`,
      `"a":-1`,
      `"a":1.5`,
      `"a":1000000001`,
      `"a b":1`,
      `"..":1`,
      `"":1`,
      `"a":1,"a":2`,
    ] {
      expect send("truck/v1", delivery.replace(`"cabbage":1000`, makes)).status() == 400
    }
  })
}

fn get(path: Str) -> Reply { client("inspector").get(path) }

test "an entry that doesn't balance is kept, and shows its discrepancy" {
  with_server(() => {
    reply = send("truck/v1", delivery.replace(`"cabbage":1000`, `"cabbage":997`))
    expect reply.status() == 201 and reply.int_at("totals.discrepancy") == 3

    shown = get("/entries/truck/versions/v1")
    expect shown.body == reply.body
    expect shown.text_at("author") == "tablet-a"
    expect shown.text_at("work.additions.0.ingredient") == "배추"
    expect get("/entries/truck/versions/v2").status() == 404
  })
}

test "an entry that makes no sense is refused" {
  with_server(() => {
    reply = send("salt/v1", `{"step":"salting","makes":{"tub":5}}`)
    expect reply.status() == 400 and reply.text_at("error") == "no_source"
    expect get("/entries/salt/versions/v1").status() == 404
  })
}
