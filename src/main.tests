// These tests run the real server on a simulated network, disk and clock. The ones here are of who
// may call it, and those on each other subject have a file in scenes/.
//
// A race is written with `simulate(only: [], …)`, in which there are no faults, and just the order
// of the server's tasks changes.
import server/access_test { Customer }
import server/request_search
import server/scenarios { anonymous, kill, run_command }
import ./scenes/bodies { delivery, replacing, shipping, step, with_field, withdrawal }
import ./scenes/calls { client, get, recall_of, send, send_as }

with scenarios

pub fn with_server(scene: fn()) {
  settings: List<Text> = [
    "STATION_TOKENS=tablet-a:token-of-the-tablet-a,tablet-b:token-of-the-tablet-b",
    "SUPERVISOR_TOKENS=supervisor:token-of-the-supervisor",
    "QUALITY_TOKENS=inspector:token-of-the-inspector",
  ]

  scenarios.run(main, settings: settings, scene)
}

test "only stations and supervisors record" {
  with_server(() => {
    expect anonymous().put("/entries/truck/versions/v1", delivery()).status() == 401
    expect send_as("stranger", "truck/v1", delivery()).status() == 401
    expect send_as("inspector", "truck/v1", delivery()).status() == 403
    expect send_as("supervisor", "truck/v1", delivery()).status() == 201
  })
}

test "the server doesn't start if two roles share a token" {
  with_server(() => {
    kill()
    for shared_token in [
      "STATION_TOKENS=tablet-a:token-of-the-supervisor",
      "QUALITY_TOKENS=inspector:token-of-the-supervisor",
      "QUALITY_TOKENS=inspector:token-of-the-tablet-a",
    ] {
      ended = run_command(shared_token)
      expect ended.exit_code == 2 and ended.stderr.contains("shares a token with another role")
    }
  })
}

test "the health check needs no token" {
  with_server(() => expect anonymous().get("/healthz").status() == 200)
}

// The whole plant shares one sheet, so the two tests below are about roles and strangers.
fn set_up_plant(name: Str) -> Customer {
  _ = send("truck-{name}/v1", delivery(name, ingredient: "배추"))
  _ = send("pack-{name}/a", step("packing", "{name}=1100", "carton-{name}=1100"))
  _ = send("pack-{name}/b", step("packing", "{name}=900", "carton-{name}=900"))
  _ = send("pack-{name}/c", replacing(["b"], withdrawal))
  for rival in ["a", "b"] { _ = send("van-{name}/{rival}", delivery("brine")) }
  _ = send_as("supervisor", "van-{name}/s", replacing(["a", "b"], delivery("brine")))
  for kind in ["salting", "rinsing", "seasoning"] {
    mix = step(kind, "{name}=1 brine=2", "{kind}-1=1 {kind}-2=1")
    _ = send("{kind}-{name}/v1", with_field("losses", `[{"reason":"spilled","grams":1}]`, mix))
  }

  _ = send("ship-{name}/v1", shipping("Seoul Mart", "carton-{name}=1 brine=1"))
  _ = get("/batches/{name}")
  _ = get(recall_of("배추", "Farm 7"))
  Customer {
    people: [client("supervisor"), client("tablet-a"), client("inspector")],
    refused: [(client("inspector"), "POST PUT PATCH DELETE /*")],
  }
}

test "strangers see nothing, and quality staff change nothing" {
  set_time_limit(5m)
  access_test.run(with_server, set_up_plant, [:shared("/*")])
}

test "no sequence of requests breaks a rule or causes a panic" (seed: request_search.Seed) {
  request_search.run(with_server, seed, set_up_plant)
}
