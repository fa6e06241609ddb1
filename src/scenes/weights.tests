// A batch's weight, and the flags that the supervisor sees.
import tasks
import server/scenarios { wait }
import /src/main { with_server }
import ./bodies { delivery, replacing, step, withdrawal }
import ./calls { flags, get, left, send, send_as }

with scenarios

test "a batch that's taken before it's made is joined up when its maker arrives" {
  with_server(() => {
    expect send("salt/v1", step("salting", "cabbage=600", "tub=590")).status() == 201
    expect left("cabbage") == (-600, -600)

    _ = send("truck/v1", delivery())
    expect left("cabbage") == (400, 400)
    expect get("/batches/cabbage").json_at("lines.1")
      == `{"entry":"salt","version":"v1","step":"salting","made":0,"taken":600,"discrepancy":10}`
  })
}

test "a batch's weight spans its rivals, and is exact again once they're settled" {
  with_server(() => {
    _ = send("truck/v1", delivery())
    _ = send("salt/a", step("salting", "cabbage=600", "tub=600"))
    _ = send("salt/b", step("salting", "cabbage=700", "vat=700"))
    expect left("cabbage") == (300, 400) and left("tub") == (0, 600)

    settled = replacing(["a", "b"], step("salting", "cabbage=650", "vat=650"))
    _ = send_as("supervisor", "salt/s", settled)
    expect left("cabbage") == (350, 350) and left("vat") == (650, 650)
    expect get("/batches/tub").status() == 404
  })
}

test "a source is flagged as missing until it arrives, and then as overdrawn by one gram" {
  with_server(() => {
    _ = send("salt/v1", step("salting", "cabbage=1001", "tub=1001"))
    expect flags() == ["missing_source cabbage"]

    _ = send("truck/v1", delivery())
    expect flags() == ["overdrawn cabbage"]
    expect get("/flags").int_at("flags.0.left.least") == -1

    _ = send("salt/v2", replacing(["v1"], step("salting", "cabbage=1000", "tub=1000")))
    expect flags() == []
  })
}

test "rivals are flagged, along with what any one of them would cause" {
  with_server(() => {
    _ = send("truck/v1", delivery())
    _ = send("salt/a", step("salting", "cabbage=1000", "tub=1000"))
    _ = send("salt/b", step("salting", "cabbage=1200", "vat=1100"))
    _ = send("pack/v1", step("packing", "tub=1000", "carton=1000"))
    expect flags() == [
      "missing_source tub",
      "overdrawn cabbage",
      "overdrawn tub",
      "rival_versions salt",
      "unbalanced salt",
    ]

    expect get("/flags?flag=unbalanced").json_at("flags.0.standing")
      == `[{"version":"a","discrepancy":0},{"version":"b","discrepancy":100}]`

    settled = replacing(["a", "b"], step("salting", "cabbage=1000", "tub=1000"))
    _ = send_as("supervisor", "salt/s", settled)
    expect flags() == []
  })
}

test "a batch that two entries make is flagged from when that began, until one is withdrawn" {
  with_server(() => {
    _ = send("truck/v1", delivery())
    raised = send("van/v1", delivery()).text_at("received")
    wait(1h)
    _ = send("cart/v1", delivery())
    expect flags() == ["made_twice cabbage"] and get("/flags").text_at("flags.0.since") == raised

    for entry in ["van", "cart"] { _ = send("{entry}/v2", replacing(["v1"], withdrawal)) }

    expect flags() == [] and left("cabbage") == (1000, 1000)
  })
}

test "when two stations overdraw a batch between them, both entries are kept and it's flagged" {
  with_server(() => {
    _ = send("truck/v1", delivery())
    tablets = ["tablet-a", "tablet-b"]
    statuses = simulate(only: [], () => tasks.map_index(2, i => {
      send_as(tablets[i], "salt-{i}/v1", step("salting", "cabbage=600", "tub-{i}=600")).status()
    }))

    expect statuses == [201, 201]
    expect left("cabbage") == (-200, -200) and flags() == ["overdrawn cabbage"]
  })
}
