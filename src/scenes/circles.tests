// Batches that are recorded as coming from each other.
import tasks
import server/scenarios { kill, start, stored_rows }
import /src/main { with_server }
import ./bodies { delivery, replacing, step }
import ./calls { flags, get, names, send, send_as }
import ./sheets { deliver }

with scenarios

test "batches that come from each other are kept, and make a trace back incomplete" {
  with_server(() => {
    _ = send("salt/v1", step("salting", "rinsed=5", "salted=5"))
    _ = send("rinse/v1", step("rinsing", "salted=5", "rinsed=6"))
    _ = send("pack/v1", step("packing", "rinsed=1", "carton=1"))

    back = get("/batches/carton/back")
    expect back.json_at("complete") == "false"
    expect names(back, "circular_batches") == ["rinsed", "salted"]
    expect names(get("/batches/salted/forward"), "cartons") == ["carton"]
  })
}

test "a mis-scan that makes a circle leaves the true source's trace incomplete, until corrected" {
  with_server(() => {
    _ = send("truck/v1", delivery("cab"))
    _ = send("salt/v1", step("salting", "rinsed=1000", "tub=1000"))
    _ = send("rinse/v1", step("rinsing", "tub=1000", "rinsed=1000"))
    _ = send("pack/v1", step("packing", "rinsed=1000", "c=1000"))
    kill()
    start([])

    for path in ["/batches/cab/forward", "/entries/truck/forward"] {
      doubted = get(path)
      expect doubted.json_at("complete") == "false" and names(doubted, "cartons") == []
      expect names(doubted, "circular_batches") == ["rinsed", "tub"]
      expect names(doubted, "cartons_in_doubt") == ["c"]
    }

    _ = send("salt/v2", replacing(["v1"], step("salting", "cab=1000", "tub=1000")))
    mended = get("/batches/cab/forward")
    expect mended.json_at("complete") == "true" and names(mended, "cartons") == ["c"]
  })
}

test "each batch on a circle is flagged, for as long as it's on one" {
  with_server(() => {
    deliver("A")
    _ = send("r1/v1", step("rinsing", "X=1000", "Y=1000"))
    _ = send("r2/v1", step("rinsing", "Y=1000", "X=1000"))
    for _ in 0..2 {
      expect flags() == ["circular X", "circular Y"]
      expect get("/flags?flag=circular").body == get("/flags").body
      expect get("/flags?flag=overdrawn").int_at("flags.size") == 0

      first = get("/flags?flag=circular&limit=1")
      expect first.json_at("flags")
        == `[{"flag":"circular","batch":"X","left":{"least":0,"most":0}}]`
      second = get("/flags?flag=circular&limit=1&from={first.text_at("next")}")
      expect second.text_at("flags.0.batch") == "Y" and second.json_at("next") == "null"
      kill()
      start([])
    }

    _ = send("r1/v2", replacing(["v1"], step("rinsing", "A=1000", "Y=1000")))
    expect flags() == []
  })
}

test "a circle that two stations close at the same moment is noticed" {
  with_server(() => {
    _ = send("truck/v1", delivery())
    _ = simulate(only: [], () => tasks.map_index(2, i => match i {
      0 => send("salt/v1", step("salting", "rinsed=5", "tub=5"))
      else => send_as("tablet-b", "rinse/v1", step("rinsing", "tub=5", "rinsed=5"))
    }))

    expect names(get("/batches/cabbage/forward"), "circular_batches") == ["rinsed", "tub"]
  })
}

// Traces would still be right without this, but each would search the whole sheet.
test "the server notes the sheet's suspects before it serves" {
  with_server(() => expect stored_rows("has_all_suspects").map(row => copy row.value) == ["true"])
}
