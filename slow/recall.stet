// Traces a sheet of six million cartons through the built server. It takes over a minute and about
// 5 GB, so the gate doesn't run it. README.md says how to.
import exec
import json
import web
import /test/plant { batches, expect_size, lines, put, Version }

const packings = 6_000

fn get_trace(api: web.Client, path: Url) -> json.Doc {
  json.parse(api.request(path, web.Request { timeout: 10m, max_body: 1 << 30 }).body)
}

fn main() {
  api = plant.connect()
  server = plant.start()
  plant.pack_one_delivery(api, packings)
  expect_size(get_trace(api, "/entries/truck/forward"), "cartons", packings * lines)

  // With their source missing, those cartons are in doubt in every other forward trace.
  put(api, "truck", "v2", Version { step: "withdrawal", replaces: ["v1"] })
  tub: Map<Text, Int> = Map.of_pairs([("tub", lines)])
  put(api, "sample", "v1", Version { step: "packing", takes: tub, makes: batches("sample", 1) })
  sample = get_trace(api, "/batches/tub/forward")
  expect_size(sample, "cartons", lines)
  expect_size(sample, "cartons_in_doubt", packings * lines)

  if exec.stop(server, :term, 10s) is not :exited(0) { panic("the server didn't stop cleanly") }
}
