// Runs the largest entries, recall and circle through the built server, with a kill in between.
// It starts in an empty folder, with the program's path in PROGRAM and its address in URL.
import exec
import web
import ./plant { Addition, batches, expect_size, get, lines, Loss, put, Version }

const rivals = 10
const packings = 100
const circle_entries = 50
const corrections = 1_000

fn largest_version(name: Str) -> Version {
  (words, grams) = ("🥬".repeat(200), 1_000_000_000)
  Version {
    step: "packing",
    takes: batches("in-{name}", grams),
    additions: List.filled(100, Addition { ingredient: words, lot: words, grams }),
    makes: batches("out-{name}", grams),
    losses: List.filled(100, Loss { reason: words, grams }),
  }
}

// The rivals share no batch, so settling them edits as many rows as any change can.
fn settle_largest_rivals(api: web.Client) {
  names = List.filled_by(rivals, i => "v{i}")
  for name in names { put(api, "huge", name, largest_version(name)) }
  expect_size(get(api, "/entries/huge"), "standing", rivals)
  expect_size(get(api, "/entries/huge/forward"), "cartons", rivals * lines)
  expect_size(get(api, "/flags?limit=200"), "flags", 200)
  _ = get(api, "/sheet?limit=200")
  words = "🥬".repeat(200)
  expect_size(get(api, "/lots/forward?ingredient={words}&lot={words}"), "cartons", rivals * lines)

  put(api, "huge", "settled", Version { ..largest_version("settled"), replaces: names })
  expect_size(get(api, "/entries/huge/forward"), "missing_sources", lines)
  put(api, "huge", "withdrawn", Version { step: "withdrawal", replaces: ["settled"] })
  expect_size(get(api, "/flags"), "flags", 0)
}

// Each entry takes all that the one before it made, and the last one closes the circle.
fn close_largest_circle(api: web.Client) {
  for i in 0..circle_entries {
    (takes, makes) = (batches("ring-{i}", 1), batches("ring-{(i + 1) % circle_entries}", 1))
    put(api, "ring-{i}", "v1", Version { step: "rinsing", takes, makes })
  }

  expect_size(get(api, "/entries/truck/forward"), "circular_batches", circle_entries * lines)
  expect_size(get(api, "/flags?flag=circular&limit=200"), "flags", 200)
  additions: List<Addition> = [Addition { ingredient: "cabbage", lot: "Farm 8", grams: lines }]
  makes = batches("ring-1", 1)
  put(api, "ring-0", "v2", Version { step: "delivery", replaces: ["v1"], additions, makes })
  if not get(api, "/entries/truck/forward").at("complete").bool() {
    panic("the circle is still there")
  }
}

// A tablet has corrected one packing many times, and the repacking of its cartons arrives late.
fn repack_corrected_cartons(api: web.Client) {
  cartons = batches("tray", 1)
  var packing = Version { step: "packing", takes: Map.of_pairs([("tub", lines)]), makes: cartons }
  for i in 0..corrections {
    put(api, "trays", "v{i}", packing)
    packing.replaces = ["v{i}"]
  }

  pallet: Map<Text, Int> = Map.of_pairs([("pallet", lines)])
  put(api, "boxes", "v1", Version { step: "packing", takes: pallet, makes: batches("box", 1) })
  put(api, "pallet", "v1", Version { step: "packing", takes: cartons, makes: pallet })
  expect_size(get(api, "/entries/trays/forward"), "cartons", 2 * lines + 1)
}

// A rival unsettles all of those corrections, and it leaves only them to lead to the cartons.
fn dispute_corrected_cartons(api: web.Client) {
  withdrawal = Version { step: "withdrawal", replaces: ["v{corrections - 1}"] }
  for name in ["a", "b"] { put(api, "trays", name, withdrawal) }
  expect_size(get(api, "/entries/trays/forward"), "cartons_in_doubt", 2 * lines + 1)
}

// Each shipping takes as many cartons as a version may, and the last packing's stay in the plant.
fn ship_the_delivery(api: web.Client) {
  for i in 0..packings - 1 {
    takes = batches("carton-{i}", 1)
    put(api, "ship-{i}", "v1", Version { step: "shipping", takes, customer: "🥬".repeat(200) })
  }

  recall = get(api, "/lots/forward?ingredient=cabbage&lot=farm%207")
  expect_size(recall, "shipments", packings - 1)
  expect_size(recall, "cartons_in_plant", lines)
  if recall.at("grams_shipped").at("least").int() != (packings - 1) * lines {
    panic("some grams weren't shipped")
  }
}

// One gram too many is taken from the cabbage, so all of its cartons may have come from the spare.
fn overdraw_the_delivery(api: web.Client) {
  additions: List<Addition> = [Addition { ingredient: "cabbage", lot: "Farm 9", grams: 1 }]
  put(api, "spare", "v1", Version {
    step: "delivery",
    additions,
    makes: Map.of_pairs([("spare", 1)]),
  })

  put(api, "extra", "v1", Version { step: "packing", takes: Map.of_pairs([("cabbage", 1)]) })
  spare = get(api, "/entries/spare/forward")
  expect_size(spare, "cartons_in_doubt", packings * lines)
  expect_size(spare, "shipments_in_doubt", packings - 1)
}

// The server has the largest tolerance, and only the last of these rivals gains more than that.
fn drift_largest_rivals(api: web.Client) {
  expect_size(get(api, "/flags?flag=unbalanced"), "flags", 0)
  for i in 0..rivals {
    is_beyond = i == rivals - 1
    var version = largest_version("drift-{i}")
    version.additions[0].grams -= if is_beyond { 10_001 } else { 10_000 }
    put(api, "drift", "v{i}", version)
    expect_size(
      get(api, "/flags?flag=unbalanced&limit=200"),
      "flags",
      if is_beyond { 1 } else { 0 },
    )
  }

  expect_size(get(api, "/lots/forward?ingredient=cabbage&lot=farm%207"), "unbalanced_entries", 1)
}

// Replacing those rivals one by one settles nothing, so their sources stay missing. So do the
// trays, and the tub that only their replaced packings take.
fn hide_largest_sources(api: web.Client) {
  for i in 0..rivals {
    put(api, "drift", "w{i}", Version { step: "withdrawal", replaces: ["v{i}"] })
  }

  expect_size(get(api, "/entries/spare/forward"), "missing_sources", (rivals + 1) * lines + 1)
}

// Two packings make the same cartons and gain a gram, which only a lot in small doses doubts. Its
// name is the longest that NFKC can make.
fn make_largest_twice(api: web.Client) {
  words = "\u{fdfa}".repeat(200)
  for entry in ["twice-1", "twice-2"] {
    put(api, entry, "v1", Version {
      step: "packing",
      takes: Map.of_pairs([("spare", lines - 101)]),
      additions: List.filled(100, Addition { ingredient: words, lot: words, grams: 1 }),
      makes: batches("twice", 1),
    })
  }

  recall = get(api, "/lots/forward?ingredient={words}&lot={words}")
  expect_size(recall, "batches_made_twice", lines)
  expect_size(recall, "unbalanced_entries", 2)
  expect_size(
    get(api, "/batches/{recall.at("cartons").item(0).text()}/back"),
    "batches_made_twice",
    1,
  )
}

fn main() {
  api = plant.connect()
  var server = plant.start()
  settle_largest_rivals(api)
  plant.pack_one_delivery(api, packings)

  _ = exec.stop(server, :kill, 0s)
  server = plant.start()
  recall = get(api, "/entries/truck/forward")
  expect_size(recall, "cartons", packings * lines)
  if not recall.at("complete").bool() { panic("the recall is incomplete") }
  expect_size(get(api, "/batches/cabbage"), "lines", packings + 1)
  expect_size(get(api, "/batches/{recall.at("cartons").item(0).text()}/back"), "ingredients", 1)
  expect_size(get(api, "/flags"), "flags", 0)
  ship_the_delivery(api)
  close_largest_circle(api)
  overdraw_the_delivery(api)
  repack_corrected_cartons(api)
  dispute_corrected_cartons(api)

  _ = exec.stop(server, :kill, 0s)
  server = plant.start(tolerance: 10_000)
  drift_largest_rivals(api)
  hide_largest_sources(api)
  make_largest_twice(api)

  if exec.stop(server, :term, 10s) is not :exited(0) { panic("the server didn't stop cleanly") }
}
