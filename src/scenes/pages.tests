// The pages of /sheet and /flags.
import random
import server/scenarios { start }
import /src/main { with_server }
import ./bodies { delivery, replacing, step, withdrawal }
import ./calls { flags, get, names, send }
import ./sheets { with_two_trucks }

with scenarios

test "the sheet lists the standing versions, in pages" {
  with_server(() => {
    _ = send("truck/v1", delivery())
    _ = send("truck/v2", replacing(["v1"], delivery()))
    _ = send("van/v1", delivery())

    first = get("/sheet?limit=1")
    expect first.int_at("versions.size") == 1 and first.text_at("versions.0.version") == "v2"
    second = get("/sheet?limit=1&from={first.text_at("next")}")
    expect second.text_at("versions.0.entry") == "van" and second.json_at("next") == "null"
  })
}

test "the flags come in pages, and none is left off" {
  with_server(() => {
    _ = send("salt/v1", step("salting", "north=1 south=1 west=1", "tub=4"))

    first = get("/flags?flag=missing_source&limit=2")
    expect [first.text_at("flags.0.batch"), first.text_at("flags.1.batch")] == ["north", "south"]
    second = get("/flags?flag=missing_source&limit=2&from={first.text_at("next")}")
    expect second.int_at("flags.size") == 1 and second.text_at("flags.0.batch") == "west"
    expect second.json_at("next") == "null"
  })
}

test "a page has 50 items, unless it's given a limit from 1 to 200" {
  with_two_trucks(() => {
    sources = List.filled_by(60, i => "unmade-{i}=1").join(" ")
    _ = send("p/v1", step("packing", sources, "c1=60"))
    for i in 0..57 { _ = send("w{i}/v1", withdrawal) }

    for (path, size) in [("/sheet", "versions.size"), ("/flags", "flags.size")] {
      first = get(path)
      second = get("{path}?from={first.text_at("next")}")
      expect first.int_at(size) == 50 and second.int_at(size) == 10
      expect second.json_at("next") == "null"
      expect get("{path}?limit=200").int_at(size) == 60
      for limit in [0, 201] { expect get("{path}?limit={limit}").status() == 400 }
    }
  })
}

// Each flag, and the list in which a trace reports the same thing.
const reported_in: List<(Text, Text)> = [
  ("circular", "circular_batches"),
  ("made_twice", "batches_made_twice"),
  ("missing_source", "missing_sources"),
  ("overdrawn", "overdrawn_batches"),
  ("rival_versions", "rival_entries"),
  ("unbalanced", "unbalanced_entries"),
]

test "the supervisor is shown whatever a trace reports, in pages of any size" (seed: u64) {
  var rng = random.new(seed), batches = ["W", "X", "Y", "Z"]
  with_server(() => {
    start(["TOLERANCE={rng.below(3)}"])
    for i in 0..5 {
      rng.shuffle(edit batches)
      body = step("packing", "{batches[0]}={1 + rng.below(4)}", "{batches[1]}=2")
      _ = send("e{rng.below(4)}/v{i}", body)
    }

    var reported = Set<Text>()
    for batch in batches {
      traced = get("/batches/{batch}/forward")
      if traced.status() == 404 { continue }
      for (flag, field) in reported_in {
        reported.extend(names(traced, field).map(name => "{flag} {name}"))
      }
    }

    limit = 1 + rng.below(3)
    shown = flags("limit={limit}")
    expect shown == reported.keys().sorted()
    (wanted, _) = reported_in[rng.below(reported_in.size)]
    expect flags("limit={limit}&flag={wanted}") == shown.filter(line => line.starts_with(wanted))
  })
}
