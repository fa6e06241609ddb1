# Kimchi Batch Sheet

This is an HTTP service that keeps a kimchi plant's production sheet, so that the plant can recall
the right cartons when an ingredient turns out to be bad.

Workers record each delivery, salting, rinsing, seasoning, packing and shipping on their own
tablets, and those entries may arrive in any order. The service joins them up, balances every weight
to the gram, and flags problems for a supervisor. Quality staff can trace a delivery or a supplier's
lot forward to its cartons and their customers, or a carton back to its ingredients. Each trace says
whether it's complete, and if it isn't, why not. Before you rely on one, read
[what a complete trace can still miss](#what-a-complete-trace-can-still-miss).

## From a delivery to a recall

Build the server, and start it with a token for each role. It keeps the sheet in data/, and this
example needs that to be new.

    stet build
    STATION_TOKENS=packing-1:example-station-token \
    SUPERVISOR_TOKENS=mina:example-supervisor-token \
    QUALITY_TOKENS=joon:example-quality-token tmp/main

Run the rest in another shell. The comments show the parts of each reply that matter.

    at=127.0.0.1:8080
    record() { curl -s -X PUT -H 'Authorization: Bearer example-station-token' "$at$1" --json "$2"; echo; }
    ask() { curl -s -H 'Authorization: Bearer example-quality-token' "$at$1"; echo; }

A truck delivers 20 kg of cabbage from the lot "Farm 7", which becomes the batch cabbage-7. The path
names the entry, and this version of it.

    record /entries/truck-7/versions/dock.1 '{"step": "delivery",
      "additions": [{"ingredient": "cabbage", "lot": "Farm 7", "grams": 20000}],
      "makes": {"cabbage-7": 20000}}'
    # "totals":{"taken":0,"added":20000,"made":20000,"lost":0,"shipped":0,"discrepancy":0}

The cabbage is salted, but that tablet is offline. Meanwhile the tub is packed into two cartons, and
one of them is shipped.

    record /entries/pack-1/versions/packing-1.1 '{"step": "packing",
      "takes": {"tub-1": 18000}, "makes": {"carton-1": 9000, "carton-2": 9000}}'
    record /entries/ship-1/versions/dock.1 '{"step": "shipping",
      "customer": "Seoul Mart", "takes": {"carton-1": 9000}}'

Now the farm recalls its lot. Nothing says yet where tub-1 came from, so the trace is incomplete,
and has both cartons in doubt.

    ask '/lots/forward?ingredient=cabbage&lot=Farm%207'
    # "complete":false,"cartons":[]
    # "missing_sources":["tub-1"]
    # "cartons_in_doubt":["carton-1","carton-2"]

The salting arrives, with a mistake. It takes 500 g more cabbage than was delivered, which is
flagged for the supervisor.

    record /entries/salt-1/versions/salting-1.1 '{"step": "salting",
      "takes": {"cabbage-7": 20500}, "additions": [{"ingredient": "salt", "grams": 1000}],
      "makes": {"tub-1": 18000}, "losses": [{"reason": "water", "grams": 3500}]}'
    ask /flags
    # "flag":"overdrawn"
    # "batch":"cabbage-7","left":{"least":-500,"most":-500}

A correction replaces that version, and clears the flag.

    record /entries/salt-1/versions/salting-1.2 '{"step": "salting", "replaces": ["salting-1.1"],
      "takes": {"cabbage-7": 20000}, "additions": [{"ingredient": "salt", "grams": 1000}],
      "makes": {"tub-1": 18000}, "losses": [{"reason": "water", "grams": 3000}]}'
    ask /flags
    # {"flags":[],"next":null}

The recall is now complete. Seoul Mart has one carton, and the other is still in the plant.

    ask '/lots/forward?ingredient=cabbage&lot=Farm%207'
    # "complete":true,"cartons":["carton-1","carton-2"]
    # "shipments":[{"customer":"Seoul Mart","entry":"ship-1","version":"dock.1","takes":{"carton-1":9000}}]
    # "cartons_in_plant":["carton-2"]

A trace back from either carton shows all that went into it.

    ask /batches/carton-2/back
    # {"ingredient":"salt","grams":1000,"entry":"salt-1"
    # {"ingredient":"cabbage","lot":"Farm 7","grams":20000,"entry":"truck-7"

## Entries

An entry `takes` grams from batches and `makes` new ones, with declared `additions` and `losses`.
Its `step` is `delivery`, `salting`, `rinsing`, `seasoning`, `packing` or `shipping`. A delivery
takes nothing, and lists what came as additions. What packing makes are cartons. A shipping has a
`customer`, which no other step has, and only takes, from cartons or any other batch. Its totals
show all of that as `shipped`. To trace an ingredient such as salt forward, give each addition of it
a `lot`, or record its delivery and take from that batch.

Tablets choose all names, so they can work offline, and may safely send a version again. A repeat
has to match what was typed exactly, and list its additions in the same order, though its batches
may come in any order. Two tablets mustn't choose the same name for different versions, so put the
tablet's name in it.

**Give each filling of a tank its own name,** such as `tank-3.0412`, and each top-up too. A batch
that two entries make looks like a wrong scan, so every trace through it is incomplete.

A correction is a whole new version that `replaces` another, and one with the step `withdrawal`
cancels the entry. A version *stands* until it's replaced, and several that stand are *rivals*. A
supervisor settles them by sending the right version with all of them in `replaces`. Until then, a
batch's `least` and `most` weights may differ, and traces follow every rival. All of that entry's
versions are *unsettled* meanwhile, so a forward trace follows the replaced ones too. Those only add
to what it has in doubt, and to its `rival_entries`, the entries with rivals that it meets.

Ingredients and lots are compared in Unicode's NFKC form, and then ignoring ASCII letter case and
any white space at either end. So decomposed Hangul, and full-width or no-break characters, make no
difference. **Any other difference makes another lot,** such as "C 2" for "C-2", "É" for "é", or
even the word "unknown". If nobody knows the lot, leave `lot` out, and each trace of that ingredient
will doubt it. A version is kept as it was typed.

A name has 1 to 64 ASCII letters, digits or `-_.:`, and begins with a letter or a digit. A weight is
1 to 1,000,000,000 whole grams. A version can take 1,000 batches and make 1,000, and have 100
additions and 100 losses, each described in up to 200 characters, as a customer is. An entry can
have 10 rivals, and an eleventh gets 409 until they're settled.

## Routes

Send a token as `Authorization: Bearer TOKEN`. Everyone who has one may read the whole sheet.

| Route | What it does |
|-|-|
| `PUT /entries/:entry/versions/:version` | Records a version. It gets 201, or 200 if it's a repeat, or 409 if that name already says something else. Quality staff can't call this. Only a supervisor can replace several versions, and gets 409 `unknown_version` until they've all arrived |
| `GET /entries/:entry/versions/:version` | Shows a version, its totals and its `discrepancy`, which is what went in less what came out |
| `GET /entries/:entry` | Shows the standing versions, and the names of the replaced ones |
| `GET /sheet` | Lists every standing version |
| `GET /batches/:batch` | Shows the grams `made`, `taken` and `left`, and the entries behind them |
| `GET /flags` | Lists the batches that are `overdrawn`, `made_twice`, `circular` or a `missing_source`, and the entries that have `rival_versions` or are `unbalanced`. `?flag=overdrawn` lists one kind. All but `circular` say `since` when |
| `GET /batches/:batch/forward`, `GET /entries/:entry/forward` | Traces it to its `cartons`, and shows what's left of the other `batches` on the way. An entry whose only standing version is a withdrawal gets 404 `withdrawn` |
| `GET /lots/forward?ingredient=chili&lot=C-2` | Traces forward from each unsettled version that adds that lot. It needs both parameters, and gets 404 `unknown_lot` if there's no such version |
| `GET /batches/:batch/back` | Traces it back to its `ingredients`, with the whole weight of each delivery or addition |
| `GET /healthz` | Says that the server is up, and needs no token |

/sheet and /flags come in pages. Pass a `limit` from 1 to 200 if you don't want 50, and pass the
last page's `next` as `from`. A page can be shorter than `limit`, so go on until `next` is null.

## Reading a trace

Beside its `cartons` and `batches`, a forward trace has these fields to say where things went.

| Field | What it has |
|-|-|
| `shipments` | Each standing shipping version that takes from its `cartons` or `batches`, sorted by `customer`, `entry` and `version`. `takes` has just those batches |
| `cartons_in_plant` | Those of its `cartons` that may have grams left |
| `grams_shipped` | The `least` and the `most` in `shipments`, however the rivals are settled |
| `grams_in_plant` | The `least` and the `most` that's left of its `cartons` and `batches`. One that's overdrawn counts as 0 |

The next table gives what each trace doubts. It's `complete` only if all of these sorted lists are
empty. A batch is *overdrawn* if more may have been taken than was made, and *circular* if it's
recorded as coming from itself.

| List | In a trace back | In a forward trace |
|-|-|-|
| `missing_sources`, `circular_batches` | Those on its way | All on the sheet, since their true source could be any batch. Here a source is missing if any unsettled version takes it, replaced or not, and the `least` that's `made` of it is 0. /flags and traces back only go by the standing versions |
| `overdrawn_batches`, `unbalanced_entries` | Those on its way | Those on its way. If it's of a lot, or any of its `batches` may have grams left, also every overdrawn batch on the sheet, and every entry with a standing version that gains more than the tolerance. If it has `cartons_in_plant`, every overdrawn carton is listed in any case. For [a lot that drift could hide](#drift-in-the-scales), any gain counts |
| `batches_made_twice` | Those on its way | Those of its `cartons` and `batches`. One of their makers may have scanned the wrong label, and made something that no trace can name |
| `unlabelled_entries` | It has none | Only in a lot's trace: the entries with an unsettled version that adds its ingredient with no lot |
| `cartons_in_doubt` | It has none | The other cartons that unsettled versions lead to, from its start or from what it lists from elsewhere on the sheet |
| `shipments_in_doubt` | It has none | Whatever else unsettled versions ship of the batches that they lead to in that way. A version can be both here and in `shipments` |

## What a complete trace can still miss

**A wrong scan that leaves the weights agreeing can't be seen.** If a packing uses A but scans B,
and B has enough left to cover it, A's trace is complete without that carton. That's so even if B
only has enough because its delivery was entered twice, since a batch that's made twice only marks
the traces that go through it. So clear each `made_twice` in /flags before you end a recall.

**A carton in the plant only makes a trace doubt overdrawn cartons.** So unless the trace is of a
lot, or one of its `batches` has grams left, it misses a loader who takes that carton but scans a
batch that isn't one, and a repacking that leaves that carton out. /flags shows both, if they
overdraw a batch or gain more than the tolerance.

**Only standing versions make a circle, an overdrawn batch, a batch made twice or an unbalanced
entry.** So if a station replaces a rival that had one, a trace can become complete, and drop that
rival's cartons from its doubts, before a supervisor has settled anything. The trace's
`rival_entries` may not name that entry, so check /flags for `rival_versions` too.

**A trace back only follows standing versions.** If a station replaces a rival, that rival's
ingredients drop out of it, and it can be complete, with the entry in its `rival_entries` if that's
still on its way. A carton that only that rival packs gets 404. Forward traces still doubt it.

**Filling a gap in a chain of corrections can lower a rival flag.** If a correction replaces a
version that hasn't arrived, a station can send that version later and have it replace a rival. That
isn't settling rivals, so it needs no supervisor, and once the flag drops no trace follows that
rival.

**`unknown_lot` doesn't show that a lot was never used.** It only says that no unsettled version
adds it. The lot may have been misspelled, left out, or added with no lot. And if it's only
misspelled in some additions, those count as another lot, and its trace can be complete without
them.

**Settle a trace's `rival_entries` before you release unpacked stock.** A trace lists the cartons
and the shipments that are in doubt, but not the unpacked batches. So if only a replaced rival adds
a lot, and nothing from it is packed or shipped yet, that lot's trace can still be complete.

## Drift in the scales

No two scales agree to the gram, so set `TOLERANCE` to the whole grams that a version may be out by,
from 0 to 10,000. It's 0 if unset, and with any other value the server says why and doesn't start.

An entry is `unbalanced` only if one of its standing versions gains or loses more than that. It's
for each version on its own, and not for batches: one that's overdrawn by a gram is still overdrawn.
So drift between entries, as when a packing weighs 1,005 g of a 1,000 g delivery, still makes traces
incomplete. Totals and a batch's lines give the exact discrepancy.

The setting applies to the whole sheet, and can be raised or lowered at any restart. A flag's
`since` is what it would be with no tolerance, so it may date from an earlier version's drift.

Drift could hide a small addition that was left out. So if an unsettled version has an addition of a
lot that weighs at most twice the tolerance, that lot's trace doubts every entry with a standing
version that gains at all, and lists it in `unbalanced_entries`, even if /flags doesn't.

**Otherwise a mistake within the tolerance looks like drift.** An addition that's left out can still
go unseen if drift cancels it, so that its entry doesn't gain, or if no addition of that lot is
recorded as so small. So keep the tolerance well below the smallest addition, source or carton that
you may need to trace.

## Running the server

For a real plant, build it with `stet release`, which writes to out/. It's set up by these
environment variables.

| Setting | What it does |
|-|-|
| `STATION_TOKENS`, `SUPERVISOR_TOKENS`, `QUALITY_TOKENS` | Each lists a role's `name:token` pairs, with commas between them. Give each tablet and person a long, random token of their own |
| `HOST`, `PORT` | The server listens there, or else on 127.0.0.1 and 8080 |
| `DATA` | The sheet is saved in this folder, or else in data/ |
| `TOLERANCE` | It allows for [drift in the scales](#drift-in-the-scales) |

**Keep backups of the data folder.** If the server is killed and its journal is then cut short, the
store takes that for a torn write. It logs that, and starts without the entries that were cut off.

**Stop the server before you restore a backup.** If you move the folder while it runs and put
another in its place, the server goes on writing to the one that you moved.

**To upgrade,** take a backup, and start the new release on the same folder. It opens any earlier
release's sheet, but you may not be able to go back. A sheet from before circles were noted is
searched once at startup, and its old release can't open it after that. Nor can a release from
before shipping open a sheet that has a shipping.

### Memory and speed

The sheet is held in memory and journaled to disk. A trace is never cut short, so it gets an error
if it needs more than the server's memory or ten minutes. Even a small forward trace can have all
the cartons of a missing or overdrawn source in doubt, so **size the server for a trace of the whole
sheet.** These figures were measured by hand.

| Job | Time | Memory |
|-|-|-|
| Holding a million cartons | | 200 MB |
| Tracing all of them at once | 3 s | Up to 550 MB more, or 1.1 GB in all if they've been shipped |
| A small trace or a page of /flags, on a large sheet | Under 1 ms | |
| Starting with two million additions that have no lot | 6 s | 130 MB more, and another 550 MB while it starts |
| Starting with half a million unbalanced versions | | 70 MB more |

The last two are for lists that each start makes, to keep reads quick. If memory is too short for
them, the server logs that and starts anyway, and gives the same answers more slowly.

A few things make reads slower.
- **Rivals do, so don't let them pile up.** A trace that meets a replaced, unsettled version takes
  nearly twice as long. Every forward trace slows down if many entries have rivals and many sources
  were ever mistyped, to 26 ms with 20,000 of each. A lot's trace also does if many have rivals and
  its ingredient was often added with no lot.
- **Circles and long histories do.** Each forward trace, and each page of /flags that could show a
  circle, searches back from every entry that closed one, or that came late or was corrected with a
  very long history behind it. That takes 0.1 s for a circle of 10,000 entries, and 3 s for a brine
  that's been reused 150,000 times.
- **Drift only slows the trace of a lot that it could hide,** which reads every entry that drifts.

## What's proved, and what's tested

A proof covers every input, under the assumptions below, and a test only covers those that it tries.
`stet prove --thorough` checks the proofs, and `stet test --thorough --scripts` runs the tests.

The proofs show that a new sheet's totals and flags agree with its versions, and that every change
keeps them so (`State.is_valid`). They assume that of a sheet which an earlier release saved, and
nothing checks it as the server runs. They also assume that the store and the graph and Unicode
libraries work as they say, and that a request doesn't run out of time or memory.

These are proved of the weights and the flags.
- A version's discrepancy is exactly what it takes and adds, less what it makes, loses and ships. A
  shipping that's accepted ships all that it takes, and has no discrepancy.
- A batch's totals are the sums, over all entries, of the least and the most that their standing
  versions give. Whichever rivals win, its weights are in those ranges. They're exact if no entry
  that mentions it has rivals.
- Each flag but `circular` is stored just when the standing versions call for it, at a tolerance of
  0. If any choice of rivals would leave a batch short, it's flagged as overdrawn or as missing.
- An entry counts as unbalanced just when one of its standing versions is beyond the tolerance, in
  either direction. That the pages of /flags show every such entry is only tested.
- Starting with another tolerance changes nothing that's saved.
- Two sheets with the same versions have the same totals and the same stored flags, whatever order
  they came in. Only a flag's `since` may differ.

These are proved of the traces.
- A forward trace's `cartons` include all that standing versions lead to from its batch, its entry
  or its lot. Its `shipments` include all that standing versions ship of its cartons and batches,
  with the customer and the grams. Its `cartons_in_plant` are just those cartons that may have grams
  left.
- A trace back includes every batch that standing versions lead back to, and all that they added on
  the way.
- A forward trace lists, as certain or as in doubt, every carton and shipment that unsettled
  versions lead to from its start. It does the same from each missing source and circular batch that
  it lists, and from the overdrawn batches and gaining entries that the table of doubts has it list
  from elsewhere on the sheet.
- A lot's trace starts from every unsettled version that adds the lot. It also follows each one that
  adds the ingredient with no lot, lists its entry, and is then incomplete. Which spellings count as
  the same is only tested.
- A lot's trace is never complete while any batch is overdrawn. Nor is it while a standing version
  gains at all, if an unsettled one has an addition of that lot of at most twice the tolerance.
- There's a trace for just those batches and entries that a standing version mentions, unless the
  entry's only standing version is a withdrawal. There's one for just those lots that an unsettled
  version adds.
- A trace is complete just when the lists in that table are empty. It lists exactly the missing
  sources, overdrawn batches, batches made twice and unbalanced entries which the table says, and at
  least one batch of each circle that it should.
- No trace is complete while standing versions of two entries make one of its batches or cartons.
  No forward trace is while an unsettled version takes a batch that may have no standing maker.
- A trace's `entries` include all that are on its way. That a lot's trace counts the entries which
  add the lot among them, and so lists any that's unbalanced, is only tested.

These proofs don't rule out [the limits above](#what-a-complete-trace-can-still-miss).

These are proved of recording.
- A well-formed version is accepted and stored as it was sent, whether or not it balances and its
  sources are missing or overdrawn. The sender has to be allowed to send it, and it mustn't reuse a
  name, settle a version that hasn't arrived, replace itself or be an eleventh rival. A repeat is
  accepted, and changes nothing.
- No route changes or removes a version, lets anyone but a supervisor replace several at once, or
  records a settlement that names a version which hasn't arrived. Those three are also checked at
  each change.
- Corrections never go in a circle, so some version of each entry stands.
- Only a supervisor can settle rivals. That's proved in two cases: for two corrections of one
  version, on an entry that has never been settled, and for any rivals, once every version that the
  entry's corrections replace has arrived. Otherwise a station may be able to lower the flag, by
  sending a version that's still awaited and having it replace a rival.

The rest is only tested. A slow model, which tries every way of settling the rivals, checks these.
- A trace lists nothing extra, so it reports no circle where there's none. It lists all of a
  circle's batches.
- Its `rival_entries`, what's `left`, `grams_shipped`, `grams_in_plant` and the order of its lists
  are right.
- Each refusal gets the right error.

Random histories of what really happened in a plant check these.
- One source or product that's mis-scanned or left out never leaves a carton out of a complete
  trace, if it shows in a batch's weights or is beyond the tolerance. Those histories have no
  repacking, and no other drift.
- A shipment is still listed if its loader scanned a carton that another shipping takes whole.
- A lot's trace has the cartons of an entry which leaves out the dose that another records, unless
  drift cancels it.

Tests of the whole server check these.
- The routes pass on what was sent and reply with what was worked out, including their JSON, pages
  and 404s.
- /flags has the `circular` batches that traces report, and says when each other flag was raised.
- Callers have to sign in, quality staff can't record, and an eleventh rival is refused.
- `TOLERANCE` is checked, and reaches the routes.
- Races, crashes and disk faults lose nothing that was acknowledged, and count nothing twice.
- The largest entries, late entries with long histories behind them, and large traces fit in the
  limits of a request and of the store.

The trace of six million cartons is too slow for `stet test --scripts`. After `stet build`, run:

    PROGRAM=$PWD/tmp/main PORT=8099 URL=http://127.0.0.1:8099 DATA=$(mktemp -d) \
      stet run slow/recall.stet
