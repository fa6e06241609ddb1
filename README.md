# Kimchi Batch Sheet

An HTTP service where a kimchi plant's stations fill in one production sheet, in any order. It
balances each entry and batch to the gram, flags problems for a supervisor, and traces a delivery or
a supplier's lot forward to its cartons and their customers, or a carton back to its ingredients.

## Running it

Build it with `stet build`, which writes tmp/main, or for shipping with `stet release`. Each of the
three settings below is a list of `name:token` pairs, with commas between them. Use long, random
tokens. `HOST`, `PORT` and `DATA` default to 127.0.0.1, 8080 and data/. `TOLERANCE` allows for
[drift in the scales](#drift-in-the-scales).

    STATION_TOKENS=packing-1:example-station-token \
    SUPERVISOR_TOKENS=mina:example-supervisor-token \
    QUALITY_TOKENS=joon:example-quality-token tmp/main

Here the packing arrives before the delivery that it takes from, so the first trace is incomplete.

    call() { curl -s -H 'Authorization: Bearer example-station-token' "$@"; echo; }
    at=127.0.0.1:8080

    call -X PUT $at/entries/pack-1/versions/packing-1.1 --json '{"step": "packing",
      "takes": {"cabbage-7": 20500}, "makes": {"carton-1": 10000, "carton-2": 10000},
      "losses": [{"reason": "spilled", "grams": 500}]}'
    call $at/batches/carton-1/back

    call -X PUT $at/entries/truck-7/versions/dock.1 --json '{"step": "delivery",
      "additions": [{"ingredient": "cabbage", "lot": "Farm 7", "grams": 20000}],
      "makes": {"cabbage-7": 20000}}'
    call $at/entries/truck-7/forward
    call $at/flags

That flags cabbage-7 as overdrawn by 500 g. A correction clears the flag.

    call -X PUT $at/entries/pack-1/versions/packing-1.2 --json '{"step": "packing",
      "replaces": ["packing-1.1"],
      "takes": {"cabbage-7": 20000}, "makes": {"carton-1": 10000, "carton-2": 10000}}'
    call $at/batches/cabbage-7

If the farm recalls its lot, the trace says who got one carton, and that the other is in the plant.

    call -X PUT $at/entries/ship-1/versions/dock.1 --json '{"step": "shipping",
      "customer": "Seoul Mart", "takes": {"carton-1": 10000}}'
    call "$at/lots/forward?ingredient=cabbage&lot=Farm%207"

## Entries

An entry `takes` grams from batches and `makes` new ones, with declared `additions` and `losses`.
Its `step` is `delivery`, `salting`, `rinsing`, `seasoning`, `packing` or `shipping`. A delivery
takes nothing, and lists what came as additions. What packing makes are cartons. A shipping has a
`customer`, which no other step has, and only takes, from cartons or any other batch. Its totals
show all of that as `shipped`. To trace an ingredient such as salt forward, give each addition of it
a `lot`, or record its delivery and take from that batch.

Tablets choose all names, so they can work offline, and may safely send a version again. Two tablets
mustn't choose the same name for different versions, so put the tablet's name in it.

**Give each filling of a tank its own name,** such as `tank-3.0412`, and each top-up too. A batch
that two entries make looks like a wrong scan, so every trace through it is incomplete.

A correction is a whole new version that `replaces` another, and one with the step `withdrawal`
cancels the entry. A version *stands* until it's replaced, and several that stand are *rivals*. A
supervisor settles them by sending the right version with all of them in `replaces`. Until then, a
batch's `least` and `most` weights may differ, and traces follow every rival. All of that entry's
versions are *unsettled* meanwhile, so a forward trace follows the replaced ones too. Those only add
to what it has in doubt, and to its `rival_entries`, the entries with rivals that it meets.

| Route | What it does |
|-|-|
| `PUT /entries/:entry/versions/:version` | Records a version: 201, 200 for a repeat, or 409 if it already says something else. Quality staff can't call this, and only a supervisor can replace several versions. That gets 409 `unknown_version` until they've all arrived |
| `GET /entries/:entry/versions/:version` | A version, its totals and its `discrepancy`, which is what went in less what came out |
| `GET /entries/:entry` | The standing versions, and the names of the replaced ones |
| `GET /sheet` | Every standing version |
| `GET /batches/:batch` | The grams `made`, `taken` and `left`, and the entries behind them |
| `GET /flags` | Batches that are `overdrawn`, `made_twice`, `circular` or a `missing_source`, and entries that have `rival_versions` or are `unbalanced`. `?flag=overdrawn` lists one kind. All but `circular` say `since` when |
| `GET /batches/:batch/forward`, `GET /entries/:entry/forward` | The `cartons` that it reached, and what's left of the batches on the way. An entry whose only standing version is a withdrawal gets 404 `withdrawn` |
| `GET /lots/forward?ingredient=chili&lot=C-2` | A forward trace from each unsettled version that adds that lot, or 404 `unknown_lot`. Both are needed |
| `GET /batches/:batch/back` | Its `ingredients`, with the whole weight of each delivery or addition |
| `GET /healthz` | Says that the server is up, and needs no token |

/sheet and /flags come in pages: pass `limit` (up to 200), and the last page's `next` as `from`.

Ingredients and lots are compared in Unicode's NFKC form, and then ignoring ASCII letter case and
any white space at either end. So decomposed Hangul, and full-width or no-break characters, make no
difference. **Any other difference makes another lot,** such as "C 2" for "C-2", "É" for "é", or
even the word "unknown". If nobody knows the lot, leave `lot` out, and each trace of that ingredient
will doubt it. A version is kept as it was typed, and a repeat has to match it exactly.

Every forward trace also says where things went.

| Field | What it has |
|-|-|
| `shipments` | Each standing shipping version that takes from its `cartons` or `batches`, sorted by `customer`, `entry` and `version`. `takes` has just those batches |
| `cartons_in_plant` | Those of its `cartons` that may have grams left |
| `grams_shipped` | The `least` and the `most` in `shipments`, however the rivals are settled |
| `grams_in_plant` | The `least` and the `most` that's left of its `cartons` and `batches`. One that's overdrawn counts as 0 |

A trace is `complete` only if all of these sorted lists are empty.

| List | In a trace back | In a forward trace |
|-|-|-|
| `missing_sources`, `circular_batches` | Those on its way | All on the sheet, since their true source could be any batch. Here a source is missing if any unsettled version takes it, replaced or not, and the `least` that's `made` of it is 0. /flags and traces back only go by the standing versions |
| `overdrawn_batches`, `unbalanced_entries` | Those on its way | Those on its way. If it's of a lot, or any of its `batches` may have grams left, also every overdrawn batch on the sheet, and every entry with a standing version that gains more than the tolerance. If it has `cartons_in_plant`, every overdrawn carton is listed in any case. For [a lot that drift could hide](#drift-in-the-scales), any gain counts |
| `batches_made_twice` | Those on its way | Those of its `cartons` and `batches`. One of their makers may have scanned the wrong label, and made something that no trace can name |
| `unlabelled_entries` | It has none | Only in a lot's trace: the entries with an unsettled version that adds its ingredient with no lot |
| `cartons_in_doubt` | It has none | The other cartons that unsettled versions lead to, from its start or from what it lists from elsewhere on the sheet |
| `shipments_in_doubt` | It has none | Whatever else unsettled versions ship of the batches that they lead to in that way. A version can be both here and in `shipments` |

## What a complete trace can still miss

**A wrong scan that leaves the weights agreeing can't be seen.** If a packing uses A but scans B,
and B has enough left to cover it, A's trace is complete without that carton. That's so even if B
only has enough because its delivery was entered twice, since a batch that's made twice only marks
the traces that go through it. So clear each `made_twice` in /flags before you end a recall.

**A carton in the plant only makes a trace doubt overdrawn cartons.** So unless the trace is of a
lot, or one of its `batches` has grams left, it misses a loader who takes that carton but scans a
batch that isn't one, and a repacking that leaves that carton out. /flags shows both, if they
overdraw a batch or gain more than the tolerance.

**Only standing versions make a circle, an overdrawn batch, a batch made twice or an unbalanced
entry.** So if a station replaces a rival that had one, a trace can become complete, and drop that
rival's cartons from its doubts, before a supervisor has settled anything. The trace's
`rival_entries` may not name that entry, so check /flags for `rival_versions` too.

**A trace back only follows standing versions.** If a station replaces a rival, that rival's
ingredients drop out of it, and it can be complete, with the entry in its `rival_entries` if that's
still on its way. A carton that only that rival packs gets 404. Forward traces still doubt it.

**Filling a gap in a chain of corrections can lower a rival flag.** If a correction replaces a
version that hasn't arrived, a station can send that version later and have it replace a rival. That
isn't settling rivals, so it needs no supervisor, and once the flag drops no trace follows that
rival.

**`unknown_lot` doesn't show that a lot was never used.** It only says that no unsettled version
adds it. The lot may have been misspelled, left out, or added with no lot. And if it's only
misspelled in some additions, those count as another lot, and its trace can be complete without
them.

**Settle a trace's `rival_entries` before you release unpacked stock.** A trace lists the cartons
and the shipments that are in doubt, but not the unpacked batches. So if only a replaced rival adds
a lot, and nothing from it is packed or shipped yet, that lot's trace can still be complete.

## Drift in the scales

No two scales agree to the gram, so set `TOLERANCE` to the whole grams that a version may be out by,
from 0 to 10,000. It's 0 if unset, and with any other value the server says why and doesn't start.

An entry is `unbalanced` only if one of its standing versions gains or loses more than that. It's
for each version on its own, and not for batches: one that's overdrawn by a gram is still overdrawn.
So drift between entries, as when a packing weighs 1,005 g of a 1,000 g delivery, still makes traces
incomplete. Totals and a batch's lines give the exact discrepancy.

The setting applies to the whole sheet, and can be raised or lowered at any restart. A flag's
`since` is what it would be with no tolerance, so it may date from an earlier version's drift.

Drift could hide a small addition that was left out. So if an unsettled version has an addition of a
lot that weighs at most twice the tolerance, that lot's trace doubts every entry with a standing
version that gains at all, and lists it in `unbalanced_entries`, even if /flags doesn't.

**Otherwise a mistake within the tolerance looks like drift.** An addition that's left out can still
go unseen if drift cancels it, so that its entry doesn't gain, or if no addition of that lot is
recorded as so small. So keep the tolerance well below the smallest addition, source or carton that
you may need to trace.

## Limits and speed

A name has 1 to 64 ASCII letters, digits or `-_.:`, and begins with a letter or a digit. A weight is
1 to 1,000,000,000 whole grams. A version can take 1,000 batches and make 1,000, and have 100
additions and 100 losses, each described in up to 200 characters, as a customer is. An entry can
have 10 rivals, and an eleventh gets 409 until they're settled.

The sheet is held in memory and journaled to disk. With a million cartons it took about 200 MB, and
tracing all of them at once took 3 s and up to 550 MB more. A trace is never cut short: it gets an
error if it needs more than the server's memory or ten minutes. One that meets a replaced,
unsettled version takes nearly twice as long. Even a small forward trace can have all the cartons
of a missing or overdrawn source in doubt, so size the server for the whole sheet.

A forward trace also searches back from each entry that closed a circle, or that came late or was
corrected with a very long history behind it. So does each page of /flags that could have a
`circular` one. That took 0.1 s for a circle of 10,000 entries, and 3 s for a brine that had been
reused 150,000 times. A sheet from a release that didn't note those entries is searched once at
startup, and that release can't then open it. Nor can a release from before shipping open a sheet
that has one.

A lot's trace costs about what a delivery's of the same reach does. Both took 0.2 ms on sheets of
100,000 versions, and a million shipped cartons took 3 s and 1.1 GB in all. It only does more on a
sheet that has both many entries with rivals and many versions that ever added its ingredient with
no lot, when it reads whichever are fewer. To keep it quick, each start notes the standing versions
that add something with no lot, or are beyond the tolerance. Two million such additions took 6 s,
130 MB, and 550 MB more meanwhile, and half a million unbalanced versions took about 70 MB. If
memory is too short, the server logs that and starts without them, and traces and /flags give the
same answers more slowly.

To find the missing sources of replaced rivals, a forward trace reads either the entries with rivals
or the batches that were ever taken and may have no maker, whichever is less. With 20,000 entries
that have rivals, or 20,000 mistyped sources that were put right, a small trace took 0.1 ms. With
both it took 26 ms, so don't let rivals pile up.

Drift elsewhere on the sheet slows neither traces nor /flags. With half a million entries that
drift, a page of /flags and a small trace each took under 1 ms. But the trace of a lot that drift
could hide reads every entry that drifts, and follows each one that gains.

## What's proved, and what's tested

The proofs show that a new sheet's totals and flags agree with its versions, and that every change
keeps them so (`State.is_valid`). They assume that of a sheet which an earlier release saved, and
nothing checks it as the server runs. They also assume that the store and the graph and Unicode
libraries work as they say, and that a request doesn't run out of time or memory.

Proved of the weights and the flags:
- A version's discrepancy is exactly what it takes and adds, less what it makes, loses and ships. A
  shipping that's accepted ships all that it takes, and has no discrepancy.
- A batch's totals are the sums, over all entries, of the least and the most that their standing
  versions give. Whichever rivals win, its weights are in those ranges. They're exact if no entry
  that mentions it has rivals.
- Each flag but `circular` is stored just when the standing versions call for it, at a tolerance of
  0. If any choice of rivals would leave a batch short, it's flagged as overdrawn or as missing.
- An entry counts as unbalanced just when one of its standing versions is beyond the tolerance, in
  either direction. That the pages of /flags show every such entry is only tested.
- Starting with another tolerance changes nothing that's saved.
- Two sheets with the same versions have the same totals and the same stored flags, whatever order
  they came in. Only a flag's `since` may differ.

Proved of the traces:
- A forward trace's `cartons` include all that standing versions lead to from its batch, its entry
  or its lot. Its `shipments` include all that standing versions ship of its cartons and batches,
  with the customer and the grams. Its `cartons_in_plant` are just those cartons that may have grams
  left.
- A trace back includes every batch that standing versions lead back to, and all that they added on
  the way.
- A forward trace lists, as certain or as in doubt, every carton and shipment that unsettled
  versions lead to from its start. It does the same from each missing source and circular batch that
  it lists, and from the overdrawn batches and gaining entries that the last table above has it list
  from elsewhere on the sheet.
- A lot's trace starts from every unsettled version that adds the lot. It also follows each one that
  adds the ingredient with no lot, lists its entry, and is then incomplete. Which spellings count as
  the same is only tested.
- A lot's trace is never complete while any batch is overdrawn. Nor is it while a standing version
  gains at all, if an unsettled one has an addition of that lot of at most twice the tolerance.
- There's a trace for just those batches and entries that a standing version mentions, unless the
  entry's only standing version is a withdrawal. There's one for just those lots that an unsettled
  version adds.
- A trace is complete just when the lists in that table are empty. It lists exactly the missing
  sources, overdrawn batches, batches made twice and unbalanced entries which the table says, and at
  least one batch of each circle that it should.
- No trace is complete while standing versions of two entries make one of its batches or cartons.
  No forward trace is while an unsettled version takes a batch that may have no standing maker.
- A trace's `entries` include all that are on its way. That a lot's trace counts the entries which
  add the lot among them, and so lists any that's unbalanced, is only tested.

These proofs don't rule out [the limits above](#what-a-complete-trace-can-still-miss).

Proved of recording:
- A well-formed version is accepted and stored as it was sent, whether or not it balances and its
  sources are missing or overdrawn. The sender has to be allowed to send it, and it mustn't reuse a
  name, settle a version that hasn't arrived, replace itself or be an eleventh rival. A repeat is
  accepted, and changes nothing.
- No route changes or removes a version, lets anyone but a supervisor replace several at once, or
  records a settlement that names a version which hasn't arrived. Those three are also checked at
  each change.
- Corrections never go in a circle, so some version of each entry stands.
- Only a supervisor can settle rivals. That's proved in two cases: for two corrections of one
  version, on an entry that has never been settled, and for any rivals, once every version that the
  entry's corrections replace has arrived. Otherwise a station may be able to lower the flag, by
  sending a version that's still awaited and having it replace a rival.

Only tested, against a model that tries every way of settling the rivals: that a trace lists nothing
extra, and so reports no circle where there's none; that it lists all of a circle's batches; its
`rival_entries`, what's `left`, `grams_shipped`, `grams_in_plant` and the order of its lists; and
which error a refusal gets.

Only tested, against random histories of what really happened: that one source or product that's
mis-scanned or left out never leaves a carton out of a complete trace if it shows in a batch's
weights or is beyond the tolerance. Those histories have no repacking, and no other drift. Also,
that a shipment is still listed if its loader scanned a carton that another shipping takes whole,
and that a lot's trace has the cartons of an entry which leaves out the dose that another records,
unless drift cancels it.

Only tested, on the whole server: that the routes pass on what was sent and reply with what was
worked out, including their JSON, pages and 404s; that /flags has the `circular` batches that traces
report; sign-in, and that quality staff can't record; that `TOLERANCE` is checked, and reaches the
routes; when a flag was raised; that an eleventh rival is refused; races, crashes and disk faults;
and that the largest entries, late entries with long histories behind them, and large traces fit in
the limits of a request and of the store. The times above were measured by hand.

The trace of six million cartons is too slow for `stet test --scripts`. After `stet build`, run:

    PROGRAM=$PWD/tmp/main PORT=8099 URL=http://127.0.0.1:8099 DATA=$(mktemp -d) \
      stet run slow/recall.stet
