# Reviews

## 2027-01-07, of c6d803b

One bug, and six gaps for the owner to decide. All were seen on the built server. Below, truck-a
and truck-b deliver 1,000 g of cabbage as A and B, and a batch weighs 1,000 g unless it says not.

### Bug: a station can turn a trace with a missing source into an all-clear
**Input.** B is rinsed into X, but that tablet is offline, so the rinsing hasn't arrived. After the
two deliveries, stations send these to `PUT /entries/p/versions/…`:

    a.1  {"step": "packing", "takes": {"A": 1000}, "makes": {"c1": 1000}}
    b.1  {"step": "packing", "takes": {"X": 1000}, "makes": {"c2": 1000}}
    a.2  {"step": "packing", "takes": {"A": 1000}, "makes": {"c1": 1000}, "replaces": ["b.1"]}

**Right answer.** `GET /entries/truck-b/forward` is incomplete, with X a missing source and c2 in
doubt, as it is before a.2. p still has rivals, so b.1 is unsettled and may be the true version.
SPEC.md has traces cover any unsettled version, and says that a missing source marks the trace
incomplete. Rule 3 in NOTES.md forbids a complete trace while a source that could matter to it is
missing. X does matter: once the rinsing arrives, the program itself puts c2 in doubt.

**What it did.** After a.2, the trace is `complete`, with no cartons, no `missing_sources`, nothing
in doubt and no `rival_entries`. So is the trace of truck-b's lot. A restart changes nothing. /flags
has only p's `rival_versions`, and nothing in the trace points to p, so quality staff would end the
recall without c2. An earlier ticket keeps weights and flags to the standing versions, but it also
asks that no station can drop a rival's cartons from a trace.

### Gaps for the owner to decide
README.md or NOTES.md names or implies each of these. Each can give a complete trace that lacks a
carton or stock which should be recalled.

1. **A station can also hide a rival's unexplained weight.** As in the bug, but b.1 takes A and
   makes both c1 and c2, gaining 1,000 g. truck-b's trace has both in doubt until a.2, and is then
   complete, with no `rival_entries`. It's the same if b.1 overdraws A. Should those count for as
   long as b.1 is unsettled?
2. **A station can lower a rival flag, despite rule 6.** p has a.2, which replaces a.1 before that
   arrives, and b.1. A supervisor settles those two. A late b.2 replaces b.1 and packs A into c2, so
   p is flagged again. A station now sends a.1, replacing b.2. The flag drops, and truck-a's trace is
   complete without c2, though no supervisor saw b.2. Should that a.1 be refused?
3. **Lots that look the same can differ.** Five packings add 고추. One has lot C-2. Two have C-2 and
   then a no-break or a full-width space, one has C-2 with the same Hangul in decomposed form (NFD),
   and one has the lot "unknown". The trace of 고추, lot C-2, is complete with just the first one's
   carton. Should Unicode forms and spaces be ignored, as ASCII case and spaces are?
4. **A wrong scan or an omission can go unseen.** A packing that uses A but scans B leaves A's trace
   complete and empty. With A all packed into c1, its trace also stays complete when a repacking
   leaves c1 out and gains 1,000 g, or a loader takes c1 but scans and overdraws B. /flags does show
   those last two. Should a trace with a carton in the plant doubt them?
5. **A small omission looks like drift.** At `TOLERANCE=20`, a packing that leaves out 15 g of 고추
   isn't flagged, and that lot's trace is complete without its carton. NOTES.md asks about this.
6. **Unpacked stock in doubt isn't listed.** If only a replaced rival adds a lot, that lot's trace is
   complete and empty, apart from `rival_entries`. The last ticket settled this with a warning.

Also for the owner: drift *between* entries still spoils traces, as the last ticket asks. At
`TOLERANCE=20`, one packing takes and makes 995 g from A, and another 1,005 g from B. B is overdrawn,
and truck-a's trace is incomplete, with the other packing's carton in doubt.

### What else was tried, with no bug found
- 900 random sheets against a separate model, over HTTP, with shuffled arrivals, repeats, kills and
  changes of tolerance. All 80,000 traces matched, as did weights, the `since` of unbalanced flags,
  and the pages of /flags and /sheet. The model follows README.md, so it shares the bug above.
- Repeated, unknown and null JSON fields, odd numbers and text, odd queries, 20 values of
  `TOLERANCE`, strangers, and writes by quality staff.
- Ten of the largest rivals, 5,000 corrections of one entry, and 60,000 shuffled entries with 600,000
  cartons. Their full trace took 4 s, and six at once didn't hold up a write. With too little
  memory it got an error, and the server carried on. Paging through a circle of 15,000 took 18 s.
- Twenty callers racing for one name or one entry, a kill while 24 were writing, a full disk, and a
  second server on the same data. Nothing that was acknowledged was lost.
- A journal cut in half. After a clean stop, the server refuses it. After a kill, the store takes it
  for a torn write, logs that, and starts with 94 of 200 entries, so keep backups.

## 2027-01-07, a second review, of 3d0aa03

One more bug, and three more gaps. The code hasn't changed, so those above are still open. All were
seen on the built server, and A and B are as above.

### Bug: a carton that's scanned as another is left out of a complete trace
**Input.** p1 packs A into c1. p2 packs B into c2, but its worker scans c1's label.

    p1  {"step": "packing", "takes": {"A": 1000}, "makes": {"c1": 1000}}
    p2  {"step": "packing", "takes": {"B": 1000}, "makes": {"c1": 1000}}

**Right answer.** `GET /entries/truck-b/forward` is incomplete. It can't name c2, but it can show
that c1 was made twice, so one of those packings may have made another carton. README.md says that
one wrong scan "never leaves a carton out of a complete trace if it shows in a batch's weights".
This one shows: c1 has 2,000 g made, and is flagged `made_twice`. The test behind that sentence only
mis-scans what an entry takes. Against this, README.md's table of what makes a trace incomplete
doesn't have such batches, and NOTES.md says that traces follow both makers. Neither warns that a
carton can be missed, and no ticket rules on it.

**What it did.** The trace is `complete`, with just c1, and doesn't mention the flag. So is the
trace of truck-b's lot. Quality staff would pull c1, which holds A, and release c2, which holds the
recalled cabbage. The trace stays complete when c1 is shipped. It turns incomplete when c2 is, as a
missing source, and by then c2 has left the plant.

### Gaps for the owner to decide
Each follows README.md's rules, and gives a complete trace that lacks a carton or an ingredient.

1. **A delivery that's entered twice hides a wrong scan.** Two entries both record truck-b's B. p1
   packs B into c1, and p2 uses A but scans B, making c2. truck-a's trace is complete and empty, and
   /flags has only B `made_twice`. Once the duplicate is withdrawn, B is overdrawn and c2 is in
   doubt. Should a trace doubt a batch that's made twice, as it does one that's overdrawn?
2. **A lot's trace misses a late top-up.** One seasoning adds chili lot C-2, and all of it is packed
   into c0. Another makes 600 g of M with lot C-3. A third adds C-2 and makes 1,100 g more of M, but
   its tablet is offline. A packing takes 1,700 g of M into c1, so M is flagged `overdrawn`. Yet
   C-2's trace is complete with just c0, and gains c1 when the third seasoning arrives. Should a
   lot's trace always doubt overdrawn batches, as it does entries that gain?
3. **A station can drop a rival's ingredients from a trace back.** p's a.1 packs A into c1, and its
   rival b.1 packs B into c1 and c2, 500 g each. A station's a.2 repeats a.1 and replaces b.1. c1's
   trace back is complete with only truck-a, though it has p in `rival_entries`, and c2's gets 404.
   truck-b's forward trace has both in doubt. An earlier ticket asks for this. Is it still wanted?

### What else was tried, with no bug found
- About 400 random sheets, each written through some of four earlier releases and then this one,
  with kills, rollbacks and changes of tolerance. All 16,800 answers matched a new server's for the
  same versions, and every repeat got 200. The first release's sheet of a million cartons opened in
  2 s, with its lots traceable. A start with too little memory did it no harm.
- Idempotency keys, conditional and range headers, other methods, and cut, compressed or wrongly
  encoded bodies. Names such as `forward` and `007`, lots with `+`, `&` or `%`, and odd token lists.
  A repeat that lists its additions in another order gets 409.
- Pages of /sheet with the largest entries, or past 31,000 replaced versions. A page can be shorter
  than `limit`, so go by `next`.
- A tank that 200,000 entries fill, and two that fill each other 3,000 times: each trace took under
  1 s. Twenty abandoned traces of a million cartons, and a correction and a stop during another.
- Data reached through a link, a journal deleted or replaced while in use, and 120 flipped bits. The
  link worked, and the rest got 503 or a refusal to start. But if the whole data folder is moved
  and a copy put in its place, the server goes on writing to the moved one. So stop it before you
  restore a backup.
