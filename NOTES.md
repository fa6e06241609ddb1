# Notes

## Open questions about the spec
None.

## What must always hold
1. Every gram is accounted for. What goes into an entry or a batch equals what comes out, is
   shipped, is left or is shown as a discrepancy.
2. A trace leaves nothing out, and is never complete while it could be wrong.
   - A forward trace lists every carton and shipment that any unsettled version leads to, as certain
     or as in doubt. A lot's starts from every unsettled version that adds it, in any spelling that
     compares as the same. A trace back lists every ingredient that any standing version leads to.
   - No trace is complete while a source that could matter to it is missing or is hidden by a circle
     of batches, or while it has a carton or a shipment in doubt. Nor is it while it has on its way
     an unbalanced entry, or a batch that's overdrawn or made twice.
   - No forward trace is complete while any unsettled version, replaced or not, has a missing
     source.
   - No lot's trace is complete while an unsettled version adds its ingredient with no lot, any
     batch is overdrawn, or any standing version gains more than the tolerance. Any gain at all
     counts if an unsettled version has an addition of that lot of at most twice the tolerance.
3. What a station recorded is never lost or rewritten, even if its source is missing, overdrawn or
   on a circle. A sound entry is never refused because of how much lies behind its sources.
4. The order in which entries arrive makes no difference, apart from the 409s below, and neither
   does sending one twice.
5. Overdrawn batches, rival corrections and unbalanced entries stay flagged until they're put right.
   An entry is unbalanced if one of its standing versions is beyond the tolerance, in either
   direction, so at 0 every gram counts.
6. Only a supervisor can settle rivals, and only by naming versions that have arrived. A station
   that fills a gap in a chain of corrections isn't settling them, even if their flag drops.
7. Changing the tolerance changes nothing that was recorded.

## Other rules
Entries and corrections:
- An entry that names no source is refused, unless it's a delivery or a withdrawal. The station
  should name the batch that it took, whether or not anyone has recorded it.
- An entry may make no batch, as when a spoiled one is all declared as a loss. It may not take a
  batch that it makes. Steps may come in any order, so a batch can be rinsed twice or repacked.
- Versions that say the same thing under different names are still rivals.
- A correction that arrives before the version that it replaces counts at once. Until a gap in a
  chain of corrections is filled, the versions on either side of it are rivals.
- Any station may correct any version, even another's rival or a supervisor's settlement. A late
  correction of any version that was settled is a new rival.
- The order of arrival only decides which version gets 409: the second under one name, a settlement
  that's early, one that would replace itself directly or through others (`circular_correction`), or
  an eleventh rival. If several apply, the error is the first of those. Gaps in one chain of
  corrections count toward the eleven, so a tablet should send a refused version again later.
- A settlement from an earlier release may name a version that hasn't arrived. It can be repeated,
  and covers that version whenever it comes.

Batches and flags:
- A batch's weight is the sum of what all its makers made, and traces follow each of them.
- A batch that nothing makes is flagged as a missing source, and not as overdrawn. One that only
  some of an entry's rivals make is missing too, since the others may win.
- A batch that no standing version mentions gets 404, even if an unsettled one does. So a forward
  trace can list a missing source that has no page and no flag.
- An entry's flag shows the exact discrepancy of each standing version, even one that only drifts.

Traces:
- A trace may mix the rivals of one entry, so it can list more cartons than any one settlement
  gives.
- If a trace doubts an entry for one rival's gain, the cartons of all of them are in doubt. A carton
  that's overdrawn is in doubt itself, along with what it was repacked into.
- A batch that only a replaced, unsettled version packs counts as a carton for `cartons_in_doubt`,
  so it can be both there and in `batches`. It doesn't count as an overdrawn carton.
- An entry whose rivals are all withdrawals isn't yet withdrawn. It has a trace, in which the
  cartons of its earlier versions are in doubt.
- A shipping makes nothing, so the forward trace of its own entry has no `cartons` or `shipments`.
- Customers are kept as typed, and sorted by their bytes, so "Zen" comes before "abc".

Lots:
- The white space that's ignored at the ends of an ingredient or a lot includes tabs and line
  breaks, which a scanner may add, but not zero-width characters.
- A version that adds an ingredient both with the lot and with none is a start of that lot's trace,
  and is also in its `unlabelled_entries`.
- In deciding whether drift could hide a lot, each addition is weighed on its own, even if its
  version lists the lot twice.

Settings:
- An empty `TOLERANCE` counts as unset, and a whole number may be written as 20.0 or 1e3.
- The server doesn't start if one token is listed for two roles.
