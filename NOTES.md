# Notes

## Open questions about the spec
None.

## What must always hold
1. Every gram is accounted for. What goes into an entry or a batch equals what comes out, is
   shipped, is left or is shown as a discrepancy.
2. A forward trace lists every carton and every shipment that any unsettled version leads to, as
   certain or as in doubt. A trace back never leaves out an ingredient that any standing version
   leads to.
3. A trace never says that it's complete while a source that could matter to it is missing, or is
   hidden by a circle of batches. Nor does it while it has a carton or a shipment in doubt, or on
   its way an unbalanced entry, or a batch that's overdrawn or made twice. An entry is unbalanced if
   one of its standing versions is beyond the tolerance, in either direction. No forward trace is
   complete while any unsettled version, replaced or not, has a missing source.
4. What a station recorded is never lost or rewritten, even if its source is missing or overdrawn.
5. The order in which entries arrive makes no difference, apart from the 409s below, and neither
   does sending one twice.
6. Overdrawn batches and rival corrections stay flagged until they're put right, and only a
   supervisor can settle rivals. A station that fills a gap in a chain of corrections isn't settling
   them, even if their flag drops.
7. A sound entry is never refused because of how much lies behind its sources.
8. No settlement is recorded that names a version which hasn't arrived.
9. A lot's trace leaves out no carton or shipment that comes from an unsettled version which adds
   that lot. It's never complete while an unsettled version adds that ingredient with no lot, a
   batch is overdrawn, or an entry gives out more than went in by more than the tolerance. If an
   unsettled version has an addition of that lot of at most twice the tolerance, it's never complete
   while a standing version gains at all.
10. A discrepancy beyond the tolerance is always flagged.
11. Changing the tolerance changes nothing that was recorded, and at 0 every gram counts.
12. Spellings of an ingredient and a lot that compare as the same get the same trace.

## Other rules
- Versions that say the same thing under different names are still rivals.
- A correction that arrives before the version that it replaces counts at once. Until a gap in a
  chain of corrections is filled, the versions on either side of it are rivals.
- Each tablet and person has a token, and any station may correct any version, even another's rival
  or a supervisor's settlement. A late correction of any version that was settled is a new rival.
- A version that would replace itself, directly or through others, gets 409 `circular_correction`.
- An entry that names no source is refused, unless it's a delivery or a withdrawal. The station
  should name the batch that it took, whether or not anyone has recorded it.
- An entry may make no batch, as when a spoiled one is all declared as a loss. It may not take a
  batch that it makes. Steps may come in any order, so a batch can be rinsed twice or repacked.
- A batch that no standing version mentions gets 404, even if an unsettled one does. So a forward
  trace can list a missing source that has no page and no flag.
- A batch that only a replaced, unsettled version packs counts as a carton for `cartons_in_doubt`,
  so it can be both there and in `batches`. It doesn't count as an overdrawn carton.
- An entry whose rivals are all withdrawals isn't yet withdrawn. It has a trace, in which the
  cartons of its earlier versions are in doubt.
- A batch that nothing makes is flagged as a missing source, and not as overdrawn.
- If two entries make the same batch, its weight is the sum of both, and traces follow both.
- One missing source or circle anywhere on the sheet marks every forward trace incomplete, until
  it's put right. A trace back is only marked by one on its way.
- A source that only some of an entry's rivals make counts as missing, since the others may win.
- A trace may mix the rivals of one entry, so it can list more cartons than any one settlement gives.
- If one of an entry's rivals gains more than the tolerance, the cartons of all of them are in doubt.
  A carton that's overdrawn is in doubt itself, along with what it was repacked into.
- An entry that's only unbalanced by a loss isn't doubted, even if a rival gains within the
  tolerance, except by the trace of a lot that drift could hide. For that, each addition is weighed
  on its own, even if its version lists the lot twice.
- An entry's flag shows the exact discrepancy of each standing version, even one that only drifts.
- Entries whose batches come from each other in a circle are kept, since either may be the wrong
  one.
- The order of arrival only decides which version gets 409: the second under one name, a settlement
  that's early, the one that closes a circle of corrections, or an eleventh rival. If several apply,
  the error is the first of those. Gaps in one chain of corrections count toward the eleven, so a
  tablet should send a refused version again later.
- A settlement that an earlier release recorded stays, and can be repeated, even if it names a
  version that hasn't arrived. It covers that version whenever it comes.
- A shipping makes nothing, so the forward trace of its own entry has no `cartons` or `shipments`.
- Customers are kept as typed, and sorted by their bytes, so "Zen" comes before "abc".
- The white space that's ignored at the ends of an ingredient or a lot includes tabs and line
  breaks, which a scanner may add, but not zero-width characters.
- A version that adds an ingredient both with the lot and with none is a start of that lot's trace,
  and is also in its `unlabelled_entries`.
- An empty `TOLERANCE` counts as unset, and a whole number may be written as 20.0 or 1e3.
- The server doesn't start if one token is listed for two roles.
