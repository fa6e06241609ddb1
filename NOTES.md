# Notes

## Open questions about the spec
- **Which traces does a missing source mark incomplete?** The entry that hasn't arrived could have
  taken from any batch. So one missing source anywhere on the sheet marks every forward trace
  incomplete, until it arrives or is corrected. A trace back is only marked by one on its way.
  Batches that come from each other in a circle count in the same way, since a true source of
  theirs has gone unnamed.
- **Should an overdrawn batch mark traces incomplete too?** It doesn't. It may be a mis-scan for
  another batch, as a circle is, but it may just be a wrong weight, and its source is on the sheet.
  So a mis-scan that names a real batch and makes no circle leaves the true source's trace complete.
- **Which versions are "unsettled"?** Those that no other version replaces. A version that has been
  corrected is left out of weights and traces, even while its corrections are rivals.
- **Is an entry that names no source at all one with "a missing source"?** It's refused, unless it's
  a delivery. The station should name the batch that it took, whether or not anyone has recorded it.
- **Who may do what?** The spec doesn't say how people sign in. Each tablet and person has a token,
  and any station may correct any entry.

## What must always hold
1. Every gram is accounted for. What goes into an entry or a batch equals what comes out, is left
   or is shown as a discrepancy.
2. A trace never leaves out a carton or an ingredient that any unsettled version leads to.
3. A trace never says that it's complete while a source that could matter to it is missing, or is
   hidden by a circle of batches.
4. What a station recorded is never lost or rewritten, even if its source is missing or overdrawn.
5. The order in which entries arrive makes no difference, and neither does sending one twice.
6. Overdrawn batches and rival corrections stay flagged until they're put right, and only a
   supervisor can settle rivals.

## Other rules
- Versions that say the same thing under different names are still rivals.
- A correction that arrives before the version that it replaces counts at once. Until a gap in a
  chain of corrections is filled, the versions on either side of it are rivals.
- A station may correct a supervisor's settlement. A late correction of any version that was
  settled is a new rival.
- A settlement may name versions that haven't arrived. It covers them, and all that they replace,
  whenever they do, so there a station's late version can be what lowers the flag.
- A version that would replace itself, directly or through others, gets 409 `circular_correction`.
- An entry may make no batch, as when a spoiled one is all declared as a loss. It may not take a
  batch that it makes. Steps may come in any order, so a batch can be rinsed twice or repacked.
- A batch that no standing version mentions gets 404, even if a replaced one does.
- A batch that nothing makes is flagged as a missing source, and not as overdrawn.
- If two entries make the same batch, its weight is the sum of both, and traces follow both.
- A source that only some of an entry's rivals make counts as missing, since the others may win.
- A trace may mix the rivals of one entry, so it can list more cartons than any one settlement gives.
- Entries whose batches come from each other in a circle are kept, since either may be the wrong
  one. The circle has no flag of its own, and traces list it under `circular_batches`.
- The order of arrival only decides which of two clashing versions gets 409: the second under one
  name, the one that closes a circle of corrections, or an eleventh rival.
- The server doesn't start if one token is listed for two roles.
